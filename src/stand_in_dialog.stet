// Rests the piece under the cursor, with or without a stand-in.
import time { Date }
import extra/term_ui as ui
import extra/tui { Style }
import ./app { App, Change }
import ./dialogs { Outcome }
import ./messages
import ./months
import ./museum { Booking }
import ./resting
import ./stand_ins { StandIn }

// `gap` is the end of `booking`, during which its piece will rest.
pub type Choice {
  booking: Booking,
  gap: Booking,
  offers: List<StandIn>,
  offered_on: Date,
  selected: Size = 0,
}

// A piece rests from its mark, or if it has none, from the cursor.
pub fn open(edit app: App, booking: Booking) {
  gap = resting.part_from(booking, app.due(booking) else max(app.month, app.today.month))
    else return app.warn("That booking has already ended.")
  offers = resting.offers(app.museum, booking, gap.span, app.today)
  app.dialogs.push(:stand_ins(Choice { booking, gap, offers, offered_on: app.today.date }))
}

const columns = [
  ui.TableColumn { title: "Stand-in" },
  ui.TableColumn { title: "Shares", width: :fixed(10) },
  ui.TableColumn { title: "Can stay", width: :fixed(16) },
  ui.TableColumn { title: "Last lit", width: :fixed(9) },
]

pub fn show(edit app: App, edit choice: Choice) -> Outcome {
  var outcome = Outcome.stays_open
  title = "Rest {app.museum.label(choice.gap.piece)}, {choice.gap.span.name()}"
  ui.dialog("stand-ins", title, width: :fill, gap: 1, () => {
    if choice.offers.is_empty() {
      ui.text(
        "No rested piece of the same community or technique fits the case and has light to spare."
      )
    } else {
      offer_table(app, edit choice)
      if ui.is_pressed(:enter, help: "put it up") {
        rest(edit app, choice, choice.offers[choice.selected].booking)
        outcome = :closed
      }
    }

    if ui.is_pressed(:char('e'), help: "leave the case empty") {
      rest(edit app, choice, none)
      outcome = :closed
    }

    if ui.is_pressed(:escape, help: "cancel") { outcome = :closed }
    ui.key_help()
  })

  outcome
}

fn offer_table(app: App, edit choice: Choice) {
  count = choice.offers.size
  height = ui.Length.fixed(min(count, 9) + 1)
  choice.selected = ui.table_list(
    "offers",
    columns,
    count,
    choice.selected,
    height: height,
    (row, column) => {
      offer = choice.offers[row]
      ui.label(match column {
        0 => app.museum.label(offer.booking.piece)
        1 => kinship(offer.shares_community, offer.shares_technique)
        2 => "{offer.booking.span.length()} of {months.length_name(choice.gap.span.length())}"
        else => if offer.last_lit is some(month) { months.name(month) } else { "never" }
      })
    },
  )

  piece = choice.offers[choice.selected].booking.piece
  ui.label(messages.description(app.museum, piece), style: Style { dim: true })
}

table kinship(shares_community: Bool, shares_technique: Bool) -> Text {
  true  | true  => "both"
  true  | false => "community"
  false | _     => "technique"
}

fn rest(edit app: App, choice: Choice, stand_in: Booking?) {
  (gap, today) = (choice.gap, app.today)

  // The list may have been left open until the gap's first month was over. Or the clock may have
  // been set back, which would give a stand-in more days than it was offered for.
  if gap.span.first < today.month or today.date < choice.offered_on {
    return app.warn("The date has changed, so nothing was rested. Press s to choose again.")
  }

  name = app.museum.label(gap.piece)
  var done = "{name} rests from {months.name(gap.span.first)}.", month = gap.span.first
  if stand_in is some(relief) {
    done = "{app.museum.label(relief.piece)} stands in, {relief.span.name()}."
    if relief.span.last < gap.span.last {
      month = relief.span.last + 1
      done.add(" {name} is still booked after that.")
    }
  }

  if gap.span.first == today.month { done.add(" The days so far stay on record.") }
  _ = app.attempt(museum => Change {
    museum: resting.rest(museum, choice.booking, gap.span, stand_in, today),
    done,
    month,
  })
}
