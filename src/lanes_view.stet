// The main screen: the lanes, what's under the cursor, and the keys that change the plan.
import extra/term_ui as ui
import extra/tui { Style }
import ./app { App, Change }
import ./booking_dialog
import ./exposure
import ./lanes
import ./messages
import ./months { Month }
import ./museum { Booking }
import ./opening
import ./record_dialog
import ./stand_in_dialog
import ./timeline

pub fn show(edit app: App) {
  if app.museum.cases.is_empty() {
    ui.column(height: :fill, padding: (2, 1), () => {
      ui.text("There are no cases yet. Press 3 to add the cases, and 2 to add the pieces.")
    })

    return
  }

  ui.canvas((edit frame) => timeline.draw(edit frame, app))
  details(app)

  if ui.is_pressed(:left) { app.move_cursor(0, -1) }
  if ui.is_pressed(:right) { app.move_cursor(0, 1) }
  if ui.is_pressed(:up) { app.move_cursor(-1, 0) }
  if ui.is_pressed(:down) { app.move_cursor(1, 0) }
  if ui.is_pressed(:page_up) { app.move_cursor(0, -12) }
  if ui.is_pressed(:page_down) { app.move_cursor(0, 12) }
  if ui.is_pressed(:home) { app.month = app.today.month }
  if ui.is_pressed(:char('n'), help: "next ▼") { app.go_to_next_mark() }
  if app.selected_case() is some(case) and ui.is_pressed(:enter, help: "queue") {
    booking_dialog.open(edit app, case)
  }

  if app.selected_booking() is some(booking) { booking_keys(edit app, booking) }
}

// A pair of keys shares one entry in the line of help, so that it fits in 80 columns.
fn booking_keys(edit app: App, booking: Booking) {
  name = app.museum.label(booking.piece)
  length = booking.span.length()
  if ui.is_pressed(:char('s'), help: "stand-in") { stand_in_dialog.open(edit app, booking) }
  if ui.is_pressed(:char('r'), help: "record") { record_dialog.open(edit app, booking.piece) }
  if ui.is_pressed(:char('+'), help: "- length") or ui.is_pressed(:char('=')) {
    _ = app.attempt(museum => Change {
      museum: lanes.lengthen(museum, booking),
      done: "{name} stays for {months.length_name(length + 1)}.",
    })
  }

  if length > 1 and ui.is_pressed(:char('-')) {
    month: Month = min(app.month, booking.span.last - 1)
    _ = app.attempt(museum => Change {
      museum: lanes.shorten(museum, booking),
      done: "{name} stays for {months.length_name(length - 1)}.",
      month,
    })
  }

  if ui.is_pressed(:char('<'), help: "> move") { move(edit app, booking, :earlier) }
  if ui.is_pressed(:char('>')) { move(edit app, booking, :later) }
  if ui.is_pressed(:char('x'), help: "remove") {
    _ = app.attempt(museum => Change {
      museum: lanes.remove(museum, booking),
      done: "Removed the booking of {name}.",
    })
  }
}

fn move(edit app: App, booking: Booking, direction: lanes.Direction) {
  month = app.month
  _ = app.attempt(museum => {
    (moved, distance) = lanes.move(museum, booking, direction)
    done = "{museum.label(booking.piece)} goes up in {months.name(booking.span.first + distance)}."
    Change { museum: moved, done, month: month + distance }
  })
}

fn details(app: App) {
  case = app.museum.case(app.selected_case() else return)
  rest = if app.selected_booking() is some(held) {
    app.museum.rest_before(held, app.month)
  } else {
    none
  }

  hours = opening.hours_name(app.museum.schedule.hours_in(app.month, rest))
  title = "{case.name} · {months.name(app.month)} · {case.lux_in(app.month)} lux × {hours} hours"
  ui.panel(title, height: :fixed(5), padding: (1, 0), () => {
    if app.selected_booking() is some(booking) {
      booking_details(app, booking)
    } else {
      ui.label("The case is empty this month. Press Enter to queue a piece.", style: Style {
        dim: true,
      })
    }
  })
}

fn booking_details(app: App, booking: Booking) {
  piece = app.museum.piece(booking.piece)
  used = exposure.usage(app.museum, piece, app.month)
  ui.label(messages.description(app.museum, piece.id), style: Style { bold: true })
  ui.label("{used.name()}, by the end of this month")

  booked = "Booked {booking.span.name()}."
  due = app.due(booking) else return ui.label(booked)
  deadline = if due == app.today.month { "now" } else { "before {months.name(due)}" }
  ui.label("{booked} ▼ It must come down {deadline}.", style: Style { color: :red, bold: true })
}
