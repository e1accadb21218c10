// Shows a piece's light record, with the keys that add or remove its past light.
import extra/term_ui as ui
import extra/tui { Style }
import ./app { App, Change }
import ./catalog { PieceId }
import ./dialogs { Outcome }
import ./light { Origin, amount_name }
import ./months
import ./opening
import ./past_light_form
import ./record { Line }

pub type Reading { piece: PieceId, selected: Size }

pub fn open(edit app: App, piece: PieceId) {
  lines = record.lines(app.museum, app.museum.piece(piece), app.today.month)
  selected = lines.find_last_where(line => line.status is not :planned) else 0
  app.dialogs.push(:record(Reading { piece, selected }))
}

const columns = [
  ui.TableColumn { title: "Month", width: :fixed(8) },
  ui.TableColumn { title: "Place" },
  ui.TableColumn { title: "Lux", width: :fit, align: :right },
  ui.TableColumn { title: "Hours", width: :fixed(6), align: :right },
  ui.TableColumn { title: "Lux-hours", width: :fit, align: :right },
  ui.TableColumn { title: "In period", width: :fit, align: :right },
  ui.TableColumn { title: "", width: :fixed(10) },
]

pub fn show(edit app: App, edit reading: Reading) -> Outcome {
  var outcome = Outcome.stays_open
  piece = copy app.museum.piece(reading.piece)
  lines = record.lines(app.museum, piece, app.today.month)
  title = "Light record of {app.museum.label(piece.id)}"
  ui.dialog("record", title, width: :fill, height: :percent(84), () => {
    ui.label("It may receive {piece.allowance.name()}.")
    if lines.is_empty() { ui.label("It has had no light, and has no bookings.") }
    reading.selected = ui.table_list(
      "lines",
      columns,
      lines.size,
      reading.selected,
      (row, column) => cell(lines[row], column),
    )

    if ui.is_pressed(:char('a'), help: "add past light") {
      app.dialogs.push(:form(past_light_form.new(piece.id)))
    }

    if lines.get(reading.selected) is some(line) {
      // The column is often too narrow for the days that follow the case's name.
      ui.text(line.dose.place, style: Style { dim: true })
      removal_key(edit app, piece.id, line.dose.origin)
    }

    if ui.is_pressed(:escape, help: "close") { outcome = :closed }
    ui.key_help()
  })

  outcome
}

fn cell(line: Line, column: Size) {
  style = Style { color: if line.is_over { :red } else { :usual } }
  match column {
    0 => ui.label(months.name(line.dose.month))
    1 => ui.label(line.dose.place)
    2 => ui.label("{line.dose.lux}", align: :right)
    3 => ui.label(opening.hours_name(line.dose.hours), align: :right)
    4 => ui.label(amount_name(line.dose.lux_hours()), align: :right)
    5 => ui.label(
      "{if line.is_over { "▼ " } else { "" }}{amount_name(line.total)}",
      style: style,
      align: :right,
    )
    else => ui.label(line.status.title, style: Style { dim: true })
  }
}

// A booked month is removed in the lanes, a month away with its absence, and any other light here.
fn removal_key(edit app: App, id: PieceId, origin: Origin) {
  match origin {
    :past_light(at) => if ui.is_pressed(:char('x'), help: "remove this past light") {
      remove_past(edit app, id, at)
    }
    :part_month(at) => if ui.is_pressed(:char('x'), help: "remove these days") {
      remove_part_month(edit app, at)
    }
    :booking | :absence => {}
  }
}

fn remove_part_month(edit app: App, at: Size) {
  _ = app.attempt(museum => {
    var changed = museum
    changed.remove_part_month(at)
    Change { museum: changed, done: "Removed the days until {museum.part_months[at].until}." }
  })
}

fn remove_past(edit app: App, id: PieceId, at: Size) {
  _ = app.attempt(museum => {
    var piece = copy museum.piece(id), changed = museum
    removed = piece.past.remove(at)
    changed.put_piece(piece)
    has_light = removed.lux > 0 and removed.hours > 0
    Change {
      museum: changed,
      done: "Removed the light of {removed.span.name()}.",
      question: if has_light { :remove_past(id, removed.span) } else { none },
    }
  })
}
