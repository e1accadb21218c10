// The list of absences, and the keys that change them.
import extra/term_ui as ui
import extra/tui { Style }
import ./absence_form
import ./app { App, Change }
import ./away { Absence }
import ./exposure
import ./loans
import ./messages
import ./months
import ./opening

const columns = [
  ui.TableColumn { title: "Piece", width: :weighted(5) },
  ui.TableColumn { title: "Place", width: :weighted(3) },
  ui.TableColumn { title: "First", width: :fixed(8) },
  ui.TableColumn { title: "Last", width: :fixed(8) },
  ui.TableColumn { title: "Lux", width: :fixed(6), align: :right },
  ui.TableColumn { title: "Most lux", width: :fixed(8), align: :right },
  ui.TableColumn { title: "Over in", width: :fixed(10) },
]

const alarm = Style { color: :red, bold: true }

pub fn show(edit app: App) {
  order = away.list_order(app.museum.absences, app.today.month)
  if order.is_empty() {
    ui.column(height: :fill, padding: (2, 1), () => {
      ui.text("There are no absences. Press 2, choose a piece, and press s to send it away.")
    })

    return
  }

  app.away_row = ui.table_list(
    "absences",
    columns,
    order.size,
    app.away_row,
    (row, column) => cell(app, app.museum.absences[order[row]], column),
  )

  absence = copy app.museum.absences[order[app.away_row]]
  ui.separator()
  details(app, absence)
  if ui.is_pressed(:char('e'), help: "edit") {
    app.dialogs.push(:form(absence_form.new(app.museum, absence.piece, absence)))
  }

  if ui.is_pressed(:char('x'), help: "remove") {
    _ = app.attempt(museum => {
      var changed = museum
      changed.remove_absence(absence)
      Change { museum: changed, done: "Removed the absence of {museum.label(absence.piece)}." }
    })
  }
}

fn cell(app: App, absence: Absence, column: Size) {
  style = Style { dim: absence.has_ended(app.today.month) }
  match column {
    0 => ui.label(app.museum.label(absence.piece), style: style)
    1 => ui.label(absence.place, style: style)
    2 => ui.label(months.name(absence.first), style: style)
    3 => ui.label(absence.last.map(month => months.name(month)) else "—", style: style)
    4 => ui.label(
      absence.lighting.map(known => "{known.lux}") else "dark",
      style: style,
      align: :right,
    )
    5 => ui.label(most_lux_name(app, absence), style: style, align: :right)
    else => ui.label(app.loan_due(absence).map(due => "▼ {months.name(due)}") else "", style: alarm)
  }
}

fn most_lux_name(app: App, absence: Absence) -> Text {
  if not absence.has_hours() { return "" }
  loans.most_lux(app.museum, absence, app.today).map(lux => "{lux}") else "none"
}

// The columns are often too narrow for the names.
fn details(app: App, absence: Absence) {
  ui.text(messages.whereabouts(app.museum, absence), style: Style { bold: true })
  ui.label(lighting_name(absence))

  month = app.loan_due(absence) else absence.last else max(absence.first, app.today.month)
  used = exposure.usage(app.museum, app.museum.piece(absence.piece), month)
  ui.label(
    "{used.name()}, by the end of {months.name(month)}",
    style: if used.is_over() { alarm } else { Style {} },
  )
}

fn lighting_name(absence: Absence) -> Text {
  known = absence.lighting else return "In the dark"
  setting = "{known.lux} lux × {opening.hours_name(known.hours)} hours a month"
  if absence.is_dark() { "In the dark, at {setting}" } else { setting }
}
