// Shows the changeovers from this month on.
import time
import extra/term_ui as ui
import extra/tui { Style }
import ./app { App }
import ./calendar { Changeover }
import ./catalog { PieceId }
import ./museum { Museum }

const columns = [
  ui.TableColumn { title: "Start of", width: :fixed(9) },
  ui.TableColumn { title: "Case", width: :weighted(2) },
  ui.TableColumn { title: "Take down", width: :weighted(3) },
  ui.TableColumn { title: "Put up", width: :weighted(3) },
]

pub fn show(edit app: App) {
  this_month = app.today.date.year_month()
  coming = calendar.changeovers(app.museum, app.marks)
    .filter(each => this_month.months_until(each.month) >= 0)
  app.calendar_row = ui.table_list(
    "calendar",
    columns,
    coming.size,
    app.calendar_row,
    (row, column) => {
      each = coming[row]
      ui.label(cell(app.museum, each, column), style: Style {
        color: if each.is_needed { :red } else { :usual },
      })
    },
  )
}

fn cell(museum: Museum, changeover: Changeover, column: Size) -> Text {
  match column {
    0 => when(changeover)
    1 => museum.case(changeover.case).name
    2 => name(museum, changeover.down)
    else => if changeover.is_needed { "▼ must rest" } else { name(museum, changeover.up) }
  }
}

fn when(changeover: Changeover) -> Text {
  month = time.month_names[changeover.month.month - 1].first_bytes(3)
  if changeover.day is some(date) {
    "on {date.day} {month}"
  } else {
    "{month} {changeover.month.year}"
  }
}

fn name(museum: Museum, piece: PieceId?) -> Text { museum.label(piece else return "—") }
