// Shows the changeovers and the absences from this month on.
import time { Date, YearMonth }
import extra/term_ui as ui
import extra/tui { Style }
import ./app { App }
import ./calendar { AwayLine, Changeover }
import ./catalog { PieceId }
import ./museum { Museum }

const columns = [
  ui.TableColumn { title: "Start of", width: :fixed(9) },
  ui.TableColumn { title: "Case", width: :weighted(2) },
  ui.TableColumn { title: "Take down", width: :weighted(3) },
  ui.TableColumn { title: "Put up", width: :weighted(3) },
]

pub fn show(edit app: App) {
  this_month = app.today.date.year_month()
  coming = calendar.entries(app.museum, app.marks)
    .filter(entry => this_month.months_until(entry.month()) >= 0)
  app.calendar_row = ui.table_list(
    "calendar",
    columns,
    coming.size,
    app.calendar_row,
    (row, column) => {
      (text, is_mark) = match coming[row] {
        :changeover(each) => (cell(app.museum, each, column), each.is_needed)
        :away(line) => (away_cell(app.museum, line, column), line.event is :goes_over)
      }

      ui.label(text, style: Style { color: if is_mark { :red } else { :usual } })
    },
  )
}

fn cell(museum: Museum, changeover: Changeover, column: Size) -> Text {
  match column {
    0 => when(changeover.month, changeover.day)
    1 => museum.case(changeover.case).name
    2 => name(museum, changeover.down)
    else => if changeover.is_needed { "▼ must rest" } else { name(museum, changeover.up) }
  }
}

fn away_cell(museum: Museum, line: AwayLine, column: Size) -> Text {
  match column {
    0 => when(line.month, none)
    1 => line.absence.place
    2 => museum.label(line.absence.piece)
    else => match line.event {
      :leaves => "leaves"
      :is_back => "is back"
      :goes_over => "▼ over the allowance"
    }
  }
}

fn when(month: YearMonth, day: Date?) -> Text {
  month_name = time.month_names[month.month - 1].first_bytes(3)
  if day is some(date) { "on {date.day} {month_name}" } else { "{month_name} {month.year}" }
}

fn name(museum: Museum, piece: PieceId?) -> Text { museum.label(piece else return "—") }
