// The lists of pieces and of cases.
import extra/term_ui as ui
import extra/tui { Style }
import ./absence_form
import ./app { App, Change }
import ./brightness_dialog
import ./case_form
import ./catalog { Case, Piece, PieceId }
import ./exposure
import ./merge_form
import ./months
import ./museum { Museum }
import ./piece_form
import ./record_dialog
import ./search

// `found` is kept because searching a large collection is too slow to do for every frame.
pub type PieceList {
  query: Text = "",
  found: List<PieceId> = [],
  found_for: (Int, Text)? = none,
  selected: Size = 0,
}

pub fn PieceList.new() -> PieceList { PieceList {} }

// The selection follows a piece that has just been added, or else stays with its piece.
fn PieceList.refresh(edit self, museum: Museum, revision: Int) {
  if @found_for == (revision, @query) { return }
  before = replace(edit @found, search.pieces(museum, @query))
  if @found_for?.1 != @query {
    @selected = 0
  } else {
    known = Set.of(before)
    @selected = @found.find_where(id => not known.has(id))
      else @found.find_where(id => id == before.get(@selected))
      else @selected
  }

  @found_for = (revision, @query)
}

const piece_columns = [
  ui.TableColumn { title: "No.", width: :fit, align: :right },
  ui.TableColumn { title: "Piece", width: :weighted(4) },
  ui.TableColumn { title: "Community", width: :weighted(4) },
  ui.TableColumn { title: "Technique", width: :weighted(3) },
  ui.TableColumn { title: "Used", width: :fixed(4), align: :right },
]

pub fn show_pieces(edit app: App, edit list: PieceList) {
  ui.row(() => {
    ui.label("Search: ")
    if ui.text_input("query", edit list.query, placeholder: "press /") { ui.focus("pieces") }
  })

  ui.autofocus("pieces")
  if ui.is_pressed(:char('/'), help: "search") { ui.focus("query") }
  if ui.is_pressed(:escape) {
    list.query = ""
    ui.focus("pieces")
  }

  list.refresh(app.museum, app.revision)
  list.selected = ui.table_list(
    "pieces",
    piece_columns,
    list.found.size,
    list.selected,
    (row, column) => { piece_cell(app, app.museum.piece(list.found[row]), column) },
  )
  if ui.is_pressed(:char('a'), help: "add") {
    app.dialogs.push(:form(piece_form.new(app.museum, none)))
  }

  piece = copy app.museum.piece(list.found.get(list.selected) else return)
  ui.separator()
  ui.label("{piece.size.name()} · may receive {piece.allowance.name()}")
  if ui.is_pressed(:char('r'), help: "light record") { record_dialog.open(edit app, piece.id) }
  if ui.is_pressed(:char('e'), help: "edit") {
    app.dialogs.push(:form(piece_form.new(app.museum, piece)))
  }

  if ui.is_pressed(:char('s'), help: "send away") {
    app.dialogs.push(:form(absence_form.new(app.museum, piece.id, none)))
  }

  if ui.is_pressed(:char('m'), help: "merge") {
    app.dialogs.push(:form(merge_form.new(app.museum, piece.id)))
  }

  if ui.is_pressed(:char('x'), help: "remove") {
    _ = app.attempt(museum => {
      var changed = museum
      changed.remove_piece(piece.id)
      Change { museum: changed, done: "Removed {museum.label(piece.id)}." }
    })
  }
}

fn piece_cell(app: App, piece: Piece, column: Size) {
  match column {
    0 => ui.label("{piece.id}", align: :right)
    1 => ui.label(piece.name)
    2 => ui.label(piece.community)
    3 => ui.label(piece.technique)
    else => {
      used = exposure.usage(app.museum, piece, app.today.month)
      style = Style { color: if used.is_over() { :red } else { :usual } }
      ui.label(used.percentage(), style: style, align: :right)
    }
  }
}

const case_columns = [
  ui.TableColumn { title: "Case" },
  ui.TableColumn { title: "Size", width: :fixed(12) },
  ui.TableColumn { title: "Lux now", width: :fixed(7), align: :right },
]

pub fn show_cases(edit app: App) {
  cases = app.museum.cases.values()
  app.lane = ui.table_list(
    "cases",
    case_columns,
    cases.size,
    app.lane,
    (row, column) => match column {
      0 => ui.label(cases[row].name)
      1 => ui.label(cases[row].size.name())
      else => ui.label("{cases[row].lux_in(app.today.month)}", align: :right)
    },
  )
  if ui.is_pressed(:char('a'), help: "add") {
    app.dialogs.push(:form(case_form.new(app.museum, none, app.today.month)))
  }

  case = cases.get(app.lane) else return
  ui.separator()
  ui.text(lighting_history(case))
  if ui.is_pressed(:char('e'), help: "edit") {
    app.dialogs.push(:form(case_form.new(app.museum, case, app.today.month)))
  }

  if ui.is_pressed(:char('b'), help: "remove a brightness") {
    brightness_dialog.open(edit app, case)
  }

  if ui.is_pressed(:char('x'), help: "remove") {
    _ = app.attempt(museum => {
      var changed = museum
      changed.remove_case(case.id)
      Change { museum: changed, done: "Removed {case.name}." }
    })
  }
}

fn lighting_history(case: Case) -> Text {
  starts = case.months_of_changes()
  changes = starts.map(month => ", then {case.lux_in(month)} from {months.name(month)}")
  "{case.first_lux} lux{changes.join("")}"
}
