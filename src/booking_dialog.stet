// Chooses a piece to queue in a case.
import extra/term_ui as ui
import extra/tui { Style }
import ./app { App, Change }
import ./catalog { CaseId, PieceId, fits }
import ./dialogs { Outcome }
import ./lanes
import ./messages
import ./months { Month }
import ./museum { Booking, Museum }
import ./queuing
import ./search

pub type Picker {
  case: CaseId,
  first: Month,
  length: Int,
  query: Text = "",
  // The pieces that fit the case and match the query.
  found: List<PieceId> = [],
  selected: Size = 0,
  problem: Text = "",
}

const usual_length = 3

// How far ahead the list looks, to say how long each piece could stay.
const months_ahead = 36

pub fn open(edit app: App, case: CaseId) {
  first = lanes.first_empty_month(app.museum, case, app.month)
    else return app.warn(messages.explain(app.museum, :outside_calendar))
  var picker = Picker { case, first, length: min(usual_length, months.count - first) }
  picker.search(app.museum)
  if picker.found.is_empty() {
    return app.warn("No piece fits this case. Press 2 to add one.")
  }

  app.dialogs.push(:booking(picker))
}

fn Picker.search(edit self, museum: Museum) {
  room = museum.case(@case).size
  @found = search.pieces(museum, @query).filter(id => fits(museum.piece(id).size, room))
  @selected = 0
}

fn Picker.booking(self, piece: PieceId, length: Int) -> Booking {
  Booking { piece, case: @case, span: months.Span { first: @first, last: @first + length - 1 } }
}

const columns = [
  ui.TableColumn { title: "Piece" },
  ui.TableColumn { title: "Community" },
  ui.TableColumn { title: "Safe for", width: :fixed(12) },
]

pub fn show(edit app: App, edit picker: Picker) -> Outcome {
  var outcome = Outcome.stays_open
  title = "Queue in {app.museum.case(picker.case).name} from {months.name(picker.first)}"
  ui.dialog("booking", title, width: :fill, height: :percent(84), () => {
    length_control(edit picker)
    var is_chosen = false
    ui.row(() => {
      ui.label("Search: ")
      is_chosen =
        ui.text_input("query", edit picker.query, placeholder: "a name, community or technique")
    })

    if ui.has_changed("query", picker.query) { picker.search(app.museum) }
    ui.separator()
    piece_table(app.museum, edit picker)
    if not picker.problem.is_empty() { ui.text(picker.problem, style: Style { color: :red }) }
    ui.label("↑↓ choose  ←→ months  Enter book  Esc cancel", style: Style { dim: true })

    if is_chosen and picker.found.get(picker.selected) is some(piece) {
      outcome = book(edit app, edit picker, piece)
    }

    if ui.is_pressed(:escape) { outcome = :closed }
  })

  outcome
}

// Left and Right are taken before the search box can use them.
fn length_control(edit picker: Picker) {
  ui.intercept_keys(event => {
    picker.problem = ""
    match event {
      :key(:left, :plain) => picker.length = max(picker.length - 1, 1)
      :key(:right, :plain) => picker.length = min(picker.length + 1, months.count - picker.first)
      else => return false
    }

    true
  })

  ui.label("For:    ‹ {months.length_name(picker.length)} ›", style: Style { bold: true })
}

fn piece_table(museum: Museum, edit picker: Picker) {
  count = picker.found.size
  picker.selected = ui.table_list(
    "pieces",
    columns,
    count,
    picker.selected,
    takes_focus: false,
    (row, column) => {
      piece = museum.piece(picker.found[row])
      match column {
        0 => ui.label(museum.label(piece.id))
        1 => ui.label(piece.community)
        else => safety_label(museum, picker, piece.id)
      }
    },
  )
}

fn safety_label(museum: Museum, picker: Picker, piece: PieceId) {
  if museum.bookings.any(other => other.piece == piece and other.span.has(picker.first)) {
    return ui.label("on show", style: Style { dim: true })
  }

  if museum.absence_during(piece, picker.booking(piece, 1).span) is not none {
    return ui.label("away", style: Style { dim: true })
  }

  limit = min(max(months_ahead, picker.length), months.count - picker.first)
  safe = queuing.safe_for(museum, picker.booking(piece, limit))
    else return ui.label("must rest", style: Style { color: :red })
  length = safe.span.length()
  ui.label(
    if length == limit { "{length}+ months" } else { months.length_name(length) },
    style: Style { color: if length < picker.length { :yellow } else { :green } },
  )
}

fn book(edit app: App, edit picker: Picker, piece: PieceId) -> Outcome {
  booking = picker.booking(piece, picker.length)
  is_accepted = app.attempt(museum => Change {
    museum: lanes.queue(museum, booking),
    done: "{museum.label(piece)} is booked for {booking.span.name()}.",
    month: booking.span.first,
  })

  if is_accepted { return :closed }
  picker.problem = app.take_notice()
  :stays_open
}
