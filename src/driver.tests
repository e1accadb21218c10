// Types into the interface with no terminal.
import extra/term_ui as ui
import ./app { App }
import ./catalog { PieceId }
import ./exposure
import ./fixtures { month, on }
import ./light { LuxHours }
import ./museum { Museum }
import ./sample
import ./view

pub const up = "\x1b[A"
pub const down = "\x1b[B"
pub const right = "\x1b[C"
pub const left = "\x1b[D"
pub const home = "\x1b[H"
pub const page_up = "\x1b[5~"
pub const page_down = "\x1b[6~"
pub const clear = "\x15"  // Ctrl-U
pub const escape = "\x1b"

pub data Driver { app: App, session: ui.Session }

// The year is 2027 in both of these.
pub fn start_on_jan_8(take museum: Museum, size: (Int, Int) = (80, 24)) -> Driver {
  Driver { app: App.new(museum, on("2027-01-08")), session: ui.Session.new(size) }
}

// The sample's January has 216 open hours, of which 64 have passed.
pub fn sample_on_jan_9() -> Driver {
  today = on("2027-01-09")
  museum = sample.museum(today) catch _ { panic("the sample fits the calendar") }
  Driver { app: App.new(museum, today), session: ui.Session.new((80, 24)) }
}

// The words, with single spaces between them and without a dialog's side borders. Given a whole
// screen, it also undoes the wrapping of lines.
pub fn squeezed(text: Str) -> Text { text.words().filter(word => word != "│").join(" ") }

pub fn rows_of(screen: Str) -> List<Text> { screen.lines().map(row => squeezed(row)) }

// Returns the text on the screen after these keys.
pub fn Driver.press(edit self, keys: Str) -> Text {
  @session.send_keys(keys, uses_alt: false)
  edit app = @app
  @session.render((edit provider) => with ui.View = edit provider { view.show(edit app) }).text()
}

pub fn Driver.enter_brightness(edit self, lux: Int, from: Str) -> Text {
  @press("3e\t\t\t{clear}{lux}\t{clear}{from}\r")
}

// `typed` fills the form's fields: the place, the first and last month, the lux and the hours.
pub fn Driver.send_away(edit self, query: Str, typed: Str) -> Text {
  @press("2{escape}/{query}\rs{typed}\r")
}

// Asks to merge the piece that the query finds first, and leaves the question to be answered.
pub fn Driver.ask_to_merge(edit self, query: Str, number: Str) -> Text {
  @press("2{escape}/{query}\rm{number}\r")
}

// The rows of the Away screen's list.
pub fn Driver.absence_rows(edit self) -> List<Text> {
  rows = rows_of(@press("6"))
  rows[2..].split_where(row => row.is_empty() or row.starts_with("─"))[0]
}

// The rows of the list of stand-ins for the booking under the cursor.
pub fn Driver.offer_rows(edit self) -> List<Text> {
  rows = rows_of(@press("1s"))
  _ = @press(escape)
  rows.filter(row => row.words().has("of") and row.words().has("months"))
}

// A piece's light in the period that ends with this month.
pub fn Driver.total(self, id: Int, last: Str) -> LuxHours {
  exposure.usage(@app.museum, @app.museum.piece(PieceId(id)), month(last)).total
}
