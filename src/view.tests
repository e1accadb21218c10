import ./catalog { PastLight, Piece, PieceId }
import ./driver { down, escape, home, left, page_down, page_up, right, start_on_jan_8, up }
import ./exposure
import ./fixtures { booking, case, in_the_dark, loan, month, on, piece, small_museum, span }
import ./museum { Museum }
import ./sample

test "the lanes show each booking, its share of the allowance and its mark" {
  var user = start_on_jan_8(small_museum([booking(1, 1, "2027-01", "2027-05")]))
  screen = user.press("")
  expect screen.contains("▏Huipil 1") and screen.contains("  33%  63%  96%▼128% 161%")
  expect screen.contains("Case 1 · Jan 2027 · 50 lux × 310 hours")
  expect screen.contains("15,500 of 47,000 lux-hours in 1 year")
  expect screen.contains("It must come down before Apr 2027.")

  user.app.set_today(on("2027-05-01"))
  expect user.press("").contains("It must come down now.")
}

test "a piece that would go over by past light that's dated ahead isn't passed as safe" {
  var museum = small_museum([booking(1, 1, "2027-01", "2027-03")])
  ahead = PastLight { span: span("2027-06", "2027-07"), lux: 50, hours: 240, place: "Loan" }
  museum.put_piece(Piece { ..piece(1), past: [ahead] })
  var user = start_on_jan_8(museum)
  screen = user.press("")
  expect not screen.contains("Nothing has to come down early.")
  expect screen.contains("Huipil 1 goes over in Jun 2027")
}

test "n visits each mark in turn" {
  var user = start_on_jan_8(sample.museum(on("2027-01-08")))
  expect user.press("n").contains("Entrance case · Apr 2027")
  expect user.press("n").contains("Courtyard niche · Jul 2027")
  expect user.press("n").contains("Long wall · Sep 2027")
  expect user.press("n").contains("Entrance case · Apr 2027")
}

test "the view follows the cursor to the edges of the plan" {
  var museum = small_museum()
  for id in 3..=30 { museum.put_case(case(id)) }
  var user = start_on_jan_8(museum)
  expect user.press(down.repeat(40)).contains("›Case 30")
  expect user.press(up).contains("›Case 29")
  expect user.press(page_up.repeat(130) + left).contains(" 1900")
  expect user.press(page_down.repeat(301) + right).contains("Dec 2199")
  _ = user.press(home)
  expect user.app.month == month("2027-01")
}

test "a screen of any size can be drawn" (columns: u8, rows: u8) {
  var user = start_on_jan_8(sample.museum(on("2027-01-08")), (Int(columns), Int(rows)))
  _ = user.press("nn")
  _ = user.send_away("red wedding", "Puebla\t2027-09\t2028-05\t500\t240")
  _ = user.press("6")
}

test "? lists the keys" {
  var user = start_on_jan_8(small_museum())
  expect user.press("?").contains("choose a stand-in")
  expect not user.press(escape).contains("choose a stand-in")
}

const strokes: List<Text> = [
  up,
  down,
  left,
  right,
  home,
  page_up,
  page_down,
  escape,
  "\r",
  "\t",
  "\x7f",
  "1",
  "1",
  "1",
  "2",
  "3",
  "4",
  "5",
  "6",
  "n",
  "s",
  "s\r",
  "r",
  "+",
  "-",
  "<",
  ">",
  "x",
  "a",
  "b",
  "e",
  "m",
  "m3\r",
  "/",
  "?",
]

// What each piece had before this month, found without the code that guards it.
fn light_so_far(museum: Museum) -> List<Int> {
  List.filled_by(14, at => {
    piece = museum.pieces.get(PieceId(at + 1)) else return 0
    exposure.doses(museum, piece)
      .sum(dose => if dose.month < month("2027-01") { dose.lux_hours().units } else { 0 })
  })
}

test "without y or u, no keys erase past light, and undo restores the start" (choices: [u8; 60]) {
  var before = sample.museum(on("2027-01-08"))
  before.add_absence(loan(14, "2026-11", "2027-02"))
  before.add_absence(in_the_dark(6, "2027-12", ""))
  var user = start_on_jan_8(before)
  for choice in choices {
    had = light_so_far(user.app.museum)
    _ = user.press(strokes[choice % strokes.size])
    for at, amount in light_so_far(user.app.museum) { expect amount >= had[at] }
  }

  for _ in 0..choices.size { user.app.undo() }
  expect user.app.museum.value == before
}
