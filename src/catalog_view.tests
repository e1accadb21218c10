import ./catalog { CaseId, Dimensions, LuxChange }
import ./driver { clear, down, escape, sample_on_jan_9, start_on_jan_8 }
import ./fixtures { booking, case, case_with_changes, month, on, piece, small_museum }
import ./light { Lux }
import ./opening { Schedule }
import ./sample
import ./saved

test "an empty museum is filled in and planned from the keyboard" {
  var user = start_on_jan_8(Museum.new(Schedule.usual()))
  expect user.press("").contains("There are no cases yet")
  _ = user.press("3aNorth\t100\t120\t50\r")
  expect user.press("1\r").contains("No piece fits this case.")
  _ = user.press("2aRebozo\tMitla\tIkat\t70\t110\t25,000\t3\r")
  expect user.press("1\r\r").contains("It must come down before Mar 2027.")
}

test "a mistake keeps the form open, with the cursor in its field" {
  var user = start_on_jan_8(small_museum())
  expect user.press("2aRebozo\r").contains("Width must be a whole number.")
  expect user.press("70\t110\t9000\t0\r").contains("Period must be from 1 to 300.")
  _ = user.press(clear + "2\r")
  expect user.app.museum.piece(PieceId(5)).size == Dimensions { width: 70, height: 110 }
  expect user.press("").contains("may receive 9,000 lux-hours in 2 years")
}

test "a form that's saved untouched changes nothing" {
  before = sample.museum(on("2027-01-08"))
  var user = start_on_jan_8(before)
  expect user.press(each("2/everyday\re\r", "3e\r")).contains("Saved ")
  expect user.app.museum.value == before
}

test "a booked piece can't be removed or outgrow its case" {
  var user = start_on_jan_8(small_museum([booking(1, 1, "2027-05", "2027-05")]))
  expect user.press("2x").contains("Not possible: Huipil 1 is in Case 1, May 2027.")
  expect user.press("e\t\t\t0\r").contains("Huipil 1 wouldn't fit in Case 1")
  expect user.press(escape + down + "x").contains("Removed Huipil 2.")
  expect user.press("3x").contains("Not possible: Case 1 holds Huipil 1")
  expect user.press(down + "x1").contains("›Case 1")
}

test "a new brightness has a date, and backdating a dimmer one asks first" {
  var user = start_on_jan_8(small_museum([booking(1, 1, "2026-11", "2027-05")]))
  expect user.press("3e\t\t\t{clear}30\t{clear}2027-02\r").contains("50 lux, then 30 from Feb 2027")
  expect user.press("e\t\t\t{clear}40\t{clear}\r").contains("Erase light that's on record?")
  _ = user.press("n")
  expect user.app.museum.case(CaseId(1)).lux_in(month("2026-11")) == 50
}

test "a brightness that changes nothing yet is kept, even if the museum is closed and reopened" {
  var user = sample_on_jan_9()
  _ = user.enter_brightness(50, "2027-05")
  if each(false, true) {
    user = start_on_jan_8(saved.decode(saved.encode(user.app.museum)))
  }

  expect user.enter_brightness(20, "2027-02")
    .contains("50 lux, then 20 from Feb 2027, then 50 from May 2027")
  expect user.total(1, "2027-06") == 64_560
  expect user.press("1").contains("It must come down before Jun 2027.")
}

test "renaming or resizing a case leaves its brightness alone, whatever From says" {
  var user = sample_on_jan_9()
  _ = user.enter_brightness(20, "2027-02")
  before = copy user.app.museum.case(CaseId(1))
  from = each("", clear, "{clear}2027-02", "{clear}soon")
  expect user.press("e{clear}Foyer\t{clear}120\t\t\t{from}\r").contains("Saved Foyer.")
  expect user.app.museum.case(CaseId(1))
    == Case { ..before, name: "Foyer", size: Dimensions { width: 120, height: 140 } }
}

test "a new case needs a brightness" {
  var user = sample_on_jan_9()
  expect user.press("3aNorth\t100\t120\r").contains("Brightness must be a whole number.")
}

test "the search narrows the list, and Esc clears it" {
  var user = start_on_jan_8(small_museum())
  expect not user.press("2/pil 3\r").contains("Huipil 1")
  expect user.press(escape).contains("Huipil 1")
}

test "changes of brightness that were listed by hand are shown as they count" {
  var museum = small_museum()
  museum.put_case(case_with_changes([("2028-01", 30), ("2027-03", 60), ("2027-03", 65)]))
  var user = start_on_jan_8(museum)
  expect user.press("3").contains("50 lux, then 65 from Mar 2027, then 30 from Jan 2028")
}

type Early = Int where 0 <= it < 8

test "a case's history, read from left to right, is the brightness that the totals use" (
  listed: List<(Early, Lux)>,
) {
  lit = Case { ..case(1), changes: listed.map(((from, lux)) => LuxChange { from, lux }) }
  steps = lighting_history(lit).split_text(", then ").list()
  var told = steps[0].trim_suffix(" lux"), next = 1
  for each in 0..9 {
    if steps.get(next)?.strip_suffix(" from {months.name(each)}") is some(lux) {
      (told, next) = (lux, next + 1)
    }

    expect told == "{lit.lux_in(each)}"
  }

  expect next == steps.size
}

test "a piece and a case can be added after the highest number that there is" {
  var museum = small_museum()
  museum.put_piece(piece(Int.max_value()))
  museum.put_case(case(Int.max_value()))
  var user = start_on_jan_8(museum)
  _ = user.press("3aNorth\t100\t120\t50\r2aRebozo\tMitla\tIkat\t70\t110\t25,000\t3\r")
  expect user.app.museum.case(CaseId(3)).name == "North"
  expect user.app.museum.piece(PieceId(5)).name == "Rebozo"
}

test "an allowance with a point for its thousands is refused, and the form stays open" {
  (typed, expected) = each(
    ("45.000", "Allowance must be a number with at most two decimal places."),
    ("100000000000000000000", "Allowance is too large."),
    ("45,000", "may receive 45,000 lux-hours"),
    ("45000.50", "may receive 45,000.5 lux-hours"),
  )
  var user = start_on_jan_8(small_museum())
  expect user.press("2e\t\t\t\t\t{clear}{typed}\r").contains(expected)
  expect user.app.dialogs.is_empty() == expected.starts_with("may")
}
