import ./driver { Driver, clear, down, escape, start, start_sample }
import ./fixtures { in_the_dark, loan, month, on, small_museum }

// The Red wedding huipil is promised to Puebla, and stands in for the Gala huipil in April.
fn with_stand_in() -> Driver {
  var user = start_sample()
  _ = user.send_away("red wedding", "Puebla\t2027-09\t2028-05\t50\t240")
  expect user.press("1s{down.repeat(4)}\r").contains("Red wedding huipil stands in, Apr 2027.")
  user.app.month = month("2027-04")
  user
}

const warning = "▼ 1 absence over the allowance. First: Red wedding huipil, May 2028."

test "a booking that's made later can mark a loan, until it's undone" {
  var user = with_stand_in()
  expect user.app.loan_marks.is_empty()

  screen = user.press("+")
  expect screen.contains("Red wedding huipil stays for 2 months.") and screen.contains(warning)
  expect user.app.marks.all(each => each.booking.piece != 2)
  expect user.absence_rows()[0].ends_with("▼ May 2028")
  expect user.press("").contains("128,800 of 120,000 lux-hours in 5 years, by the end of May 2028")

  undone = user.press("u")
  expect not undone.contains("▼") and undone.contains("118,400 of 120,000")
}

test "every screen warns of a marked loan, beside the marked bookings, which are all that n visits" {
  var user = with_stand_in()
  _ = user.press("+")
  screen = user.press(each("1", "2", "3", "4", "5", "6"))
  expect screen.contains(warning) and screen.contains("▼ 3 bookings over the allowance.")
  for _ in 0..4 {
    _ = user.press("1n")
    expect user.app.marks.any(each => each.due == user.app.month)
  }
}

test "a loan can mark a later booking, and not itself" {
  var user = start_sample()
  _ = user.send_away("silk", "Puebla\t2027-03\t2027-04\t50\t240")
  silk = user.app.museum.bookings[7]
  expect user.app.loan_marks.is_empty() and user.app.due(silk) == month("2028-02")
  expect user.total(4, "2028-02") == 61_440

  _ = user.press("6e\t\t\t{clear}47\r")
  expect user.total(4, "2028-02") == 60_000 and user.app.due(silk) is none
}

test "the warning has the count and the soonest, and follows the date" {
  var museum = small_museum()
  museum.add_absence(loan(1, "2027-01", "2027-06"))
  museum.add_absence(loan(2, "2026-01", "2027-01"))
  museum.add_absence(in_the_dark(2, "2027-02", ""))
  var user = start(museum)
  screen = user.press(escape)
  expect screen.contains("▼ 2 absences over the allowance. First: Huipil 2, Jan 2027.")
  expect not screen.contains("Nothing has to come down early.")

  // Huipil 2 is still over its allowance, but in the dark.
  user.app.set_today(on("2027-02-01"))
  expect user.press("").contains("▼ 1 absence over the allowance. First: Huipil 1, Apr 2027.")
  user.app.set_today(on("2027-05-01"))
  expect user.press("").contains("First: Huipil 1, May 2027.")
  user.app.set_today(on("2027-07-01"))
  expect user.press("").contains("Nothing has to come down early.")
}
