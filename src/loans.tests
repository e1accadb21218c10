import ./driver { Driver, clear, down, escape, sample_on_jan_9, start_on_jan_8 }
import ./fixtures { booking, in_the_dark, loan, month, on, piece, small_museum }
import ./saved

// The Red wedding huipil is promised to Puebla, and stands in for the Gala huipil in April.
fn with_stand_in() -> Driver {
  var user = sample_on_jan_9()
  _ = user.send_away("red wedding", "Puebla\t2027-09\t2028-05\t50\t240")
  expect user.press("1s{down.repeat(4)}\r").contains("Red wedding huipil stands in, Apr 2027.")
  user.app.month = month("2027-04")
  user
}

const warning = "▼ 1 absence over the allowance. First: Red wedding huipil, May 2028."

test "a museum that's read back has the same loan, stand-ins and calendar" {
  var user = sample_on_jan_9()
  _ = user.send_away("red wedding", "Puebla\t2027-09\t2028-05\t50\t240")
  var reopened = start_on_jan_8(saved.decode(saved.encode(user.app.museum)))
  reopened.app.set_today(user.app.today)
  expect reopened.absence_rows() == ["Red wedding huipil Puebla Sep 2027 May 2028 50 55"]
  expect reopened.total(2, "2028-05") == 108_000
  expect reopened.offer_rows() == user.offer_rows() and reopened.press("5") == user.press("5")
}

test "a booking that's made later can mark a loan, until it's undone" {
  var user = with_stand_in()
  expect user.absence_rows() == ["Red wedding huipil Puebla Sep 2027 May 2028 50 50"]

  screen = user.press("1+")
  expect screen.contains("Red wedding huipil stays for 2 months.") and screen.contains(warning)
  expect user.app.marks.bookings.all(each => each.booking.piece != 2)
  expect user.absence_rows() == ["Red wedding huipil Puebla Sep 2027 May 2028 50 45 ▼ May 2028"]
  expect user.press("").contains("128,800 of 120,000 lux-hours in 5 years, by the end of May 2028")

  undone = user.press("u")
  expect not undone.contains("▼") and undone.contains("118,400 of 120,000")
}

test "every screen warns of a marked loan, beside the marked bookings, which are all that n visits" {
  var user = with_stand_in()
  _ = user.press("+")
  screen = user.press(each("1", "2", "3", "4", "5", "6"))
  expect screen.contains(warning) and screen.contains("▼ 3 bookings over the allowance.")
  for _ in 0..4 {
    _ = user.press("1n")
    expect user.app.marks.bookings.any(each => each.due == user.app.month)
  }
}

test "a loan can mark a later booking, and not itself" {
  var user = sample_on_jan_9()
  _ = user.send_away("silk", "Puebla\t2027-03\t2027-04\t50\t240")
  silk = user.app.museum.bookings[7]
  expect user.app.marks.loans.is_empty() and user.app.due(silk) == month("2028-02")
  expect user.total(4, "2028-02") == 61_440
  expect user.absence_rows() == ["Silk-flowered huipil Puebla Mar 2027 Apr 2027 50 47"]

  _ = user.press("6e\t\t\t{clear}47\r")
  expect user.total(4, "2028-02") == 60_000 and user.app.due(silk) is none
}

test "a loan that's edited to 0 lux loses its mark, though it still has no most lux" {
  var user = sample_on_jan_9()
  _ = user.send_away("gala", "Puebla\t2027-07\t2027-08\t50\t240")
  expect user.absence_rows() == ["Gala huipil Puebla Jul 2027 Aug 2027 50 none ▼ Jul 2027"]
  lit = user.press("")
  expect lit.contains("94,800 of 60,000 lux-hours in 3 years, by the end of Jul 2027")
  expect lit.contains("▼ 1 absence over the allowance.")
  expect user.app.due(booking(1, 1, "2026-11", "2027-06")) == month("2027-04")

  dark = user.press("e\t\t\t{clear}0\r")
  expect dark.contains("82,800 of 60,000 lux-hours in 3 years, by the end of Aug 2027")
  expect not dark.contains("absence over the allowance")
  expect user.absence_rows() == ["Gala huipil Puebla Jul 2027 Aug 2027 0 none"]
}

test "the warning has the count and the soonest, and follows the date" {
  var museum = small_museum()
  museum.add_absence(loan(1, "2027-01", "2027-06"))
  museum.add_absence(loan(2, "2026-01", "2027-01"))
  museum.add_absence(in_the_dark(2, "2027-02", ""))
  var user = start_on_jan_8(museum)
  screen = user.press(escape)
  expect screen.contains("▼ 2 absences over the allowance. First: Huipil 2, Jan 2027.")
  expect not screen.contains("Nothing has to come down early.")

  // Huipil 2 is still over its allowance, but in the dark.
  user.app.set_today(on("2027-02-01"))
  expect user.press("").contains("▼ 1 absence over the allowance. First: Huipil 1, Apr 2027.")
  user.app.set_today(on("2027-05-01"))
  expect user.press("").contains("First: Huipil 1, May 2027.")
  user.app.set_today(on("2027-07-01"))
  expect user.press("").contains("Nothing has to come down early.")
}

test "the list has the most lux of each absence that has hours" {
  (typed, expected) = each(
    ("2028-05\t50\t240", "May 2028 50 55"),
    ("2028-05\t0\t240", "May 2028 0 55"),
    ("\t0\t240", "— 0 8"),
    ("2027-09\t1\t0.01", "Sep 2027 1 200000"),
    ("2028-05\t50\t0", "May 2028 50"),
    ("2028-05", "May 2028 dark"),
  )
  var user = sample_on_jan_9()
  _ = user.send_away("red wedding", "Puebla\t2027-09\t{typed}")
  expect user.absence_rows() == ["Red wedding huipil Puebla Sep 2027 {expected}"]
}

test "there's no most lux if other light is too much in any period that has one of its months" {
  // Only the periods that end from April to December 2027 are over.
  var museum = small_museum([booking(1, 1, "2027-01", "2027-04")])
  (lent, expected) =
    each(("2026-04", "8"), ("2026-05", "none"), ("2027-12", "none"), ("2028-01", "10"))
  museum.add_absence(loan(1, lent, lent, lux: 0))
  var user = start_on_jan_8(museum)
  expect user.absence_rows()[0].ends_with(" 0 {expected}")
}

test "a loan at either end of the calendar has a most lux, even with the largest allowance" {
  var museum = small_museum()
  museum.put_piece(piece(2, lux_hours: light.LuxHours.units(Int.max_value())))
  edge = each("1900-01", "2199-12")
  for id in 1..=2 {
    museum.add_absence(loan(id, edge, edge, lux: 200_000, hours: 744))
  }

  // The calendar's first month has always begun, so it can't be dimmed.
  expect museum.absences.map(absence => most_lux(museum, absence, on("2027-01-08")) else -1)
    == [if edge == "1900-01" { -1 } else { 63 }, 200_000]
}

test "the most lux doesn't dim the months that have begun" {
  (typed, expected) = each(
    ("2026-11\t2027-06\t50", "20"),
    ("2026-09\t2027-06\t50", "0"),
    ("2026-08\t2027-06\t50", "none"),
    ("2026-11\t2027-06\t10", "31"),
    ("2027-02\t2027-09\t50", "31"),
    ("2026-01\t2026-04\t50", "62"),
    ("2026-01\t2026-06\t50", "none"),
  )
  var user = sample_on_jan_9()
  _ = user.send_away("heron", "Puebla\t{typed}\t240")
  expect user.absence_rows()[0].words().get(8) == expected
}
