import ./catalog { PieceId }
import ./driver { clear, down, escape, left, right, sample_on_jan_9, start_on_jan_8 }
import ./exposure
import ./fixtures { booking, month, on, small_museum, year_in }
import ./museum { Museum }
import ./opening { MonthHours }

fn hours_of_part_months(museum: Museum) -> List<(PieceId, MonthHours)> {
  List.filled_by(museum.part_months.size, at => {
    (museum.part_months[at].piece, exposure.part_dose(museum, at).hours)
  })
}

test "stand-ins follow one another until the whole booking is safe" {
  var user = start_on_jan_8(small_museum([booking(1, 1, "2027-01", "2027-08")]))
  screen = user.press("s")
  expect screen.contains("Rest Huipil 1, Apr 2027 to Aug 2027") and screen.contains("3 of 5 months")
  expect user.press(down + "\r").contains("Huipil 3 stands in, Apr 2027 to Jun 2027.")
  expect year_in(user.app.museum, 1) == "11133311...."
  _ = user.press("s\r")
  expect year_in(user.app.museum, 1) == "11133322...." and user.app.marks.bookings.is_empty()
}

test "a piece that has no mark rests from the cursor" {
  var user = start_on_jan_8(small_museum([booking(1, 1, "2027-01", "2027-03")]))
  _ = user.press(right + right + "s" + escape)
  expect year_in(user.app.museum, 1) == "111........."
  _ = user.press("se")
  expect year_in(user.app.museum, 1) == "11.........."
}

test "an overdue piece comes down today, and its past stays as it was" {
  var user = start_on_jan_8(small_museum([booking(1, 1, "2026-01", "2027-02")]))
  expect user.press(left + "s\r").contains("The days so far stay on record.")
  expect user.app.museum.bookings
    == [booking(1, 1, "2026-01", "2026-12"), booking(2, 1, "2027-01", "2027-02")]
  expect hours_of_part_months(user.app.museum) == [(1, 80)]
}

test "it says so if nothing can stand in, or the booking is over" {
  var museum =
    small_museum([booking(1, 1, "2027-01", "2027-08"), booking(1, 1, "2026-12", "2026-12")])
  for id in 2..=4 { museum.remove_piece(PieceId(id)) }
  var user = start_on_jan_8(museum)
  expect user.press("s\r").contains("No rested piece")
  expect user.press(escape + left + "s").contains("That booking has already ended.")
}

test "a choice that's left open until the gap has begun keeps the light since then" {
  var user = start_on_jan_8(small_museum([booking(1, 1, "2027-01", "2027-08")]))
  _ = user.press("s")
  user.app.set_today(on("2027-04-03"))
  _ = user.press("\r")
  expect hours_of_part_months(user.app.museum) == [(1, 30)]
}

test "a choice that's left open beyond the gap's first month can't erase that month" {
  var user = start_on_jan_8(small_museum([booking(1, 1, "2027-01", "2027-08")]))
  _ = user.press("s")
  user.app.set_today(on("2027-05-01"))
  _ = user.press(each("\r", "e") + "y")
  expect year_in(user.app.museum, 1) == "11111111...."
  expect user.press("s").contains("Rest Huipil 1, May 2027 to Aug 2027")
}

test "a choice isn't taken after the clock is set back, when the stand-in would have more days" {
  var user = start_on_jan_8(small_museum([booking(1, 1, "2026-01", "2027-08")]))
  _ = user.press("s")
  user.app.set_today(on("2027-01-07"))
  expect user.press("\r").contains("The date has changed") and user.app.revision == 0
}

test "a corrected brightness counts for the days before a piece came down" {
  var user = start_on_jan_8(small_museum([
    booking(1, 1, "2027-01", "2027-01"),
    booking(1, 2, "2027-03", "2027-04"),
  ]))
  _ = user.press("se")
  expect user.app.marks.bookings.is_empty()

  // The case turns out to have been at 250 lux since the month began, and not 50.
  _ = user.press("3e\t\t\t{clear}250\r")
  expect user.press("2r").contains("20,000")
  expect user.app.marks.bookings.map(mark => mark.due) == [month("2027-04")]
}

test "a community is the same with a straight apostrophe or a curly one" {
  var user = sample_on_jan_9()
  _ = user.press("2/gala\re\t{clear}Me'phaa\r{escape}/everyday\re\t{clear}Me’phaa\r")
  expect user.press("1s").lines().any(line => {
    line.contains("Everyday huipil")
      and line.contains("community")
      and line.contains("3 of 3 months")
  })

  found = user.press("{escape}2{escape}/me'phaa\r")
  expect found.lines()[3].contains("Everyday huipil") and found.lines()[4].contains("Gala huipil")
}

test "a stand-in is offered only the light that its loan leaves" {
  var user = sample_on_jan_9()
  expect user.offer_rows()[0] == "Red wedding huipil both 3 of 3 months never"
  _ = user.send_away("red wedding", "Puebla\t2027-09\t2028-05\t50\t240")
  expect user.total(2, "2028-05") == 108_000
  offers = user.offer_rows()
  expect offers.size == 5 and offers[4] == "Red wedding huipil both 1 of 3 months never"
}

test "a stand-in is offered until it leaves, and is rested by dark months but not by a loan" {
  (typed, expected) = each(
    ("2027-01\t2027-03", "3 of 3 months Oct 2025"),
    ("2027-03\t2027-03\t0\t240", "3 of 3 months Oct 2025"),
    ("2027-06\t2027-06", "2 of 3 months Oct 2025"),
    ("2027-02\t2027-02\t1\t1", "3 of 3 months Feb 2027"),
    ("2027-03\t2027-03\t1\t1", ""),
    ("2027-04\t2027-04", ""),
    ("2027-02", ""),
  )
  var user = sample_on_jan_9()
  _ = user.send_away("everyday", "Puebla\t{typed}")
  expect user.app.museum.absences.size == 1
  offer = user.offer_rows().filter(row => row.starts_with("Everyday")).join("")
  expect offer.trim_prefix("Everyday huipil community ") == expected
}
