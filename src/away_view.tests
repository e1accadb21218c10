import ./driver { clear, down, escape, home, sample_on_jan_9, start_on_jan_8, up }
import ./fixtures { in_the_dark, loan, on, small_museum }

test "absences are listed by first month and then piece, with the ended ones last" {
  var museum = small_museum()
  for absence in [
    loan(1, "2026-03", "2026-12"),
    loan(4, "2027-05", "2027-06"),
    loan(2, "2025-01", "2025-01"),
    in_the_dark(2, "2027-05", ""),
    loan(3, "2026-06", "2027-01"),
  ] {
    museum.add_absence(absence)
  }

  var user = start_on_jan_8(museum)
  expect user.absence_rows().map(row => row.words().list()[1..5].join(" ")) == [
    "3 Puebla Jun 2026",
    "2 Conservation May 2027",
    "4 Puebla May 2027",
    "2 Puebla Jan 2025",
    "1 Puebla Mar 2026",
  ]

  user.app.set_today(on("2027-02-01"))
  expect user.absence_rows().map(row => row.words().list()[1]).join(" ") == "2 4 2 1 3"
}

test "an absence is added, edited and removed, and each can be undone" {
  var user = start_on_jan_8(small_museum())
  expect user.press("6ex").contains("There are no absences.")
  expect user.send_away("huipil 2", "Puebla\t2027-05\t2027-06\t50\t240")
    .contains("Huipil 2 is away at Puebla, May 2027 to Jun 2027.")
  _ = user.send_away("huipil 3", "Conservation\t2027-08")
  both = [loan(2, "2027-05", "2027-06"), in_the_dark(3, "2027-08", "")]
  expect user.app.museum.absences == both

  // The selection follows the absence that was added, and then moves up the list with it.
  expect user.press("6e\t{clear}2027-02\r").contains("from Feb 2027 until further notice")
  expect user.press("x").contains("Removed the absence of Huipil 3.")
  expect user.app.museum.absences == [both[0]]
  _ = user.press("uu")
  expect user.app.museum.absences == both
  expect user.press(down + "uu").contains("There are no absences.")
}

test "an absence that's saved untouched is as it was" {
  var museum = small_museum()
  museum.add_absence(
    each(
      loan(1, "2026-12", "2027-02", hours: 200.5),
      loan(1, "2026-12", "2027-02", lux: 0),
      in_the_dark(1, "2026-12", ""),
    )
  )
  var user = start_on_jan_8(museum)
  _ = user.press("6e\r")
  expect user.app.revision == 1 and user.app.museum.value == museum
}

test "an edit that's refused keeps the absence as it was" {
  var user = sample_on_jan_9()
  _ = user.send_away("gala", "Conservation\t2027-07\t2027-08")
  expect user.press("6e\t{clear}2027-06\r").contains("Not possible: Gala huipil is in Entrance")
  expect user.app.museum.absences == [in_the_dark(1, "2027-07", "2027-08")]
}

test "an absence that shares a month with a booking or another absence is refused" {
  var user = sample_on_jan_9()
  expect user.send_away("gala", "Conservation\t2027-06\t2027-08")
    .contains("Not possible: Gala huipil is in Entrance case, Nov 2026 to Jun 2027.")
  _ = user.press("{up}{clear}2027-07\r")
  expect user.send_away("gala", "Puebla\t2027-08\t2027-09")
    .contains("Not possible: Gala huipil is away at Conservation, Jul 2027 to Aug 2027.")
  expect user.app.museum.absences == [in_the_dark(1, "2027-07", "2027-08")]
}

test "a booking isn't lengthened if that would push another into its piece's absence" {
  var user = sample_on_jan_9()
  _ = user.send_away("triqui", "Conservation\t2027-12\t2027-12")
  before = copy user.app.museum.bookings
  expect user.press("1+")
    .contains("Not possible: Long Triqui huipil is away at Conservation, Dec 2027.")
  expect user.app.museum.bookings == before
}

test "a piece that was rested this month can leave in the dark, and for light from the next" {
  var user = sample_on_jan_9()
  _ = user.press(down.repeat(3) + "se")
  expect user.send_away("white gauze", "Puebla\t2027-01\t2027-02\t50\t240")
    .contains("Not possible: White gauze huipil was in Dim gallery until 2027-01-09.")
  _ = user.press("{up.repeat(3)}{clear}2027-02\r")
  _ = user.send_away("white gauze", "Conservation\t2027-01\t2027-01")
  expect user.app.museum.absences
    == [loan(5, "2027-02", "2027-02"), in_the_dark(5, "2027-01", "2027-01")]
  expect user.total(5, "2027-01") - user.total(5, "2026-12") == 1920
}

test "a mistake is refused with its reason, and the form stays open" {
  (typed, reason) = each(
    (" \t2027-09", "Place can't be blank."),
    ("Puebla", "First month must be a month such as"),
    ("Puebla\t2027-09\t2027-08", "Last month can't be before the first."),
    ("Puebla\t2027-09\t2028-05\t50", "Hours can't be blank if there's a brightness."),
    ("Puebla\t2027-09\t2028-05\t\t240", "Brightness can't be blank if there are hours."),
    ("Puebla\t2027-09\t\t50\t240", "Last month can only be blank if the piece is in the dark."),
    ("Puebla\t2027-09\t2028-05\t200,001\t240", "Brightness must be from 0 to 200,000."),
    ("Puebla\t2027-09\t2028-05\t50\t744.01", "Hours must be from 0 to 744."),
  )
  var user = sample_on_jan_9()
  screen = user.send_away("red wedding", typed)
  expect screen.contains(reason) and screen.contains("Absence of Red wedding huipil")
  expect user.app.revision == 0
}

test "a brightness or hours of 0 are dark, and need no last month" {
  var user = sample_on_jan_9()
  _ = user.send_away("red wedding", "Store\t2027-09\t\t" + each("0\t240", "50\t0"))
  expect user.press("6").contains("In the dark, at ")
}

test "with no last month, the total is for this month, or for the first if that's later" {
  (first, expected) = each(
    ("2026-01", "72,000 of 120,000 lux-hours in 5 years, by the end of Jan 2027"),
    ("2030-06", "48,000 of 120,000 lux-hours in 5 years, by the end of Jun 2030"),
  )
  var user = sample_on_jan_9()
  _ = user.send_away("everyday", "Store\t{first}")
  expect user.press("6").contains(expected)
}

test "the keys are named on the screens and in the help, in 80 by 24" {
  var user = sample_on_jan_9()
  _ = user.send_away("red wedding", "Puebla\t2027-09")
  expect user.press(escape + home).contains("s send away")
  screen = user.press("6")
  expect screen.contains("6 Away") and screen.contains("q quit")
  expect screen.contains("e edit  x remove")
  help = user.press("?")
  expect help.contains("send the piece away") and help.contains("edit or remove the absence")
  expect help.contains("escape close") and not help.contains("…")
}
