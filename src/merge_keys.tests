// Merging from the Pieces screen, in the sample collection.
import ./catalog { PieceId }
import ./driver { Driver, clear, down, escape, rows_of, sample_on_jan_9, squeezed }
import ./fixtures { booking, month }
import ./record
import ./reports

fn Driver.merge(edit self, query: Str, number: Str) {
  expect @ask_to_merge(query, number).contains("Merge these two pieces?")
  expect @press("y").contains("Merged ")
  expect @app.pending is none and @app.dialogs.is_empty()
}

fn Driver.record(self, id: PieceId) -> List<record.Line> {
  record.lines(@app.museum, @app.museum.piece(id), @app.today.month)
}

// The share of its allowance that the list of pieces shows.
fn Driver.used(edit self, id: Int) -> Text {
  row = rows_of(@press("2{escape}")).first_where(each => each.starts_with("{id} ")) else return ""
  row.cut_last(' ').1 else ""
}

// The second Red wedding huipil is no. 15. With no community, it's listed before no. 2.
fn with_a_duplicate() -> Driver {
  var user = sample_on_jan_9()
  _ = user.press("2aRed wedding huipil\t\t\t90\t112\t300,000\t5\r")
  _ = user.press("raPuebla\t2026-01\t2026-09\t50\t240\r{escape}")
  user
}

test "a piece that looked fresh shows all its light once its duplicate is merged" {
  var user = with_a_duplicate()
  _ = user.press("1n")
  expect user.offer_rows().has("#2 Red wedding huipil both 3 of 3 months never")

  question = rows_of(user.ask_to_merge("red wedding", "2"))
  expect question.has("Duplicate: #15 Red wedding huipil")
    and question.has("Keep: #2 Red wedding huipil")
  expect user.press("y").contains("Merged #15 Red wedding huipil into #2 Red wedding huipil.")
  expect user.app.museum.pieces.size == 14 and user.used(2) == "90%" and user.used(15) == ""

  screen = user.press("/red wedding\r")
  expect screen.contains("San Felipe Usila") and screen.contains("may receive 120,000")
  expect user.record(2).map(line => line.dose.place) == List.filled(9, "Puebla")
  expect user.offer_rows().has("Red wedding huipil both 1 of 3 months Sep 2026")
}

test "one undo brings both entries back" {
  var user = with_a_duplicate()
  before = copy user.app.museum.value
  user.merge("red wedding", "2")
  _ = user.press("u")
  expect user.used(15) == "36%" and user.used(2) == "0%" and user.app.museum.value == before
}

test "a piece that's on show is merged at one yes" {
  var user = sample_on_jan_9()
  user.merge("gala", "2")
  expect user.app.museum.lane(1)[0] == booking(2, 1, "2026-11", "2027-06")
  expect user.app.due(booking(2, 1, "2026-11", "2027-06")) is none
  screen = user.press("1")
  expect screen.contains("▏Red wedding huipil") and screen.contains("31,600 of 120,000")
  expect screen.contains("2 bookings over the allowance")
}

test "neighboring bookings stay two, each with its mark, and the piece stays up between them" {
  var user = sample_on_jan_9()
  user.merge("triqui", "1")
  lane = user.app.museum.lane(1)
  expect lane == [booking(1, 1, "2026-11", "2027-06"), booking(1, 1, "2027-07", "2027-11")]
  expect user.app.due(lane[0]) == month("2027-04") and user.app.due(lane[1]) == month("2027-07")
  expect user.total(1, "2027-07") == 93_600 and user.app.marks.bookings.size == 4
  expect reports.changeovers(user.app.museum, user.app.today)
      .lines()
      .filter(line => line.contains("Entrance case"))
    == [
      "2026-11,Entrance case,,Gala huipil (no. 1),",
      `2027-04,Entrance case,Gala huipil (no. 1),,"Must rest from this month, but is still booked"`,
      `2027-07,Entrance case,Gala huipil (no. 1),,"Must rest from this month, but is still booked"`,
      "2027-12,Entrance case,Gala huipil (no. 1),,",
    ]
}

test "a loan's mark and most lux follow the kept piece's light and allowance" {
  var user = sample_on_jan_9()
  _ = user.send_away("diamond", "Puebla\t2027-09\t2028-05\t50\t240")
  expect user.absence_rows() == ["Diamond sarape Puebla Sep 2027 May 2028 50 138"]
  user.merge("diamond", "9")
  expect user.absence_rows() == ["Cochineal sarape Puebla Sep 2027 May 2028 50 28 ▼ Feb 2028"]
  expect user.press("").contains("130,240 of 120,000")
}

test "the days before a rest go to the kept piece" {
  var user = sample_on_jan_9()
  _ = user.press(down.repeat(3) + "se")
  user.merge("white gauze", "3")
  last = user.record(3).last() else panic("it has had light")
  expect last.dose.place == "Dim gallery, until 2027-01-09"
  expect last.dose.lux_hours() == 1920 and last.total == 92_880
}

test "past light that's in both entries counts twice" {
  var user = sample_on_jan_9()
  booked = booking(7, 2, "2027-04", "2027-11")
  expect user.app.due(booked) == month("2027-09")
  user.merge("everyday", "7")
  for each in month("2025-05")..=month("2025-10") {
    lines = user.record(7).filter(line => line.dose.month == each)
    expect lines.size == 2 and lines.all(line => line.dose.lux_hours() == 12_000)
  }

  expect user.used(7) == "120%" and user.app.due(booked) == month("2027-04")
}

test "a refusal gives its reason and leaves the form open, and a no changes nothing" {
  var user = sample_on_jan_9()
  (typed, reason) = each(
    ("", "Number can't be blank."),
    ("99", "There's no piece 99."),
    ("14", "Number can't be this piece's own."),
    ("0", "Number must be at least 1."),
    ("Pansy", "Number must be a whole number."),
  )
  expect user.ask_to_merge("heron", typed).contains(reason) and user.app.dialogs.size == 1
  question = rows_of(user.press("{clear}13\r"))
  expect question.has("Duplicate: #14 Heron servilleta") and question.has("Keep: #13 Pansy blouse")
  expect user.press(each("n", escape)).contains("Nothing was changed.")
  expect user.press("u").contains("There's nothing to undo.") and user.app.museum.pieces.size == 14
}

test "a clash is refused in the form, before any question" {
  var user = sample_on_jan_9()
  (query, number, reason) = each(
    (
      "gala",
      "5",
      "Gala huipil is in Entrance case, Nov 2026 to Jun 2027. White gauze huipil is in Dim gallery, Oct 2026 to May 2027.",
    ),
    ("gala", "8", "Indigo posahuanco wouldn't fit in Entrance case"),
  )
  expect squeezed(user.ask_to_merge(query, number)).contains(reason)
  expect user.app.dialogs.size == 1 and user.app.pending is none and user.app.revision == 0
}

test "the key is named on the Pieces screen and in the help, within 80 by 24" {
  var user = sample_on_jan_9()
  expect user.press("2").contains("s send away  m merge  x remove")
  help = user.press("?")
  expect help.contains("merge a piece that was entered twice into the one to keep")
  expect help.contains("escape close") and not help.contains("…")
}
