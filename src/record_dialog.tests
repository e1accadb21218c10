import ./away { Absence }
import ./catalog { PastLight }
import ./driver { down, escape, home, rows_of, sample_on_jan_9, squeezed, start_on_jan_8, up }
import ./fixtures { booking, day, loan, month, small_museum, span }
import ./museum { Museum, PartMonth }

test "past light joins the record, and brings the mark forward" {
  var user = start_on_jan_8(small_museum([booking(1, 1, "2027-01", "2027-03")]))
  rows = rows_of(user.press("raPuebla\t2026-05\t2026-06\t45\t200.5\r"))
  expect rows.has("Jun 2026 Puebla 45 200.5 9,022.5 18,045 past")
  expect rows.has("Jan 2027 Case 1 50 310 15,500 33,545 this month")
  expect rows.has("Feb 2027 Case 1 50 280 14,000 ▼ 47,545 planned")
  expect user.app.marks.bookings.map(mark => mark.due) == [month("2027-02")]

  expect user.press(home + "x").contains("Erase light that's on record?")
  expect not user.press("y").contains("Puebla") and user.app.marks.bookings.is_empty()
}

test "x asks before it removes the least past light, but not if it's at 0 lux or 0 hours" {
  (lighting, asks) = each(("0\t240", false), ("50\t0", false), ("1\t0.01", true))
  var user = sample_on_jan_9()
  expect user.press("2/heron\rraPuebla\t2026-05\t2026-06\t{lighting}\r").contains("Jun 2026")

  rows = rows_of(user.press("x"))
  expect rows.any(row => row.contains("Months: May 2026 to Jun 2026")) == asks
  expect (user.app.pending is not none) == asks
  expect user.app.museum.piece(14).past.size == if asks { 1 } else { 0 }
}

test "a booked month isn't removed from the record" {
  var user = start_on_jan_8(small_museum([booking(1, 1, "2027-01", "2027-03")]))
  _ = user.press("rx" + escape)
  expect user.app.revision == 0 and user.app.dialogs.is_empty()
}

test "past light has to be in the past" {
  var user = start_on_jan_8(small_museum())
  (keys, message) = each(
    ("\t2027-02\r", "First month can't be in the future."),
    ("\t2026-02\t2026-01\r", "Last month can't be before the first."),
    ("\t2026-02\t\t50\t745\r", "Hours must be from 0 to 744."),
  )
  expect user.press("2ra" + keys).contains(message)
}

test "the days before a piece came down keep it and its case, until they're removed after a y" {
  var user = start_on_jan_8(small_museum([booking(1, 1, "2027-01", "2027-03")]))
  _ = user.press("se")
  for keys in ["3x", "2x"] {
    expect user.press(keys).contains("Not possible: Huipil 1 was in Case 1 until 2027-01-08.")
  }

  expect user.press("rx").contains("Erase light that's on record?")
  expect user.press("y").contains("It has had no light")
  expect user.press(escape + "x").contains("Removed Huipil 1.")
}

test "the days before a rest come first in their month, and x removes only the chosen ones" {
  var user = start_on_jan_8(small_museum([
    booking(2, 1, "2027-01", "2027-01"),
    booking(1, 2, "2027-01", "2027-01"),
  ]))

  // Both pieces come down, and then the first goes up again in the other case.
  _ = user.press("se" + down + "se" + up + "\r\r")
  rows = rows_of(user.press("r"))
  at = rows.find_where(row => row.ends_with("50 80 4,000 15,500 this month")) else panic("no days")
  expect rows[at + 1].starts_with("Jan 2027 Case 1, from 2027-01-09 50 230")
  _ = user.press(home + "xy")
  expect user.app.museum.part_months.map(part => part.piece) == [2]
}

test "of two lines that look alike after a merge, x removes the chosen one's past light" {
  var user = start_on_jan_8(small_museum())
  _ = user.press("2raPuebla\t2026-01\t2026-09\t50\t240\r{escape}")
  _ = user.press("{down}raPuebla\t2026-02\t2026-03\t50\t240\r{escape}m1\ry{home}r")
  expect user.total(1, "2026-12") == 11 * 12_000

  // February's lines are the second and the third.
  (row, months_left) = each((1, 2), (2, 9))
  _ = user.press(home + down.repeat(row) + "xy")
  expect user.total(1, "2026-12").units == months_left * 1_200_000
}

test "x does nothing on a loan's line, and names the months of the past light that looks like it" {
  var user = sample_on_jan_9()
  _ = user.send_away("red wedding", "Puebla\t2026-02\t2026-03\t50\t240")
  expect user.press("raPuebla\t2026-01\t2026-09\t50\t240\r{escape}").contains("110%")

  // February's lines are the second and the third.
  expect not user.press("r" + home + down + down).contains("x remove")
  _ = user.press("xy")
  expect user.app.revision == 2

  question = user.press(up + "x")
  expect question.contains("Erase light") and question.contains("Jan 2026 to Sep 2026")
  screen = squeezed(user.press("y"))
  expect screen.count("Puebla 50 240") == 2 and user.total(2, "2026-12") == 24_000
  expect screen.contains("Feb 2026 Puebla") and screen.contains("Mar 2026 Puebla")
}

test "x does nothing on a booking's line that looks like past light" {
  var user = sample_on_jan_9()
  _ = user.press("raEntrance case\t2026-06\t2026-11\t50\t200\r")
  expect user.press(home + down.repeat(5)).contains("x remove this past light")
  expect not user.press(down).contains("x remove")
  _ = user.press("xy")
  expect user.app.revision == 1
}

// Each place and its hours are those of a line that a booking, a loan or a rest has below.
const disguises: List<(Text, opening.MonthHours)> = [
  ("Case 1", 310),
  ("Case 2, until 2026-07-10", 100),
  ("Case 2, up and down on 2026-07-10", 0),
]

type Small = Int where 0 <= it <= 2

data PastDraft { start: Small, more: Small, disguise: Small }

// An entry's months, and what x should leave of the museum on one of its lines.
data Entry { span: months.Span, without: Museum }

test "among any look-alikes, x removes the chosen line's own entry, or nothing" (
  drafts: [PastDraft; 3],
  rest_cases: [Bool; 4],
) {
  var museum = small_museum([booking(1, 1, "2026-08", "2026-10")])
  museum.add_absence(Absence { ..loan(1, "2026-05", "2026-06", hours: 310), place: "Case 1" })
  for is_first in rest_cases {
    case = catalog.CaseId(if is_first { 1 } else { 2 })
    museum.add_part_month(PartMonth { piece: 1, case, until: day("2026-07-10") })
  }

  past = drafts.map(draft => {
    (first, (place, hours)) = (month("2026-05") + draft.start, disguises[draft.disguise])
    PastLight { span: months.Span { first, last: first + draft.more }, lux: 50, hours, place }
  })

  piece = catalog.Piece { ..museum.piece(1), past }
  museum.put_piece(piece)

  // In each month, the lines are in this order.
  var entries = List<Entry>()
  for at, each in past {
    var without = copy museum
    without.put_piece(catalog.Piece { ..piece, past: past[..at] + past[at + 1..] })
    entries.push(Entry { span: each.span, without })
  }

  for at in 0..rest_cases.size {
    var without = copy museum
    without.remove_part_month(at)
    entries.push(Entry { span: span("2026-07", "2026-07"), without })
  }

  entries.push(Entry { span: span("2026-05", "2026-06"), without: museum })
  entries.push(Entry { span: span("2026-08", "2026-10"), without: museum })

  var user = start_on_jan_8(museum)
  _ = user.press("2r" + home)
  for each in month("2026-05")..=month("2026-10") {
    for entry in entries.filter(entry => entry.span.has(each)) {
      var trial = copy user
      expect trial.press("").contains("x remove") == (entry.without != museum)
      asked = trial.press("x")
      expect trial.app.pending is none or asked.contains(entry.span.name())
      _ = trial.press("y")
      expect trial.app.museum.value == entry.without
      _ = user.press(down)
    }
  }
}
