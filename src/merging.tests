// Which entries can be merged, and what becomes of their light.
import ./away { Absence }
import ./catalog { Dimensions, PastLight, Piece, PieceId }
import ./exposure
import ./fixtures { booking, day, in_the_dark, loan, piece, small_museum, span }
import ./light { Allowance, Dose }
import ./messages
import ./museum { Booking, Museum, PartMonth }
import ./opening { Schedule, Week }
import ./saved

type Stay = booked(Booking) | rested(PartMonth) | away(Absence)

fn booked(id: Int, case: Int, first: Str, last: Str) -> Stay {
  :booked(booking(id, case, first, last))
}

fn rested(id: PieceId, case: catalog.CaseId, until: Str) -> Stay {
  :rested(PartMonth { piece: id, case, until: day(until) })
}

fn museum_with(stays: [Stay]) -> Museum {
  var made = small_museum()
  for stay in stays {
    match stay {
      :booked(each) => made.book(each)
      :rested(part) => made.add_part_month(part)
      :away(absence) => made.add_absence(absence)
    }
  }

  made
}

// The lines of these pieces' light records.
fn lines_of(made: Museum, ids: [PieceId]) -> List<Dose> {
  ids
    .flat_map(id => exposure.doses(made, made.piece(id)))
    .sorted_by(dose => (dose.month, dose.place[..], dose.lux, dose.hours))
}

fn why_not(made: Museum, duplicate: PieceId, kept: PieceId) -> Text {
  _ = made.merged(duplicate, kept) catch refusal { return messages.explain(made, refusal) }
  ""
}

test "the kept piece gets all that the duplicate had, and stays as it was otherwise" {
  past = PastLight { span: span("2025-01", "2025-02"), lux: 50, hours: 240, place: "Puebla" }
  var before = museum_with([
    booked(1, 1, "2027-02", "2027-03"),
    booked(2, 1, "2027-04", "2027-05"),
    booked(3, 2, "2027-02", "2027-05"),
    rested(2, 2, "2027-01-08"),
    :away(loan(2, "2027-09", "2027-10")),
    :away(loan(3, "2027-09", "2027-10")),
  ])
  before.put_piece(Piece { ..piece(1), past: [past] })
  before.put_piece(Piece {
    id: 2,
    name: "Rebozo",
    community: "Mitla",
    technique: "Ikat",
    size: Dimensions { width: 5, height: 5 },
    allowance: Allowance { lux_hours: 9, years: 9 },
    past: [past],
  })

  after = before.merged(2, 1)
  expect after.pieces.values() == [Piece { ..piece(1), past: [past, past] }, piece(3), piece(4)]
  expect after.bookings == [
    booking(1, 1, "2027-02", "2027-03"),
    booking(1, 1, "2027-04", "2027-05"),
    booking(3, 2, "2027-02", "2027-05"),
  ]
  expect after.part_months == [PartMonth { piece: 1, case: 2, until: day("2027-01-08") }]
  expect after.absences == [loan(1, "2027-09", "2027-10"), loan(3, "2027-09", "2027-10")]
  expect saved.decode(saved.encode(after)) == after
}

test "entries that were in two places at once aren't merged, whichever is kept" {
  stays: List<Stay> = each(
    [booked(1, 1, "2020-01", "2020-03"), booked(2, 2, "2020-03", "2020-04")],
    [booked(1, 1, "2199-12", "2199-12"), :away(in_the_dark(2, "2027-01", ""))],
    [:away(loan(1, "2027-01", "2027-03")), :away(loan(2, "2027-01", "2027-03"))],
    [:away(in_the_dark(1, "2030-01", "")), :away(in_the_dark(2, "2027-01", ""))],
    [rested(1, 1, "2027-01-08"), :away(loan(2, "2027-01", "2027-03"))],
    [rested(1, 1, "2027-01-08"), :away(in_the_dark(2, "2026-12", "2027-01"))],
    [rested(1, 1, "2027-01-08"), booked(2, 2, "2026-12", "2027-02")],
    [rested(1, 1, "2027-01-08"), rested(2, 2, "2027-01-08")],
    // They share only the 8th.
    [rested(3, 2, "2027-01-07"), rested(1, 1, "2027-01-08"), booked(2, 2, "2027-01", "2027-01")],
    [rested(3, 2, "2027-01-07"), rested(1, 1, "2027-01-08"), rested(2, 2, "2027-01-20")],
    // The clock was set back, and the later rest would take the first five days away.
    [rested(3, 1, "2027-01-14"), rested(1, 1, "2027-01-20"), rested(2, 2, "2027-01-05")],
  )
  (duplicate, kept) = each((PieceId(1), PieceId(2)), (PieceId(2), PieceId(1)))
  expect museum_with(stays).merged(duplicate, kept) fails :two_places(_, _)
}

test "entries that only follow each other are merged, with every line of their records" {
  stays: List<Stay> = each(
    [booked(1, 1, "2027-01", "2027-03"), booked(2, 2, "2027-04", "2027-04")],
    [booked(1, 1, "2027-01", "2027-03"), :away(in_the_dark(2, "2027-04", ""))],
    [:away(loan(1, "2027-01", "2027-03")), :away(loan(2, "2027-04", "2027-05"))],
    [rested(1, 1, "2027-01-08"), :away(in_the_dark(2, "2027-01", ""))],
    [rested(1, 1, "2027-01-08"), booked(2, 2, "2027-02", "2027-02")],
    // One stood in for the other.
    [rested(1, 1, "2027-01-08"), booked(2, 1, "2027-01", "2027-02")],
    [rested(1, 1, "2027-01-08"), rested(2, 1, "2027-01-08"), booked(3, 1, "2027-01", "2027-01")],
    // The second went up in another case, once the first was down.
    [rested(3, 2, "2027-01-08"), rested(1, 1, "2027-01-08"), booked(2, 2, "2027-01", "2027-01")],
    [rested(1, 1, "2027-01-08"), rested(3, 2, "2027-01-12"), rested(2, 2, "2027-01-20")],
  )
  (duplicate, kept) = each((PieceId(1), PieceId(2)), (PieceId(2), PieceId(1)))
  before = museum_with(stays)
  after = before.merged(duplicate, kept)
  expect lines_of(after, [kept]) == lines_of(before, [duplicate, kept])
  expect lines_of(after, [3]) == lines_of(before, [3])
}

test "days in two cases are refused even if the museum was closed" {
  var made = museum_with([rested(1, 1, "2027-01-08"), booked(2, 2, "2027-01", "2027-01")])
  made.schedule = Schedule.new([Week { from: day("2027-01-01"), hours: [0; 7] }], [])
  expect why_not(made, 1, 2)
    == "Huipil 2 is in Case 2, Jan 2027. Huipil 1 was in Case 1 until 2027-01-08. "
      + "One piece can't be in both places at once."
}

test "the kept piece has to fit every case that the duplicate is booked for" {
  var made = museum_with([booked(1, 1, "2020-01", "2020-01")])
  size = each(Dimensions { width: 91, height: 100 }, Dimensions { width: 90, height: 101 })
  made.put_piece(Piece { ..piece(2), size })
  expect why_not(made, 1, 2) == "Huipil 2 wouldn't fit in Case 1 (Jan 2020)."
  expect why_not(made, 2, 1) == ""
  expect why_not(made, 1, 9) == "There's no piece 9."
}
