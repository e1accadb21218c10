import ./catalog { Dimensions }
import ./fixtures { booking, case, day, in_the_dark, loan, month, piece, small_museum }
import ./messages

test "a piece can go straight to another case, but can't share a month with it" {
  first = booking(1, 1, "2027-01", "2027-03")
  var museum = small_museum([first])
  expect museum.book(booking(1, 2, "2027-03", "2027-04")) fails :piece_is_booked(_)
  expect museum.book(booking(2, 1, "2026-01", "2028-01")) fails :case_is_booked(_)
  museum.book(booking(1, 2, "2027-04", "2027-04"))
  expect museum.booking_at(CaseId(1), month("2027-03")) == first
  expect messages.explain(museum, :piece_is_booked(first))
    == "Huipil 1 is in Case 1, Jan 2027 to Mar 2027."
}

test "a piece isn't turned on its side to fit" {
  var museum = small_museum()
  museum.put_piece(Piece { ..piece(1), size: Dimensions { width: 100, height: 90 } })
  expect museum.book(booking(1, 1, "2027-01", "2027-01")) fails :does_not_fit(_)
}

test "a piece can't grow, or its case shrink, while they're booked together" {
  var museum = small_museum([booking(1, 1, "2027-01", "2027-03")])
  larger = Piece { ..piece(1), size: Dimensions { width: 91, height: 100 } }
  smaller = Case { ..case(1), size: Dimensions { width: 90, height: 99 } }
  expect museum.put_piece(larger) fails :does_not_fit(_)
  expect museum.put_case(smaller) fails :does_not_fit(_)
}

test "only what has no bookings can be removed" {
  only = booking(1, 1, "2027-01", "2027-03")
  var museum = small_museum([only])
  expect museum.remove_piece(only.piece) fails :piece_is_booked(_)
  expect museum.remove_case(only.case) fails :case_is_booked(_)

  museum.unbook(only)
  museum.remove_piece(only.piece)
  museum.remove_case(only.case)
  expect museum.pieces.size == 3 and museum.next_piece_id() == 5
  expect museum.cases.size == 1 and museum.next_case_id() == 3
}

test "there's always a number that nothing has, however the others are numbered" (
  ids: List<PieceId>,
) {
  var museum = small_museum()
  for id in ids {
    museum.put_piece(piece(Int(id)))
    museum.put_case(case(Int(id)))
  }

  expect not museum.pieces.has(museum.next_piece_id())
  expect not museum.cases.has(museum.next_case_id())
}

test "a piece can leave straight from a case or another place, but can't share a month with it" {
  var museum = small_museum([booking(1, 1, "2027-01", "2027-03")])
  expect museum.add_absence(loan(1, "2027-03", "2027-05")) fails :piece_is_booked(_)
  expect museum.add_absence(in_the_dark(1, "2020-01", "")) fails :piece_is_booked(_)
  expect museum.add_absence(loan(9, "2027-04", "2027-05")) fails :unknown_piece(_)
  museum.add_absence(loan(1, "2027-04", "2027-05"))
  museum.add_absence(loan(2, "2027-01", "2027-05"))
  expect museum.add_absence(in_the_dark(1, "2027-05", "")) fails :piece_is_away(_)
  museum.add_absence(in_the_dark(1, "2027-06", ""))
  expect museum.absences.map(absence => messages.explain(museum, :piece_is_away(absence))) == [
    "Huipil 1 is away at Puebla, Apr 2027 to May 2027.",
    "Huipil 2 is away at Puebla, Jan 2027 to May 2027.",
    "Huipil 1 is away at Conservation, from Jun 2027 until further notice.",
  ]
}

test "a piece can't be booked while it's away, or removed while it has an absence" {
  var museum = small_museum()
  museum.add_absence(in_the_dark(1, "2027-06", ""))
  last = each("2027-06", "2199-12")
  expect museum.book(booking(1, 1, last, last)) fails :piece_is_away(_)
  expect museum.remove_piece(PieceId(1)) fails :piece_is_away(_)

  museum.remove_absence(in_the_dark(1, "2027-06", ""))
  museum.remove_piece(PieceId(1))
}

test "in the month of a rest, a piece can only leave in the dark, whichever is entered first" {
  (absence, is_possible) = each(
    (in_the_dark(1, "2027-01", ""), true),
    (loan(1, "2027-01", "2027-02", lux: 0), true),
    (loan(1, "2027-01", "2027-02", hours: 0), true),
    (loan(1, "2027-02", "2027-02"), true),
    (loan(1, "2026-12", "2026-12"), true),
    (loan(2, "2027-01", "2027-02"), true),
    (loan(1, "2027-01", "2027-02"), false),
    (loan(1, "2026-12", "2027-01"), false),
    (in_the_dark(1, "2026-12", "2027-01"), false),
  )
  part = PartMonth { piece: 1, case: 1, until: day("2027-01-08") }
  var rested = small_museum(), sent = small_museum()
  rested.add_part_month(part)
  sent.add_absence(absence)
  rested.add_absence(absence) catch :was_on_show(_) {}
  sent.add_part_month(part) catch :piece_is_away(_) {}
  expect rested.absences.is_empty() != is_possible and sent.part_months.is_empty() != is_possible
}
