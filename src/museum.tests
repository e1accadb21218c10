import ./catalog { Dimensions }
import ./fixtures { booking, case, month, piece, small_museum }

test "a piece can go straight to another case, but can't share a month with it" {
  first = booking(1, 1, "2027-01", "2027-03")
  var museum = small_museum([first])
  expect museum.book(booking(1, 2, "2027-03", "2027-04")) fails :piece_is_booked(_)
  expect museum.book(booking(2, 1, "2026-01", "2028-01")) fails :case_is_booked(_)
  museum.book(booking(1, 2, "2027-04", "2027-04"))
  expect museum.booking_at(CaseId(1), month("2027-03")) == first
  expect museum.explain(:piece_is_booked(first)) == "Huipil 1 is in Case 1, Jan 2027 to Mar 2027."
}

test "a piece isn't turned on its side to fit" {
  var museum = small_museum()
  museum.put_piece(Piece { ..piece(1), size: Dimensions { width: 100, height: 90 } })
  expect museum.book(booking(1, 1, "2027-01", "2027-01")) fails :does_not_fit(_)
}

test "a piece can't grow, or its case shrink, while they're booked together" {
  var museum = small_museum([booking(1, 1, "2027-01", "2027-03")])
  larger = Piece { ..piece(1), size: Dimensions { width: 91, height: 100 } }
  smaller = Case { ..case(1), size: Dimensions { width: 90, height: 99 } }
  expect museum.put_piece(larger) fails :does_not_fit(_)
  expect museum.put_case(smaller) fails :does_not_fit(_)
}

test "only what has no bookings can be removed" {
  only = booking(1, 1, "2027-01", "2027-03")
  var museum = small_museum([only])
  expect museum.remove_piece(only.piece) fails :piece_is_booked(_)
  expect museum.remove_case(only.case) fails :case_is_booked(_)

  museum.unbook(only)
  museum.remove_piece(only.piece)
  museum.remove_case(only.case)
  expect museum.pieces.size == 3 and museum.next_piece_id() == 5
  expect museum.cases.size == 1 and museum.next_case_id() == 3
}

test "there's always a number that nothing has, however the others are numbered" (
  ids: List<PieceId>,
) {
  var museum = small_museum()
  for id in ids {
    museum.put_piece(piece(Int(id)))
    museum.put_case(case(Int(id)))
  }

  expect not museum.pieces.has(museum.next_piece_id())
  expect not museum.cases.has(museum.next_case_id())
}
