import ./fixtures { booking, case, month, piece, small_museum, span }

test "a piece must come down in the month that would take it over" {
  long = booking(1, 1, "2027-01", "2027-06")
  expect due_down(small_museum([long]), long) == month("2027-04")

  short = booking(1, 1, "2027-01", "2027-03")
  expect due_down(small_museum([short]), short) is none
}

test "past light is added to the plan until it leaves the period" {
  planned = booking(1, 1, each("2027-01", "2027-02"), "2027-03")
  var museum = small_museum([planned])
  past = PastLight { span: span("2026-02", "2026-02"), lux: 200, hours: 200, place: "Loan" }
  museum.put_piece(Piece { ..piece(1), past: [past] })

  is_in_january = planned.span.first == month("2027-01")
  expect due_down(museum, planned) == if is_in_january { month("2027-01") } else { none }
}

test "an earlier booking uses up the allowance of a later one, in any case" {
  later = booking(1, 2, "2027-09", "2027-11")
  earlier = booking(1, 1, "2027-01", "2027-02")
  museum = small_museum([later, earlier, booking(2, 1, "2027-03", "2027-05")])
  expect due_down(museum, earlier) is none and due_down(museum, later) == month("2027-10")
}

test "dimming a case lets its piece stay longer" {
  long = booking(1, 1, "2027-01", "2027-12")
  var museum = small_museum([long]), dimmed = case(1)
  dimmed.set_lux(month("2027-03"), 10)
  museum.put_case(dimmed)
  expect due_down(museum, long) == month("2027-08")
}
