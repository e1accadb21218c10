import ./catalog { PastLight }
import ./fixtures { booking, case, month, on, piece, small_museum, span }

fn mark_of(museum: Museum, booked: Booking) -> Month? {
  booking_due(museum, booked, on("2027-01-08"))
}

test "a piece must come down in the month that would take it over" {
  long = booking(1, 1, "2027-01", "2027-06")
  expect mark_of(small_museum([long]), long) == month("2027-04")

  short = booking(1, 1, "2027-01", "2027-03")
  expect mark_of(small_museum([short]), short) is none
}

test "past light is added to the plan until it leaves the period" {
  planned = booking(1, 1, each("2027-01", "2027-02"), "2027-03")
  var museum = small_museum([planned])
  past = PastLight { span: span("2026-02", "2026-02"), lux: 200, hours: 200, place: "Loan" }
  museum.put_piece(Piece { ..piece(1), past: [past] })

  is_in_january = planned.span.first == month("2027-01")
  expect mark_of(museum, planned) == if is_in_january { month("2027-01") } else { none }
}

test "an earlier booking uses up the allowance of a later one, in any case" {
  later = booking(1, 2, "2027-09", "2027-11")
  earlier = booking(1, 1, "2027-01", "2027-02")
  museum = small_museum([later, earlier, booking(2, 1, "2027-03", "2027-05")])
  expect mark_of(museum, earlier) is none and mark_of(museum, later) == month("2027-10")
}

test "dimming a case lets its piece stay longer" {
  long = booking(1, 1, "2027-01", "2027-12")
  var museum = small_museum([long]), dimmed = case(1)
  dimmed.set_lux(month("2027-03"), 10)
  museum.put_case(dimmed)
  expect mark_of(museum, long) == month("2027-08")
}

test "a piece that's overdue is marked for this month, and a booking that has ended isn't" {
  long = booking(1, 1, "2027-01", "2027-09")
  museum = small_museum([long])
  expect booking_due(museum, long, on("2027-01-08")) == month("2027-04")
  expect booking_due(museum, long, on("2027-06-08")) == month("2027-06")
  expect booking_due(museum, long, on("2027-10-01")) is none
}
