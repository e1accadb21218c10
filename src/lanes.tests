import ./fixtures { booking, month, small_museum, year_in }

fn first() -> Booking { booking(1, 1, "2027-02", "2027-04") }

fn second() -> Booking { booking(2, 1, "2027-05", "2027-06") }

fn sample() -> Museum {
  small_museum([first(), second(), booking(3, 1, "2027-09", "2027-09")])
}

test "the queue's next place is after the bookings that run back to back" {
  expect year_in(sample(), 1) == ".11122..3..."
  expect first_empty_month(sample(), CaseId(1), month("2027-03")) == month("2027-07")
  expect first_empty_month(sample(), CaseId(1), month("2027-01")) == month("2027-01")
}

test "those behind move back only as far as they have to" {
  expect year_in(queue(sample(), booking(4, 1, "2027-01", "2027-02")), 1) == "4411122.3..."
  expect year_in(queue(sample(), booking(4, 1, "2027-01", "2027-05")), 1) == "44444111223."
  expect year_in(lengthen(sample(), first()), 1) == ".111122.3..."
}

test "shortening or removing a booking moves nothing else" {
  expect year_in(shorten(sample(), first()), 1) == ".11.22..3..."
  expect year_in(remove(sample(), first()), 1) == "....22..3..."
}

test "a booking moves by a month, or trades places with its neighbor" {
  expect year_in(move(sample(), first(), :earlier).0, 1) == "111.22..3..."
  expect year_in(move(sample(), second(), :later).0, 1) == ".111.22.3..."
  expect year_in(move(sample(), first(), :later).0, 1) == ".22111..3..."
  expect year_in(move(sample(), second(), :earlier).0, 1) == ".22111..3..."
  expect move(sample(), second(), :earlier).1 == -3
}

test "a piece isn't pushed into a month when it's in another case" {
  var museum = sample()
  museum.book(booking(2, 2, "2027-07", "2027-07"))
  expect lengthen(museum, first()) fails :piece_is_booked(_)
}

test "nothing is pushed off the calendar" {
  (oldest, latest) = (booking(1, 1, "1900-01", "1900-01"), booking(1, 1, "2199-12", "2199-12"))
  museum = small_museum([oldest, latest])
  expect move(museum, oldest, :earlier) fails :outside_calendar
  expect lengthen(museum, latest) fails :outside_calendar
  expect queue(museum, booking(2, 1, "2199-11", "2199-12")) fails :outside_calendar
  expect first_empty_month(museum, CaseId(1), month("2199-12")) is none
}
