import ./catalog { Case, Dimensions, LuxChange, PastLight }
import ./fixtures { booking, case, day, month, piece, small_museum, span }
import ./opening { Hours, Schedule, SpecialDays }

// Piece 1 has to rest for these months.
fn gap() -> Booking { booking(1, 1, "2027-04", "2027-06") }

fn museum_with(others: [Booking]) -> Museum {
  small_museum([booking(1, 1, "2027-01", "2027-06")] + others)
}

// Each suggestion's piece, and its number of months.
fn offers(museum: Museum) -> List<(Int, Int)> {
  suggest(museum, gap()).map(each => (Int(each.booking.piece), each.booking.span.length()))
}

test "the same community comes before the same technique, and strangers aren't offered" {
  var museum = museum_with([])
  museum.put_piece(Piece { ..piece(2), community: "Yalálag" })
  museum.put_piece(Piece { ..piece(3), technique: "Gauze" })
  museum.put_piece(Piece { ..piece(5), community: "Yalálag", technique: "Gauze" })
  expect offers(museum) == [(4, 3), (3, 3), (2, 3)]
}

test "a piece that's too large, on show or just taken down isn't offered" {
  var museum =
    museum_with([booking(3, 2, "2027-04", "2027-04"), booking(4, 2, "2027-03", "2027-03")])
  museum.put_piece(Piece { ..piece(2), size: Dimensions { width: 90, height: 101 } })
  expect offers(museum) == []
}

test "a stand-in leaves enough light for its later bookings" {
  museum = museum_with([
    booking(2, 2, "2027-09", "2027-11"),
    booking(3, 2, "2028-01", "2028-02"),
    booking(4, 2, "2028-04", "2028-06"),
  ])
  expect offers(museum) == [(4, 3), (3, 1)]
}

test "a stand-in comes down in time for its next case" {
  expect offers(museum_with([booking(2, 2, "2027-06", "2027-06")])) == [(3, 3), (4, 3), (2, 2)]
}

test "past light counts until it leaves the period, and the longest rested comes first" {
  var museum = museum_with([])
  for (id, code) in [(2, "2026-04"), (3, "2026-05"), (4, "2020-01")] {
    past = PastLight { span: span(code, code), lux: 1000, hours: 200, place: "Loan" }
    museum.put_piece(Piece { ..piece(id), past: [past] })
  }

  expect offers(museum) == [(4, 3), (2, 3)]
}

test "a month on show with no light is a month of rest" {
  var museum = museum_with([booking(2, 2, "2027-02", "2027-03")])
  expect offers(museum) == [(3, 3), (4, 3)]

  if each(true, false) {
    museum.put_case(Case { ..case(2), changes: [LuxChange { from: month("2027-03"), lux: 0 }] })
  } else {
    closed = SpecialDays { first: day("2027-03-01"), last: day("2027-03-31"), hours: 0, reason: "" }
    museum.schedule = Schedule.new(museum.schedule.weeks, [closed])
  }

  expect offers(museum) == [(3, 3), (4, 3), (2, 2)]
  expect suggest(museum, gap())[2].last_lit == month("2027-02")
}

test "the least past light in the month before ends a rest, but none at all doesn't" {
  var museum = museum_with([])
  for (id, lux, hours) in [(2, 1, Hours.units(1)), (3, 0, 200), (4, 50, 0)] {
    past = PastLight { span: span("2027-03", "2027-03"), lux, hours, place: "Loan" }
    museum.put_piece(Piece { ..piece(id), past: [past] })
  }

  expect offers(museum) == [(3, 3), (4, 3)]
}
