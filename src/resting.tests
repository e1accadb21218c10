import ./fixtures { booking, case, day, month, on, piece, small_museum, span, year_in }
import ./light { Dose, Lux }
import ./marks { over_without_booking }
import ./opening { DayHours, Schedule, Week }
import ./received { erased_light }
import ./stand_ins

// Its piece goes over in April.
fn long() -> Booking { booking(1, 1, "2027-01", "2027-09") }

fn rested(stand_in: Booking?, date: Str) -> Museum {
  rest(small_museum([long()]), long(), span("2027-04", "2027-09"), stand_in, on(date))
}

fn doses_in_april(museum: Museum) -> List<Dose> {
  exposure.doses(museum, museum.piece(PieceId(1))).filter(dose => dose.month == month("2027-04"))
}

test "the piece keeps the months that its stand-in can't cover" {
  expect year_in(rested(booking(2, 1, "2027-04", "2027-06"), "2027-01-08"), 1) == "111222111..."
  expect year_in(rested(booking(2, 1, "2027-04", "2027-09"), "2027-01-08"), 1) == "111222222..."
  expect year_in(rested(none, "2027-01-08"), 1) == "111........."
}

test "a piece that comes down in the middle of a month keeps the light of the days so far" {
  museum = rested(none, "2027-04-12")
  expect doses_in_april(museum) == [
    Dose {
      month: month("2027-04"),
      lux: 50,
      hours: 120,
      place: "Case 1, until 2027-04-12",
      origin: :part_month(0),
    },
  ]
  expect erased_light(small_museum([long()]), museum, on("2027-04-12")) is none
}

test "a piece that has just come down after a few days isn't rested" {
  brief = booking(2, 2, "2027-04", "2027-04")
  museum = rest(small_museum([long(), brief]), brief, brief.span, none, on("2027-04-02"))
  offered = stand_ins.suggest(museum, booking(1, 1, "2027-04", "2027-09"))
  expect offered.map(each => each.booking.piece) == [3, 4]
}

test "removing the days before a rest erases light" {
  expect erased_light(rested(none, "2027-04-12"), rested(none, "2027-01-08"), on("2027-05-01"))
    == (piece(1).id, month("2027-04"))
}

test "the days so far are kept at this month's brightness" {
  var before = small_museum([long()]), relit = case(1, 80)
  for (code, lux) in [("2027-03", 60), ("2027-04", 95), ("2027-05", 20)] {
    relit.set_lux(month(code), lux)
  }

  before.put_case(relit)
  after = rest(before, long(), span("2027-04", "2027-09"), none, on("2027-04-12"))
  expect doses_in_april(after).map(dose => (dose.lux, dose.hours)) == [(95, 120)]
}

type DayOfYear = Int where 0 <= it < 365

test "a piece's light is its case's brightness times the open hours, as they're now known" (
  days_up: DayOfYear,
  lux: Lux,
  week: [DayHours; 7],
) {
  whole_year = booking(1, 1, "2027-01", "2027-12")
  today = on("{day("2027-01-01").plus_days(days_up) else panic("it's in 2027")}")
  gap = Span { first: today.month, last: whole_year.span.last }
  var museum = rest(small_museum([whole_year]), whole_year, gap, none, today)

  museum.put_case(case(1, lux))
  museum.schedule = Schedule.new([Week { from: day("2027-01-01"), hours: week }], [])
  expect exposure.doses(museum, museum.piece(PieceId(1))).sum(dose => dose.lux_hours().units)
    == day("2027-01-01").through(today.date).sum(date => lux * week[date.weekday() - 1].units)
}

test "days on record that lie ahead, once the clock is put right, are found if they're too much" {
  museum = rested(none, "2027-04-12")
  expect over_without_booking(museum, on("2027-03-31")) == (PieceId(1), month("2027-04"))
  expect over_without_booking(museum, on("2027-04-01")) is none
  expect over_without_booking(rested(none, "2027-04-02"), on("2027-03-31")) is none
}
