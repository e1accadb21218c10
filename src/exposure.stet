// Adds a piece's past light to its bookings and its loans.
//
// The spec functions give light in hundredths of a lux-hour. Those that take `years` and `last`
// give it for the period of so many years that ends with the month `last`.
import time { Date }
import ./away { Absence }
import ./catalog { CaseId, PastLight, Piece, PieceId }
import ./light { Dose, Lux, Origin, Usage, exact_total, in_period }
import ./months { Day, Month, Span }
import ./museum { Booking, Museum, PartMonth, holds_up, last_rest }
import ./opening { MonthHours, is_after }

// The hours of a piece that's booked for the case in this month: those after any rest on record.
pub spec fn booked_hours(museum: Museum, piece: PieceId, case: CaseId, month: Month) -> MonthHours {
  opaque
  museum.schedule.hours_in(month, last_rest(museum.part_months, piece, case, month))
}

pub spec fn booked_light(museum: Museum, booking: Booking, years: Int, last: Int) -> Int {
  case = museum.cases.get(booking.case) else return 0
  range_list(booking.span.first, booking.span.last + 1).sum(month => {
    if in_period(month, years, last) and 0 <= month < months.count {
      case.lux_in(month) * booked_hours(museum, booking.piece, booking.case, month).units
    } else {
      0
    }
  })
}

pub spec fn past_light(past: PastLight, years: Int, last: Int) -> Int {
  range_list(past.span.first, past.span.last + 1).sum(month => {
    if in_period(month, years, last) { past.lux * past.hours.units } else { 0 }
  })
}

// What each month of the absence adds.
pub spec fn monthly_light(absence: Absence) -> Int {
  claim result >= 0

  if absence.lighting is some(lighting) { lighting.lux * lighting.hours.units } else { 0 }
}

pub spec fn absence_light(absence: Absence, years: Int, last: Int) -> Int {
  range_list(absence.span().first, absence.span().last + 1).sum(month => {
    if in_period(month, years, last) { monthly_light(absence) } else { 0 }
  })
}

pub spec fn light_from_absences(absences: [Absence], piece: PieceId, years: Int, last: Int) -> Int {
  absences.sum(absence => if absence.piece == piece {
    absence_light(absence, years, last)
  } else {
    0
  })
}

pub spec fn light_from_bookings(
  museum: Museum,
  bookings: [Booking],
  piece: PieceId,
  years: Int,
  last: Int,
) -> Int {
  bookings.sum(booking => if booking.piece == piece {
    booked_light(museum, booking, years, last)
  } else {
    0
  })
}

pub spec fn part_light(museum: Museum, at: Int) -> Int {
  opaque

  claim result >= 0

  part = museum.part_months.get(at) else return 0
  case = museum.cases.get(part.case) else return 0
  case.lux_in(part.month())
    * museum.schedule.hours_through(part.until, museum.rest_before_part(at)).units
}

// The light from the first `count` part months.
pub spec fn light_from_parts(
  museum: Museum,
  count: Int,
  piece: PieceId,
  years: Int,
  last: Int,
) -> Int {
  range_list(0, count).sum(at => {
    if museum.part_months.get(at) is some(part)
        and part.piece == piece
        and in_period(part.month(), years, last) {
      part_light(museum, at)
    } else {
      0
    }
  })
}

pub spec fn all_light(museum: Museum, piece: Piece, years: Int, last: Int) -> Int {
  piece.past.sum(past => past_light(past, years, last))
    + light_from_bookings(museum, museum.bookings, piece.id, years, last)
    + light_from_parts(museum, museum.part_months.size, piece.id, years, last)
    + light_from_absences(museum.absences, piece.id, years, last)
}

// Whether this day's hours are among those that `booked_light` adds up.
spec fn booking_counts(museum: Museum, booking: Booking, day: Day) -> Bool {
  month = months.of_day(day)
  booking.span.has(month) and is_after(day, museum.rest_before(booking, month))
}

// The same, for `part_light`.
spec fn part_counts(museum: Museum, at: Int, day: Day) -> Bool {
  part = museum.part_months.get(at) else return false
  part.month() == months.of_day(day)
    and day <= part.until
    and is_after(day, museum.rest_before_part(at))
}

// Two stays that count the same day are of different pieces in different cases, in any museum.
pub proof fn no_day_is_counted_twice(museum: Museum, day: Day) {
  claim every i, one in museum.bookings {
    every j, other in museum.bookings {
      if i != j and booking_counts(museum, one, day) and booking_counts(museum, other, day) {
        one.piece != other.piece and one.case != other.case
      }
    }
  }

  claim every i, one in museum.part_months {
    every other in museum.bookings {
      if part_counts(museum, i, day) and booking_counts(museum, other, day) {
        one.piece != other.piece and one.case != other.case
      }
    }
  }

  claim every i, one in museum.part_months {
    every j, other in museum.part_months {
      if i < j and part_counts(museum, i, day) and part_counts(museum, j, day) {
        one.piece != other.piece and one.case != other.case
      }
    }
  }
}

pub fn booked_doses(museum: Museum, booking: Booking) -> List<Dose> {
  claim every years: Int, last: Int {
    exact_total(result, years, last) == booked_light(museum, booking, years, last)
  }

  claim every month: Month {
    has_light(result, month) == is_lit_by_booking(museum, booking, month)
  }

  claim result.size == booking.span.length()
  claim museum.cases.get(booking.case) is some(shown_in) and every at, dose in result {
    dose.month == booking.span.first + at
      and dose.lux == shown_in.lux_in(dose.month)
      and dose.hours == booked_hours(museum, booking.piece, booking.case, dose.month)
  }

  case = museum.case(booking.case)

  // A long booking mustn't search all the part months for each of its own.
  rests = museum.part_months.filter(part => {
    (part.piece == booking.piece or part.case == booking.case) and booking.span.has(part.month())
  })

  var doses = List<Dose>()
  for month in booking.span.first..booking.span.last + 1 {
    invariant doses.size == month - booking.span.first
    invariant every at, dose in doses {
      dose.month == booking.span.first + at
        and dose.lux == case.lux_in(dose.month)
        and dose.hours == booked_hours(museum, booking.piece, booking.case, dose.month)
    }

    after = last_rest(rests, booking.piece, booking.case, month)
    prove after == museum.rest_before(booking, month) by {
      other_part_months_dont_count(museum.part_months, rests, booking.piece, booking.case, month)
    }

    hours = museum.schedule.hours_in(month, after)
    prove hours == booked_hours(museum, booking.piece, booking.case, month)
    doses.push(Dose {
      month,
      lux: case.lux_in(month),
      hours,
      place: if after is some(day) { "{case.name}, from {day_after(day)}" } else { case.name },
      origin: :booking,
    })
  }

  doses
}

pub proof fn other_part_months_dont_count(
  all: [PartMonth],
  some_of: [PartMonth],
  piece: PieceId,
  case: CaseId,
  month: Month,
) {
  require every part in some_of { all.has(part) }
  require every part in all { not holds_up(part, piece, case, month) or some_of.has(part) }
  claim last_rest(some_of, piece, case, month) == last_rest(all, piece, case, month)
}

// One dose for each month of the span, all alike.
fn steady_doses(span: Span, lux: Lux, hours: MonthHours, place: Str, origin: Origin) -> List<Dose> {
  claim every years: Int, last: Int {
    exact_total(result, years, last) == range_list(span.first, span.last + 1).sum(month => {
      if in_period(month, years, last) { lux * hours.units } else { 0 }
    })
  }

  claim every month: Month {
    has_light(result, month) == (span.has(month) and lux > 0 and hours > 0)
  }

  claim result.size == span.length()
  claim every at, dose in result {
    dose.month == span.first + at and dose.lux == lux and dose.hours == hours
  }

  var doses = List<Dose>()
  for month in span.first..span.last + 1 { doses.push(Dose { month, lux, hours, place, origin }) }
  doses
}

// `at` is the entry's position in its piece's past light.
fn past_doses(past: PastLight, at: Size) -> List<Dose> {
  claim every years: Int, last: Int {
    exact_total(result, years, last) == past_light(past, years, last)
  }

  claim every month: Month { has_light(result, month) == is_lit_by_past(past, month) }

  steady_doses(past.span, past.lux, past.hours, past.place, :past_light(at))
}

// A dark absence has none.
fn absence_doses(absence: Absence) -> List<Dose> {
  claim every years: Int, last: Int {
    exact_total(result, years, last) == absence_light(absence, years, last)
  }

  claim every month: Month {
    has_light(result, month) == is_lit_by_absence(absence, month)
  }

  lighting = absence.lighting_unless_dark() else return []
  steady_doses(absence.span(), lighting.lux, lighting.hours, absence.place, :absence)
}

pub fn part_dose(museum: Museum, at: Size) -> Dose {
  claim result.month == museum.part_months[at].month()
  claim result.lux * result.hours.units == part_light(museum, at)

  part = museum.part_months[at]
  case = museum.case(part.case)
  after = museum.rest_before_part(at)
  Dose {
    month: part.month(),
    lux: case.lux_in(part.month()),
    hours: museum.schedule.hours_through(part.until, after),
    place: "{case.name}, {days_name(after, part.until)}",
    origin: :part_month(at),
  }
}

fn days_name(after: Day?, until: Day) -> Text {
  rest = after else return "until {until}"
  if rest < until { "from {day_after(rest)} until {until}" } else { "up and down on {until}" }
}

fn day_after(day: Day) -> Date { day.plus_days(1) else panic("a Day is before 2200") }

spec fn is_lit_by_past(past: PastLight, month: Month) -> Bool {
  past.span.has(month) and past.lux > 0 and past.hours > 0
}

pub spec fn is_lit_by_absence(absence: Absence, month: Int) -> Bool {
  absence.span().has(month)
    and absence.lighting is some(lighting)
    and lighting.lux > 0
    and lighting.hours > 0
}

spec fn is_lit_by_booking(museum: Museum, booking: Booking, month: Month) -> Bool {
  booking.span.has(month)
    and museum.cases.get(booking.case) is some(case)
    and case.lux_in(month) > 0
    and booked_hours(museum, booking.piece, booking.case, month) > 0
}

// Only the first `count` part months are looked at.
spec fn is_lit_by_parts(museum: Museum, count: Int, piece: PieceId, month: Month) -> Bool {
  any at, part in museum.part_months {
    at < count and part.piece == piece and part.month() == month and part_light(museum, at) > 0
  }
}

// Whether any light at all falls on the piece in this month. None does in a case that's at 0 lux,
// while the museum is closed, or during a dark absence.
pub spec fn is_lit(museum: Museum, piece: Piece, month: Month) -> Bool {
  is_lit_with(museum, piece, museum.bookings, month)
}

spec fn is_lit_with(museum: Museum, piece: Piece, bookings: [Booking], month: Month) -> Bool {
  piece.past.any(past => is_lit_by_past(past, month))
    or bookings.any(each => each.piece == piece.id and is_lit_by_booking(museum, each, month))
    or is_lit_by_parts(museum, museum.part_months.size, piece.id, month)
    or museum.absences.any(each => each.piece == piece.id and is_lit_by_absence(each, month))
}

spec fn has_light(doses: [Dose], month: Month) -> Bool {
  doses.any(dose => dose.month == month and dose.lux > 0 and dose.hours > 0)
}

// Every month of light that the piece has had, or is booked or promised for.
pub fn doses(museum: Museum, piece: Piece) -> List<Dose> {
  claim every years: Int, last: Int {
    exact_total(result, years, last) == all_light(museum, piece, years, last)
  }

  claim every month: Month { has_light(result, month) == is_lit(museum, piece, month) }

  doses_if_booked(museum, piece, museum.bookings)
}

// The same, with these bookings in place of the museum's.
pub fn doses_if_booked(museum: Museum, piece: Piece, bookings: [Booking]) -> List<Dose> {
  claim every years: Int, last: Int {
    exact_total(result, years, last)
      == all_light(museum, piece, years, last)
        - light_from_bookings(museum, museum.bookings, piece.id, years, last)
        + light_from_bookings(museum, bookings, piece.id, years, last)
  }

  claim every month: Month {
    has_light(result, month) == is_lit_with(museum, piece, bookings, month)
  }

  var found = List<Dose>()
  for at, past in piece.past {
    invariant every years: Int, last: Int {
      exact_total(found, years, last) == piece.past[..at].sum(each => past_light(each, years, last))
    }

    invariant every month: Month {
      has_light(found, month) == piece.past[..at].any(each => is_lit_by_past(each, month))
    }

    found.append(past_doses(past, at))
  }

  spec from_past = found
  for at, part in museum.part_months {
    invariant every years: Int, last: Int {
      exact_total(found, years, last)
        == exact_total(from_past, years, last) + light_from_parts(museum, at, piece.id, years, last)
    }

    invariant every month: Month {
      has_light(found, month)
        == (has_light(from_past, month) or is_lit_by_parts(museum, at, piece.id, month))
    }

    if part.piece == piece.id { found.push(part_dose(museum, at)) }
  }

  spec unbooked = found
  for at, booking in bookings {
    invariant every years: Int, last: Int {
      exact_total(found, years, last)
        == exact_total(unbooked, years, last)
          + light_from_bookings(museum, bookings[..at], piece.id, years, last)
    }

    invariant every month: Month {
      has_light(found, month)
        == (has_light(unbooked, month)
          or bookings[..at].any(
            each => each.piece == piece.id and is_lit_by_booking(museum, each, month)
          ))
    }

    if booking.piece == piece.id { found.append(booked_doses(museum, booking)) }
  }

  spec at_home = found
  for at, absence in museum.absences {
    invariant every years: Int, last: Int {
      exact_total(found, years, last)
        == exact_total(at_home, years, last)
          + light_from_absences(museum.absences[..at], piece.id, years, last)
    }

    invariant every month: Month {
      has_light(found, month)
        == (has_light(at_home, month)
          or museum.absences[..at].any(
            each => each.piece == piece.id and is_lit_by_absence(each, month)
          ))
    }

    if absence.piece == piece.id { found.append(absence_doses(absence)) }
  }

  found
}

pub spec fn is_overexposed(museum: Museum, piece: Piece, last: Int) -> Bool {
  all_light(museum, piece, piece.allowance.years, last) > piece.allowance.lux_hours.units
}

// How much of its allowance the piece has used by the end of this month.
pub fn usage(museum: Museum, piece: Piece, last: Month) -> Usage {
  claim result.total.units == all_light(museum, piece, piece.allowance.years, last)
  claim result.is_over() == is_overexposed(museum, piece, last)

  light.usage(doses(museum, piece), piece.allowance, last)
}

pub proof fn totals_only_fall_in_the_store(museum: Museum, piece: Piece, month: Int) {
  require every past in piece.past { not past.span.has(month) }
  require every booking in museum.bookings {
    booking.piece != piece.id or not booking.span.has(month)
  }

  require every part in museum.part_months { part.piece != piece.id or part.month() != month }
  require every absence in museum.absences {
    absence.piece != piece.id or not is_lit_by_absence(absence, month)
  }

  spec years = piece.allowance.years
  claim all_light(museum, piece, years, month) <= all_light(museum, piece, years, month - 1)

  prove every past in piece.past {
    past_light(past, years, month) <= past_light(past, years, month - 1)
  }

  prove every booking in museum.bookings {
    booking.piece != piece.id
      or booked_light(museum, booking, years, month)
        <= booked_light(museum, booking, years, month - 1)
  }

  prove every absence in museum.absences {
    absence.piece != piece.id
      or absence_light(absence, years, month) <= absence_light(absence, years, month - 1)
  }
}

// The last month, up to this one, in which the piece has any light.
pub fn last_lit(museum: Museum, piece: Piece, through: Month) -> Month? {
  claim if result is some(last) { last <= through and is_lit(museum, piece, last) }
  claim every month: Month {
    if (result else -1) < month <= through { not is_lit(museum, piece, month) }
  }

  lit = doses(museum, piece).filter(dose => dose.month <= through and dose.lux_hours() > 0)
  lit.map(dose => dose.month).max()
}
