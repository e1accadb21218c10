// The light that pieces have had up to the end of today, and whether a change would erase any.
import ./away { Absence }
import ./catalog { PastLight, PieceId }
import ./exposure
import ./light { Dose, Lux, LuxHours }
import ./months { Month, Span, Today }
import ./museum { Booking, Museum }
import ./opening { MonthHours }

// A piece's past light in one month. Like the amounts below, it's in hundredths of a lux-hour.
spec fn past_in(entries: [PastLight], month: Month) -> Int {
  entries.sum(past => if past.span.has(month) { past.lux * past.hours.units } else { 0 })
}

// What a booking has given its piece in one month, up to the end of today.
pub spec fn given_in(museum: Museum, booking: Booking, month: Month, today: Today) -> Int {
  case = museum.cases.get(booking.case) else return 0
  if not booking.span.has(month) or month > today.month { return 0 }
  hours = if month < today.month {
    exposure.booked_hours(museum, booking.piece, booking.case, month)
  } else {
    museum.schedule.hours_through(today.date, museum.rest_before(booking, month))
  }

  case.lux_in(month) * hours.units
}

pub spec fn booked_in(
  museum: Museum,
  bookings: [Booking],
  id: PieceId,
  month: Month,
  today: Today,
) -> Int {
  bookings.sum(booking => if booking.piece == id {
    given_in(museum, booking, month, today)
  } else {
    0
  })
}

// The light from the first `count` part months.
pub spec fn parts_in(museum: Museum, count: Int, id: PieceId, month: Month) -> Int {
  range_list(0, count).sum(at => {
    if museum.part_months.get(at) is some(part) and part.piece == id and part.month() == month {
      exposure.part_light(museum, at)
    } else {
      0
    }
  })
}

spec fn recorded_in(museum: Museum, id: PieceId, month: Month) -> Int {
  if museum.pieces.get(id) is some(piece) { past_in(piece.past, month) } else { 0 }
}

// A month away counts in full once it has begun.
spec fn away_in(absences: [Absence], id: PieceId, month: Month, today: Today) -> Int {
  absences.sum(absence => {
    if absence.piece == id and absence.span().has(month) and month <= today.month {
      exposure.monthly_light(absence)
    } else {
      0
    }
  })
}

pub spec fn received_in(museum: Museum, id: PieceId, month: Month, today: Today) -> Int {
  recorded_in(museum, id, month)
    + booked_in(museum, museum.bookings, id, month, today)
    + parts_in(museum, museum.part_months.size, id, month)
    + away_in(museum.absences, id, month, today)
}

// No piece has lost any of the light that it has received in any month.
pub spec fn keeps_light(before: Museum, after: Museum, today: Today) -> Bool {
  every id: PieceId, month: Month {
    received_in(before, id, month, today) <= received_in(after, id, month, today)
  }
}

spec fn total_in(totals: Map<(PieceId, Month), LuxHours>, id: PieceId, month: Month) -> Int {
  (totals.get((id, month)) else 0).units
}

// The light that each piece has had in each month, up to the end of today.
fn totals_so_far(museum: Museum, today: Today) -> Map<(PieceId, Month), LuxHours> {
  claim every id: PieceId, month: Month {
    total_in(result, id, month) == received_in(museum, id, month, today)
  }

  var totals = Map<(PieceId, Month), LuxHours>()
  for id, piece in museum.pieces {
    invariant every other: PieceId, month: Month {
      total_in(totals, other, month)
        == if _rest.has(other) { 0 } else { recorded_in(museum, other, month) }
    }

    spec earlier = totals
    for at, past in piece.past {
      invariant every other: PieceId, month: Month {
        total_in(totals, other, month)
          == total_in(earlier, other, month)
            + if other == id { past_in(piece.past[..at], month) } else { 0 }
      }

      add_months(edit totals, id, past.span, past.lux, past.hours)
    }
  }

  for at, booking in museum.bookings {
    invariant every id: PieceId, month: Month {
      total_in(totals, id, month)
        == recorded_in(museum, id, month)
          + booked_in(museum, museum.bookings[..at], id, month, today)
    }

    spec earlier = totals
    for done, dose in exposure.booked_doses(museum, booking) {
      invariant every id: PieceId, month: Month {
        total_in(totals, id, month)
          == total_in(earlier, id, month)
            + if id == booking.piece and month < booking.span.first + done {
              given_in(museum, booking, month, today)
            } else {
              0
            }
      }

      if dose.month > today.month { break }
      hours = if dose.month == today.month {
        museum.schedule.hours_through(today.date, museum.rest_before(booking, today.month))
      } else {
        dose.hours
      }

      prove dose.lux * hours.units == given_in(museum, booking, dose.month, today)
      totals.get_or_insert((booking.piece, dose.month), 0) += Dose { ..dose, hours }.lux_hours()
    }
  }

  spec whole_months = totals
  for at, part in museum.part_months {
    invariant every id: PieceId, month: Month {
      total_in(totals, id, month)
        == total_in(whole_months, id, month) + parts_in(museum, at, id, month)
    }

    dose = exposure.part_dose(museum, at)
    totals.get_or_insert((part.piece, dose.month), 0) += dose.lux_hours()
  }

  spec at_home = totals
  for at, absence in museum.absences {
    invariant every id: PieceId, month: Month {
      total_in(totals, id, month)
        == total_in(at_home, id, month) + away_in(museum.absences[..at], id, month, today)
    }

    begun = months.span(absence.first, min(absence.span().last, today.month)) else continue
    lighting = absence.lighting_unless_dark() else continue
    add_months(edit totals, absence.piece, begun, lighting.lux, lighting.hours)
  }

  totals
}

fn add_months(
  edit totals: Map<(PieceId, Month), LuxHours>,
  piece: PieceId,
  span: Span,
  lux: Lux,
  hours: MonthHours,
) {
  claim every id: PieceId, month: Month {
    total_in(totals, id, month)
      == total_in(old totals, id, month)
        + if id == piece and span.has(month) { lux * hours.units } else { 0 }
  }

  for next in span.first..span.last + 1 {
    invariant every id: PieceId, month: Month {
      total_in(totals, id, month)
        == total_in(old totals, id, month)
          + if id == piece and span.first <= month < next { lux * hours.units } else { 0 }
    }

    totals.get_or_insert((piece, next), 0) += light.lux_hours(lux, hours)
  }
}

// Finds a piece and a month whose record would lose light that has already been received. Comparing
// the two museums catches every cause, whether it's a booking, a loan, a brightness or the hours.
pub fn erased_light(before: Museum, after: Museum, today: Today) -> (PieceId, Month)? {
  claim match result {
    some((id, month)) =>
      received_in(after, id, month, today) < received_in(before, id, month, today)
    none => keeps_light(before, after, today)
  }

  kept = totals_so_far(after, today)
  for key, amount in totals_so_far(before, today) {
    if (kept.get(key) else 0) < amount { return key }
  }

  none
}
