// How bright a loan could be, and still keep its piece within its allowance.
part proofs/loans

import ./away { Absence, Lighting }
import ./catalog { Piece }
import ./exposure { absence_light, all_light }
import ./light { Lux, in_period }
import ./months { Month, Span, Today }
import ./museum { Museum }

// How many months of the span are in the period of so many years that ends with the month `last`.
spec fn months_in(span: Span, years: Int, last: Int) -> Int {
  range_list(span.first, span.last + 1).count(month => in_period(month, years, last))
}

// How many of those months haven't begun.
spec fn months_to_come(span: Span, years: Int, last: Int, today: Today) -> Int {
  range_list(span.first, span.last + 1)
    .count(month => month > today.month and in_period(month, years, last))
}

// Whether the period that ends with the month `last` includes any of the absence's months, and
// would be over the allowance if the absence had this brightness in place of its own. A month that
// has begun can't be dimmed.
spec fn is_over_at(museum: Museum, absence: Absence, lux: Int, today: Today, last: Int) -> Bool {
  piece = museum.pieces.get(absence.piece) else return false
  lighting = absence.lighting else return false
  years = piece.allowance.years
  other_light = all_light(museum, piece, years, last) - absence_light(absence, years, last)
  count = months_in(absence.span(), years, last)
  coming = months_to_come(absence.span(), years, last, today)
  own_light = max(lux, lighting.lux) * (lighting.hours.units * (count - coming))
    + lux * (lighting.hours.units * coming)
  count > 0 and other_light + own_light > piece.allowance.lux_hours.units
}

spec fn is_too_bright(museum: Museum, absence: Absence, lux: Int, today: Today) -> Bool {
  any last in 0..months.count { is_over_at(museum, absence, lux, today, last) }
}

// The piece's light in a period if the borrower changes to this brightness from next month on.
spec fn light_if_dimmed(
  museum: Museum,
  absence: Absence,
  lux: Int,
  today: Today,
  last: Int,
) -> Int {
  piece = museum.pieces.get(absence.piece) else return 0
  lighting = absence.lighting else return 0
  years = piece.allowance.years
  coming = months_to_come(absence.span(), years, last, today)
  all_light(museum, piece, years, last) + (lux - lighting.lux) * (lighting.hours.units * coming)
}

// The highest brightness at which these hours take no more than the spare light, if those that have
// begun count at no less than `own`.
fn brightest(spare: Int, own: Lux, begun: Int, coming: Int) -> Int? {
  require begun >= 0, coming >= 0, begun + coming > 0
  claim (result else 0) >= 0
  claim every lux: Int {
    if lux >= 0 {
      (max(lux, own) * begun + lux * coming > spare) == (lux > (result else -1))
    }
  }

  if spare < own * begun { return none }
  if spare >= own * (begun + coming) {
    spare / (begun + coming)
  } else {
    (spare - own * begun) / coming
  }
}

// The highest brightness that a loan agreement could state. Returns none if even 0 is too much.
pub fn most_lux(museum: Museum, absence: Absence, today: Today) -> Lux? {
  require museum.absences.has(absence), absence.has_hours()

  // A borrower who keeps to it from next month on takes the piece over in no period of the loan's.
  claim if result is some(lux) and museum.pieces.get(absence.piece) is some(lent) {
    every last: Month {
      months_in(absence.span(), lent.allowance.years, last) == 0
        or light_if_dimmed(museum, absence, lux, today, last) <= lent.allowance.lux_hours.units
    }
  }

  claim match result {
    some(lux) => not is_too_bright(museum, absence, lux, today)
      and (lux == 200_000 or is_too_bright(museum, absence, lux + 1, today))
    none => is_too_bright(museum, absence, 0, today)
  }

  lighting = absence.lighting else panic("it has hours")
  (piece, span) = (museum.piece(absence.piece), absence.span())
  (doses, years) = (exposure.doses(museum, piece), piece.allowance.years)
  var most: Lux = 200_000
  for last in span.first..min(span.last + 12 * years, months.count) {
    invariant every earlier in span.first..last {
      every lux in 0..=most { not is_over_at(museum, absence, lux, today, earlier) }
    }

    invariant most == 200_000 or is_too_bright(museum, absence, most + 1, today)

    (from, through) = (max(span.first, last - 12 * years + 1), min(span.last, last))
    hours = lighting.hours.units * (through - from + 1)
    coming = lighting.hours.units * max(through - max(from, today.month + 1) + 1, 0)
    other_light = light.total(doses, years, last).units - lighting.lux * hours
    spare = piece.allowance.lux_hours.units - other_light
    proof spare_light_decides(museum, absence, piece, lighting, today, last, hours, coming, spare)
    most = min(most, try brightest(spare, lighting.lux, hours - coming, coming))
  }

  prove every last in 0..months.count { not is_over_at(museum, absence, most, today, last) } by {
    count_of_months(span, years, last, today)
  }

  prove every last: Month {
    months_in(span, years, last) == 0
      or light_if_dimmed(museum, absence, most, today, last) <= piece.allowance.lux_hours.units
  } by {
    dimming_later_is_no_worse(museum, absence, piece, most, today, last)
  }

  most
}
