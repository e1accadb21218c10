// Why a period's spare light, and the absence's hours in it, limit the brightness.
part of loans

proof fn spare_light_decides(
  museum: Museum,
  absence: Absence,
  piece: Piece,
  lighting: Lighting,
  today: Today,
  last: Int,
  hours: Int,
  coming: Int,
  spare: Int,
) {
  require museum.pieces.get(absence.piece) == piece, absence.lighting == lighting

  spec years = piece.allowance.years
  spec span = absence.span()
  spec from = max(span.first, last - 12 * years + 1)
  spec through = min(span.last, last)

  require from <= through, hours == lighting.hours.units * (through - from + 1)
  require coming == lighting.hours.units * max(through - max(from, today.month + 1) + 1, 0)
  require spare
    == piece.allowance.lux_hours.units
      - (all_light(museum, piece, years, last) - lighting.lux * hours)

  claim every lux: Int {
    is_over_at(museum, absence, lux, today, last)
      == (max(lux, lighting.lux) * (hours - coming) + lux * coming > spare)
  }

  count_of_months(span, years, last, today)
  prove months_in(span, years, last) == through - from + 1
  prove absence_light(absence, years, last) == lighting.lux * hours
  prove lighting.hours.units
      * (months_in(span, years, last) - months_to_come(span, years, last, today))
    == hours - coming
}

proof fn count_of_months(span: Span, years: Int, last: Int, today: Today) {
  decreases span.last - span.first

  spec from = max(span.first, last - 12 * years + 1)
  spec through = min(span.last, last)
  claim months_in(span, years, last) == max(through - from + 1, 0)
  claim months_to_come(span, years, last, today) == max(through - max(from, today.month + 1) + 1, 0)

  if span.first < span.last {
    count_of_months(Span { ..span, last: span.last - 1 }, years, last, today)
  }
}

proof fn dimming_later_is_no_worse(
  museum: Museum,
  absence: Absence,
  piece: Piece,
  lux: Int,
  today: Today,
  last: Int,
) {
  require museum.pieces.get(absence.piece) == piece, absence.lighting is not none
  require not is_over_at(museum, absence, lux, today, last)

  spec years = piece.allowance.years
  claim months_in(absence.span(), years, last) == 0
    or light_if_dimmed(museum, absence, lux, today, last) <= piece.allowance.lux_hours.units

  if absence.lighting is some(lighting) {
    spec count = months_in(absence.span(), years, last)
    spec to_come = months_to_come(absence.span(), years, last, today)
    spec begun = lighting.hours.units * (count - to_come)
    prove absence_light(absence, years, last) == lighting.lux * (lighting.hours.units * count)
    prove begun >= 0
  }
}
