// Why a period's spare light, divided by the absence's hours in it, limits the brightness.
part of loans

proof fn spare_light_decides(
  museum: Museum,
  absence: Absence,
  piece: Piece,
  lighting: Lighting,
  last: Int,
  hours: Int,
  spare: Int,
) {
  require museum.pieces.get(absence.piece) == piece, absence.lighting == lighting

  spec years = piece.allowance.years
  spec span = absence.span()
  spec count = min(span.last, last) - max(span.first, last - 12 * years + 1) + 1

  require count > 0, hours == lighting.hours.units * count
  require spare
    == piece.allowance.lux_hours.units
      - (all_light(museum, piece, years, last) - lighting.lux * hours)

  claim every lux: Int {
    is_over_at(museum, absence, lux, last) == (lux * hours > spare)
  }

  count_of_months(span, years, last)
  prove months_in(span, years, last) == count
  prove away_light(absence, years, last) == lighting.lux * hours
}

proof fn count_of_months(span: Span, years: Int, last: Int) {
  decreases span.last - span.first
  claim months_in(span, years, last)
    == max(min(span.last, last) - max(span.first, last - 12 * years + 1) + 1, 0)

  if span.first < span.last {
    count_of_months(Span { ..span, last: span.last - 1 }, years, last)
  }
}

proof fn dimmer_is_no_worse(
  museum: Museum,
  absence: Absence,
  dimmer: Int,
  brighter: Int,
  last: Int,
) {
  require dimmer <= brighter, not is_over_at(museum, absence, brighter, last)
  claim not is_over_at(museum, absence, dimmer, last)
}
