// What pushing bookings back does to a piece's light.
part of queuing

proof fn exchanging_light(
  before: Museum,
  after: Museum,
  removed: [Booking],
  added: [Booking],
  piece: Piece,
  last: Int,
) {
  require lanes.is_exchanged(before, after, removed, added)

  spec years = piece.allowance.years
  claim all_light(after, piece, years, last)
    == all_light(before, piece, years, last)
      - light_from_bookings(before, removed, piece.id, years, last)
      + light_from_bookings(before, added, piece.id, years, last)
}

proof fn pushing_others_is_harmless(museum: Museum, piece: Piece, stay: Booking) {
  require is_safe(museum, piece, stay)
  require every each in museum.bookings {
    each.piece != piece.id or each.case != stay.case or each.span.first < stay.span.first
  }

  claim is_harmless(museum, piece, stay)

  if lanes.push_for(museum, stay) is some(push) {
    prove push.before.all(each => each.piece != piece.id)
    prove push.after.all(each => each.piece != piece.id)
  }
}
