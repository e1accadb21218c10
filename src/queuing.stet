// How long a piece can safely be queued for. Unlike a stand-in, it may push back its own later
// bookings, into months with more light.
import ./exposure
import ./lanes
import ./light
import ./museum { Booking, Museum }
import ./stand_ins

// As much of `wanted` as is safe, and is also safe for any shorter time.
pub fn longest_safe(museum: Museum, wanted: Booking) -> Booking? {
  unpushed = try stand_ins.longest_safe(museum, wanted)
  if not museum.bookings.any(
    each => each.piece == wanted.piece
      and each.case == wanted.case
      and each.span.first >= wanted.span.first
  ) {
    return unpushed
  }

  // A longer stay may push a booking past the bright months, so no length can be skipped.
  for last in wanted.span.first..unpushed.span.last + 1 {
    if not is_safe_once_pushed(museum, wanted.through(last)) {
      return if last == wanted.span.first { none } else { wanted.through(last - 1) }
    }
  }

  unpushed
}

fn is_safe_once_pushed(museum: Museum, stay: Booking) -> Bool {
  // A stay that would push a booking off the calendar is refused, so it does no harm.
  push = lanes.push_for(museum, stay) else return true
  var staying = museum.bookings.filter(each => each.piece == stay.piece)
  for each in push.before {
    if each.piece != stay.piece { continue }
    staying.remove(staying.find(each) else panic("a pushed booking comes from this museum"))
  }

  piece = museum.piece(stay.piece)
  doses = exposure.doses_if_booked(museum, piece, staying + [stay] + push.after)
  light.stays_within(doses, piece.allowance, stay.span.first)
}
