// How long a piece can safely be queued for. Unlike a stand-in, it may push back its own later
// bookings, into months with more light.
part proofs/queuing

import ./catalog { Piece }
import ./exposure { all_light, is_overexposed, light_from_bookings }
import ./lanes { Push }
import ./light
import ./months { Month }
import ./museum { Booking, Museum }
import ./stand_ins { is_safe }

spec fn light_once_pushed(
  museum: Museum,
  piece: Piece,
  stay: Booking,
  push: Push,
  last: Int,
) -> Int {
  years = piece.allowance.years
  all_light(museum, piece, years, last)
    - light_from_bookings(museum, push.before, piece.id, years, last)
    + light_from_bookings(museum, [stay] + push.after, piece.id, years, last)
}

// A stay that would push a booking off the calendar is refused, so it does no harm.
spec fn is_harmless(museum: Museum, piece: Piece, stay: Booking) -> Bool {
  push = lanes.push_for(museum, stay) else return true
  every last: Int {
    last < stay.span.first
      or light_once_pushed(museum, piece, stay, push, last) <= piece.allowance.lux_hours.units
  }
}

// It's safe both with the piece's bookings where they are, and where they'd be pushed.
spec fn may_queue(museum: Museum, piece: Piece, stay: Booking) -> Bool {
  is_safe(museum, piece, stay) and is_harmless(museum, piece, stay)
}

// Once such a stay is queued, its piece is within its allowance from its first month on.
pub proof fn a_safe_stay_does_no_harm(
  before: Museum,
  after: Museum,
  piece: Piece,
  stay: Booking,
  last: Month,
) {
  require may_queue(before, piece, stay), lanes.is_queued(before, after, stay)
  require last >= stay.span.first
  claim not is_overexposed(after, piece, last)

  if lanes.push_for(before, stay) is some(push) {
    exchanging_light(before, after, push.before, [stay] + push.after, piece, last)
  }
}

// As much of `wanted` as is safe to queue, for that long or any shorter time.
pub fn safe_for(museum: Museum, wanted: Booking) -> Booking? {
  spec first = wanted.span.first
  claim museum.pieces.get(wanted.piece) is some(piece) and match result {
    some(stay) => stay == wanted.through(stay.span.last)
      and stay.span.last <= wanted.span.last
      and (every last in first..=stay.span.last { may_queue(museum, piece, wanted.through(last)) })
      and (stay == wanted or not may_queue(museum, piece, wanted.through(stay.span.last + 1)))
    none => not may_queue(museum, piece, wanted.through(first))
  }

  unpushed = try stand_ins.longest_without_pushing(museum, wanted)
  spec queued = museum.piece(wanted.piece)
  prove every last in first..=unpushed.span.last {
    is_safe(museum, queued, wanted.through(last))
  } by {
    stand_ins.a_shorter_stay_is_safe(museum, queued, unpushed, last)
  }

  // Most pieces have no booking to push, and a list has many rows to fill.
  if not museum.bookings.any(
    each => each.piece == wanted.piece
      and each.case == wanted.case
      and each.span.first >= wanted.span.first
  ) {
    prove every last in first..=unpushed.span.last {
      is_harmless(museum, queued, wanted.through(last))
    } by {
      pushing_others_is_harmless(museum, queued, wanted.through(last))
    }

    return unpushed
  }

  // A longer stay may push a booking past the bright months, so no length can be skipped.
  for last in wanted.span.first..unpushed.span.last + 1 {
    invariant every shorter in first..last { is_harmless(museum, queued, wanted.through(shorter)) }

    if not is_safe_once_pushed(museum, wanted.through(last)) {
      return if last == wanted.span.first { none } else { wanted.through(last - 1) }
    }
  }

  unpushed
}

fn is_safe_once_pushed(museum: Museum, stay: Booking) -> Bool {
  claim museum.pieces.get(stay.piece) is some(queued)
    and result == is_harmless(museum, queued, stay)

  piece = museum.piece(stay.piece)
  push = lanes.push_for(museum, stay) else return true
  var staying = museum.bookings.filter(each => each.piece == stay.piece)
  for at, each in push.before {
    invariant every years: Int, last: Int {
      light_from_bookings(museum, staying, piece.id, years, last)
        == light_from_bookings(museum, museum.bookings, piece.id, years, last)
          - light_from_bookings(museum, push.before[..at], piece.id, years, last)
    }

    if each.piece != stay.piece { continue }
    staying.remove(staying.find(each) else panic("a pushed booking comes from this museum"))
  }

  doses = exposure.doses_if_booked(museum, piece, staying + [stay] + push.after)
  light.stays_within(doses, piece.allowance, stay.span.first)
}
