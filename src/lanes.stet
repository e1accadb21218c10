// Rearranging the queue of one case. Each function returns a changed museum, so a change that's
// refused partway leaves nothing half done.
import ./catalog { CaseId }
import ./months { Month }
import ./museum { Booking, Museum, Refusal, clashes, differs_only_in_bookings, is_fitting, is_home }

// The bookings of `removed` are gone, those of `added` are there, and nothing else has changed.
pub spec fn is_exchanged(
  before: Museum,
  after: Museum,
  removed: [Booking],
  added: [Booking],
) -> Bool {
  differs_only_in_bookings(before, after)
    and is_permutation(after.bookings + removed, before.bookings + added)
    and every booking: Booking {
      after.bookings.has(booking)
        == (added.has(booking) or (before.bookings.has(booking) and not removed.has(booking)))
    }
}

// How many bookings are of the same piece, in the same case and as long, whenever they begin.
spec fn count_alike(bookings: [Booking], like: Booking) -> Int {
  bookings.count(
    each => each.piece == like.piece
      and each.case == like.case
      and each.span.length() == like.span.length()
  )
}

// No booking has been lost, repeated, cut short or given to another piece or case. They may have
// moved, and apart from that, the only difference is that `removed` gave way to `added`.
spec fn loses_nothing(before: Museum, after: Museum, removed: [Booking], added: [Booking]) -> Bool {
  differs_only_in_bookings(before, after) and every like: Booking {
    count_alike(after.bookings, like) + count_alike(removed, like)
      == count_alike(before.bookings, like) + count_alike(added, like)
  }
}

// Nothing has moved in another lane, or ahead of the booking in its own.
spec fn leaves_the_rest(before: Museum, after: Museum, booking: Booking) -> Bool {
  every other in before.bookings {
    after.bookings.has(other)
      or (other.case == booking.case and other.span.first >= booking.span.first)
  }
}

// The first month, from this one on, in which the case is empty.
pub fn first_empty_month(museum: Museum, case: CaseId, from: Month) -> Month? {
  var month: Int = from
  for booking in museum.lane(case) {
    if booking.span.has(month) { month = booking.span.last + 1 }
  }

  Month.of(month)
}

// The bookings that make way for a new one, as they were and as they'd be.
pub data Push { before: List<Booking>, after: List<Booking> }

// Those behind the booking move back as far as they have to go. Returns none if one would leave the
// calendar.
pub fn push_for(museum: Museum, booking: Booking) -> Push? {
  // Only bookings behind the new one are taken out, and each goes back in with its own length.
  claim if result is some(push) { moves_only_those_behind(museum, booking, push) }

  var push = Push { before: [], after: [] }, end: Int = booking.span.last
  for other in museum.lane(booking.case) {
    invariant moves_only_those_behind(museum, booking, push)

    if not booking.span.first <= other.span.first <= end { continue }
    moved = Booking { ..other, span: try other.span.shifted(end + 1 - other.span.first) }
    end = moved.span.last
    push.before.push(other)
    push.after.push(moved)
  }

  push
}

spec fn moves_only_those_behind(museum: Museum, booking: Booking, push: Push) -> Bool {
  push.before.all(
    each => museum.bookings.has(each)
      and each.case == booking.case
      and each.span.first >= booking.span.first
  )
    and push.after.all(moved => push.before.any(each => each.piece == moved.piece))
    and every like: Booking {
      count_alike(push.after, like) == count_alike(push.before, like)
    }
}

pub spec fn is_queued(before: Museum, after: Museum, booking: Booking) -> Bool {
  push_for(before, booking) is some(push)
    and is_exchanged(before, after, push.before, [booking] + push.after)
}

// Adds the booking, and pushes back those behind it.
pub fn queue(museum: Museum, booking: Booking) -> Museum {
  claim if succeeds { is_queued(museum, result, booking) }
  claim if succeeds {
    result.bookings.has(booking)
      and loses_nothing(museum, result, [], [booking])
      and leaves_the_rest(museum, result, booking)
  }

  push = push_for(museum, booking) else fail Refusal.outside_calendar
  exchange(museum, push.before, [booking] + push.after)
}

pub fn remove(museum: Museum, booking: Booking) -> Museum {
  claim succeeds and is_exchanged(museum, result, [booking], [])

  exchange(museum, [booking], [])
}

pub fn lengthen(museum: Museum, booking: Booking) -> Museum {
  claim if succeeds {
    longer = booking.through(booking.span.last + 1)
    result.bookings.has(longer)
      and loses_nothing(museum, result, [booking], [longer])
      and leaves_the_rest(museum, result, booking)
  }

  last = Month.of(booking.span.last + 1) else fail Refusal.outside_calendar
  queue(remove(museum, booking), booking.through(last))
}

pub fn shorten(museum: Museum, booking: Booking) -> Museum {
  require booking.span.length() > 1
  claim succeeds
    and is_exchanged(museum, result, [booking], [booking.through(booking.span.last - 1)])

  exchange(museum, [booking], [booking.through(booking.span.last - 1)])
}

pub table Direction | step: Int {
  earlier           | -1
  later             | 1
}

spec fn is_next_to(other: Booking, booking: Booking, direction: Direction) -> Bool {
  other.case == booking.case and match direction {
    :earlier => other.span.has(booking.span.first - 1)
    :later => other.span.has(booking.span.last + 1)
  }
}

// Moves the booking by a month, or if another is in the way, has the two trade places. Also returns
// how many months it has moved.
pub fn move(museum: Museum, booking: Booking, direction: Direction) -> (Museum, Int) {
  claim if succeeds { loses_nothing(museum, result.0, [], []) }
  claim if succeeds {
    every other in museum.bookings {
      result.0.bookings.has(other) or other == booking or is_next_to(other, booking, direction)
    }
  }

  beside = if direction is :earlier { booking.span.first - 1 } else { booking.span.last + 1 }
  neighbor = museum.booking_at(booking.case, beside)
    else return (exchange(museum, [booking], [shifted(booking, direction.step)]), direction.step)

  distance = direction.step * neighbor.span.length()
  traded = [shifted(booking, distance), shifted(neighbor, -direction.step * booking.span.length())]
  (exchange(museum, [booking, neighbor], traded), distance)
}

fn shifted(booking: Booking, distance: Int) -> Booking {
  Booking { ..booking, span: booking.span.shifted(distance) else fail Refusal.outside_calendar }
}

// Each new booking fits, and clashes with no absence and no other booking, new or staying.
spec fn has_room_for(museum: Museum, removed: [Booking], added: [Booking]) -> Bool {
  every at, booking in added {
    is_fitting(booking, museum.pieces, museum.cases)
      and is_home(museum.absences, booking.piece, booking.span)
      and added[..at].all(other => not clashes(booking, other))
      and museum.bookings.all(other => removed.has(other) or not clashes(booking, other))
  }
}

pub fn exchange(museum: Museum, removed: [Booking], added: [Booking]) -> Museum {
  claim if succeeds { is_exchanged(museum, result, removed, added) }
  claim succeeds or not has_room_for(museum, removed, added)

  var changed = museum
  for at, booking in removed {
    invariant is_exchanged(museum, changed, removed[..at], [])

    changed.unbook(booking)
  }

  for at, booking in added {
    invariant is_exchanged(museum, changed, removed, added[..at])

    changed.book(booking)
  }

  changed
}
