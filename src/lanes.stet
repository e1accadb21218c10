// Rearranging the queue of one case. Each function returns a changed museum, so a change that's
// refused partway leaves nothing half done.
import ./catalog { CaseId }
import ./months { Month }
import ./museum { Booking, Museum, Refusal }

// The first month, from this one on, in which the case is empty.
pub fn first_empty_month(museum: Museum, case: CaseId, from: Month) -> Month? {
  var month: Int = from
  for booking in museum.lane(case) {
    if booking.span.has(month) { month = booking.span.last + 1 }
  }

  Month.of(month)
}

// Adds the booking, and moves those behind it back as far as they have to go.
pub fn queue(museum: Museum, booking: Booking) -> Museum {
  var removed = List<Booking>(), added: List<Booking> = [booking], end: Int = booking.span.last
  for other in museum.lane(booking.case) {
    if not booking.span.first <= other.span.first <= end { continue }
    moved = shifted(other, end + 1 - other.span.first)
    end = moved.span.last
    removed.push(other)
    added.push(moved)
  }

  exchange(museum, removed, added)
}

pub fn remove(museum: Museum, booking: Booking) -> Museum { exchange(museum, [booking], []) }

pub fn lengthen(museum: Museum, booking: Booking) -> Museum {
  last = Month.of(booking.span.last + 1) else fail Refusal.outside_calendar
  queue(remove(museum, booking), booking.through(last))
}

pub fn shorten(museum: Museum, booking: Booking) -> Museum {
  require booking.span.length() > 1

  exchange(museum, [booking], [booking.through(booking.span.last - 1)])
}

pub table Direction | step: Int {
  earlier           | -1
  later             | 1
}

// Moves the booking by a month, or if another is in the way, has the two trade places. Also returns
// how many months it has moved.
pub fn move(museum: Museum, booking: Booking, direction: Direction) -> (Museum, Int) {
  beside = if direction is :earlier { booking.span.first - 1 } else { booking.span.last + 1 }
  neighbor = museum.booking_at(booking.case, beside)
    else return (exchange(museum, [booking], [shifted(booking, direction.step)]), direction.step)

  distance = direction.step * neighbor.span.length()
  traded = [shifted(booking, distance), shifted(neighbor, -direction.step * booking.span.length())]
  (exchange(museum, [booking, neighbor], traded), distance)
}

fn shifted(booking: Booking, distance: Int) -> Booking {
  Booking { ..booking, span: booking.span.shifted(distance) else fail Refusal.outside_calendar }
}

pub fn exchange(museum: Museum, removed: [Booking], added: [Booking]) -> Museum {
  var changed = museum
  for booking in removed { changed.unbook(booking) }
  for booking in added { changed.book(booking) }
  changed
}
