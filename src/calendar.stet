// The calendar of changeovers: what comes down and what goes up as each month begins.
import time { YearMonth }
import ./catalog { CaseId, PieceId }
import ./museum { Booking, Museum }
import ./resting { Mark }
import ./months

pub data Changeover {
  // It isn't a Month, since a piece that stays to the end of the calendar comes down after it.
  month: YearMonth,
  // It's none if the changeover is at the start of the month.
  day: time.Date? = none,
  case: CaseId,
  down: PieceId? = none,
  up: PieceId? = none,
  // The plan doesn't have this changeover, but the piece's allowance calls for it.
  is_needed: Bool = false,
}

// Counts months as a Month does, but without its limits.
spec fn number(month: YearMonth) -> Int { (month.year - months.first_year) * 12 + month.month - 1 }

// Whether the case has this piece in it in this month, or given none, whether it's empty.
spec fn holds(bookings: [Booking], case: CaseId, month: Int, piece: PieceId?) -> Bool {
  match piece {
    some(id) => bookings.any(
      each => each.case == case and each.piece == id and each.span.first <= month <= each.span.last
    )
    none =>
      not bookings.any(each => each.case == case and each.span.first <= month <= each.span.last)
  }
}

// It takes down what the case held the month before, and puts up what it holds this month.
spec fn is_true_to(bookings: [Booking], changeover: Changeover) -> Bool {
  month = number(changeover.month)
  not changeover.is_needed
    and holds(bookings, changeover.case, month - 1, changeover.down)
    and holds(bookings, changeover.case, month, changeover.up)
}

// As this month begins, either the case has a changeover or what's in it stays the same.
spec fn accounts_for(found: [Changeover], bookings: [Booking], case: CaseId, month: Int) -> Bool {
  found.any(each => not each.is_needed and each.case == case and number(each.month) == month)
    or any piece: PieceId {
      holds(bookings, case, month - 1, piece) and holds(bookings, case, month, piece)
    }
}

spec fn has_both_ends(found: [Changeover], bookings: [Booking], booking: Booking) -> Bool {
  accounts_for(found, bookings, booking.case, booking.span.first)
    and accounts_for(found, bookings, booking.case, booking.span.last + 1)
}

spec fn is_for(changeover: Changeover, mark: Mark) -> Bool {
  changeover.is_needed
    and number(changeover.month) == mark.due
    and changeover.case == mark.booking.case
    and changeover.down == mark.booking.piece
    and changeover.up is none
}

pub fn changeovers(museum: Museum, marks: [Mark]) -> List<Changeover> {
  // Every line comes from the lanes or from a mark,
  claim every each in result {
    (is_true_to(museum.bookings, each) and each.down != each.up)
      or marks.any(mark => is_for(each, mark))
  }

  // and none is missing.
  claim every booking in museum.bookings { has_both_ends(result, museum.bookings, booking) }
  claim every mark in marks { result.any(each => is_for(each, mark)) }
  claim every i in 1..result.size { number(result[i - 1].month) <= number(result[i].month) }

  var all = museum.cases.keys().flat_map(case => in_lane(museum, case))
  spec planned = all
  prove planned.all(each => is_true_to(museum.bookings, each) and each.down != each.up)
  prove every booking in museum.bookings { has_both_ends(planned, museum.bookings, booking) }
  for mark in marks {
    all.push(Changeover {
      month: months.to_calendar(mark.due),
      case: mark.booking.case,
      down: mark.booking.piece,
      is_needed: true,
    })
  }

  all.sorted_by(each => (each.month.year, each.month.month, each.case))
}

fn in_lane(museum: Museum, case: CaseId) -> List<Changeover> {
  claim every each in result { is_true_to(museum.bookings, each) and each.down != each.up }
  claim every booking in museum.bookings {
    booking.case != case or has_both_ends(result, museum.bookings, booking)
  }

  var found = List<Changeover>()
  lane = museum.lane(case)
  for at, booking in lane {
    invariant (at == 0) == found.is_empty()
    invariant every each in found {
      each.case == case and not each.is_needed and (each.down is not none or each.up is not none)
    }

    invariant every i in 0..found.size - 1 { is_true_to(museum.bookings, found[i]) }
    invariant if found.last() is some(open) {
      number(open.month) == lane[at - 1].span.last + 1
        and open.down == lane[at - 1].piece
        and open.up is none
    }

    invariant every done in lane[..at] {
      found.any(each => number(each.month) == done.span.first)
        and found.any(each => number(each.month) == done.span.last + 1)
    }

    start = months.to_calendar(booking.span.first)
    if found.last()?.month != start { found.push(Changeover { month: start, case }) }
    found[found.size - 1].up = booking.piece

    end = months.to_calendar(booking.span.last).plus_months(1)
      else panic("the calendar ends long before 9999")
    found.push(Changeover { month: end, case, down: booking.piece })
  }

  // A piece that's booked twice in a row just stays where it is.
  found.filter(each => each.down != each.up)
}
