// The calendar of changeovers: what comes down and what goes up as each month begins.
import time { YearMonth }
import ./catalog { CaseId, PieceId }
import ./museum { Booking, Museum }
import ./resting { Mark }
import ./months

pub data Changeover {
  // It isn't a Month, since a piece that stays to the end of the calendar comes down after it.
  month: YearMonth,
  case: CaseId,
  down: PieceId? = none,
  up: PieceId? = none,
  // The plan doesn't have this changeover, but the piece's allowance calls for it.
  is_needed: Bool = false,
}

pub fn changeovers(museum: Museum, marks: [Mark]) -> List<Changeover> {
  var all = museum.cases.keys().flat_map(case => in_lane(museum.lane(case)))
  for mark in marks {
    all.push(Changeover {
      month: months.to_calendar(mark.due),
      case: mark.booking.case,
      down: mark.booking.piece,
      is_needed: true,
    })
  }

  all.sorted_by(each => (each.month.year, each.month.month, each.case))
}

fn in_lane(lane: [Booking]) -> List<Changeover> {
  var found = List<Changeover>()
  for booking in lane {
    (case, start) = (booking.case, months.to_calendar(booking.span.first))
    if found.last()?.month != start { found.push(Changeover { month: start, case }) }
    found[found.size - 1].up = booking.piece

    end = months.to_calendar(booking.span.last).plus_months(1)
      else panic("the calendar ends long before 9999")
    found.push(Changeover { month: end, case, down: booking.piece })
  }

  // A piece that's booked twice in a row just stays where it is.
  found.filter(each => each.down != each.up)
}
