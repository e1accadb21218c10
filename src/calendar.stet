// The calendar of changeovers: what comes down and what goes up as each month begins, or on
// the day of a rest. It also says when pieces leave and come back.
import time { Date, YearMonth }
import ./away { Absence }
import ./catalog { CaseId, PieceId }
import ./marks { BookingMark, LoanMark, Marks }
import ./months
import ./museum { Booking, Museum, PartMonth, last_rest }

pub data Changeover {
  // It isn't a Month, since a piece that stays to the end of the calendar comes down after it.
  month: YearMonth,
  // It's none if the changeover is at the start of the month.
  day: Date? = none,
  case: CaseId,
  down: PieceId? = none,
  up: PieceId? = none,
  // The plan doesn't have this changeover, but the piece's allowance calls for it.
  is_needed: Bool = false,
}

// What a case holds gives way to what it holds next, within one month. The case is empty in between
// if the next piece has yet to come down from another. A day is none at the start of the month.
data Swap {
  month: YearMonth,
  case: CaseId,
  down: PieceId?,
  down_day: Date?,
  up: PieceId?,
  up_day: Date?,
}

// Counts months as a Month does, but without its limits.
spec fn number(month: YearMonth) -> Int { (month.year - months.first_year) * 12 + month.month - 1 }

// Whether the case has this piece in it as this month ends, or given none, whether it's empty.
spec fn holds(bookings: [Booking], case: CaseId, month: Int, piece: PieceId?) -> Bool {
  match piece {
    some(id) => bookings.any(
      each => each.case == case and each.piece == id and each.span.first <= month <= each.span.last
    )
    none =>
      not bookings.any(each => each.case == case and each.span.first <= month <= each.span.last)
  }
}

// Whether the swap puts up the case's next piece in its month, once the first `done` part months
// are over, and does so on the day of the rest after which that piece's light is counted.
spec fn puts_up_next(museum: Museum, done: Size, swap: Swap) -> Bool {
  month = number(swap.month)
  match next_part(museum, done, swap.case, month) {
    some(at) => museum.part_months.get(at) is some(part)
      and swap.up == part.piece
      and swap.up_day == museum.rest_before_part(at)
    none => holds(museum.bookings, swap.case, month, swap.up)
      and swap.up_day
        == if swap.up is some(piece) {
          last_rest(museum.part_months, piece, swap.case, month)
        } else {
          none
        }
  }
}

// It takes down what the case held as the last month ended, and puts up what it holds next.
spec fn begins_month(museum: Museum, swap: Swap) -> Bool {
  swap.down_day is none
    and holds(museum.bookings, swap.case, number(swap.month) - 1, swap.down)
    and puts_up_next(museum, 0, swap)
}

// It takes down the piece of the part month at this position, and puts up what the case holds next.
spec fn ends_part(museum: Museum, at: Int, swap: Swap) -> Bool {
  part = museum.part_months.get(at) else return false
  number(swap.month) == part.month()
    and swap.down_day == part.until
    and swap.case == part.case
    and swap.down == part.piece
    and puts_up_next(museum, at + 1, swap)
}

spec fn has_swap(found: [Swap], case: CaseId, month: Int) -> Bool {
  found.any(each => each.down_day is none and each.case == case and number(each.month) == month)
}

// The case has a swap at the start of each month in which a stay there begins or has just ended.
// That includes a month when its booked piece is away in another case at first.
spec fn covers_lane(found: [Swap], museum: Museum, case: CaseId) -> Bool {
  (every booking in museum.bookings {
    if booking.case == case {
      has_swap(found, case, booking.span.first) and has_swap(found, case, booking.span.last + 1)
    }
  })
    and every part in museum.part_months {
      if part.case == case or holds(museum.bookings, case, part.month(), part.piece) {
        has_swap(found, case, part.month())
      }
    }
}

// The line has just what the swap does on the line's day, and that changes something.
spec fn tells(line: Changeover, swap: Swap) -> Bool {
  not line.is_needed
    and line.month == swap.month
    and line.case == swap.case
    and line.down == (if line.day == swap.down_day { swap.down } else { none })
    and line.up == (if line.day == swap.up_day { swap.up } else { none })
    and line.down != line.up
}

// Each piece has a line on its day, unless it just stays where it is.
spec fn is_told(found: [Changeover], swap: Swap) -> Bool {
  (swap.down == swap.up and swap.down_day == swap.up_day)
    or ((swap.down is none or found.any(line => tells(line, swap) and line.day == swap.down_day))
      and (swap.up is none or found.any(line => tells(line, swap) and line.day == swap.up_day)))
}

spec fn is_for(changeover: Changeover, mark: BookingMark) -> Bool {
  changeover.is_needed
    and number(changeover.month) == mark.due
    and changeover.case == mark.booking.case
    and changeover.down == mark.booking.piece
    and changeover.up is none
}

pub fn changeovers(museum: Museum, marks: [BookingMark]) -> List<Changeover> {
  // Every line comes from a swap or a mark,
  claim every each in result {
    swaps(museum).any(swap => tells(each, swap)) or marks.any(mark => is_for(each, mark))
  }

  // and none is missing.
  claim every swap in swaps(museum) { is_told(result, swap) }
  claim every mark in marks { result.any(each => is_for(each, mark)) }
  claim every i in 1..result.size { number(result[i - 1].month) <= number(result[i].month) }

  needed = marks.map(mark => Changeover {
    month: months.to_calendar(mark.due),
    case: mark.booking.case,
    down: mark.booking.piece,
    is_needed: true,
  })

  // The sort is stable, so a case's lines for one month stay in the order in which they happen.
  var all = swaps(museum).flat_map(swap => lines(swap))
  all += needed
  all.sort_by(each => (each.month.year, each.month.month, each.case))
  all
}

fn lines(swap: Swap) -> List<Changeover> {
  claim result.all(line => tells(line, swap)) and is_told(result, swap)

  whole = Changeover {
    month: swap.month,
    day: swap.down_day,
    case: swap.case,
    down: swap.down,
    up: swap.up,
  }

  steps: List<Changeover> = if swap.up_day == swap.down_day {
    [whole]
  } else {
    [Changeover { ..whole, up: none }, Changeover { ..whole, day: swap.up_day, down: none }]
  }

  // A piece that's booked twice in a row just stays where it is.
  steps.filter(line => line.down != line.up)
}

// A case's swaps for one month are in the order in which they happen.
fn swaps(museum: Museum) -> List<Swap> {
  claim every swap in result {
    begins_month(museum, swap)
      or any at in 0..museum.part_months.size { ends_part(museum, at, swap) }
  }

  claim every id, _ in museum.cases { covers_lane(result, museum, id) }
  claim every at in 0..museum.part_months.size { result.any(swap => ends_part(museum, at, swap)) }

  var all = List<Swap>()
  for id, _ in museum.cases {
    invariant every swap in all { begins_month(museum, swap) }
    invariant every other, _ in museum.cases { _rest.has(other) or covers_lane(all, museum, other) }

    all += in_lane(museum, id)
  }

  all + List.filled_by(museum.part_months.size, at => after_part(museum, at))
}

// Has a swap for each month in which the case's piece may change.
fn in_lane(museum: Museum, case: CaseId) -> List<Swap> {
  claim every swap in result { begins_month(museum, swap) }
  claim covers_lane(result, museum, case)

  lane = museum.lane(case)
  pieces = Set.of(lane.map(booking => booking.piece))
  parts = museum.part_months.filter(part => {
    part.case == case or (pieces.has(part.piece) and booked_piece(lane, part.month()) == part.piece)
  })

  edges(lane, parts).map(month => {
    (up, up_day) = next_up(museum, 0, case, month, booked_piece(lane, month))
    Swap {
      month: to_calendar(month),
      case,
      down: booked_piece(lane, month - 1),
      down_day: none,
      up,
      up_day,
    }
  })
}

fn edges(lane: [Booking], parts: [PartMonth]) -> List<Edge> {
  claim every booking in lane {
    result.has(booking.span.first) and result.has(booking.span.last + 1)
  }

  claim every part in parts { result.has(part.month()) }

  var found = Set<Edge>()
  for booking in lane {
    found.add(booking.span.first)
    found.add(booking.span.last + 1)
  }

  for part in parts { found.add(part.month()) }
  found.keys()
}

fn after_part(museum: Museum, at: Size) -> Swap {
  claim ends_part(museum, at, result)

  part = museum.part_months[at]
  booked = museum.booking_at(part.case, part.month())?.piece
  (up, up_day) = next_up(museum, at + 1, part.case, part.month(), booked)
  Swap {
    month: part.until.year_month(),
    case: part.case,
    down: part.piece,
    down_day: part.until,
    up,
    up_day,
  }
}

// The case's next piece in this month once the first `done` part months are over, and its day.
fn next_up(
  museum: Museum,
  done: Size,
  case: CaseId,
  month: Int,
  booked: PieceId?,
) -> (PieceId?, Date?) {
  if next_part(museum, done, case, month) is some(at) {
    return (museum.part_months[at].piece, museum.rest_before_part(at))
  }

  piece = booked else return (none, none)
  (piece, last_rest(museum.part_months, piece, case, month))
}

fn booked_piece(lane: [Booking], month: Int) -> PieceId? {
  lane.first_where(booking => booking.span.has(month))?.piece
}

// The position of the case's first part month in this month, after the first `done` of them all.
fn next_part(museum: Museum, done: Size, case: CaseId, month: Int) -> Size? {
  spec end = museum.part_months.size
  claim if result is some(at) {
    done <= at < end
      and museum.part_months[at].case == case
      and museum.part_months[at].month() == month
  }

  claim every at in done..(result else end) {
    museum.part_months[at].case != case or museum.part_months[at].month() != month
  }

  for at in done..museum.part_months.size {
    part = museum.part_months[at]
    if part.case == case and part.month() == month { return at }
  }

  none
}

// Within a month, they're listed in this order.
pub type Event = is_back | leaves | goes_over

// What happens to an absence's piece as a month starts.
pub data AwayLine { month: YearMonth, absence: Absence, event: Event }

spec fn is_called_for(line: AwayLine, museum: Museum, marks: [LoanMark]) -> Bool {
  month = number(line.month)
  match line.event {
    :leaves => museum.absences.has(line.absence) and month == line.absence.first
    :is_back =>
      museum.absences.has(line.absence) and line.absence.last is some(last) and month == last + 1
    :goes_over => marks.any(mark => mark.absence == line.absence and mark.due == month)
  }
}

spec fn has_line(lines: [AwayLine], absence: Absence, event: Event, month: Int) -> Bool {
  lines.any(line => line.absence == absence and line.event == event and number(line.month) == month)
}

fn away_lines(museum: Museum, marks: [LoanMark]) -> List<AwayLine> {
  claim every line in result { is_called_for(line, museum, marks) }
  claim every absence in museum.absences {
    has_line(result, absence, :leaves, absence.first)
      and if absence.last is some(last) {
        has_line(result, absence, :is_back, last + 1)
      } else {
        true
      }
  }

  claim every mark in marks { has_line(result, mark.absence, :goes_over, mark.due) }

  var all = marks.map(mark => AwayLine {
    month: to_calendar(mark.due),
    absence: mark.absence,
    event: :goes_over,
  })

  for absence in museum.absences {
    all.push(AwayLine { month: to_calendar(absence.first), absence, event: :leaves })
    if absence.last is some(last) {
      all.push(AwayLine { month: to_calendar(last + 1), absence, event: :is_back })
    }
  }

  all.sort_by(line => (Int(line.event), line.absence.piece))
  all
}

pub type Entry = changeover(Changeover) | away(AwayLine)

pub fn Entry.month(self) -> YearMonth {
  match self {
    :changeover(each) => each.month
    :away(line) => line.month
  }
}

// The whole calendar, in which each month's changeovers come before its absences.
pub fn entries(museum: Museum, marks: Marks) -> List<Entry> {
  claim every entry: Entry {
    result.has(entry) == match entry {
      :changeover(each) => changeovers(museum, marks.bookings).has(each)
      :away(line) => away_lines(museum, marks.loans).has(line)
    }
  }

  claim every i in 1..result.size { number(result[i - 1].month()) <= number(result[i].month()) }

  // The sort is stable.
  var all = changeovers(museum, marks.bookings).map(each => Entry.changeover(each))
  all += away_lines(museum, marks.loans).map(line => Entry.away(line))
  all.sort_by(entry => (entry.month().year, entry.month().month))
  all
}

// A month of the calendar, or the one after its end.
type Edge = Int where 0 <= it <= months.count

fn to_calendar(month: Edge) -> YearMonth {
  claim number(result) == month

  YearMonth { year: months.first_year + month / 12, month: month % 12 + 1 }
}
