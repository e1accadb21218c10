// The calendar of changeovers: what comes down and what goes up as each month begins, or on
// the day when a piece is rested.
import time { Date, YearMonth }
import ./catalog { CaseId, PieceId }
import ./museum { Booking, Museum, PartMonth }
import ./resting { Mark }
import ./months

pub data Changeover {
  // It isn't a Month, since a piece that stays to the end of the calendar comes down after it.
  month: YearMonth,
  // It's none if the changeover is at the start of the month.
  day: Date? = none,
  case: CaseId,
  down: PieceId? = none,
  up: PieceId? = none,
  // The plan doesn't have this changeover, but the piece's allowance calls for it.
  is_needed: Bool = false,
}

// Counts months as a Month does, but without its limits.
spec fn number(month: YearMonth) -> Int { (month.year - months.first_year) * 12 + month.month - 1 }

// Whether the case has this piece in it as this month ends, or given none, whether it's empty.
spec fn holds(bookings: [Booking], case: CaseId, month: Int, piece: PieceId?) -> Bool {
  match piece {
    some(id) => bookings.any(
      each => each.case == case and each.piece == id and each.span.first <= month <= each.span.last
    )
    none =>
      not bookings.any(each => each.case == case and each.span.first <= month <= each.span.last)
  }
}

// Whether this is the next piece to be in the case in this month, while those of `parts` have yet
// to come down.
spec fn is_next(
  museum: Museum,
  parts: [PartMonth],
  case: CaseId,
  month: Int,
  piece: PieceId?,
) -> Bool {
  match parts.first_where(part => part.case == case and part.month() == month) {
    some(part) => piece == part.piece
    none => holds(museum.bookings, case, month, piece)
  }
}

// It takes down what the case held as the last month ended, and puts up what it holds next.
spec fn begins_month(museum: Museum, changeover: Changeover) -> Bool {
  month = number(changeover.month)
  not changeover.is_needed
    and changeover.day is none
    and holds(museum.bookings, changeover.case, month - 1, changeover.down)
    and is_next(museum, museum.part_months, changeover.case, month, changeover.up)
}

// It takes down the piece of the part month at this position, and puts up what the case holds next.
spec fn ends_part(museum: Museum, at: Int, changeover: Changeover) -> Bool {
  part = museum.part_months.get(at) else return false
  not changeover.is_needed
    and number(changeover.month) == part.month()
    and changeover.day == part.until
    and changeover.case == part.case
    and changeover.down == part.piece
    and is_next(museum, museum.part_months[at + 1..], part.case, part.month(), changeover.up)
}

spec fn is_true_to(museum: Museum, changeover: Changeover) -> Bool {
  changeover.down != changeover.up
    and (begins_month(museum, changeover)
      or any at in 0..museum.part_months.size { ends_part(museum, at, changeover) })
}

spec fn has_line(found: [Changeover], case: CaseId, month: Int) -> Bool {
  found.any(
    each => not each.is_needed
      and each.day is none
      and each.case == case
      and number(each.month) == month
  )
}

// As this month begins, either the case has a changeover or what's in it stays the same.
spec fn accounts_for(found: [Changeover], museum: Museum, case: CaseId, month: Int) -> Bool {
  has_line(found, case, month) or any piece: PieceId? {
    holds(museum.bookings, case, month - 1, piece)
      and is_next(museum, museum.part_months, case, month, piece)
  }
}

// The rested piece is taken down on its day, unless it goes straight back up.
spec fn accounts_for_part(found: [Changeover], museum: Museum, at: Int) -> Bool {
  part = museum.part_months.get(at) else return false
  found.any(each => ends_part(museum, at, each))
    or is_next(museum, museum.part_months[at + 1..], part.case, part.month(), part.piece)
}

// Each stay in a case is accounted for where it begins, and where it ends.
spec fn is_complete(found: [Changeover], museum: Museum) -> Bool {
  (every booking in museum.bookings {
    accounts_for(found, museum, booking.case, booking.span.first)
      and accounts_for(found, museum, booking.case, booking.span.last + 1)
  })
    and every at, part in museum.part_months {
      accounts_for(found, museum, part.case, part.month()) and accounts_for_part(found, museum, at)
    }
}

spec fn is_for(changeover: Changeover, mark: Mark) -> Bool {
  changeover.is_needed
    and number(changeover.month) == mark.due
    and changeover.case == mark.booking.case
    and changeover.down == mark.booking.piece
    and changeover.up is none
}

pub fn changeovers(museum: Museum, marks: [Mark]) -> List<Changeover> {
  // Every line comes from the lanes, a part month or a mark,
  claim every each in result {
    is_true_to(museum, each) or marks.any(mark => is_for(each, mark))
  }

  // and none is missing.
  claim is_complete(result, museum)
  claim every mark in marks { result.any(each => is_for(each, mark)) }
  claim every i in 1..result.size { number(result[i - 1].month) <= number(result[i].month) }

  needed = marks.map(mark => Changeover {
    month: months.to_calendar(mark.due),
    case: mark.booking.case,
    down: mark.booking.piece,
    is_needed: true,
  })

  // The sort is stable, so a case's lines for one month stay in the order in which they happen.
  var all = planned(museum)
  spec few = all
  all += needed
  all.sort_by(each => (each.month.year, each.month.month, each.case))
  proof more_lines_leave_it_complete(museum, few, all)
  all
}

proof fn more_lines_leave_it_complete(museum: Museum, few: [Changeover], more: [Changeover]) {
  require is_complete(few, museum), few.all(each => more.has(each))
  claim is_complete(more, museum)
}

fn planned(museum: Museum) -> List<Changeover> {
  claim every each in result { is_true_to(museum, each) }
  claim is_complete(result, museum)

  as_months_begin(museum) + after_parts(museum)
}

fn as_months_begin(museum: Museum) -> List<Changeover> {
  claim every each in result { begins_month(museum, each) and each.down != each.up }
  claim every booking in museum.bookings {
    accounts_for(result, museum, booking.case, booking.span.first)
      and accounts_for(result, museum, booking.case, booking.span.last + 1)
  }

  claim every part in museum.part_months { accounts_for(result, museum, part.case, part.month()) }

  var all = List<Changeover>()
  for id, _ in museum.cases {
    invariant every each in all { begins_month(museum, each) }
    invariant every booking in museum.bookings {
      _rest.has(booking.case)
        or (has_line(all, booking.case, booking.span.first)
          and has_line(all, booking.case, booking.span.last + 1))
    }

    invariant every part in museum.part_months {
      _rest.has(part.case) or has_line(all, part.case, part.month())
    }

    all += in_lane(museum, id)
  }

  // A piece that's booked twice in a row just stays where it is.
  all.filter(each => each.down != each.up)
}

fn after_parts(museum: Museum) -> List<Changeover> {
  claim every each in result { is_true_to(museum, each) }
  claim every at in 0..museum.part_months.size { accounts_for_part(result, museum, at) }

  var found = List<Changeover>()
  for at in 0..museum.part_months.size {
    changeover = after_part(museum, at)
    if changeover.down != changeover.up { found.push(changeover) }
  }

  found
}

// Has a line for each month in which the case's piece may change.
fn in_lane(museum: Museum, case: CaseId) -> List<Changeover> {
  claim every each in result { begins_month(museum, each) }
  claim every booking in museum.bookings {
    if booking.case == case {
      has_line(result, case, booking.span.first) and has_line(result, case, booking.span.last + 1)
    }
  }

  claim every part in museum.part_months {
    part.case != case or has_line(result, case, part.month())
  }

  lane = museum.lane(case)
  edges(lane, museum.part_months.filter(part => part.case == case)).map(month => Changeover {
    month: to_calendar(month),
    case,
    down: booked_piece(lane, month - 1),
    up: first_piece(museum.part_months, case, month) else booked_piece(lane, month),
  })
}

fn edges(lane: [Booking], parts: [PartMonth]) -> List<Edge> {
  claim every booking in lane {
    result.has(booking.span.first) and result.has(booking.span.last + 1)
  }

  claim every part in parts { result.has(part.month()) }

  var found = Set<Edge>()
  for booking in lane {
    found.add(booking.span.first)
    found.add(booking.span.last + 1)
  }

  for part in parts { found.add(part.month()) }
  found.keys()
}

fn after_part(museum: Museum, at: Size) -> Changeover {
  claim ends_part(museum, at, result)

  part = museum.part_months[at]
  Changeover {
    month: part.until.year_month(),
    day: part.until,
    case: part.case,
    down: part.piece,
    up: first_piece(museum.part_months[at + 1..], part.case, part.month())
      else museum.booking_at(part.case, part.month())?.piece,
  }
}

fn booked_piece(lane: [Booking], month: Int) -> PieceId? {
  lane.first_where(booking => booking.span.has(month))?.piece
}

fn first_piece(parts: [PartMonth], case: CaseId, month: Int) -> PieceId? {
  parts.first_where(part => part.case == case and part.month() == month)?.piece
}

// A month of the calendar, or the one after its end.
type Edge = Int where 0 <= it <= months.count

fn to_calendar(month: Edge) -> YearMonth {
  claim number(result) == month

  YearMonth { year: months.first_year + month / 12, month: month % 12 + 1 }
}
