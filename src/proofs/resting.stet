// Why a rest leaves every piece with the light that it has had.
part of resting

proof fn exchanging_equal_light(
  before: Museum,
  after: Museum,
  removed: [Booking],
  added: [Booking],
  today: Today,
  id: PieceId,
  month: Month,
) {
  require lanes.is_exchanged(before, after, removed, added)
  require booked_in(before, added, id, month, today) == booked_in(before, removed, id, month, today)
  claim received_in(after, id, month, today) == received_in(before, id, month, today)

  prove every each: Booking {
    given_in(after, each, month, today) == given_in(before, each, month, today)
  }

  prove booked_in(after, after.bookings, id, month, today)
    == booked_in(before, after.bookings, id, month, today)
}

proof fn nothing_is_given_after_a_rest(
  museum: Museum,
  next: Booking,
  rested: Booking,
  today: Today,
) {
  require museum.part_months.has(PartMonth {
    piece: rested.piece,
    case: rested.case,
    until: today.date,
  })

  require next.case == rested.case
  claim given_in(museum, next, today.month, today) == 0

  spec after = museum.rest_before(next, today.month)
  prove museum.schedule.hours_through(today.date, after) == 0
}

proof fn others_are_given_the_same(
  before: Museum,
  after: Museum,
  part: PartMonth,
  other: Booking,
  today: Today,
  month: Month,
) {
  require has_same_setting(before, after), after.part_months == before.part_months + [part]
  require not holds_up(part, other.piece, other.case, month)
  claim given_in(after, other, month, today) == given_in(before, other, month, today)

  exposure.other_part_months_dont_count(
    after.part_months, before.part_months, other.piece, other.case, month,
  )
}

// The days so far only move from the booking to a part month.
proof fn recording_days_changes_no_light(
  before: Museum,
  after: Museum,
  booking: Booking,
  today: Today,
  id: PieceId,
  month: Month,
) {
  require before.bookings.has(booking), booking.span.has(today.month)
  require has_same_setting(before, after), after.bookings == before.bookings
  require after.part_months
    == before.part_months
      + [PartMonth { piece: booking.piece, case: booking.case, until: today.date }]
  claim received_in(after, id, month, today) == received_in(before, id, month, today)

  spec count = before.part_months.size
  spec part = PartMonth { piece: booking.piece, case: booking.case, until: today.date }
  spec moved = if id == booking.piece and month == today.month {
    given_in(before, booking, month, today)
  } else {
    0
  }

  prove every at in 0..count {
    exposure.part_light(after, at) == exposure.part_light(before, at)
  }

  prove parts_in(after, count, id, month) == parts_in(before, count, id, month)
  prove after.part_months[..count] == before.part_months
  prove exposure.part_light(after, count) == given_in(before, booking, today.month, today)
  prove parts_in(after, count + 1, id, month) == parts_in(before, count, id, month) + moved

  nothing_is_given_after_a_rest(after, booking, booking, today)
  prove every each in before.bookings {
    (each == booking and month == today.month)
      or given_in(after, each, month, today) == given_in(before, each, month, today)
  } by {
    if each.span.has(month) and not (each == booking and month == today.month) {
      prove month != today.month or not clashes(each, booking)
      others_are_given_the_same(before, after, part, each, today, month)
    }
  }

  sum_differs_at(
    before.bookings,
    before.bookings.find(booking) else 0,
    each => if each.piece == id { given_in(after, each, month, today) } else { 0 },
    each => if each.piece == id { given_in(before, each, month, today) } else { 0 },
  )

  // The bookings have lost just what the part months gained.
  prove booked_in(after, before.bookings, id, month, today)
    == booked_in(before, before.bookings, id, month, today) - moved
}

// The bookings that replace one differ from it only in the days that are still to come.
proof fn the_gap_has_given_nothing(
  museum: Museum,
  booking: Booking,
  gap: Span,
  added: [Booking],
  today: Today,
  id: PieceId,
  month: Month,
) {
  require booking.span.has(gap.first), gap.first >= today.month
  require gap.first > today.month or museum.part_months.has(PartMonth {
    piece: booking.piece,
    case: booking.case,
    until: today.date,
  })

  spec kept = if booking.span.first < gap.first { 1 } else { 0 }

  require kept == 0 or added.first() == booking.through(gap.first - 1)
  require every at, each in added {
    each.case == booking.case and (at < kept or each.span.first >= gap.first)
  }

  claim booked_in(museum, added, id, month, today) == booked_in(museum, [booking], id, month, today)

  if month >= gap.first {
    prove every each in added { given_in(museum, each, month, today) == 0 } by {
      if gap.first == today.month { nothing_is_given_after_a_rest(museum, each, booking, today) }
    }

    if gap.first == today.month {
      nothing_is_given_after_a_rest(museum, booking, booking, today)
    }
  } else {
    prove every each in added[kept..] { given_in(museum, each, month, today) == 0 }
    prove booked_in(museum, added[kept..], id, month, today) == 0
    prove added == added[..kept] + added[kept..]
  }
}
