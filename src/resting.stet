// Taking a piece down to rest, without losing the light that it has already had.
part proofs/resting

import ./away { Absence }
import ./catalog { PastLight, Piece, PieceId }
import ./exposure { is_overexposed }
import ./lanes
import ./light { Dose, LuxHours }
import ./loans
import ./months { Day, Month, Span, Today }
import ./museum { Booking, Museum, PartMonth, clashes, has_same_setting, holds_up }
import ./stand_ins { StandIn }

// The part of the booking from this month on.
pub fn part_from(booking: Booking, month: Int) -> Booking? {
  Booking { ..booking, span: try months.span(max(booking.span.first, month), booking.span.last) }
}

// The booking has its piece on show and over its allowance in this month, which isn't yet past.
pub spec fn is_harmful(museum: Museum, booking: Booking, month: Int, today: Today) -> Bool {
  today.month <= month
    and booking.span.has(month)
    and museum.pieces.get(booking.piece) is some(piece)
    and is_overexposed(museum, piece, month)
}

// `due` is the booking's first harmful month, or none if it has none.
pub spec fn is_due(museum: Museum, booking: Booking, due: Month?, today: Today) -> Bool {
  (if due is some(first) { is_harmful(museum, booking, first, today) } else { true })
    and every month in 0..(due else months.count) { not is_harmful(museum, booking, month, today) }
}

// The month in which the booking's piece must come down. It's too late for the months that are
// over.
pub fn mark(museum: Museum, booking: Booking, today: Today) -> Month? {
  claim is_due(museum, booking, result, today)

  exposure.due_down(museum, try part_from(booking, today.month))
}

// The piece of this booking must come down before the month `due`.
pub data Mark { booking: Booking, due: Month }

// Each mark is at its booking's first harmful month, and a booking with no mark has no such month.
pub spec fn are_all_marks(museum: Museum, found: [Mark], today: Today) -> Bool {
  found.all(
    each => museum.bookings.has(each.booking) and is_due(museum, each.booking, each.due, today)
  )
    and every booking in museum.bookings {
      is_due(museum, booking, none, today) or found.any(each => each.booking == booking)
    }
}

// The soonest comes first.
pub fn marks(museum: Museum, today: Today) -> List<Mark> {
  claim are_all_marks(museum, result, today)
  claim every i in 1..result.size { result[i - 1].due <= result[i].due }

  found =
    museum.bookings.filter_map(booking => Mark { booking, due: try mark(museum, booking, today) })
  found.sorted_by(each => (each.due, each.booking.case))
}

// Whether the piece has light on record for this month, other than from a booking or a loan.
spec fn has_unbooked_light(museum: Museum, piece: Piece, month: Int) -> Bool {
  piece.past.any(past => past.span.has(month))
    or museum.part_months.any(part => part.piece == piece.id and part.month() == month)
}

spec fn is_harmless_ahead(museum: Museum, piece: Piece, today: Today) -> Bool {
  every month in today.month + 1..months.count {
    if has_unbooked_light(museum, piece, month) { not is_overexposed(museum, piece, month) }
  }
}

// Light can be on record for a later month if the file was edited by hand, or the clock was wrong.
// It has no booking to mark, so this finds a piece that it takes over its allowance, and when.
pub fn over_without_booking(museum: Museum, today: Today) -> (PieceId, Month)? {
  claim match result {
    some((id, month)) => month > today.month
      and museum.pieces.get(id) is some(piece)
      and has_unbooked_light(museum, piece, month)
      and is_overexposed(museum, piece, month)
    none => every _, piece in museum.pieces { is_harmless_ahead(museum, piece, today) }
  }

  for id, piece in museum.pieces {
    if over_by_past_light(museum, piece, today) is some(month) { return (id, month) }
  }

  for part in museum.part_months {
    if part.month() <= today.month { continue }
    piece = museum.piece(part.piece)
    if light.is_over(exposure.doses(museum, piece), piece.allowance, part.month()) {
      return (part.piece, part.month())
    }
  }

  // The search for the proof is long without this.
  prove every part in museum.part_months {
    part.month() <= today.month
      or not is_overexposed(museum, museum.piece(part.piece), part.month())
  }

  none
}

fn over_by_past_light(museum: Museum, piece: Piece, today: Today) -> Month? {
  claim match result {
    some(month) => month > today.month
      and has_unbooked_light(museum, piece, month)
      and is_overexposed(museum, piece, month)
    none => every month in today.month + 1..months.count {
      if piece.past.any(past => past.span.has(month)) { not is_overexposed(museum, piece, month) }
    }
  }

  for past in piece.past {
    ahead = months.span(max(past.span.first, today.month + 1), past.span.last) else continue
    doses = exposure.doses(museum, piece)
    if light.first_month_over(doses, piece.allowance, ahead) is some(month) { return month }
  }

  none
}

// Marks only fall on months that are booked or lent, and this says that they and the warning above
// are enough. With neither on the screen, a piece that's within its allowance now never goes over,
// on show, away or in the store.
pub proof fn unmarked_pieces_come_to_no_harm(
  museum: Museum,
  piece: Piece,
  today: Today,
  last: Int,
) {
  require are_all_marks(museum, [], today), loans.are_all_marks(museum, [], today)
  require museum.pieces.get(piece.id) == piece, today.month <= last
  require is_harmless_ahead(museum, piece, today)
  require not is_overexposed(museum, piece, today.month)
  decreases last - today.month
  claim not is_overexposed(museum, piece, last)

  if last > today.month {
    unmarked_pieces_come_to_no_harm(museum, piece, today, last - 1)
    if not has_unbooked_light(museum, piece, last)
        and not museum.bookings.any(booking => booking.piece == piece.id and booking.span.has(last))
        and not museum.absences.any(
          absence => absence.piece == piece.id and exposure.absence_lights(absence, last)
        ) {
      exposure.totals_only_fall_in_the_store(museum, piece, last)
    }
  }
}

// Whether `part` is all of the booking before the gap, or all of it after the stand-in.
spec fn is_left_over(part: Booking, booking: Booking, gap: Span, stand_in: Booking?) -> Bool {
  is_before = part.span.first == booking.span.first and part.span.last == gap.first - 1
  is_after = stand_in is some(relief)
    and part.span.first == relief.span.last + 1
    and part.span.last == gap.last
  part.piece == booking.piece and part.case == booking.case and (is_before or is_after)
}

// The museum as a stand-in finds it. If the gap has begun, the days so far are the resting piece's.
fn as_gap_begins(museum: Museum, booking: Booking, gap: Span, today: Today) -> Museum {
  require museum.bookings.has(booking)

  if gap.first == today.month { museum.with_part_month(booking, today.date) } else { museum }
}

spec fn is_suggestible(
  museum: Museum,
  booking: Booking,
  gap: Span,
  relief: Booking,
  today: Today,
) -> Bool {
  museum.bookings.has(booking)
    and stand_ins.is_good(
      as_gap_begins(museum, booking, gap, today),
      Booking { ..booking, span: gap },
      relief,
    )
}

// The stand-ins for `gap`, which is the end of the booking, if its piece is rested today.
pub fn offers(museum: Museum, booking: Booking, gap: Span, today: Today) -> List<StandIn> {
  claim every offer in result { is_suggestible(museum, booking, gap, offer.booking, today) }
  claim every id, piece in museum.pieces {
    if stand_ins.is_eligible(
      as_gap_begins(museum, booking, gap, today),
      Booking { ..booking, span: gap },
      piece,
    ) {
      result.any(offer => offer.booking.piece == id)
    }
  }

  stand_ins.suggest(as_gap_begins(museum, booking, gap, today), Booking { ..booking, span: gap })
}

// Takes the piece down for the months of `gap`, which is the end of its booking. If a stand-in
// can't stay for all of them, the piece keeps the rest, so that the plan isn't left with a hole.
pub fn rest(
  museum: Museum,
  booking: Booking,
  gap: Span,
  stand_in: Booking?,
  today: Today,
) -> Museum {
  require museum.bookings.has(booking), booking.span.has(gap.first), gap.last == booking.span.last
  proved require gap.first >= today.month
  require if stand_in is some(relief) {
    relief.piece != booking.piece
      and relief.case == booking.case
      and relief.span.first == gap.first
      and gap.has(relief.span.last)
  }

  // It's never refused, so long as any stand-in is one that could be suggested.
  spec is_offered = stand_in is some(relief) and is_suggestible(museum, booking, gap, relief, today)
  claim if stand_in is none or is_offered { succeeds }

  // The piece keeps the months around its rest, and every other booking is as it was.
  claim if succeeds {
    every each: Booking {
      result.bookings.has(each)
        == (each == stand_in
          or is_left_over(each, booking, gap, stand_in)
          or (each != booking and museum.bookings.has(each)))
    }
  }

  // Apart from the bookings, all that changes is that this month's days so far may be recorded.
  claim if succeeds {
    has_same_setting(museum, result)
      and result.part_months
        == if gap.first == today.month {
          museum.part_months
            + [PartMonth { piece: booking.piece, case: booking.case, until: today.date }]
        } else {
          museum.part_months
        }
  }

  // A stand-in that was safe to suggest is within its allowance once it's up, from then on.
  claim if succeeds and is_offered and stand_in is some(relief) {
    result.pieces.get(relief.piece) is some(piece)
      and every last: Int { last < gap.first or not is_overexposed(result, piece, last) }
  }

  // So it spends none of the light that's promised to a later loan, which is left with no mark.
  claim if succeeds and is_offered and stand_in is some(relief) {
    every absence in result.absences {
      if absence.piece == relief.piece and absence.span().last >= gap.first {
        loans.is_due(result, absence, none, today)
      }
    }
  }

  // Every piece has had exactly as much light as before, even if this one comes down today.
  claim if succeeds {
    every id: PieceId, month: Month {
      received_in(result, id, month, today) == received_in(museum, id, month, today)
    }
  }

  var added = List<Booking>()
  if booking.span.first < gap.first { added.push(booking.through(gap.first - 1)) }
  if stand_in is some(relief) {
    added.push(relief)
    if part_from(booking, relief.span.last + 1) is some(remainder) { added.push(remainder) }
  }

  ready = as_gap_begins(museum, booking, gap, today)
  changed = lanes.exchange(ready, [booking], added)
  prove lanes.is_exchanged(ready, changed, [booking], added)
  prove every id: PieceId, month: Month {
    received_in(changed, id, month, today) == received_in(museum, id, month, today)
  } by {
    if gap.first == today.month {
      recording_days_changes_no_light(museum, ready, booking, today, id, month)
    }

    the_gap_has_given_nothing(ready, booking, gap, added, today, id, month)
    exchanging_equal_light(ready, changed, [booking], added, today, id, month)
  }

  changed
}

// A piece's past light in one month. Like the amounts below, it's in hundredths of a lux-hour.
spec fn past_in(entries: [PastLight], month: Month) -> Int {
  entries.sum(past => if past.span.has(month) { past.lux * past.hours.units } else { 0 })
}

// What a booking has given its piece in one month, up to the end of today.
spec fn given_in(museum: Museum, booking: Booking, month: Month, today: Today) -> Int {
  case = museum.cases.get(booking.case) else return 0
  if not booking.span.has(month) or month > today.month { return 0 }
  hours = if month < today.month {
    exposure.booked_hours(museum, booking.piece, booking.case, month)
  } else {
    museum.schedule.hours_through(today.date, museum.rest_before(booking, month))
  }

  case.lux_in(month) * hours.units
}

spec fn booked_in(
  museum: Museum,
  bookings: [Booking],
  id: PieceId,
  month: Month,
  today: Today,
) -> Int {
  bookings.sum(booking => if booking.piece == id {
    given_in(museum, booking, month, today)
  } else {
    0
  })
}

// The light from the first `count` part months.
spec fn parts_in(museum: Museum, count: Int, id: PieceId, month: Month) -> Int {
  range_list(0, count).sum(at => {
    if museum.part_months.get(at) is some(part) and part.piece == id and part.month() == month {
      exposure.part_light(museum, at)
    } else {
      0
    }
  })
}

spec fn recorded_in(museum: Museum, id: PieceId, month: Month) -> Int {
  if museum.pieces.get(id) is some(piece) { past_in(piece.past, month) } else { 0 }
}

// A month away counts in full once it has begun.
spec fn away_in(absences: [Absence], id: PieceId, month: Month, today: Today) -> Int {
  absences.sum(absence => {
    if absence.piece == id and absence.span().has(month) and month <= today.month {
      exposure.monthly_light(absence)
    } else {
      0
    }
  })
}

pub spec fn received_in(museum: Museum, id: PieceId, month: Month, today: Today) -> Int {
  recorded_in(museum, id, month)
    + booked_in(museum, museum.bookings, id, month, today)
    + parts_in(museum, museum.part_months.size, id, month)
    + away_in(museum.absences, id, month, today)
}

// No piece has lost any of the light that it has received in any month.
pub spec fn keeps_light(before: Museum, after: Museum, today: Today) -> Bool {
  every id: PieceId, month: Month {
    received_in(before, id, month, today) <= received_in(after, id, month, today)
  }
}

spec fn total_in(totals: Map<(PieceId, Month), LuxHours>, id: PieceId, month: Month) -> Int {
  (totals.get((id, month)) else 0).units
}

// The light that each piece has had in each month, up to the end of today.
fn received(museum: Museum, today: Today) -> Map<(PieceId, Month), LuxHours> {
  claim every id: PieceId, month: Month {
    total_in(result, id, month) == received_in(museum, id, month, today)
  }

  var totals = Map<(PieceId, Month), LuxHours>()
  for id, piece in museum.pieces {
    invariant every other: PieceId, month: Month {
      total_in(totals, other, month)
        == if _rest.has(other) { 0 } else { recorded_in(museum, other, month) }
    }

    spec earlier = totals
    for at, past in piece.past {
      invariant every other: PieceId, month: Month {
        total_in(totals, other, month)
          == total_in(earlier, other, month)
            + if other == id { past_in(piece.past[..at], month) } else { 0 }
      }

      add_past(edit totals, id, past)
    }
  }

  for at, booking in museum.bookings {
    invariant every id: PieceId, month: Month {
      total_in(totals, id, month)
        == recorded_in(museum, id, month)
          + booked_in(museum, museum.bookings[..at], id, month, today)
    }

    spec earlier = totals
    for done, dose in exposure.booked_doses(museum, booking) {
      invariant every id: PieceId, month: Month {
        total_in(totals, id, month)
          == total_in(earlier, id, month)
            + if id == booking.piece and month < booking.span.first + done {
              given_in(museum, booking, month, today)
            } else {
              0
            }
      }

      if dose.month > today.month { break }
      hours = if dose.month == today.month {
        museum.schedule.hours_through(today.date, museum.rest_before(booking, today.month))
      } else {
        dose.hours
      }

      prove dose.lux * hours.units == given_in(museum, booking, dose.month, today)
      totals.get_or_insert((booking.piece, dose.month), 0) += Dose { ..dose, hours }.lux_hours()
    }
  }

  spec whole_months = totals
  for at, part in museum.part_months {
    invariant every id: PieceId, month: Month {
      total_in(totals, id, month)
        == total_in(whole_months, id, month) + parts_in(museum, at, id, month)
    }

    dose = exposure.part_dose(museum, at)
    totals.get_or_insert((part.piece, dose.month), 0) += dose.lux_hours()
  }

  spec at_home = totals
  for at, absence in museum.absences {
    invariant every id: PieceId, month: Month {
      total_in(totals, id, month)
        == total_in(at_home, id, month) + away_in(museum.absences[..at], id, month, today)
    }

    begun = months.span(absence.first, min(absence.span().last, today.month)) else continue
    lit = absence.light() else continue
    add_past(edit totals, absence.piece, PastLight { ..lit, span: begun })
  }

  totals
}

fn add_past(edit totals: Map<(PieceId, Month), LuxHours>, piece: PieceId, past: PastLight) {
  claim every id: PieceId, month: Month {
    total_in(totals, id, month)
      == total_in(old totals, id, month) + if id == piece { past_in([past], month) } else { 0 }
  }

  for done, dose in exposure.past_doses(past) {
    invariant every id: PieceId, month: Month {
      total_in(totals, id, month)
        == total_in(old totals, id, month)
          + if id == piece and month < past.span.first + done { past_in([past], month) } else { 0 }
    }

    totals.get_or_insert((piece, dose.month), 0) += dose.lux_hours()
  }
}

// Finds a piece and a month whose record would lose light that has already been received. Comparing
// the two museums catches every cause, whether it's a booking, a loan, a brightness or the hours.
pub fn erased_light(before: Museum, after: Museum, today: Today) -> (PieceId, Month)? {
  claim match result {
    some((id, month)) =>
      received_in(after, id, month, today) < received_in(before, id, month, today)
    none => keeps_light(before, after, today)
  }

  kept = received(after, today)
  for key, amount in received(before, today) {
    if (kept.get(key) else 0) < amount { return key }
  }

  none
}
