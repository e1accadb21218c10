// Taking a piece down to rest, without losing the light that it has already had.
part proofs/resting

import ./catalog { Piece, PieceId }
import ./exposure { is_overexposed }
import ./lanes
import ./light
import ./loans
import ./months { Month, Span, Today }
import ./museum { Booking, Museum, PartMonth, clashes, has_same_setting, holds_up }
import ./received { booked_in, given_in, parts_in, received_in }
import ./stand_ins { StandIn }

// The part of the booking from this month on.
pub fn part_from(booking: Booking, month: Int) -> Booking? {
  Booking { ..booking, span: try months.span(max(booking.span.first, month), booking.span.last) }
}

// The booking has its piece on show and over its allowance in this month, which isn't yet past.
pub spec fn is_harmful(museum: Museum, booking: Booking, month: Int, today: Today) -> Bool {
  today.month <= month
    and booking.span.has(month)
    and museum.pieces.get(booking.piece) is some(piece)
    and is_overexposed(museum, piece, month)
}

// `due` is the booking's first harmful month, or none if it has none.
pub spec fn is_due(museum: Museum, booking: Booking, due: Month?, today: Today) -> Bool {
  (if due is some(first) { is_harmful(museum, booking, first, today) } else { true })
    and every month in 0..(due else months.count) { not is_harmful(museum, booking, month, today) }
}

// The month in which the booking's piece must come down. It's too late for the months that are
// over.
pub fn mark(museum: Museum, booking: Booking, today: Today) -> Month? {
  claim is_due(museum, booking, result, today)

  exposure.due_down(museum, try part_from(booking, today.month))
}

// The piece of this booking must come down before the month `due`.
pub data Mark { booking: Booking, due: Month }

// Each mark is at its booking's first harmful month, and a booking with no mark has no such month.
pub spec fn are_all_marks(museum: Museum, found: [Mark], today: Today) -> Bool {
  found.all(
    each => museum.bookings.has(each.booking) and is_due(museum, each.booking, each.due, today)
  )
    and every booking in museum.bookings {
      is_due(museum, booking, none, today) or found.any(each => each.booking == booking)
    }
}

// The soonest comes first.
pub fn marks(museum: Museum, today: Today) -> List<Mark> {
  claim are_all_marks(museum, result, today)
  claim every i in 1..result.size { result[i - 1].due <= result[i].due }

  found =
    museum.bookings.filter_map(booking => Mark { booking, due: try mark(museum, booking, today) })
  found.sorted_by(each => (each.due, each.booking.case))
}

// Whether the piece has light on record for this month, other than from a booking or a loan.
spec fn has_unbooked_light(museum: Museum, piece: Piece, month: Int) -> Bool {
  piece.past.any(past => past.span.has(month))
    or museum.part_months.any(part => part.piece == piece.id and part.month() == month)
}

spec fn is_harmless_ahead(museum: Museum, piece: Piece, today: Today) -> Bool {
  every month in today.month + 1..months.count {
    if has_unbooked_light(museum, piece, month) { not is_overexposed(museum, piece, month) }
  }
}

// Light can be on record for a later month if the file was edited by hand, or the clock was wrong.
// It has no booking to mark, so this finds a piece that it takes over its allowance, and when.
pub fn over_without_booking(museum: Museum, today: Today) -> (PieceId, Month)? {
  claim match result {
    some((id, month)) => month > today.month
      and museum.pieces.get(id) is some(piece)
      and has_unbooked_light(museum, piece, month)
      and is_overexposed(museum, piece, month)
    none => every _, piece in museum.pieces { is_harmless_ahead(museum, piece, today) }
  }

  for id, piece in museum.pieces {
    if over_by_past_light(museum, piece, today) is some(month) { return (id, month) }
  }

  for part in museum.part_months {
    if part.month() <= today.month { continue }
    piece = museum.piece(part.piece)
    if light.is_over(exposure.doses(museum, piece), piece.allowance, part.month()) {
      return (part.piece, part.month())
    }
  }

  // The search for the proof is long without this.
  prove every part in museum.part_months {
    part.month() <= today.month
      or not is_overexposed(museum, museum.piece(part.piece), part.month())
  }

  none
}

fn over_by_past_light(museum: Museum, piece: Piece, today: Today) -> Month? {
  claim match result {
    some(month) => month > today.month
      and has_unbooked_light(museum, piece, month)
      and is_overexposed(museum, piece, month)
    none => every month in today.month + 1..months.count {
      if piece.past.any(past => past.span.has(month)) { not is_overexposed(museum, piece, month) }
    }
  }

  for past in piece.past {
    ahead = months.span(max(past.span.first, today.month + 1), past.span.last) else continue
    doses = exposure.doses(museum, piece)
    if light.first_month_over(doses, piece.allowance, ahead) is some(month) { return month }
  }

  none
}

// Marks only fall on months that are booked or lent, and this says that they and the warning above
// are enough. With neither on the screen, a piece that's within its allowance now never goes over,
// on show, away or in the store.
pub proof fn unmarked_pieces_come_to_no_harm(
  museum: Museum,
  piece: Piece,
  today: Today,
  last: Int,
) {
  require are_all_marks(museum, [], today), loans.are_all_marks(museum, [], today)
  require museum.pieces.get(piece.id) == piece, today.month <= last
  require is_harmless_ahead(museum, piece, today)
  require not is_overexposed(museum, piece, today.month)
  decreases last - today.month
  claim not is_overexposed(museum, piece, last)

  if last > today.month {
    unmarked_pieces_come_to_no_harm(museum, piece, today, last - 1)
    if not has_unbooked_light(museum, piece, last)
        and not museum.bookings.any(booking => booking.piece == piece.id and booking.span.has(last))
        and not museum.absences.any(
          absence => absence.piece == piece.id and exposure.absence_lights(absence, last)
        ) {
      exposure.totals_only_fall_in_the_store(museum, piece, last)
    }
  }
}

// Whether `part` is all of the booking before the gap, or all of it after the stand-in.
spec fn is_left_over(part: Booking, booking: Booking, gap: Span, stand_in: Booking?) -> Bool {
  is_before = part.span.first == booking.span.first and part.span.last == gap.first - 1
  is_after = stand_in is some(relief)
    and part.span.first == relief.span.last + 1
    and part.span.last == gap.last
  part.piece == booking.piece and part.case == booking.case and (is_before or is_after)
}

// The museum as a stand-in finds it. If the gap has begun, the days so far are the resting piece's.
fn as_gap_begins(museum: Museum, booking: Booking, gap: Span, today: Today) -> Museum {
  require museum.bookings.has(booking)

  if gap.first == today.month { museum.with_part_month(booking, today.date) } else { museum }
}

spec fn is_suggestible(
  museum: Museum,
  booking: Booking,
  gap: Span,
  relief: Booking,
  today: Today,
) -> Bool {
  museum.bookings.has(booking)
    and stand_ins.is_good(
      as_gap_begins(museum, booking, gap, today),
      Booking { ..booking, span: gap },
      relief,
    )
}

// The stand-ins for `gap`, which is the end of the booking, if its piece is rested today.
pub fn offers(museum: Museum, booking: Booking, gap: Span, today: Today) -> List<StandIn> {
  claim every offer in result { is_suggestible(museum, booking, gap, offer.booking, today) }
  claim every id, piece in museum.pieces {
    if stand_ins.is_eligible(
      as_gap_begins(museum, booking, gap, today),
      Booking { ..booking, span: gap },
      piece,
    ) {
      result.any(offer => offer.booking.piece == id)
    }
  }

  stand_ins.suggest(as_gap_begins(museum, booking, gap, today), Booking { ..booking, span: gap })
}

// Takes the piece down for the months of `gap`, which is the end of its booking. If a stand-in
// can't stay for all of them, the piece keeps the rest, so that the plan isn't left with a hole.
pub fn rest(
  museum: Museum,
  booking: Booking,
  gap: Span,
  stand_in: Booking?,
  today: Today,
) -> Museum {
  require museum.bookings.has(booking), booking.span.has(gap.first), gap.last == booking.span.last
  proved require gap.first >= today.month
  require if stand_in is some(relief) {
    relief.piece != booking.piece
      and relief.case == booking.case
      and relief.span.first == gap.first
      and gap.has(relief.span.last)
  }

  // It's never refused, so long as any stand-in is one that could be suggested.
  spec is_offered = stand_in is some(relief) and is_suggestible(museum, booking, gap, relief, today)
  claim if stand_in is none or is_offered { succeeds }

  // The piece keeps the months around its rest, and every other booking is as it was.
  claim if succeeds {
    every each: Booking {
      result.bookings.has(each)
        == (each == stand_in
          or is_left_over(each, booking, gap, stand_in)
          or (each != booking and museum.bookings.has(each)))
    }
  }

  // Apart from the bookings, all that changes is that this month's days so far may be recorded.
  claim if succeeds {
    has_same_setting(museum, result)
      and result.part_months
        == if gap.first == today.month {
          museum.part_months
            + [PartMonth { piece: booking.piece, case: booking.case, until: today.date }]
        } else {
          museum.part_months
        }
  }

  // A stand-in that was safe to suggest is within its allowance once it's up, from then on.
  claim if succeeds and is_offered and stand_in is some(relief) {
    result.pieces.get(relief.piece) is some(piece)
      and every last: Int { last < gap.first or not is_overexposed(result, piece, last) }
  }

  // So it spends none of the light that's promised to a later loan, which is left with no mark.
  claim if succeeds and is_offered and stand_in is some(relief) {
    every absence in result.absences {
      if absence.piece == relief.piece and absence.span().last >= gap.first {
        loans.is_due(result, absence, none, today)
      }
    }
  }

  // Every piece has had exactly as much light as before, even if this one comes down today.
  claim if succeeds {
    every id: PieceId, month: Month {
      received_in(result, id, month, today) == received_in(museum, id, month, today)
    }
  }

  var added = List<Booking>()
  if booking.span.first < gap.first { added.push(booking.through(gap.first - 1)) }
  if stand_in is some(relief) {
    added.push(relief)
    if part_from(booking, relief.span.last + 1) is some(remainder) { added.push(remainder) }
  }

  ready = as_gap_begins(museum, booking, gap, today)
  changed = lanes.exchange(ready, [booking], added)
  prove lanes.is_exchanged(ready, changed, [booking], added)
  prove every id: PieceId, month: Month {
    received_in(changed, id, month, today) == received_in(museum, id, month, today)
  } by {
    if gap.first == today.month {
      recording_days_changes_no_light(museum, ready, booking, today, id, month)
    }

    the_gap_has_given_nothing(ready, booking, gap, added, today, id, month)
    exchanging_equal_light(ready, changed, [booking], added, today, id, month)
  }

  changed
}
