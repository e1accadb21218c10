// Taking a piece down to rest, without losing the light that it has already had.
part proofs/resting

import ./catalog { PieceId }
import ./exposure { is_overexposed }
import ./lanes
import ./marks
import ./months { Month, Span, Today }
import ./museum { Booking, Museum, PartMonth, clashes, has_same_setting, holds_up }
import ./received { booked_in, given_in, parts_in, received_in }
import ./stand_ins { StandIn }

// The part of the booking from this month on.
pub fn part_from(booking: Booking, month: Int) -> Booking? {
  Booking { ..booking, span: try months.span(max(booking.span.first, month), booking.span.last) }
}

// Whether `part` is all of the booking before the gap, or all of it after the stand-in.
spec fn is_left_over(part: Booking, booking: Booking, gap: Span, stand_in: Booking?) -> Bool {
  is_before = part.span.first == booking.span.first and part.span.last == gap.first - 1
  is_after = stand_in is some(relief)
    and part.span.first == relief.span.last + 1
    and part.span.last == gap.last
  part.piece == booking.piece and part.case == booking.case and (is_before or is_after)
}

// The museum as a stand-in finds it. If the gap has begun, the days so far are the resting piece's.
fn as_gap_begins(museum: Museum, booking: Booking, gap: Span, today: Today) -> Museum {
  require museum.bookings.has(booking)

  if gap.first == today.month { museum.with_part_month(booking, today.date) } else { museum }
}

spec fn is_suggestible(
  museum: Museum,
  booking: Booking,
  gap: Span,
  relief: Booking,
  today: Today,
) -> Bool {
  museum.bookings.has(booking)
    and stand_ins.is_good(
      as_gap_begins(museum, booking, gap, today),
      Booking { ..booking, span: gap },
      relief,
    )
}

// The stand-ins for `gap`, which is the end of the booking, if its piece is rested today.
pub fn offers(museum: Museum, booking: Booking, gap: Span, today: Today) -> List<StandIn> {
  claim every offer in result { is_suggestible(museum, booking, gap, offer.booking, today) }
  claim every id, piece in museum.pieces {
    if stand_ins.is_eligible(
      as_gap_begins(museum, booking, gap, today),
      Booking { ..booking, span: gap },
      piece,
    ) {
      result.any(offer => offer.booking.piece == id)
    }
  }

  stand_ins.suggest(as_gap_begins(museum, booking, gap, today), Booking { ..booking, span: gap })
}

// Takes the piece down for the months of `gap`, which is the end of its booking. If a stand-in
// can't stay for all of them, the piece keeps the rest, so that the plan isn't left with a hole.
pub fn rest(
  museum: Museum,
  booking: Booking,
  gap: Span,
  stand_in: Booking?,
  today: Today,
) -> Museum {
  require museum.bookings.has(booking), booking.span.has(gap.first), gap.last == booking.span.last
  proved require gap.first >= today.month
  require if stand_in is some(relief) {
    relief.piece != booking.piece
      and relief.case == booking.case
      and relief.span.first == gap.first
      and gap.has(relief.span.last)
  }

  // It's never refused, so long as any stand-in is one that could be suggested.
  spec is_offered = stand_in is some(relief) and is_suggestible(museum, booking, gap, relief, today)
  claim if stand_in is none or is_offered { succeeds }

  // The piece keeps the months around its rest, and every other booking is as it was.
  claim if succeeds {
    every each: Booking {
      result.bookings.has(each)
        == (each == stand_in
          or is_left_over(each, booking, gap, stand_in)
          or (each != booking and museum.bookings.has(each)))
    }
  }

  // Apart from the bookings, all that changes is that this month's days so far may be recorded.
  claim if succeeds {
    has_same_setting(museum, result)
      and result.part_months
        == if gap.first == today.month {
          museum.part_months
            + [PartMonth { piece: booking.piece, case: booking.case, until: today.date }]
        } else {
          museum.part_months
        }
  }

  // A stand-in that was safe to suggest is within its allowance once it's up, from then on.
  claim if succeeds and is_offered and stand_in is some(relief) {
    result.pieces.get(relief.piece) is some(piece)
      and every last: Int { last < gap.first or not is_overexposed(result, piece, last) }
  }

  // So it spends none of the light that's promised to a later loan, which is left with no mark.
  claim if succeeds and is_offered and stand_in is some(relief) {
    every absence in result.absences {
      if absence.piece == relief.piece and absence.span().last >= gap.first {
        marks.is_due(result, :away(absence), none, today)
      }
    }
  }

  // Every piece has had exactly as much light as before, even if this one comes down today.
  claim if succeeds {
    every id: PieceId, month: Month {
      received_in(result, id, month, today) == received_in(museum, id, month, today)
    }
  }

  var added = List<Booking>()
  if booking.span.first < gap.first { added.push(booking.through(gap.first - 1)) }
  if stand_in is some(relief) {
    added.push(relief)
    if part_from(booking, relief.span.last + 1) is some(remainder) { added.push(remainder) }
  }

  ready = as_gap_begins(museum, booking, gap, today)
  changed = lanes.exchange(ready, [booking], added)
  prove lanes.is_exchanged(ready, changed, [booking], added)
  prove every id: PieceId, month: Month {
    received_in(changed, id, month, today) == received_in(museum, id, month, today)
  } by {
    if gap.first == today.month {
      recording_days_changes_no_light(museum, ready, booking, today, id, month)
    }

    the_gap_has_given_nothing(ready, booking, gap, added, today, id, month)
    exchanging_equal_light(ready, changed, [booking], added, today, id, month)
  }

  changed
}
