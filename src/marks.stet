// When pieces go over their allowances: the marks on bookings and loans, and the warning of light
// that's dated ahead. A loan is any absence with light.
import ./away { Absence }
import ./catalog { Piece, PieceId }
import ./exposure { is_lit_by_absence, is_overexposed }
import ./light
import ./months { Month, Span, Today }
import ./museum { Booking, Museum }

// In both, the piece is over its allowance by the end of the month `due`, so it must come down
// before that month begins.
pub data BookingMark { booking: Booking, due: Month }
pub data LoanMark { absence: Absence, due: Month }

// In each list, the soonest comes first.
pub data Marks { bookings: List<BookingMark>, loans: List<LoanMark> }

pub spec type Stay = booked(Booking) | away(Absence)

// The stay has its piece on show or lent, and over its allowance, in this month, which isn't yet
// past.
spec fn is_harmful(museum: Museum, stay: Stay, month: Int, today: Today) -> Bool {
  (id, is_exposed) = match stay {
    :booked(booking) => (booking.piece, booking.span.has(month))
    :away(absence) => (absence.piece, is_lit_by_absence(absence, month))
  }

  today.month <= month
    and is_exposed
    and museum.pieces.get(id) is some(piece)
    and is_overexposed(museum, piece, month)
}

// `due` is the stay's first harmful month, or none if it has none.
pub spec fn is_due(museum: Museum, stay: Stay, due: Month?, today: Today) -> Bool {
  (if due is some(first) { is_harmful(museum, stay, first, today) } else { true })
    and every month in 0..(due else months.count) { not is_harmful(museum, stay, month, today) }
}

// Each mark is at its stay's first harmful month, and a stay with no mark has no such month.
pub spec fn are_all_marks(museum: Museum, found: Marks, today: Today) -> Bool {
  (every mark in found.bookings {
    museum.bookings.has(mark.booking) and is_due(museum, :booked(mark.booking), mark.due, today)
  })
    and (every booking in museum.bookings {
      is_due(museum, :booked(booking), none, today)
        or found.bookings.any(mark => mark.booking == booking)
    })
    and (every mark in found.loans {
      museum.absences.has(mark.absence) and is_due(museum, :away(mark.absence), mark.due, today)
    })
    and every absence in museum.absences {
      is_due(museum, :away(absence), none, today)
        or found.loans.any(mark => mark.absence == absence)
    }
}

// The first month of the span, from this one on, that ends a period over the piece's allowance.
fn first_over(museum: Museum, id: PieceId, span: Span, from: Int) -> Month? {
  spec first = max(span.first, from)
  claim if result is some(due) { first <= due <= span.last and museum.pieces.has(id) }
  claim if museum.pieces.get(id) is some(piece) {
    match result {
      some(due) => is_overexposed(museum, piece, due)
        and every month in first..due { not is_overexposed(museum, piece, month) }
      none => every month in first..=span.last { not is_overexposed(museum, piece, month) }
    }
  }

  coming = try months.span(max(span.first, from), span.last)
  piece = museum.piece(id)
  light.first_month_over(exposure.doses(museum, piece), piece.allowance, coming)
}

pub fn booking_due(museum: Museum, booking: Booking, today: Today) -> Month? {
  claim is_due(museum, :booked(booking), result, today)

  first_over(museum, booking.piece, booking.span, today.month)
}

fn loan_due(museum: Museum, absence: Absence, today: Today) -> Month? {
  claim is_due(museum, :away(absence), result, today)

  if absence.is_dark() { return none }
  first_over(museum, absence.piece, absence.span(), today.month)
}

pub fn Marks.of(museum: Museum, today: Today) -> Marks {
  claim are_all_marks(museum, result, today)
  claim every i in 1..result.bookings.size { result.bookings[i - 1].due <= result.bookings[i].due }
  claim every i in 1..result.loans.size { result.loans[i - 1].due <= result.loans[i].due }

  bookings = museum.bookings.filter_map(booking => BookingMark {
    booking,
    due: try booking_due(museum, booking, today),
  })

  loans = museum.absences.filter_map(absence => LoanMark {
    absence,
    due: try loan_due(museum, absence, today),
  })

  Marks {
    bookings: bookings.sorted_by(mark => (mark.due, mark.booking.case)),
    loans: loans.sorted_by(mark => (mark.due, mark.absence.piece)),
  }
}

// Whether the piece has light on record for this month, other than from a booking or a loan.
spec fn has_unbooked_light(museum: Museum, piece: Piece, month: Int) -> Bool {
  piece.past.any(past => past.span.has(month))
    or museum.part_months.any(part => part.piece == piece.id and part.month() == month)
}

spec fn is_harmless_ahead(museum: Museum, piece: Piece, today: Today) -> Bool {
  every month in today.month + 1..months.count {
    if has_unbooked_light(museum, piece, month) { not is_overexposed(museum, piece, month) }
  }
}

// Light can be on record for a later month if the file was edited by hand, or the clock was wrong.
// It has no booking to mark, so this finds a piece that it takes over its allowance, and when.
pub fn over_without_booking(museum: Museum, today: Today) -> (PieceId, Month)? {
  claim match result {
    some((id, month)) => month > today.month
      and museum.pieces.get(id) is some(piece)
      and has_unbooked_light(museum, piece, month)
      and is_overexposed(museum, piece, month)
    none => every _, piece in museum.pieces { is_harmless_ahead(museum, piece, today) }
  }

  for id, piece in museum.pieces {
    if over_by_past_light(museum, piece, today) is some(month) { return (id, month) }
  }

  for part in museum.part_months {
    if part.month() <= today.month { continue }
    if exposure.usage(museum, museum.piece(part.piece), part.month()).is_over() {
      return (part.piece, part.month())
    }
  }

  // The search for the proof is long without this.
  prove every part in museum.part_months {
    part.month() <= today.month
      or not is_overexposed(museum, museum.piece(part.piece), part.month())
  }

  none
}

fn over_by_past_light(museum: Museum, piece: Piece, today: Today) -> Month? {
  proved require museum.pieces.get(piece.id) == piece
  claim match result {
    some(month) => month > today.month
      and has_unbooked_light(museum, piece, month)
      and is_overexposed(museum, piece, month)
    none => every month in today.month + 1..months.count {
      if piece.past.any(past => past.span.has(month)) { not is_overexposed(museum, piece, month) }
    }
  }

  for past in piece.past {
    if first_over(museum, piece.id, past.span, today.month + 1) is some(month) { return month }
  }

  none
}

// Marks only fall on months that are booked or lent, and this says that they and the warning above
// are enough. With neither on the screen, a piece that's within its allowance now never goes over,
// on show, away or in the store.
pub proof fn unmarked_pieces_come_to_no_harm(
  museum: Museum,
  piece: Piece,
  today: Today,
  last: Int,
) {
  require are_all_marks(museum, Marks { bookings: [], loans: [] }, today)
  require museum.pieces.get(piece.id) == piece, today.month <= last
  require is_harmless_ahead(museum, piece, today)
  require not is_overexposed(museum, piece, today.month)
  decreases last - today.month
  claim not is_overexposed(museum, piece, last)

  if last > today.month {
    unmarked_pieces_come_to_no_harm(museum, piece, today, last - 1)
    if not has_unbooked_light(museum, piece, last)
        and not museum.bookings.any(booking => booking.piece == piece.id and booking.span.has(last))
        and not museum.absences.any(
          absence => absence.piece == piece.id and is_lit_by_absence(absence, last)
        ) {
      exposure.totals_only_fall_in_the_store(museum, piece, last)
    }
  }
}
