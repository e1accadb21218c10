// Merges a piece that was entered twice. proofs/merging.stet says what that does to the light.
part of museum

// `other` is nowhere else while `one` is on show or away, and none of its rests would take days
// from a stay of `one`'s.
pub spec fn is_apart(museum: Museum, one: PieceId, other: PieceId) -> Bool {
  (every booking in museum.bookings {
    if booking.piece == one {
      museum.bookings.all(
        each => each.piece != other or not clashes(each, Booking { ..booking, piece: other })
      )
        and is_home(museum.absences, other, booking.span)
        and every part in museum.part_months {
          if part.piece == other and booking.span.has(part.month()) {
            not is_after(part.until, museum.rest_before(booking, part.month()))
          }
        }
    }
  })
    and (every at, part in museum.part_months {
      if part.piece == one {
        museum.absences.all(each => not contradicts(each, PartMonth { ..part, piece: other }))
          and every earlier in museum.part_months[..at] {
            if earlier.piece == other and earlier.month() == part.month() {
              not is_after(earlier.until, museum.rest_before_part(at))
            }
          }
      }
    })
    and every absence in museum.absences {
      absence.piece != one or is_home(museum.absences, other, absence.span())
    }
}

pub spec fn owner_after(id: PieceId, duplicate: PieceId, kept: PieceId) -> PieceId {
  if id == duplicate { kept } else { id }
}

// The duplicate is gone, all that was its is the kept piece's, and nothing else has changed.
pub spec fn is_merged(before: Museum, after: Museum, duplicate: PieceId, kept: PieceId) -> Bool {
  before.pieces.get(duplicate) is some(gone)
    and before.pieces.get(kept) is some(piece)
    and after.pieces.get(kept) is some(joined)
    and joined.past == piece.past + gone.past
    and joined == Piece { ..piece, past: joined.past }
    and not after.pieces.has(duplicate)
    and (every id: PieceId {
      id == duplicate or id == kept or after.pieces.get(id) == before.pieces.get(id)
    })
    and identical(after.cases, before.cases)
    and identical(after.schedule, before.schedule)
    and after.bookings == before.bookings.map(each => Booking {
      ..each,
      piece: owner_after(each.piece, duplicate, kept),
    })
    and after.part_months == before.part_months.map(each => PartMonth {
      ..each,
      piece: owner_after(each.piece, duplicate, kept),
    })
    and after.absences == before.absences.map(each => Absence {
      ..each,
      piece: owner_after(each.piece, duplicate, kept),
    })
}

// The same museum, in which all that was the duplicate's is the kept piece's.
pub fn Museum.merged(self, duplicate: PieceId, kept: PieceId) -> Museum {
  require duplicate != kept

  // Nothing is refused without cause.
  claim succeeds
    == (@pieces.has(duplicate)
      and @pieces.has(kept)
      and is_apart(self, duplicate, kept)
      and is_apart(self, kept, duplicate)
      and every booking in @bookings {
        booking.piece != duplicate
          or is_fitting(Booking { ..booking, piece: kept }, @pieces, @cases)
      })

  claim if succeeds { is_merged(self, result, duplicate, kept) }

  gone = @pieces.get(duplicate) else fail Refusal.unknown_piece(duplicate)
  piece = @pieces.get(kept) else fail Refusal.unknown_piece(kept)
  @check_apart(duplicate, kept)
  @check_apart(kept, duplicate)
  for booking in @bookings {
    if booking.piece == duplicate and not fits(piece.size, @case(booking.case).size) {
      fail Refusal.does_not_fit(Booking { ..booking, piece: kept })
    }
  }

  var changed = Museum {
    ..self,
    bookings: @bookings.map(each => Booking { ..each, piece: heir(each.piece, duplicate, kept) }),
    part_months: @part_months.map(each => PartMonth {
      ..each,
      piece: heir(each.piece, duplicate, kept),
    }),
    absences: @absences.map(each => Absence { ..each, piece: heir(each.piece, duplicate, kept) }),
  }

  changed.put_piece(Piece { ..piece, past: piece.past + gone.past })
  changed.remove_piece(duplicate)
  changed
}

fn heir(id: PieceId, duplicate: PieceId, kept: PieceId) -> PieceId {
  if id == duplicate { kept } else { id }
}

// Fails if `other` is in the way of any of `one`'s bookings, part months or absences. A rest is in
// the way of a later stay that counts that day, since the stay would lose its days until then.
fn Museum.check_apart(self, one: PieceId, other: PieceId) {
  claim succeeds == is_apart(self, one, other)

  for booking in @bookings {
    if booking.piece != one { continue }
    here = Refusal.piece_is_booked(booking)
    for each in @bookings {
      if each.piece == other and each.span.overlaps(booking.span) {
        fail Refusal.two_places(here, :piece_is_booked(each))
      }
    }

    if @absence_during(other, booking.span) is some(absence) {
      fail Refusal.two_places(here, :piece_is_away(absence))
    }

    for part in @part_months {
      if part.piece == other
          and booking.span.has(part.month())
          and part.ends_after(@rest_before(booking, part.month())) {
        fail Refusal.two_places(here, :was_on_show(part))
      }
    }
  }

  for at, part in @part_months {
    if part.piece != one { continue }
    after = @rest_before_part(at)
    for earlier in @part_months[..at] {
      if earlier.piece == other and earlier.month() == part.month() and earlier.ends_after(after) {
        fail Refusal.two_places(:was_on_show(part), :was_on_show(earlier))
      }
    }

    for absence in @absences {
      if not can_follow(absence, PartMonth { ..part, piece: other }) {
        fail Refusal.two_places(:was_on_show(part), :piece_is_away(absence))
      }
    }
  }

  for absence in @absences {
    if absence.piece == one and @absence_during(other, absence.span()) is some(each) {
      fail Refusal.two_places(:piece_is_away(absence), :piece_is_away(each))
    }
  }
}

fn PartMonth.ends_after(self, rest: Day?) -> Bool {
  if rest is some(day) { @until > day } else { true }
}
