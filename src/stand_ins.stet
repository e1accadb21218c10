// Finds the pieces that can safely take the place of one that must rest.
import ./catalog { Piece, PieceId, fits, is_same_tradition }
import ./exposure { all_light, booked_light, is_lit }
import ./light { Dose }
import ./months { Month }
import ./museum { Booking, Museum, is_fitting, is_home }

// With this booking added, the piece fits the case and isn't anywhere else, and no period from then
// on has too much light, counting its past, all its other bookings and its loans.
pub spec fn is_safe(museum: Museum, piece: Piece, booking: Booking) -> Bool {
  booking.piece == piece.id
    and is_fitting(booking, museum.pieces, museum.cases)
    and is_home(museum.absences, piece.id, booking.span)
    and (every other in museum.bookings {
      other.piece != piece.id
        or other.span.last < booking.span.first
        or booking.span.last < other.span.first
    })
    and every last: Int {
      last < booking.span.first or has_room(museum, piece, booking, last)
    }
}

spec fn has_room(museum: Museum, piece: Piece, booking: Booking, last: Int) -> Bool {
  years = piece.allowance.years
  all_light(museum, piece, years, last) + booked_light(museum, booking, years, last)
    <= piece.allowance.lux_hours.units
}

// `had` is the light that the piece has without this booking.
fn can_hang(museum: Museum, booking: Booking, had: [Dose]) -> Bool {
  proved require museum.pieces.get(booking.piece) is some(hung) and every years: Int, last: Int {
    light.exact_total(had, years, last) == all_light(museum, hung, years, last)
  }

  claim museum.pieces.get(booking.piece) is some(piece)
    and result == is_safe(museum, piece, booking)

  piece = museum.piece(booking.piece)
  if not fits(piece.size, museum.case(booking.case).size) { return false }
  if museum.bookings.any(other => other.piece == piece.id and other.span.overlaps(booking.span)) {
    return false
  }

  if museum.absence_during(piece.id, booking.span) is not none { return false }

  doses = had + exposure.booked_doses(museum, booking)
  light.stays_within(doses, piece.allowance, booking.span.first)
}

// As much of `wanted` as is safe, from its first month on, if no other booking moves.
pub fn longest_without_pushing(museum: Museum, wanted: Booking) -> Booking? {
  claim museum.pieces.get(wanted.piece) is some(piece) and match result {
    some(booking) => is_safe(museum, piece, booking)
      and booking.case == wanted.case
      and booking.span.first == wanted.span.first
      and booking.span.last <= wanted.span.last
      and is_longest(museum, piece, booking, wanted.span.last)
    none => not is_safe(museum, piece, wanted.through(wanted.span.first))
  }

  var best = wanted.through(wanted.span.first), limit: Month = wanted.span.last
  piece = museum.piece(wanted.piece)
  had = exposure.doses(museum, piece)
  if not can_hang(museum, best, had) { return none }
  while best.span.last < limit {
    invariant limit == wanted.span.last
      or (limit < wanted.span.last and not is_safe(museum, piece, wanted.through(limit + 1)))

    longer = wanted.through((best.span.last + limit + 1) / 2)
    if can_hang(museum, longer, had) { best = longer } else { limit = longer.span.last - 1 }
  }

  prove every last in best.span.last + 1..=wanted.span.last {
    not is_safe(museum, piece, best.through(last))
  } by {
    a_shorter_stay_is_safe(museum, piece, best.through(last), limit + 1)
  }

  best
}

// It isn't safe to stay any longer, up to the month `limit`.
spec fn is_longest(museum: Museum, piece: Piece, booking: Booking, limit: Month) -> Bool {
  every last in booking.span.last + 1..=limit { not is_safe(museum, piece, booking.through(last)) }
}

// This is why the search can halve the months that are left.
pub proof fn a_shorter_stay_is_safe(museum: Museum, piece: Piece, booking: Booking, end: Month) {
  require booking.span.has(end)
  claim if is_safe(museum, piece, booking) { is_safe(museum, piece, booking.through(end)) }
}

pub data StandIn {
  booking: Booking,
  shares_community: Bool,
  shares_technique: Bool,
  // The last month in which it has light before it goes up, or none if it never has.
  last_lit: Month?,
}

// Offers the piece for the months of `gap`, which is booked for the piece that must rest.
fn offer(museum: Museum, gap: Booking, id: PieceId) -> StandIn? {
  claim if result is some(stand_in) {
    stand_in.booking.piece == id and is_good(museum, gap, stand_in.booking)
  }

  claim if museum.pieces.get(id) is some(piece) and is_eligible(museum, gap, piece) {
    result is not none
  }

  if id == gap.piece { return none }
  resting = museum.piece(gap.piece)
  piece = museum.piece(id)
  shares_community = is_same_tradition(piece.community, resting.community)
  shares_technique = is_same_tradition(piece.technique, resting.technique)
  if not (shares_community or shares_technique) { return none }

  last_lit = exposure.last_lit(museum, piece, gap.span.first)
  if last_lit is some(month) and month >= gap.span.first - 1 { return none }

  booking = try longest_without_pushing(museum, Booking { ..gap, piece: id })
  StandIn { booking, shares_community, shares_technique, last_lit }
}

// It has no light in the month when it goes up, or in the month before.
spec fn is_rested(museum: Museum, piece: Piece, first: Month) -> Bool {
  not is_lit(museum, piece, first) and (first == 0 or not is_lit(museum, piece, first - 1))
}

spec fn is_kin(museum: Museum, piece: Piece, other: PieceId) -> Bool {
  piece.id != other
    and museum.pieces.get(other) is some(resting)
    and (is_same_tradition(piece.community, resting.community)
      or is_same_tradition(piece.technique, resting.technique))
}

pub spec fn is_good(museum: Museum, gap: Booking, booking: Booking) -> Bool {
  museum.pieces.get(booking.piece) is some(piece)
    and is_safe(museum, piece, booking)
    and is_rested(museum, piece, gap.span.first)
    and is_kin(museum, piece, gap.piece)
    and booking.case == gap.case
    and booking.span.first == gap.span.first
    and booking.span.last <= gap.span.last
    and is_longest(museum, piece, booking, gap.span.last)
}

// It could stand in for at least the first month of the gap.
pub spec fn is_eligible(museum: Museum, gap: Booking, piece: Piece) -> Bool {
  is_rested(museum, piece, gap.span.first)
    and is_kin(museum, piece, gap.piece)
    and is_safe(museum, piece, Booking { ..gap, piece: piece.id }.through(gap.span.first))
}

// The best come first: those that stay longest, then the closest kin, then the longest rested.
pub fn suggest(museum: Museum, gap: Booking) -> List<StandIn> {
  claim every stand_in in result { is_good(museum, gap, stand_in.booking) }
  claim every id, piece in museum.pieces {
    if is_eligible(museum, gap, piece) { result.any(stand_in => stand_in.booking.piece == id) }
  }

  museum.pieces.keys()
    .filter_map(id => offer(museum, gap, id))
    .sorted_by(
      stand_in => (
        -stand_in.booking.span.last,
        not stand_in.shares_community,
        not stand_in.shares_technique,
        stand_in.last_lit else -1,
      )
    )
}
