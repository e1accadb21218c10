// The collection, its bookings and its absences. Every change goes through here, so nothing can
// break the rules about where a piece may be.
part merging, names

import ./away { Absence }
import ./catalog { Case, CaseId, Piece, PieceId, fits, plain_spelling }
import ./months { Day, Month, Span }
import ./opening { Schedule, is_after }

pub data Booking { piece: PieceId, case: CaseId, span: Span }

// The same booking, with another last month.
pub fn Booking.through(self, last: Month) -> Booking {
  Booking { ..self, span: Span { first: @span.first, last } }
}

// The days of one month that a piece spent in a case before it came down, since a booking can only
// have whole months. They run through `until`, and begin as `last_rest` says.
pub data PartMonth { piece: PieceId, case: CaseId, until: Day }

pub fn PartMonth.month(self) -> Month { months.of_day(@until) }

// Whether the piece can't be in the case in this month until the part month is over.
pub spec fn holds_up(part: PartMonth, piece: PieceId, case: CaseId, month: Int) -> Bool {
  part.month() == month and (part.piece == piece or part.case == case)
}

// A piece that goes into a case after these part months counts from the day after the one that's
// returned, or if there's none, from the first of the month.
pub fn last_rest(earlier: [PartMonth], piece: PieceId, case: CaseId, month: Int) -> Day? {
  claim match result {
    some(day) => earlier.any(part => holds_up(part, piece, case, month) and part.until == day)
      and earlier.all(part => not holds_up(part, piece, case, month) or part.until <= day)
    none => not earlier.any(part => holds_up(part, piece, case, month))
  }

  var latest: Day? = none
  for part in earlier {
    if (part.piece == piece or part.case == case) and part.month() == month {
      if latest is some(day) and day > part.until { continue }
      latest = part.until
    }
  }

  latest
}

pub type Museum {
  pub schedule: Schedule,
  pub readonly pieces: Map<PieceId, Piece> = Map(),
  pub readonly cases: Map<CaseId, Case> = Map(),
  pub readonly bookings: List<Booking> = [],
  // In the order in which the pieces came down.
  pub readonly part_months: List<PartMonth> = [],
  pub readonly absences: List<Absence> = [],
  // How many pieces have each name, by its plain spelling, since there are too many to compare at
  // each key. It's frozen because most changes copy the museum and leave the names alone.
  name_counts: Frozen<Map<Text, Int>> = Frozen.of(Map()),
}
  // No piece is in two cases at once, and no case holds two pieces at once.
  claim every i in 0..@bookings.size {
    every j in 0..@bookings.size { i == j or not clashes(@bookings[i], @bookings[j]) }
  }
  // Every booking is of a real piece, in a real case that it fits.
  claim every booking in @bookings { is_fitting(booking, @pieces, @cases) }
  claim every part in @part_months { @pieces.has(part.piece) and @cases.has(part.case) }
  // No piece is on show while it's away, or is away in two places at once.
  claim every booking in @bookings { is_home(@absences, booking.piece, booking.span) }
  claim every part in @part_months {
    every absence in @absences { not contradicts(absence, part) }
  }
  claim every i in 0..@absences.size {
    every j in 0..@absences.size {
      i == j or not takes_away(@absences[i], @absences[j].piece, @absences[j].span())
    }
  }
  claim every absence in @absences { @pieces.has(absence.piece) }
  claim every id, piece in @pieces { piece.id == id }
  claim every id, case in @cases { case.id == id }
  claim every spelling: Text {
    (@name_counts.get(spelling) else 0) == count_named(@pieces, spelling)
  }

pub spec fn clashes(one: Booking, other: Booking) -> Bool {
  (one.piece == other.piece or one.case == other.case)
    and max(one.span.first, other.span.first) <= min(one.span.last, other.span.last)
}

// Whether the absence has this piece away in any of these months.
pub spec fn takes_away(absence: Absence, piece: PieceId, span: Span) -> Bool {
  absence.piece == piece
    and max(absence.first, span.first) <= min(absence.last else span.last, span.last)
}

pub spec fn is_home(absences: [Absence], piece: PieceId, span: Span) -> Bool {
  every absence in absences { not takes_away(absence, piece, span) }
}

// A piece may leave in the month of its rest, in the dark. Any other absence in that month would
// cover the days that it spent on show.
spec fn contradicts(absence: Absence, part: PartMonth) -> Bool {
  takes_away(absence, part.piece, Span { first: part.month(), last: part.month() })
    and not (absence.is_dark() and absence.first == part.month())
}

fn can_follow(absence: Absence, part: PartMonth) -> Bool {
  claim result == not contradicts(absence, part)

  if absence.piece != part.piece or not absence.span().has(part.month()) { return true }
  absence.is_dark() and absence.first == part.month()
}

pub spec fn is_fitting(
  booking: Booking,
  pieces: Map<PieceId, Piece>,
  cases: Map<CaseId, Case>,
) -> Bool {
  pieces.get(booking.piece) is some(piece)
    and cases.get(booking.case) is some(case)
    and piece.size.width <= case.size.width
    and piece.size.height <= case.size.height
}

pub spec fn has_same_setting(one: Museum, other: Museum) -> Bool {
  identical(one.pieces, other.pieces)
    and identical(one.cases, other.cases)
    and identical(one.schedule, other.schedule)
    and identical(one.absences, other.absences)
}

pub spec fn differs_only_in_bookings(one: Museum, other: Museum) -> Bool {
  has_same_setting(one, other) and one.part_months == other.part_months
}

// Why a change was refused. Each booking, absence or part of a month is the one that's in the way.
pub type Refusal =
  | unknown_piece(PieceId)
  | unknown_case(CaseId)
  | does_not_fit(Booking)
  | piece_is_booked(Booking)
  | case_is_booked(Booking)
  | was_on_show(PartMonth)
  | piece_is_away(Absence)
  // Where each of two entries is, at a time when they can't both be one piece.
  | two_places(Refusal, Refusal)
  | outside_calendar

pub fn Museum.new(take schedule: Schedule) -> Museum { Museum { schedule } }

pub fn Museum.piece(self, id: PieceId) -> read Piece {
  @pieces.get(id) else panic("a piece's id comes from this museum")
}

pub fn Museum.case(self, id: CaseId) -> read Case {
  @cases.get(id) else panic("a case's id comes from this museum")
}

pub fn Museum.next_piece_id(self) -> PieceId {
  claim not @pieces.has(result)

  PieceId(next_number(@pieces.keys().map(id => Int(id))))
}

pub fn Museum.next_case_id(self) -> CaseId {
  claim not @cases.has(result)

  CaseId(next_number(@cases.keys().map(id => Int(id))))
}

// The number after the highest, or if there's no such number, the lowest that's free.
fn next_number(taken: [Int]) -> Int {
  claim not taken.has(result)

  var number = (taken.max() else 0).checked_add(1) else 1
  while taken.has(number) { number += 1 }
  number
}

// Adds the piece, or replaces the one that has its id.
pub fn Museum.put_piece(edit self, take piece: Piece) {
  claim @bookings == old @bookings

  for booking in @bookings {
    if booking.piece == piece.id and not fits(piece.size, @case(booking.case).size) {
      fail Refusal.does_not_fit(booking)
    }
  }

  if @pieces.get(piece.id) is some(before) { count_name(edit @name_counts, before.name, -1) }
  count_name(edit @name_counts, piece.name, 1)
  @pieces[piece.id] = piece
}

// Adds the case, or replaces the one that has its id.
pub fn Museum.put_case(edit self, take case: Case) {
  claim @bookings == old @bookings

  for booking in @bookings {
    if booking.case == case.id and not fits(@piece(booking.piece).size, case.size) {
      fail Refusal.does_not_fit(booking)
    }
  }

  @cases[case.id] = case
}

pub fn Museum.remove_piece(edit self, id: PieceId) {
  claim succeeds
    == (@bookings.all(each => each.piece != id)
      and @part_months.all(each => each.piece != id)
      and @absences.all(each => each.piece != id))
  claim every other: PieceId {
    @pieces.get(other) == if succeeds and other == id { none } else { (old @pieces).get(other) }
  }

  if @bookings.first_where(booking => booking.piece == id) is some(booking) {
    fail Refusal.piece_is_booked(booking)
  }

  if @part_months.first_where(part => part.piece == id) is some(part) {
    fail Refusal.was_on_show(part)
  }

  if @absences.first_where(absence => absence.piece == id) is some(absence) {
    fail Refusal.piece_is_away(absence)
  }

  if @pieces.get(id) is some(piece) { count_name(edit @name_counts, piece.name, -1) }
  @pieces.retain((other, _) => other != id)
}

pub fn Museum.remove_case(edit self, id: CaseId) {
  if @bookings.first_where(booking => booking.case == id) is some(booking) {
    fail Refusal.case_is_booked(booking)
  }

  if @part_months.first_where(part => part.case == id) is some(part) {
    fail Refusal.was_on_show(part)
  }

  @cases.retain((other, _) => other != id)
}

pub fn Museum.book(edit self, booking: Booking) {
  // Nothing is refused without cause.
  claim succeeds
    == (is_fitting(booking, @pieces, @cases)
      and is_home(@absences, booking.piece, booking.span)
      and every other in old @bookings { not clashes(booking, other) })
  claim @bookings == if succeeds { old @bookings + [booking] } else { old @bookings }

  piece = @pieces.get(booking.piece) else fail Refusal.unknown_piece(booking.piece)
  case = @cases.get(booking.case) else fail Refusal.unknown_case(booking.case)
  if not fits(piece.size, case.size) { fail Refusal.does_not_fit(booking) }
  for other in @bookings {
    if not other.span.overlaps(booking.span) { continue }
    if other.piece == booking.piece { fail Refusal.piece_is_booked(other) }
    if other.case == booking.case { fail Refusal.case_is_booked(other) }
  }

  if @absence_during(booking.piece, booking.span) is some(absence) {
    fail Refusal.piece_is_away(absence)
  }

  @bookings.push(booking)
}

pub fn Museum.unbook(edit self, booking: Booking) {
  claim is_permutation(@bookings + [booking], old @bookings)
  claim every other: Booking {
    @bookings.has(other) == (other != booking and (old @bookings).has(other))
  }

  @bookings.remove(@bookings.find(booking) else panic("a booking comes from this museum"))
}

pub fn Museum.add_part_month(edit self, part: PartMonth) {
  if not @pieces.has(part.piece) { fail Refusal.unknown_piece(part.piece) }
  if not @cases.has(part.case) { fail Refusal.unknown_case(part.case) }
  if @absences.first_where(absence => not can_follow(absence, part)) is some(absence) {
    fail Refusal.piece_is_away(absence)
  }

  @part_months.push(part)
}

// The same museum, with the booking's days through this one on record. The booking is left with the
// days that follow.
pub fn Museum.with_part_month(self, booking: Booking, until: Day) -> Museum {
  require @bookings.has(booking), booking.span.has(months.of_day(until))
  claim has_same_setting(self, result) and result.bookings == @bookings
  claim result.part_months
    == @part_months + [PartMonth { piece: booking.piece, case: booking.case, until }]

  var changed = self
  changed.part_months.push(PartMonth { piece: booking.piece, case: booking.case, until })
  changed
}

pub fn Museum.remove_part_month(edit self, at: Size) { @part_months.remove(at) }

pub fn Museum.add_absence(edit self, absence: Absence) {
  // Nothing is refused without cause.
  claim succeeds
    == (@pieces.has(absence.piece)
      and is_home(old @absences, absence.piece, absence.span())
      and @bookings.all(booking => not takes_away(absence, booking.piece, booking.span))
      and @part_months.all(part => not contradicts(absence, part)))
  claim @absences == if succeeds { old @absences + [absence] } else { old @absences }

  if not @pieces.has(absence.piece) { fail Refusal.unknown_piece(absence.piece) }
  span = absence.span()
  for booking in @bookings {
    if booking.piece == absence.piece and booking.span.overlaps(span) {
      fail Refusal.piece_is_booked(booking)
    }
  }

  if @absence_during(absence.piece, span) is some(other) { fail Refusal.piece_is_away(other) }
  if @part_months.first_where(part => not can_follow(absence, part)) is some(part) {
    fail Refusal.was_on_show(part)
  }

  @absences.push(absence)
}

pub fn Museum.remove_absence(edit self, absence: Absence) {
  claim is_permutation(@absences + [absence], old @absences)

  @absences.remove(@absences.find(absence) else panic("an absence comes from this museum"))
}

// An absence of the piece in any of these months.
pub fn Museum.absence_during(self, piece: PieceId, span: Span) -> read Absence? {
  claim (result is none) == is_home(@absences, piece, span)

  @absences.first_where(absence => absence.piece == piece and absence.span().overlaps(span))
}

// A booking comes after all the part months.
pub fn Museum.rest_before(self, booking: Booking, month: Int) -> Day? {
  last_rest(@part_months, booking.piece, booking.case, month)
}

// A part month comes after those that were put on record before it, whatever their dates. So a new
// one never takes days from an old one, even if the clock has been set back.
pub fn Museum.rest_before_part(self, at: Size) -> Day? {
  part = @part_months[at]
  last_rest(@part_months[..at], part.piece, part.case, part.month())
}

// A case's bookings, in order.
pub fn Museum.lane(self, case: CaseId) -> List<Booking> {
  claim every each in result { each.case == case and @bookings.has(each) }
  claim every each in @bookings { each.case != case or result.has(each) }
  claim every j in 0..result.size {
    every i in 0..j { result[i].span.last < result[j].span.first }
  }

  @bookings.filter(booking => booking.case == case).sorted_by(booking => booking.span.first)
}

pub fn Museum.booking_at(self, case: CaseId, month: Int) -> Booking? {
  @bookings.first_where(booking => booking.case == case and booking.span.has(month))
}
