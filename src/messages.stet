// The words for a piece, an absence and a refusal, wherever they're shown.
import ./away { Absence }
import ./catalog { PieceId }
import ./months
import ./museum { Museum, Refusal }

pub fn description(museum: Museum, id: PieceId) -> Text {
  piece = museum.piece(id)
  parts = [museum.label(id), piece.community, piece.technique, piece.size.name()]
  parts.filter(part => not part.is_empty()).join(" · ")
}

pub fn whereabouts(museum: Museum, absence: Absence) -> Text {
  "{museum.label(absence.piece)} is away at {absence.place}, {absence.months_name()}."
}

// The refusal has to have come from a change to this museum.
pub fn explain(museum: Museum, refusal: Refusal) -> Text {
  match refusal {
    :unknown_piece(id) => "There's no piece {id}."
    :outside_calendar => "The calendar runs from {months.first_year} to {months.last_year}."
    :unknown_case(id) => "There's no case {id}."
    :does_not_fit(booking) => "{museum.label(booking.piece)} wouldn't fit in "
      + "{museum.case(booking.case).name} ({booking.span.name()})."
    :piece_is_booked(booking) =>
      "{museum.label(booking.piece)} is in {museum.case(booking.case).name}, {booking.span.name()}."
    :case_is_booked(booking) =>
      "{museum.case(booking.case).name} holds {museum.label(booking.piece)}, {booking.span.name()}."
    :was_on_show(part) =>
      "{museum.label(part.piece)} was in {museum.case(part.case).name} until {part.until}."
    :piece_is_away(absence) => whereabouts(museum, absence)
    :two_places(one, other) =>
      "{explain(museum, one)} {explain(museum, other)} One piece can't be in both places at once."
  }
}
