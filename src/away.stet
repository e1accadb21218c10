// The months that a piece spends away: on loan, with the conservator or in retirement.
import json { Json }
import time { YearMonth }
import ./catalog { Name, PieceId }
import ./light { Lux }
import ./months { Month, Span }
import ./opening { MonthHours }

// The place's brightness, and its open hours in each month, whatever the museum's own.
pub data Lighting { lux: Lux, hours: MonthHours }

pub fn is_dark(lighting: Lighting?) -> Bool {
  known = lighting else return true
  known.lux == 0 or known.hours == 0
}

// With no last month, the piece is away until further notice.
pub data Absence { piece: PieceId, place: Name, first: Month, last: Month?, lighting: Lighting? }
  where can_last(first, last, lighting)

fn can_last(first: Month, last: Month?, lighting: Lighting?) -> Bool {
  if last is some(month) { first <= month } else { is_dark(lighting) }
}

pub fn Absence.span(self) -> Span { Span { first: @first, last: @last else (months.count - 1) } }

pub fn Absence.is_dark(self) -> Bool { is_dark(@lighting) }

pub fn Absence.has_hours(self) -> Bool { @lighting is some(known) and known.hours > 0 }

pub fn Absence.lighting_unless_dark(self) -> Lighting? {
  if @is_dark() { none } else { @lighting }
}

pub fn Absence.has_ended(self, this_month: Month) -> Bool { @span().last < this_month }

// The positions of the absences, in the order in which they're listed.
pub fn list_order(absences: [Absence], this_month: Month) -> List<Int> {
  List.filled_by(absences.size, at => at).sorted_by(at => {
    (absences[at].has_ended(this_month), absences[at].first, absences[at].piece)
  })
}

pub fn Absence.months_name(self) -> Text {
  if @last is none { "from {months.name(@first)} until further notice" } else { @span().name() }
}

// A file has an absence as its form does.
pub data WrittenAbsence is Json {
  piece: PieceId,
  place: Name,
  first: YearMonth,
  last: YearMonth? = none,
  lux: Lux? = none,
  hours: MonthHours? = none,
}

pub Absence is StandIn {
  rejection = "must run forward within the years 1900 to 2199, have both lux and hours or neither, and have a last month unless it's dark"

  fn stand_in(self) -> WrittenAbsence {
    WrittenAbsence {
      piece: @piece,
      place: @place,
      first: months.to_calendar(@first),
      last: @last.map(month => months.to_calendar(month)),
      lux: @lighting?.lux,
      hours: @lighting?.hours,
    }
  }

  fn from_stand_in(take written: WrittenAbsence) -> Absence? {
    first = try months.from_calendar(written.first)
    last: Month? = if written.last is some(month) { try months.from_calendar(month) } else { none }
    lighting: Lighting? = if written.lux is none and written.hours is none {
      none
    } else {
      Lighting { lux: try written.lux, hours: try written.hours }
    }

    if not can_last(first, last, lighting) { return none }
    Absence { piece: written.piece, place: written.place, first, last, lighting }
  }
}
