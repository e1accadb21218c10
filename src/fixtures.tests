// Short ways for tests to write values.
import time { Date }
import ./away { Absence, Lighting }
import ./catalog { Case, CaseId, Dimensions, LuxChange, Piece, PieceId }
import ./light { Allowance, Amount, Lux }
import ./months { Month, Span, Today }
import ./museum { Booking, Museum }
import ./opening { MonthHours, Schedule, Week }

pub fn day(text: Str) -> Date { Date.parse(text) else panic("{text} isn't a date") }

pub fn on(date: Str) -> Today {
  Today.of(day(date)) else panic("{date} is outside the calendar")
}

pub fn month(code: Str) -> Month { months.parse(code) else panic("{code} isn't a month") }

pub fn span(first: Str, last: Str) -> Span { Span { first: month(first), last: month(last) } }

pub fn booking(piece: Int, case: Int, first: Str, last: Str) -> Booking {
  Booking { piece: PieceId(piece), case: CaseId(case), span: span(first, last) }
}

pub fn loan(piece: Int, first: Str, last: Str, lux: Lux = 50, hours: MonthHours = 240) -> Absence {
  Absence {
    piece: PieceId(piece),
    place: "Puebla",
    first: month(first),
    last: month(last),
    lighting: Lighting { lux, hours },
  }
}

// A blank last month means until further notice.
pub fn in_the_dark(piece: Int, first: Str, last: Str) -> Absence {
  Absence {
    piece: PieceId(piece),
    place: "Conservation",
    first: month(first),
    last: if last.is_empty() { none } else { month(last) },
    lighting: none,
  }
}

// By default, a piece can spend any three months of a year in a case, and no four.
pub fn piece(id: Int, lux_hours: Amount = 47_000) -> Piece {
  Piece {
    id: PieceId(id),
    name: "Huipil {id}",
    community: "Usila",
    technique: "Brocade",
    size: Dimensions { width: 90, height: 100 },
    allowance: Allowance { lux_hours, years: 1 },
  }
}

pub fn case(id: Int, first_lux: Lux = 50) -> Case {
  Case { id: CaseId(id), name: "Case {id}", size: Dimensions { width: 90, height: 100 }, first_lux }
}

// Case 1, with these months and brightnesses in this order, as a hand-edited file might have them.
pub fn case_with_changes(listed: [(Str, Lux)], first_lux: Lux = 50) -> Case {
  changes = listed.map(((code, lux)) => LuxChange { from: month(code), lux })
  Case { ..case(1, first_lux), changes }
}

// It has pieces 1 to 4 and cases 1 and 2, and is open ten hours every day.
pub fn small_museum(bookings: [Booking] = []) -> Museum {
  var made = Museum.new(Schedule.new([Week { from: day("2027-01-01"), hours: [10; 7] }], []))
  for id in 1..=4 { made.put_piece(piece(id)) }
  for id in 1..=2 { made.put_case(case(id)) }
  for each in bookings { made.book(each) }
  made
}

// Draws the year 2027 in one case, with a piece's number or a dot for each month.
pub fn year_in(made: Museum, id: Int) -> Text {
  var picture = ""
  for each in month("2027-01")..=month("2027-12") {
    picture.add(if made.booking_at(CaseId(id), each) is some(held) { "{held.piece}" } else { "." })
  }

  picture
}
