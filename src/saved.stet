// The museum as JSON, which a person can read and edit.
import json { Json }
import ./away { Absence }
import ./catalog { Case, Piece }
import ./messages
import ./museum { Booking, Museum, PartMonth, Refusal }
import ./opening { Schedule, SpecialDays, Weeks }

data Saved {
  weeks: Weeks,
  special_days: List<SpecialDays>,
  cases: List<Case>,
  pieces: List<Piece>,
  bookings: List<Booking>,
  part_months: List<PartMonth> = [],
  absences: List<Absence> = [],
}

Saved is Json { is_saved = true }

pub data Invalid { reason: Text }

pub fn encode(museum: Museum) -> Text {
  saved = Saved {
    weeks: museum.schedule.weeks,
    special_days: museum.schedule.special_days,
    cases: museum.cases.values(),
    pieces: museum.pieces.values(),
    bookings: museum.bookings,
    part_months: museum.part_months,
    absences: museum.absences,
  }

  json.pretty(json.encode(saved)) + "\n"
}

// Everything is entered again through Museum's methods, so an edited file can't break its rules.
pub fn decode(bytes: [u8]) -> Museum {
  saved = json.decode_saved<Saved>(bytes) catch e { fail Invalid { reason: "{e}" } }
  var museum = Museum.new(Schedule.new(saved.weeks, saved.special_days))
  enter(edit museum, saved) catch Refusal(refusal) {
    fail Invalid { reason: "a booking isn't possible. {messages.explain(museum, refusal)}" }
  }

  museum
}

fn enter(edit museum: Museum, saved: Saved) {
  for case in saved.cases {
    if museum.cases.has(case.id) { fail Invalid { reason: "two cases have the id {case.id}" } }
    museum.put_case(case)
  }

  for piece in saved.pieces {
    if museum.pieces.has(piece.id) { fail Invalid { reason: "two pieces have the id {piece.id}" } }
    museum.put_piece(piece)
  }

  for booking in saved.bookings { museum.book(booking) }
  for part in saved.part_months {
    museum.add_part_month(part) catch refusal {
      fail Invalid { reason: "a part month isn't possible. {messages.explain(museum, refusal)}" }
    }
  }

  for absence in saved.absences {
    museum.add_absence(absence) catch refusal {
      fail Invalid { reason: "an absence isn't possible. {messages.explain(museum, refusal)}" }
    }
  }
}
