// The form that adds or edits an absence.
import ./app { Change }
import ./away { Absence, Lighting }
import ./catalog { PieceId }
import ./form { Field, Fields, Form }
import ./messages
import ./months { Month }
import ./museum { Museum }
import ./opening

// With no absence, it's the form for a new one.
pub fn new(museum: Museum, piece: PieceId, absence: Absence?) -> Form {
  lighting = absence?.lighting
  Form.new("Absence of {museum.label(piece)}", :absence(piece, absence), [
    Field { label: "Place", text: absence?.place else "", hint: "a borrower, a conservator" },
    Field { label: "First month", text: code(absence?.first), hint: "such as 2027-09" },
    Field { label: "Last month", text: code(absence?.last), hint: "blank: until further notice" },
    Field {
      label: "Brightness",
      text: lighting.map(known => "{known.lux}") else "",
      hint: "lux, or blank if it's dark",
    },
    Field {
      label: "Hours",
      text: lighting.map(known => opening.hours_name(known.hours)) else "",
      hint: "a month, or blank if it's dark",
    },
  ])
}

fn code(month: Month?) -> Text { months.code(month else return "") }

pub fn save(museum: Museum, piece: PieceId, before: Absence?, fields: Fields) -> Change {
  absence = read_absence(piece, fields)
  var changed = museum
  if before is some(replaced) { changed.remove_absence(replaced) }
  changed.add_absence(absence)
  Change { museum: changed, done: messages.whereabouts(museum, absence), absence }
}

fn read_absence(piece: PieceId, fields: Fields) -> Absence {
  (place, first) = (fields.name("Place"), fields.month("First month"))
  last: Month? = if fields.text("Last month").is_empty() {
    none
  } else {
    fields.month("Last month")
  }

  if last is some(month) and month < first {
    fail form.mistake("Last month", "can't be before the first")
  }

  lighting = read_lighting(fields)
  if last is none and not away.is_dark(lighting) {
    fail form.mistake("Last month", "can only be blank if the piece is in the dark")
  }

  Absence { piece, place, first, last, lighting }
}

fn read_lighting(fields: Fields) -> Lighting? {
  match (fields.text("Brightness").is_empty(), fields.text("Hours").is_empty()) {
    (true, true) => none
    (true, false) => fail form.mistake("Brightness", "can't be blank if there are hours")
    (false, true) => fail form.mistake("Hours", "can't be blank if there's a brightness")
    (false, false) => Lighting { lux: fields.lux("Brightness"), hours: fields.month_hours("Hours") }
  }
}
