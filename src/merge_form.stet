// The form that asks which piece to merge a duplicate into.
import ./app { Change }
import ./catalog { PieceId }
import ./form { Field, Fields, Form }
import ./museum { Museum }

pub fn new(museum: Museum, duplicate: PieceId) -> Form {
  Form.new("Merge {museum.label(duplicate)} into another piece", :duplicate(duplicate), [
    Field { label: "Number", hint: "of the piece to keep" },
  ])
}

pub fn save(museum: Museum, duplicate: PieceId, fields: Fields) -> Change {
  if fields.text("Number").is_empty() { fail form.mistake("Number", "can't be blank") }
  kept = PieceId.of(fields.whole("Number")) else fail form.mistake("Number", "must be at least 1")
  if kept == duplicate {
    fail form.mistake("Number", "can't be this piece's own. Enter that of the piece to keep")
  }

  changed = museum.merged(duplicate, kept)
  done = "Merged {museum.label(duplicate)} into {museum.label(kept)}."
  Change { museum: changed, done, question: :merge(duplicate, kept) }
}
