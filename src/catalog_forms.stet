// The forms for pieces and cases: what each shows, and the change that it makes.
import ./app { Change }
import ./catalog { Case, CaseId, Dimensions, Piece, PieceId }
import ./form { Field, Fields }
import ./form_dialog { Form }
import ./light { Allowance }
import ./months { Month }
import ./museum { Museum }

fn size_fields(size: Dimensions?, hint: Str) -> List<Field> {
  [
    Field { label: "Width", text: size.map(known => "{known.width}") else "", hint },
    Field { label: "Height", text: size.map(known => "{known.height}") else "", hint },
  ]
}

// With no piece, it's the form for a new one.
pub fn piece_form(museum: Museum, piece: Piece?) -> Form {
  allowance = piece?.allowance
  naming: List<Field> = [
    Field { label: "Name", text: piece?.name else "" },
    Field { label: "Community", text: piece?.community else "", hint: "blank if unknown" },
    Field { label: "Technique", text: piece?.technique else "", hint: "blank if unknown" },
  ]
  limit: List<Field> = [
    Field {
      label: "Allowance",
      text: allowance.map(known => light.amount_name(known.lux_hours)) else "",
      hint: "lux-hours in any period",
    },
    Field { label: "Period", text: allowance.map(known => "{known.years}") else "", hint: "years" },
  ]
  Form.new(
    if piece is none { "New piece" } else { "Edit piece" },
    :piece(piece?.id else museum.next_piece_id()),
    naming + size_fields(piece?.size, "cm, as mounted") + limit,
  )
}

pub fn save_piece(museum: Museum, id: PieceId, fields: Fields) -> Change {
  var changed = museum
  changed.put_piece(Piece {
    id,
    name: fields.name("Name"),
    community: fields.text("Community"),
    technique: fields.text("Technique"),
    size: fields.dimensions(),
    allowance: Allowance {
      lux_hours: fields.lux_hours("Allowance"),
      years: fields.years("Period"),
    },
    past: museum.pieces.get(id)?.past else [],
  })

  done = "Saved {changed.label(id)}."
  Change { museum: changed, done }
}

pub fn merge_form(museum: Museum, duplicate: PieceId) -> Form {
  Form.new("Merge {museum.label(duplicate)} into another piece", :duplicate(duplicate), [
    Field { label: "Number", hint: "of the piece to keep" },
  ])
}

pub fn merge(museum: Museum, duplicate: PieceId, fields: Fields) -> Change {
  if fields.text("Number").is_empty() { fail form.mistake("Number", "can't be blank") }
  kept = PieceId.of(fields.whole("Number")) else fail form.mistake("Number", "must be at least 1")
  if kept == duplicate {
    fail form.mistake("Number", "can't be this piece's own. Enter that of the piece to keep")
  }

  changed = museum.merged(duplicate, kept)
  done = "Merged {museum.label(duplicate)} into {museum.label(kept)}."
  Change { museum: changed, done, question: :merge(duplicate, kept) }
}

// With no case, it's the form for a new one.
pub fn case_form(museum: Museum, case: Case?, this_month: Month) -> Form {
  var fields: List<Field> = [Field { label: "Name", text: case?.name else "" }]
  fields += size_fields(case?.size, "cm, inside")
  hint = if case is none { "lux" } else { "lux, or blank to leave it" }
  fields.push(Field { label: "Brightness", hint })

  existing = case else return Form.new("New case", :case(museum.next_case_id()), fields)

  fields.push(Field {
    label: "From",
    text: months.code(this_month),
    hint: "blank for its first brightness",
  })

  Form.new("Edit case", :case(existing.id), fields)
}

pub fn save_case(museum: Museum, id: CaseId, fields: Fields) -> Change {
  (name, size) = (fields.name("Name"), fields.dimensions())
  var changed = museum
  if museum.cases.get(id) is some(before) {
    var case = Case { ..before, name, size }
    if not fields.text("Brightness").is_empty() {
      lux = fields.lux("Brightness")
      case.set_lux(if fields.text("From").is_empty() { none } else { fields.month("From") }, lux)
    }

    changed.put_case(case)
  } else {
    changed.put_case(Case { id, name, size, first_lux: fields.lux("Brightness") })
  }

  Change { museum: changed, done: "Saved {name}." }
}
