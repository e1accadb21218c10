// The form that adds or edits a piece.
import ./app { Change }
import ./catalog { Piece, PieceId }
import ./form { Field, Fields, Form }
import ./light { Allowance }
import ./museum { Museum }

// With no piece, it's the form for a new one.
pub fn new(museum: Museum, piece: Piece?) -> Form {
  allowance = piece?.allowance
  naming: List<Field> = [
    Field { label: "Name", text: piece?.name else "" },
    Field { label: "Community", text: piece?.community else "", hint: "blank if unknown" },
    Field { label: "Technique", text: piece?.technique else "", hint: "blank if unknown" },
  ]
  limit: List<Field> = [
    Field {
      label: "Allowance",
      text: allowance.map(known => light.amount_name(known.lux_hours)) else "",
      hint: "lux-hours in any period",
    },
    Field { label: "Period", text: allowance.map(known => "{known.years}") else "", hint: "years" },
  ]
  Form.new(
    if piece is none { "New piece" } else { "Edit piece" },
    :piece(piece?.id else museum.next_piece_id()),
    naming + form.size_fields(piece?.size, "cm, as mounted") + limit,
  )
}

pub fn save(museum: Museum, id: PieceId, fields: Fields) -> Change {
  var changed = museum
  changed.put_piece(Piece {
    id,
    name: fields.name("Name"),
    community: fields.text("Community"),
    technique: fields.text("Technique"),
    size: fields.dimensions(),
    allowance: Allowance {
      lux_hours: fields.lux_hours("Allowance"),
      years: fields.years("Period"),
    },
    past: museum.pieces.get(id)?.past else [],
  })

  done = "Saved {changed.label(id)}."
  Change { museum: changed, done }
}
