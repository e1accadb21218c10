// The form that adds past light to a piece.
import ./app { Change }
import ./catalog { PastLight, PieceId }
import ./form { Field, Fields, Form }
import ./months { Month }
import ./museum { Museum }

pub fn new(piece: PieceId) -> Form {
  Form.new("Past light", :past_light(piece), [
    Field { label: "Place", hint: "an exhibition, a loan, a studio" },
    Field { label: "First month", hint: "such as 2025-03" },
    Field { label: "Last month", hint: "blank if it's the same" },
    Field { label: "Brightness", hint: "lux" },
    Field { label: "Hours", hint: "in each of those months" },
  ])
}

pub fn save(museum: Museum, id: PieceId, fields: Fields, this_month: Month) -> Change {
  last_label = if fields.text("Last month").is_empty() { "First month" } else { "Last month" }
  span = months.span(fields.month("First month"), fields.month(last_label))
    else fail form.mistake(last_label, "can't be before the first")
  if span.last > this_month { fail form.mistake(last_label, "can't be in the future") }

  var piece = copy museum.piece(id), changed = museum
  piece.past.push(PastLight {
    span,
    lux: fields.lux("Brightness"),
    hours: fields.month_hours("Hours"),
    place: fields.text("Place"),
  })

  changed.put_piece(piece)
  Change { museum: changed, done: "Added the light of {span.name()}." }
}
