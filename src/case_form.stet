// The form that adds or edits a case, and changes its brightness.
import ./app { Change }
import ./catalog { Case, CaseId }
import ./form { Field, Fields, Form }
import ./months { Month }
import ./museum { Museum }

// With no case, it's the form for a new one.
pub fn new(museum: Museum, case: Case?, this_month: Month) -> Form {
  var fields: List<Field> = [Field { label: "Name", text: case?.name else "" }]
  fields += form.size_fields(case?.size, "cm, inside")
  hint = if case is none { "lux" } else { "lux, or blank to leave it" }
  fields.push(Field { label: "Brightness", hint })

  existing = case else return Form.new("New case", :case(museum.next_case_id()), fields)

  fields.push(Field {
    label: "From",
    text: months.code(this_month),
    hint: "blank for its first brightness",
  })

  Form.new("Edit case", :case(existing.id), fields)
}

pub fn save(museum: Museum, id: CaseId, fields: Fields) -> Change {
  (name, size) = (fields.name("Name"), fields.dimensions())
  var changed = museum
  if museum.cases.get(id) is some(before) {
    var case = Case { ..before, name, size }
    if not fields.text("Brightness").is_empty() {
      lux = fields.lux("Brightness")
      case.set_lux(if fields.text("From").is_empty() { none } else { fields.month("From") }, lux)
    }

    changed.put_case(case)
  } else {
    changed.put_case(Case { id, name, size, first_lux: fields.lux("Brightness") })
  }

  Change { museum: changed, done: "Saved {name}." }
}
