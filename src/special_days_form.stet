// The form that adds or edits special days.
import ./app { Change }
import ./form { Field, Fields, Form }
import ./museum { Museum }
import ./opening { SpecialDays, hours_name }

// `position` is that of the entry that's being edited, or none for a new one.
pub fn new(days: SpecialDays, position: Size?) -> Form {
  Form.new("Special days", :special_days(position), [
    Field { label: "First day", text: "{days.first}" },
    Field { label: "Last day", text: "{days.last}" },
    Field { label: "Hours", text: hours_name(days.hours), hint: "each day, or 0 if closed" },
    Field { label: "Reason", text: days.reason },
  ])
}

pub fn save(museum: Museum, position: Size?, fields: Fields) -> Change {
  (first, last) = (fields.date("First day"), fields.date("Last day"))
  if last < first { fail form.mistake("Last day", "can't be before the first") }
  days = SpecialDays {
    first,
    last,
    hours: fields.day_hours("Hours"),
    reason: fields.text("Reason"),
  }

  var special_days = museum.schedule.special_days
  if position is some(at) { special_days[at] = days } else { special_days.push(days) }
  Change.of_hours(museum, museum.schedule.weeks, special_days)
}
