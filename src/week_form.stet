// The form that adds or edits usual hours.
import ./app { Change }
import ./form { Field, Fields, Form }
import ./museum { Museum }
import ./opening { Week, hours_name, weekdays }

// `position` is that of the entry that's being edited, or none for a new one.
pub fn new(week: Week, position: Size?) -> Form {
  var fields: List<Field> = [
    Field { label: "From", text: "{week.from}", hint: "the first day of these hours" },
  ]
  for day, label in weekdays {
    fields.push(Field { label, text: hours_name(week.hours[day]), hint: "hours, or 0 if closed" })
  }

  Form.new("Usual hours", :week(position), fields)
}

pub fn save(museum: Museum, position: Size?, fields: Fields) -> Change {
  var week = Week { from: fields.date("From"), hours: [0; 7] }
  for day, label in weekdays { week.hours[day] = fields.day_hours(label) }

  // The first hours can't be moved, so with a later day, they stay and the new ones are added.
  var weeks: List<Week> = museum.schedule.weeks
  if position is some(at) and (at > 0 or week.from == weeks[0].from) { weeks.remove(at) }
  if weeks.any(other => other.from == week.from) {
    fail form.mistake("From", "is the first day of other usual hours")
  }

  Change.of_hours(museum, weeks + [week], museum.schedule.special_days)
}
