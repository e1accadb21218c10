// The opening hours: their list, and the forms that change it.
import extra/term_ui as ui
import extra/tui { Style }
import ./app { App, Change }
import ./form { Field, Fields }
import ./form_dialog { Form }
import ./months
import ./museum { Museum }
import ./opening { DayHours, Schedule, SpecialDays, Week, Weeks, hours_name }

const weekdays: [Str; 7] = [
  "Monday", "Tuesday", "Wednesday", "Thursday", "Friday", "Saturday", "Sunday",
]

// The list has the weeks, and then the special days.
pub fn show(edit app: App) {
  (weeks, special_days) = (copy app.museum.schedule.weeks, copy app.museum.schedule.special_days)
  app.hours_row = ui.list("hours", weeks.size + special_days.size, app.hours_row, row => {
    ui.label(
      if row < weeks.size {
        describe_week(weeks[row], row == 0)
      } else {
        describe_days(special_days[row - weeks.size])
      }
    )
  })

  ui.separator()
  coming_months(app)

  row = app.hours_row
  if ui.is_pressed(:char('a'), help: "add usual hours") {
    app.dialogs.push(:form(week_form(Week { ..weeks[weeks.size - 1], from: app.today.date }, none)))
  }

  if ui.is_pressed(:char('s'), help: "add special days") {
    today = app.today.date
    app.dialogs.push(
      :form(days_form(SpecialDays { first: today, last: today, hours: 0, reason: "" }, none))
    )
  }

  if ui.is_pressed(:char('e'), help: "edit") {
    at = row - weeks.size
    app.dialogs.push(
      :form(if at < 0 { week_form(weeks[row], row) } else { days_form(special_days[at], at) })
    )
  }

  if ui.is_pressed(:char('x'), help: "remove") { remove(edit app, row) }
}

fn describe_week(week: Week, is_first: Bool) -> Text {
  when = if is_first { "At first" } else { "From {week.from}" }
  days = List.filled_by(7, day => "{weekdays[day].first_bytes(3)} {hours_name(week.hours[day])}")
  "{when.pad_end(16)} {days.join("  ")}"
}

fn describe_days(days: SpecialDays) -> Text {
  when = if days.first == days.last { "{days.first}" } else { "{days.first} to {days.last}" }
  hours = if days.hours == 0 { "Closed" } else { "{hours_name(days.hours)} hours a day" }
  "{when.pad_end(25)} {hours}  {days.reason}"
}

fn coming_months(app: App) {
  ui.label("Open hours in the coming months", style: Style { dim: true })
  ui.row(
    () => for month in app.today.month..min(app.today.month + 12, months.count) {
      ui.column(width: :fill, () => {
        ui.label(months.short_name(month), style: Style { dim: true })
        ui.label(hours_name(app.museum.schedule.hours_in(month)))
      })
    }
  )
}

fn remove(edit app: App, row: Size) {
  var weeks: List<Week> = app.museum.schedule.weeks
  var special_days = copy app.museum.schedule.special_days
  if row < weeks.size { weeks.remove(row) } else { special_days.remove(row - weeks.size) }
  kept = Weeks.of(weeks)
    else return app.warn("The museum needs some usual hours. Press e to edit these.")
  _ = app.attempt(museum => with_hours(museum, kept, special_days))
}

fn with_hours(museum: Museum, weeks: Weeks, special_days: [SpecialDays]) -> Change {
  var changed = museum
  changed.schedule = Schedule.new(weeks, special_days)
  Change { museum: changed, done: "The opening hours are changed." }
}

// `position` is that of the entry that's being edited, or none for a new one.
fn week_form(week: Week, position: Size?) -> Form {
  var fields: List<Field> = [
    Field { label: "From", text: "{week.from}", hint: "the first day of these hours" },
  ]
  for day, label in weekdays {
    fields.push(Field { label, text: hours_name(week.hours[day]), hint: "hours, or 0 if closed" })
  }

  Form.new("Usual hours", :week(position), fields)
}

pub fn save_week(museum: Museum, position: Size?, fields: Fields) -> Change {
  var week = Week { from: fields.date("From"), hours: [0; 7] }
  for day, label in weekdays { week.hours[day] = fields.day_hours(label) }

  // The first hours can't be moved, so with a later day, they stay and the new ones are added.
  var weeks: List<Week> = museum.schedule.weeks
  if position is some(at) and (at > 0 or week.from == weeks[0].from) { weeks.remove(at) }
  if weeks.any(other => other.from == week.from) {
    fail form.mistake("From", "is the first day of other usual hours")
  }

  with_hours(museum, weeks + [week], museum.schedule.special_days)
}

fn days_form(days: SpecialDays, position: Size?) -> Form {
  Form.new("Special days", :special_days(position), [
    Field { label: "First day", text: "{days.first}" },
    Field { label: "Last day", text: "{days.last}" },
    Field { label: "Hours", text: hours_name(days.hours), hint: "each day, or 0 if closed" },
    Field { label: "Reason", text: days.reason },
  ])
}

pub fn save_days(museum: Museum, position: Size?, fields: Fields) -> Change {
  (first, last) = (fields.date("First day"), fields.date("Last day"))
  if last < first { fail form.mistake("Last day", "can't be before the first") }
  days = SpecialDays {
    first,
    last,
    hours: fields.day_hours("Hours"),
    reason: fields.text("Reason"),
  }

  var special_days = museum.schedule.special_days
  if position is some(at) { special_days[at] = days } else { special_days.push(days) }
  with_hours(museum, museum.schedule.weeks, special_days)
}
