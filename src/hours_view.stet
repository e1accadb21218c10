// The list of opening hours, and the keys that change it.
import extra/term_ui as ui
import extra/tui { Style }
import ./app { App, Change }
import ./months
import ./opening { SpecialDays, Week, Weeks, hours_name, weekdays }
import ./special_days_form
import ./week_form

// The list has the weeks, and then the special days.
pub fn show(edit app: App) {
  (weeks, special_days) = (copy app.museum.schedule.weeks, copy app.museum.schedule.special_days)
  app.hours_row = ui.list("hours", weeks.size + special_days.size, app.hours_row, row => {
    ui.label(
      if row < weeks.size {
        describe_week(weeks[row], row == 0)
      } else {
        describe_days(special_days[row - weeks.size])
      }
    )
  })

  ui.separator()
  coming_months(app)

  row = app.hours_row
  if ui.is_pressed(:char('a'), help: "add usual hours") {
    week = Week { ..weeks[weeks.size - 1], from: app.today.date }
    app.dialogs.push(:form(week_form.new(week, none)))
  }

  if ui.is_pressed(:char('s'), help: "add special days") {
    days = SpecialDays { first: app.today.date, last: app.today.date, hours: 0, reason: "" }
    app.dialogs.push(:form(special_days_form.new(days, none)))
  }

  if ui.is_pressed(:char('e'), help: "edit") {
    at = row - weeks.size
    form = if at < 0 {
      week_form.new(weeks[row], row)
    } else {
      special_days_form.new(special_days[at], at)
    }

    app.dialogs.push(:form(form))
  }

  if ui.is_pressed(:char('x'), help: "remove") { remove(edit app, row) }
}

fn describe_week(week: Week, is_first: Bool) -> Text {
  when = if is_first { "At first" } else { "From {week.from}" }
  days = List.filled_by(7, day => "{weekdays[day].first_bytes(3)} {hours_name(week.hours[day])}")
  "{when.pad_end(16)} {days.join("  ")}"
}

fn describe_days(days: SpecialDays) -> Text {
  when = if days.first == days.last { "{days.first}" } else { "{days.first} to {days.last}" }
  hours = if days.hours == 0 { "Closed" } else { "{hours_name(days.hours)} hours a day" }
  "{when.pad_end(25)} {hours}  {days.reason}"
}

fn coming_months(app: App) {
  ui.label("Open hours in the coming months", style: Style { dim: true })
  ui.row(
    () => for month in app.today.month..min(app.today.month + 12, months.count) {
      ui.column(width: :fill, () => {
        ui.label(months.short_name(month), style: Style { dim: true })
        ui.label(hours_name(app.museum.schedule.hours_in(month)))
      })
    }
  )
}

fn remove(edit app: App, row: Size) {
  var weeks: List<Week> = app.museum.schedule.weeks
  var special_days = copy app.museum.schedule.special_days
  if row < weeks.size { weeks.remove(row) } else { special_days.remove(row - weeks.size) }
  kept = Weeks.of(weeks)
    else return app.warn("The museum needs some usual hours. Press e to edit these.")
  _ = app.attempt(museum => Change.of_hours(museum, kept, special_days))
}
