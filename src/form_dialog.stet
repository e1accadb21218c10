// Shows a form, and makes its change when Enter is pressed.
import extra/term_ui as ui
import extra/tui { Style }
import ./absence_form
import ./app { App, Change }
import ./case_form
import ./dialogs { Outcome }
import ./form { Form }
import ./merge_form
import ./months { Month }
import ./museum { Museum }
import ./past_light_form
import ./piece_form
import ./special_days_form
import ./week_form

pub fn show(edit app: App, edit form: Form) -> Outcome {
  var outcome = Outcome.stays_open
  ui.dialog("form", copy form.title, width: :fill, gap: 1, () => {
    var is_submitted = false
    ui.column(
      () => for edit field in form.fields.all {
        ui.row(gap: 1, () => {
          ui.label(field.label, style: Style { bold: ui.has_focus(field.label) }, width: :fixed(12))
          if ui.text_input(field.label, edit field.text) { is_submitted = true }
          ui.label(field.hint, style: Style { dim: true }, width: :fixed(30))
        })
      }
    )
    if not form.problem.is_empty() { ui.text(form.problem, style: Style { color: :red }) }
    ui.label("↑↓ or Tab field  Ctrl-U clear it  Enter save  Esc cancel", style: Style { dim: true })

    if is_submitted { outcome = submit(edit app, edit form) }
    if ui.is_pressed(:escape) { outcome = :closed }
  })

  outcome
}

fn submit(edit app: App, edit form: Form) -> Outcome {
  this_month = app.today.month
  is_accepted = app.attempt(museum => change(museum, form, this_month)) catch mistake {
    form.problem = mistake.message
    ui.focus(mistake.label)
    return :stays_open
  }

  if is_accepted { return :closed }
  form.problem = app.take_notice()
  :stays_open
}

fn change(museum: Museum, form: Form, this_month: Month) -> Change {
  match form.subject {
    :piece(id) => piece_form.save(museum, id, form.fields)
    :duplicate(id) => merge_form.save(museum, id, form.fields)
    :past_light(id) => past_light_form.save(museum, id, form.fields, this_month)
    :absence(id, before) => absence_form.save(museum, id, before, form.fields)
    :case(id) => case_form.save(museum, id, form.fields)
    :week(position) => week_form.save(museum, position, form.fields)
    :special_days(position) => special_days_form.save(museum, position, form.fields)
  }
}
