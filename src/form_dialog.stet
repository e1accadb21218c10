// Shows a form, and makes its change when Enter is pressed.
import extra/term_ui as ui
import extra/tui { Style }
import ./app { App, Change }
import ./away { Absence }
import ./away_form
import ./catalog { CaseId, PieceId }
import ./catalog_forms
import ./dialogs { Outcome }
import ./form { Field, Fields, Mistake }
import ./hours_view
import ./months { Month }
import ./museum { Museum }
import ./record_dialog

// What a form adds or edits.
pub type Subject =
  | piece(PieceId)
  | duplicate(PieceId)
  | past_light(PieceId)
  | absence(PieceId, Absence?)
  | case(CaseId)
  | week(Size?)
  | special_days(Size?)

pub type Form { title: Text, subject: Subject, fields: Fields, problem: Text = "" }

pub fn Form.new(title: Str, subject: Subject, take fields: List<Field>) -> Form {
  Form { title, subject, fields: Fields { all: fields } }
}

pub fn show(edit app: App, edit form: Form) -> Outcome {
  var outcome = Outcome.stays_open
  ui.dialog("form", copy form.title, width: :fill, gap: 1, () => {
    var is_submitted = false
    ui.column(
      () => for edit field in form.fields.all {
        ui.row(gap: 1, () => {
          ui.label(field.label, style: Style { bold: ui.has_focus(field.label) }, width: :fixed(12))
          if ui.text_input(field.label, edit field.text) { is_submitted = true }
          ui.label(field.hint, style: Style { dim: true }, width: :fixed(30))
        })
      }
    )
    if not form.problem.is_empty() { ui.text(form.problem, style: Style { color: :red }) }
    ui.label("↑↓ or Tab field  Ctrl-U clear it  Enter save  Esc cancel", style: Style { dim: true })

    if is_submitted { outcome = submit(edit app, edit form) }
    if ui.is_pressed(:escape) { outcome = :closed }
  })

  outcome
}

fn submit(edit app: App, edit form: Form) -> Outcome {
  this_month = app.today.month
  is_accepted = app.attempt(museum => change(museum, form, this_month)) catch mistake {
    form.problem = mistake.message
    ui.focus(mistake.label)
    return :stays_open
  }

  if is_accepted { return :closed }
  form.problem = app.take_notice()
  :stays_open
}

fn change(museum: Museum, form: Form, this_month: Month) -> Change {
  match form.subject {
    :piece(id) => catalog_forms.save_piece(museum, id, form.fields)
    :duplicate(id) => catalog_forms.merge(museum, id, form.fields)
    :past_light(id) => record_dialog.save_past(museum, id, form.fields, this_month)
    :absence(id, before) => away_form.save(museum, id, before, form.fields)
    :case(id) => catalog_forms.save_case(museum, id, form.fields)
    :week(position) => hours_view.save_week(museum, position, form.fields)
    :special_days(position) => hours_view.save_days(museum, position, form.fields)
  }
}
