// The dialogs that are open. One may open another, and only the newest is drawn.
import ./app { App }
import ./booking_dialog
import ./brightness_dialog
import ./form { Form }
import ./form_dialog
import ./help_dialog
import ./record_dialog
import ./stand_in_dialog

pub type Dialog =
  | stand_ins(stand_in_dialog.Choice)
  | booking(booking_dialog.Picker)
  | brightness(brightness_dialog.Removal)
  | form(Form)
  | record(record_dialog.Reading)
  | help

pub type Outcome = stays_open | closed

pub fn show(edit app: App) {
  var dialog = app.dialogs.pop() else return
  position = app.dialogs.size
  outcome = match edit dialog {
    :stand_ins(choice) => stand_in_dialog.show(edit app, edit choice)
    :booking(picker) => booking_dialog.show(edit app, edit picker)
    :brightness(removal) => brightness_dialog.show(edit app, edit removal)
    :form(form) => form_dialog.show(edit app, edit form)
    :record(reading) => record_dialog.show(edit app, edit reading)
    :help => help_dialog.show()
  }

  if outcome is :stays_open { app.dialogs.insert(position, dialog) }
}
