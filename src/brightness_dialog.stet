// Chooses one of a case's dated brightnesses, and removes it.
import extra/term_ui as ui
import ./app { App, Change }
import ./catalog { Case, CaseId }
import ./dialogs { Outcome }
import ./months { Month }

pub type Removal { case: CaseId, selected: Size = 0 }

pub fn open(edit app: App, case: Case) {
  if case.changes.is_empty() {
    return app.warn("{case.name} has only its first brightness. Press e to correct that.")
  }

  app.dialogs.push(:brightness(Removal { case: case.id }))
}

pub fn show(edit app: App, edit removal: Removal) -> Outcome {
  var outcome = Outcome.stays_open
  case = copy app.museum.case(removal.case)
  starts = case.months_of_changes()
  ui.dialog("brightness", "Remove a brightness of {case.name}", width: :fill, gap: 1, () => {
    removal.selected = ui.list(
      "entries",
      starts.size,
      removal.selected,
      height: ui.Length.fixed(min(starts.size, 12)),
      row => ui.label(entry_name(case, starts[row])),
    )

    if ui.is_pressed(:enter, help: "remove it") {
      remove(edit app, case, starts[removal.selected])
      outcome = :closed
    }

    if ui.is_pressed(:escape, help: "cancel") { outcome = :closed }
    ui.key_help()
  })

  outcome
}

fn entry_name(case: Case, from: Month) -> Text {
  "{case.lux_in(from)} lux from {months.name(from)}"
}

fn remove(edit app: App, case: Case, from: Month) {
  _ = app.attempt(museum => {
    var relit = copy case, changed = museum
    relit.remove_lux(from)
    changed.put_case(relit)
    Change { museum: changed, done: "Removed {entry_name(case, from)}." }
  })
}
