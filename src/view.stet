// The frame around every screen, and the keys that work on all of them.
import extra/term_ui as ui
import extra/tui { Style }
import ./app { App, Notice }
import ./lanes_view
import ./months

pub fn show(edit app: App) {
  // A notice lasts until the next key.
  ui.intercept_keys(_ => {
    app.notice = Notice {}
    false
  })

  ui.label(" Resting the Textiles", style: Style { bold: true })
  lanes_view.show(edit app)
  status_line(app)
  ui.key_help()
  if ui.is_pressed(:char('q'), help: "quit") { ui.quit() }
}

fn status_line(app: App) {
  if not app.notice.text.is_empty() {
    return ui.text(app.notice.text, style: Style {
      color: if app.notice.is_warning { :red } else { :green },
    })
  }

  soonest = app.marks.first()
    else return ui.label("Nothing has to come down early.", style: Style { dim: true })
  name = app.museum.piece(soonest.booking.piece).name
  count = app.marks.size.with_noun("booking", "bookings")
  ui.label(
    "▼ {count} over the allowance. First: {name}, {months.name(soonest.due)}.",
    style: Style { color: :yellow },
  )
}
