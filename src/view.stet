// The frame around every screen, and the keys that work on all of them.
import extra/term_ui as ui
import extra/tui { Style }
import ./app { App, Notice, Question, Screen }
import ./away_view
import ./calendar_view
import ./catalog { PieceId }
import ./catalog_view
import ./dialogs
import ./hours_view
import ./lanes_view
import ./marks
import ./months { Month }

pub fn show(edit app: App) {
  // A notice lasts until the next key.
  ui.intercept_keys(_ => {
    app.notice = Notice {}
    false
  })

  header(edit app)
  match app.screen {
    :lanes => lanes_view.show(edit app)
    :pieces => {
      var list = replace(edit app.piece_list, catalog_view.PieceList.new())
      catalog_view.show_pieces(edit app, edit list)
      app.piece_list = list
    }
    :cases => catalog_view.show_cases(edit app)
    :hours => hours_view.show(edit app)
    :calendar => calendar_view.show(edit app)
    :away => away_view.show(edit app)
  }

  status_line(app)
  if app.dialogs.is_empty() and app.pending is none { ui.key_help() } else { ui.label("") }
  if ui.is_pressed(:char('u')) { app.undo() }
  if ui.is_pressed(:char('q')) { ui.quit() }
  if ui.is_pressed(:char('?')) { app.dialogs.push(:help) }
  dialogs.show(edit app)
  if app.pending is some(pending) { confirmation(edit app, pending.question) }
}

fn header(edit app: App) {
  ui.row(() => {
    for screen in Screen.all {
      ui.label(" {screen.key} {screen.title} ", style: Style { reverse: screen == app.screen })
      if ui.is_pressed(:char(screen.key)) { app.screen = screen }
    }

    ui.spacer()
    ui.label("u undo  ? help  q quit", style: Style { dim: true })
  })
}

fn confirmation(edit app: App, question: Question) {
  (title, explanation, yes) = match question {
    :erase(piece, month) => (
      "Erase light that's on record?",
      "The record says that {app.museum.label(piece)} had light in {months.name(month)}, and this "
        + "change takes some of that away, perhaps from other pieces too. Go ahead only if the "
        + "record is wrong.",
      "correct the record",
    )
    :remove_past(piece, span) => (
      "Erase light that's on record?",
      "Piece:  {app.museum.label(piece)}\n"
        + "Months: {span.name()}\n\n"
        + "This past light will be removed from all those months. Go ahead only if the record is "
        + "wrong.",
      "correct the record",
    )
    :merge(duplicate, kept) => (
      "Merge these two pieces?",
      "Duplicate: #{duplicate} {app.museum.piece(duplicate).name}\n"
        + "Keep:      #{kept} {app.museum.piece(kept).name}\n\n"
        + "The duplicate will be removed, and its light, bookings and absences will go to the "
        + "piece that's kept.",
      "merge them",
    )
  }

  ui.dialog("confirm", title, width: :fixed(64), gap: 1, () => {
    ui.text(explanation)
    if ui.is_pressed(:char('y'), help: yes) { app.answer_pending(true) }
    if ui.is_pressed(:char('n'), help: "leave it") or ui.is_pressed(:escape) {
      app.answer_pending(false)
    }

    ui.key_help()
  })
}

fn status_line(app: App) {
  if app.save_problem is some(problem) {
    ui.text("NOT SAVED, and still trying: {problem}", style: Style { color: :red, reverse: true })
  }

  unmarked = marks.over_without_booking(app.museum, app.today)
  if unmarked is some((piece, month)) {
    ui.text(
      "▼ {app.museum.label(piece)} goes over in {months.name(month)}, by past light that's dated ahead.",
      style: Style { color: :red },
    )
  }

  if app.marks.loans.first() is some(mark) {
    count = app.marks.loans.size.with_noun("absence", "absences")
    ui.text(marks_warning(app, count, mark.absence.piece, mark.due), style: Style { color: :red })
  }

  if not app.notice.text.is_empty() {
    return ui.text(app.notice.text, style: Style {
      color: if app.notice.is_warning { :red } else { :green },
    })
  }

  soonest = app.marks.bookings.first() else {
    if unmarked is none and app.marks.loans.is_empty() {
      ui.label("Nothing has to come down early.", style: Style { dim: true })
    }

    return
  }

  count = app.marks.bookings.size.with_noun("booking", "bookings")
  ui.label(marks_warning(app, count, soonest.booking.piece, soonest.due), style: Style {
    color: :yellow,
  })
}

fn marks_warning(app: App, count: Str, piece: PieceId, due: Month) -> Text {
  "▼ {count} over the allowance. First: {app.museum.label(piece)}, {months.name(due)}."
}
