// Explains the lanes, and lists the keys.
import extra/term_ui as ui
import extra/tui { Style }
import ./dialogs { Outcome }

const keys: List<(Text, Text)> = [
  ("arrows", "move by a month or a case; Page Up and Page Down, by a year"),
  ("Home", "go to this month"),
  ("n", "go to the next ▼"),
  ("Enter", "queue a piece in the next empty month"),
  ("s", "rest the piece, and choose a stand-in"),
  ("+ -", "lengthen the booking, pushing back those behind, or shorten it"),
  ("< >", "move it by a month, or trade places with its neighbor"),
  ("x", "remove it"),
  ("r", "see the piece's light record, and add past light"),
  ("1 to 6", "change screens"),
  ("2, s", "send the piece away: on loan, to conservation or to retire"),
  ("2, m", "merge a piece that was entered twice into the one to keep"),
  ("6, e x", "edit or remove the absence"),
  ("w", "write the calendar and the light records, as quitting also does"),
  ("u", "undo"),
]

pub fn show() -> Outcome {
  var outcome = Outcome.stays_open
  ui.dialog("help", "Resting the Textiles", width: :fill, gap: 1, () => {
    ui.text(
      "Each lane is a case. Under a piece is the share of its allowance that it will have used by "
        + "the end of each month. It must come down before the month marked ▼. "
        + "Every change is saved as you make it."
    )
    ui.column(
      () => for (key, meaning) in keys {
        ui.row(() => {
          ui.label(key, style: Style { bold: true }, width: :fixed(8))
          ui.label(meaning)
        })
      }
    )
    if ui.is_pressed(:escape, help: "close") or ui.is_pressed(:char('?')) { outcome = :closed }
    ui.key_help()
  })

  outcome
}
