// Draws the lanes: a bar for each booking, above the share of its allowance that the piece has
// used.
import unicode
import extra/tui { Color, Frame, Style }
import ./app { App }
import ./catalog { Case, Piece }
import ./exposure
import ./light
import ./months { Month, Span }
import ./museum { Booking }

const label_width = 19
const month_width = 5
const header_height = 2

// Indigo, marigold, jade, shellfish purple, sky and walnut. Red is kept for too much light.
const dyes: [u8; 6] = [68, 179, 72, 140, 110, 137]

const muted = Style { dim: true }
const alarm = Style { color: :red, bold: true }

pub fn draw(edit frame: Frame, app: App) {
  shown = visible_months(app, max((frame.columns - label_width) / month_width, 1))
  draw_header(edit frame, app, shown)

  cases = app.museum.cases.values()
  room = frame.rows - header_height
  lane_height = if cases.size * 3 - 1 <= room { 3 } else { 2 }
  per_page = max((room + lane_height - 2) / lane_height, 1)
  first_lane = app.lane / per_page * per_page
  if cases.size > per_page {
    frame.put(1, 1, "case {app.lane + 1} of {cases.size}", muted)
  }

  for lane in first_lane..min(first_lane + per_page, cases.size) {
    row = header_height + (lane - first_lane) * lane_height
    draw_lane(edit frame, app, cases[lane], shown, row, lane == app.lane)
  }
}

// The view starts a little before today, and scrolls by half a screen when the cursor leaves it.
fn visible_months(app: App, count: Int) -> Span {
  step = max(count / 2, 1)
  var first = app.today.month - min(2, count - 1)
  if app.month < first { first -= (first - app.month).round_up(step) }
  if app.month >= first + count { first += (app.month - first - count + 1).round_up(step) }
  Span { first: max(first, 0), last: min(first + count, months.count) - 1 }
}

fn column_of(shown: Span, month: Month) -> Int { label_width + (month - shown.first) * month_width }

fn draw_header(edit frame: Frame, app: App, shown: Span) {
  for month in shown.first..=shown.last {
    column = column_of(shown, month)
    if month == shown.first or month % 12 == 0 {
      frame.put(column + 1, 0, "{months.to_calendar(month).year}", Style { bold: true })
    }

    is_now = month == app.today.month
    frame.put(column, 1, "{if is_now { "•" } else { " " }}{months.short_name(month)} ", Style {
      color: if is_now { :cyan } else { :usual },
      dim: month < app.today.month,
      reverse: month == app.month,
    })
  }
}

fn draw_lane(edit frame: Frame, app: App, case: Case, shown: Span, row: Int, is_selected: Bool) {
  name = "{if is_selected { "›" } else { " " }}{case.name}"
  setting = " {case.size.width}×{case.size.height} · {case.lux_in(app.month)} lux"
  frame.put(0, row, unicode.truncate(name, label_width - 1), Style { bold: is_selected })
  frame.put(0, row + 1, unicode.truncate(setting, label_width - 1), muted)

  for month in shown.first..=shown.last {
    frame.put(column_of(shown, month), row, "  ·", muted)
    if is_selected and month == app.month {
      frame.put(column_of(shown, month), row + 1, "     ", Style { reverse: true })
    }
  }

  for booking in app.museum.lane(case.id) {
    visible = months.span(max(booking.span.first, shown.first), min(booking.span.last, shown.last))
      else continue
    draw_bar(edit frame, app, booking, visible, column_of(shown, visible.first), row)
    draw_shares(
      edit frame,
      app,
      booking,
      visible,
      column_of(shown, visible.first),
      row + 1,
      is_selected,
    )
  }
}

fn draw_bar(edit frame: Frame, app: App, booking: Booking, visible: Span, column: Int, row: Int) {
  piece = app.museum.piece(booking.piece)
  width = visible.length() * month_width
  edge = if booking.span.first < visible.first { "‹" } else { "▏" }
  bar = unicode.fit("{edge}{app.museum.label(piece.id)}", width)
  due = app.due(booking)
  frame.put(column, row, bar, Style {
    color: if due is none { dye(piece) } else { :red },
    reverse: true,
  })

  // The months before the mark are painted over in the piece's own color.
  if due is some(month) and month > visible.first {
    safe = unicode.truncate(bar, (month - visible.first) * month_width, "")
    frame.put(column, row, safe, Style { color: dye(piece), reverse: true })
  }
}

fn dye(piece: Piece) -> Color { :numbered(dyes[Int(piece.id) % dyes.size]) }

fn draw_shares(
  edit frame: Frame,
  app: App,
  booking: Booking,
  visible: Span,
  column: Int,
  row: Int,
  is_selected: Bool,
) {
  piece = app.museum.piece(booking.piece)
  doses = exposure.doses(app.museum, piece)
  for month in visible.first..=visible.last {
    used = light.usage(doses, piece.allowance, month)
    style = if used.is_over() { alarm } else { muted }
    text = "{if app.due(booking) == month { "▼" } else { "" }}{used.percentage()}"
    frame.put(
      column + (month - visible.first) * month_width,
      row,
      unicode.pad_start(text, month_width),
      if is_selected and month == app.month {
        Style { ..style, dim: false, reverse: true }
      } else {
        style
      },
    )
  }
}
