// The calendar and the light records as CSV, for a spreadsheet.
import csv
import ./calendar { AwayLine, Changeover }
import ./catalog { Piece, PieceId }
import ./marks { Marks }
import ./months { Today }
import ./museum { Museum }
import ./record

// Without this mark, Excel garbles accented letters.
const byte_order_mark = "\u{feff}"

pub fn changeovers(museum: Museum, today: Today) -> Text {
  var sheet = csv.Writer.for_people(',')
  sheet.write_row(["Start of month", "Case", "Take down", "Put up", "Note"])
  for entry in calendar.entries(museum, Marks.of(museum, today)) {
    match entry {
      :changeover(each) => sheet.write_row([
        "{each.month}",
        museum.case(each.case).name,
        numbered_name(museum, each.down),
        numbered_name(museum, each.up),
        note(each),
      ])
      :away(line) => sheet.write_row([
        "{line.month}",
        line.absence.place,
        numbered_name(museum, line.absence.piece),
        "",
        away_note(line),
      ])
    }
  }

  byte_order_mark + sheet.take_text()
}

fn note(changeover: Changeover) -> Text {
  if changeover.day is some(day) { return "Later in the month, on {day}" }
  if changeover.is_needed { "Must rest from this month, but is still booked" } else { "" }
}

fn away_note(line: AwayLine) -> Text {
  match line.event {
    :leaves => "Leaves for {line.absence.place}"
    :is_back => "Is back from {line.absence.place}"
    :goes_over => "Goes over its allowance in this month at {line.absence.place}"
  }
}

// Pieces often share a name.
fn numbered_name(museum: Museum, piece: PieceId?) -> Text {
  id = piece else return ""
  "{museum.piece(id).name} (no. {id})"
}

pub fn light_record(museum: Museum, piece: Piece, today: Today) -> Text {
  var sheet = csv.Writer.for_people(',')
  sheet.write_row(["Piece", numbered_name(museum, piece.id)])
  sheet.write_row(["Community", piece.community])
  sheet.write_row(["Technique", piece.technique])
  sheet.write_row(["Allowance", piece.allowance.name()])
  sheet.write_row([
    "Month",
    "Status",
    "Place",
    "Lux",
    "Hours",
    "Lux-hours",
    "Lux-hours in period",
    "Over allowance",
  ])
  for line in record.lines(museum, piece, today.month) {
    sheet.write_row([
      months.code(line.dose.month),
      line.status.title,
      line.dose.place,
      "{line.dose.lux}",
      "{line.dose.hours}",
      "{line.dose.lux_hours()}",
      "{line.total}",
      if line.is_over { "yes" } else { "no" },
    ])
  }

  byte_order_mark + sheet.take_text()
}
