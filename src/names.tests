// When two spellings are one name, and how pieces that share a name are told apart.
import ./catalog { PastLight, Piece, PieceId, is_same_tradition }
import ./driver {
  Driver, clear, down, escape, left, right, sample_on_jan_9, squeezed, start_on_jan_8, up,
}
import ./fixtures { booking, loan, piece, small_museum, span }
import ./reports
import ./saved
import ./search

fn Driver.rename(edit self, query: Str, name: Str) -> Text {
  @press("2{escape}/{query}\re{clear}{name}\r")
}

test "pieces show their numbers for as long as they share a name" {
  var user = sample_on_jan_9()
  _ = user.rename("gala", "Huipil")
  _ = user.rename("red wedding", "huipil")
  expect user.press("1").contains("▏#1 Huipil") and user.press("5").contains("#1 Huipil")
  offers = user.press("1s").lines().filter(line => line.contains(" of 3 months"))
  expect offers[0].starts_with("│ #2 huipil ") and offers[1].starts_with("│ Everyday huipil ")
  expect reports.changeovers(user.app.museum, user.app.today).contains(",Huipil (no. 1),")

  _ = user.press("{escape}2{escape}/huipil usila brocade\r\x1b[Be{clear}Red huipil\r")
  expect user.press("1").contains("▏Huipil") and user.press("s").contains("│ Red huipil ")
  expect not user.press("").contains("#") and not user.press(escape + "5").contains("#")
}

test "messages follow a name as it's shared and unshared, but the list of pieces has no need to" {
  var user = start_on_jan_8(small_museum())
  screen = user.rename("huipil 4", "HUIPIL  3")
  expect screen.contains("Saved #4 HUIPIL  3.") and screen.count("#") == 1
  expect user.press(escape + down.repeat(2) + "x").contains("Removed #3 Huipil 3.")
  expect user.press("r").contains("Light record of HUIPIL  3")
  expect user.press(escape + "ur").contains("Light record of #")
}

test "a file's mistake says which of the look-alike pieces it's about" {
  file = saved.encode(small_museum([
    booking(1, 1, "2027-01", "2027-03"),
    booking(2, 1, "2027-04", "2027-04"),
  ]))
  expect saved.decode(
    file.replace("Huipil 2", "Huipil 1").replace("2027-04", "2027-03")
  ) fails saved.Invalid {
    reason: "a booking isn't possible. Case 1 holds #1 Huipil 1, Jan 2027 to Mar 2027.",
  }
}

// Each row is one name, in a spelling for each of four pieces.
const spellings: List<List<Text>> = [
  ["Zut é", "zut e", "ZUT  É", "Zút e"],
  ["Xicó", "xico", "XICO", "Xíco"],
  ["Qué", "qúe", "QUE", "Qüe"],
]

type Row = Int where 0 <= it < 3

// These reach every screen but the list of pieces.
const strokes: List<Text> = [
  up,
  down,
  left,
  right,
  escape,
  "\r",
  "1",
  "3",
  "5",
  "6",
  "6e",
  "n",
  "s",
  "s\r",
  "se",
  "r",
  "+",
  "-",
  "<",
  ">",
  "x",
  "y",
  "u",
]

test "wherever keys lead, a piece has its number exactly if another has its name" (
  rows: [Row; 4],
  choices: [u8; 40],
) {
  var museum = small_museum([
    booking(1, 1, "2027-01", "2027-06"),
    booking(2, 2, "2027-01", "2027-02"),
    booking(1, 2, "2027-07", "2027-08"),
  ])
  ahead = PastLight { span: span("2029-01", "2029-01"), lux: 500, hours: 200, place: "Loan" }
  for at, row in rows {
    past: List<PastLight> = if at == 3 { [ahead] } else { [] }
    museum.put_piece(Piece { ..piece(at + 1), name: spellings[row][at], past })
  }

  museum.add_absence(loan(2, "2027-03", "2027-05"))

  // At this width, no dialog leaves half a name showing beside it.
  var user = start_on_jan_8(museum, (64, 24))
  for choice in choices {
    screen = squeezed(user.press(strokes[choice % strokes.size]))
    for at, row in rows {
      name = squeezed(spellings[row][at])
      is_shared = rows.count(other => other == row) > 1
      expect screen.count("#{at + 1} {name}") == if is_shared { screen.count(name) } else { 0 }
    }
  }
}

// The last is the saltillo's capital.
const apostrophes: List<Text> = ["'", "’", "‘", "ʼ", "ꞌ", "Ꞌ"]

test "every apostrophe is the same wherever spellings are compared, but isn't nothing" {
  (one, other) = (each(apostrophes), each(apostrophes))
  word = each("Me_phaa", "_Ñuu Savi_", "Ch_ol_é")
  (first, second) = (word.replace("_", one), word.replace("_", other))
  expect is_same_tradition(first, second) and not is_same_tradition(first, word.replace("_", ""))

  var museum = small_museum()
  museum.put_piece(Piece { ..piece(1), name: first })
  museum.put_piece(Piece { ..piece(2), name: second })
  museum.put_piece(Piece { ..piece(3), community: first })
  museum.put_piece(Piece { ..piece(4), technique: first })
  expect search.pieces(museum, second).sorted() == [1, 2, 3, 4]
  expect museum.label(PieceId(1)) == "#1 {first}"
}
