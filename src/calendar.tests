import ./driver { rows_of, sample_on_jan_9, start_on_jan_8 }
import ./exposure
import ./fixtures { booking, in_the_dark, loan, month, on, small_museum }
import ./months { Span }
import ./reports

fn listed(bookings: [Booking]) -> List<Text> {
  museum = small_museum(bookings)
  changeovers(museum, Marks.of(museum, on("2027-01-08")).bookings).map(each => {
    down = each.down.map(id => " -{id}") else ""
    up = each.up.map(id => " +{id}") else ""
    "{each.month} case {each.case}{down}{up}{if each.is_needed { "!" } else { "" }}"
  })
}

test "changeovers are in order, with one line for each swap" {
  expect listed([
    booking(2, 1, "2027-03", "2027-03"),
    booking(1, 2, "2027-03", "2027-03"),
    booking(1, 1, "2027-01", "2027-02"),
    booking(3, 1, "2199-12", "2199-12"),
  ])
    == [
      "2027-01 case 1 +1",
      "2027-03 case 1 -1 +2",
      "2027-03 case 2 +1",
      "2027-04 case 1 -2",
      "2027-04 case 2 -1",
      "2199-12 case 1 +3",
      "2200-01 case 1 -3",
    ]
}

test "a piece that's booked twice in a row stays up, until it has to rest" {
  expect listed([booking(1, 1, "2027-01", "2027-02"), booking(1, 1, "2027-03", "2027-06")])
    == ["2027-01 case 1 +1", "2027-04 case 1 -1!", "2027-07 case 1 -1"]
}

test "the screen leaves out the months that are over" {
  var user = start_on_jan_8(small_museum([booking(1, 1, "2026-11", "2027-03")]))
  screen = user.press("5")
  expect screen.lines().any(line => line.starts_with("Feb 2027") and line.contains("▼ must rest"))
  expect screen.contains("Apr 2027") and not screen.contains("Nov 2026")
}

type Below12 = Int where 0 <= it < 12

// The rows for one case as one month begins, from what the lanes show then and the month before.
fn rows_from_lanes(museum: Museum, case: CaseId, at: Int, marks: [BookingMark]) -> List<Text> {
  names = [at - 1, at].map(each => {
    museum.booking_at(case, each).map(held => "Huipil {held.piece} (no. {held.piece})") else ""
  })

  lead = "{months.code(at)},Case {case}"
  var rows = List<Text>()
  if names[0] != names[1] { rows.push("{lead},{names[0]},{names[1]},") }
  if marks.any(mark => mark.booking.case == case and mark.due == at) {
    rows.push("{lead},{names[1]},,\"Must rest from this month, but is still booked\"")
  }

  rows
}

// A piece, whether it's in the second case, and when and how long it's booked.
type Draft = (Below12, Bool, Below12, Below12)

fn drafted(drafts: [Draft]) -> Museum {
  var museum = small_museum()
  for (piece, is_second_case, start, length) in drafts {
    first = month("2026-08") + start

    // Random bookings often clash, and those are left out.
    museum.book(Booking {
      piece: PieceId(piece % 3 + 1),
      case: CaseId(if is_second_case { 2 } else { 1 }),
      span: Span { first, last: first + length % 5 },
    }) catch _ {}
  }

  museum
}

test "the saved calendar has one row for each change in the lanes and each mark, and no other" (
  drafts: [Draft; 12],
) {
  museum = drafted(drafts)
  today = on("2027-01-08")
  marks = Marks.of(museum, today).bookings
  var expected = List<Text>()
  for at in month("2026-01")..month("2029-01") {
    for id in 1..=2 { expected += rows_from_lanes(museum, CaseId(id), at, marks) }
  }

  expect reports.changeovers(museum, today).lines()[1..].map(line => "{line}") == expected
}

test "a piece that goes up and is rested in the same month is taken down" {
  var user = start_on_jan_8(small_museum([
    booking(2, 1, "2026-12", "2026-12"),
    booking(1, 1, "2027-01", "2027-02"),
  ]))
  expect user.press("s\r").contains("Huipil 3 stands in")
  expect reports.changeovers(user.app.museum, user.app.today).lines()[1..] == [
    "2026-12,Case 1,,Huipil 2 (no. 2),",
    "2027-01,Case 1,Huipil 2 (no. 2),Huipil 1 (no. 1),",
    `2027-01,Case 1,Huipil 1 (no. 1),Huipil 3 (no. 3),"Later in the month, on 2027-01-08"`,
    "2027-03,Case 1,Huipil 3 (no. 3),,",
  ]
  expect user.press("5")
    .lines()
    .any(line => line.starts_with("on 8 Jan") and line.contains("Huipil 3"))
}

// Each turn is how many days pass, the case whose piece is rested, and whether another goes up.
test "staff who follow the calendar hang exactly what the light records say was hung" (
  drafts: [Draft; 12],
  turns: [(Below12, Bool, Bool); 8],
) {
  var user = start_on_jan_8(drafted(drafts))
  for (wait, is_second_case, wants_stand_in) in turns {
    user.app.set_today(on("{user.app.today.date.plus_days(wait) else panic("it's in 2027")}"))
    (user.app.lane, user.app.month) = (if is_second_case { 1 } else { 0 }, user.app.today.month)
    _ = user.press("s")
    if wants_stand_in and not user.app.dialogs.is_empty() { _ = user.press("\r") }
    if not user.app.dialogs.is_empty() { _ = user.press("e") }
  }

  museum = user.app.museum
  var recorded = Set<(Text, Int, PieceId)>()
  for id, piece in museum.pieces {
    for dose in exposure.doses(museum, piece) {
      recorded.add((dose.place.cut(',').0, dose.month, id))
    }
  }

  var hung = Set<(Text, Int, PieceId)>()
  lines = changeovers(museum, [])
  for id, case in museum.cases {
    var held: PieceId? = none
    for at in month("2026-01")..month("2029-01") {
      for line in lines.filter(each => each.case == id and each.month == months.to_calendar(at)) {
        expect line.down == held and line.up != held
        if line.day is not none and held is some(piece) { hung.add((case.name, at, piece)) }
        held = line.up
      }

      if held is some(piece) { hung.add((case.name, at, piece)) }
    }
  }

  expect hung == recorded
}

test "a loan leaves after its month's changeovers, and is back after its last month" {
  var user = sample_on_jan_9()
  _ = user.send_away("red wedding", "Puebla\t2027-09\t2028-05\t50\t240")
  _ = user.send_away("everyday", "Conservation\t2027-02")
  rows = rows_of(user.press("5"))
  at = rows.find("Sep 2027 Puebla Red wedding huipil leaves") else panic("it doesn't leave")
  expect rows[at - 1] == "Sep 2027 Dim gallery — Silk-flowered huipil"
  expect rows.has("Jun 2028 Puebla Red wedding huipil is back")
  expect rows.filter(row => row.contains("Everyday"))
    == ["Feb 2027 Conservation Everyday huipil leaves"]
}

test "the saved calendar has each absence and its mark, in the same columns" {
  var museum = small_museum([booking(1, 2, "2027-01", "2027-01")])
  for absence in [
    in_the_dark(1, "2027-05", ""),
    loan(1, "2027-02", "2027-04"),
    loan(2, "2027-02", "2027-02", lux: 500),
    loan(3, "2199-12", "2199-12"),
  ] {
    museum.add_absence(absence)
  }

  expect reports.changeovers(museum, on("2027-01-08")).lines()[1..] == [
    "2027-01,Case 2,,Huipil 1 (no. 1),",
    "2027-02,Case 2,Huipil 1 (no. 1),,",
    "2027-02,Puebla,Huipil 1 (no. 1),,Leaves for Puebla",
    "2027-02,Puebla,Huipil 2 (no. 2),,Leaves for Puebla",
    "2027-02,Puebla,Huipil 2 (no. 2),,Goes over its allowance in this month at Puebla",
    "2027-03,Puebla,Huipil 2 (no. 2),,Is back from Puebla",
    "2027-04,Puebla,Huipil 1 (no. 1),,Goes over its allowance in this month at Puebla",
    "2027-05,Puebla,Huipil 1 (no. 1),,Is back from Puebla",
    "2027-05,Conservation,Huipil 1 (no. 1),,Leaves for Conservation",
    "2199-12,Puebla,Huipil 3 (no. 3),,Leaves for Puebla",
    "2200-01,Puebla,Huipil 3 (no. 3),,Is back from Puebla",
  ]

  var user = start_on_jan_8(museum)
  expect rows_of(user.press("5")).has("Apr 2027 Puebla Huipil 1 ▼ over the allowance")
}

test "a piece that leaves in the month of its rest does so after it comes down" {
  var user = start_on_jan_8(small_museum([booking(1, 1, "2026-12", "2027-02")]))
  _ = user.press("se")
  _ = user.send_away("huipil 1", "Conservation\t2027-01")
  expect reports.changeovers(user.app.museum, user.app.today).lines()[2..] == [
    `2027-01,Case 1,Huipil 1 (no. 1),,"Later in the month, on 2027-01-08"`,
    "2027-01,Conservation,Huipil 1 (no. 1),,Leaves for Conservation",
  ]
}
