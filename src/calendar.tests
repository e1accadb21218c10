import ./driver { start }
import ./fixtures { booking, on, small_museum }

fn listed(bookings: [Booking]) -> List<Text> {
  museum = small_museum(bookings)
  changeovers(museum, resting.marks(museum, on("2027-01-08"))).map(each => {
    down = each.down.map(id => " -{id}") else ""
    up = each.up.map(id => " +{id}") else ""
    "{each.month} case {each.case}{down}{up}{if each.is_needed { "!" } else { "" }}"
  })
}

test "changeovers are in order, with one line for each swap" {
  expect listed([
    booking(2, 1, "2027-03", "2027-03"),
    booking(1, 2, "2027-03", "2027-03"),
    booking(1, 1, "2027-01", "2027-02"),
    booking(3, 1, "2199-12", "2199-12"),
  ])
    == [
      "2027-01 case 1 +1",
      "2027-03 case 1 -1 +2",
      "2027-03 case 2 +1",
      "2027-04 case 1 -2",
      "2027-04 case 2 -1",
      "2199-12 case 1 +3",
      "2200-01 case 1 -3",
    ]
}

test "a piece that's booked twice in a row stays up, until it has to rest" {
  expect listed([booking(1, 1, "2027-01", "2027-02"), booking(1, 1, "2027-03", "2027-06")])
    == ["2027-01 case 1 +1", "2027-04 case 1 -1!", "2027-07 case 1 -1"]
}

test "the screen leaves out the months that are over" {
  var user = start(small_museum([booking(1, 1, "2026-11", "2027-03")]))
  screen = user.press("5")
  expect screen.lines().any(line => line.starts_with("Feb 2027") and line.contains("▼ must rest"))
  expect screen.contains("Apr 2027") and not screen.contains("Nov 2026")
}
