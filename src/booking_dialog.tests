import ./catalog { Dimensions, Piece }
import ./driver { Driver, down, escape, left, page_down, right, sample_on_jan_9, start_on_jan_8 }
import ./fixtures { booking, in_the_dark, loan, month, piece, small_museum, year_in }

test "a piece joins the queue behind the booking under the cursor" {
  var user = start_on_jan_8(small_museum([
    booking(1, 1, "2027-01", "2027-02"),
    booking(2, 1, "2027-04", "2027-04"),
  ]))
  expect user.press("\r").contains("Queue in Case 1 from Mar 2027")
  _ = user.press(down + down + right + left + left + "\r")
  expect year_in(user.app.museum, 1) == "11332......."
}

test "the list has the pieces that fit and match, and says how long each is safe" {
  var museum = small_museum([booking(1, 2, "2027-01", "2027-01")])
  museum.put_piece(Piece { ..piece(2, lux_hours: 10), community: "Yalálag" })
  museum.put_piece(Piece { ..piece(3), size: Dimensions { width: 200, height: 100 } })
  var user = start_on_jan_8(museum)
  all = user.press("\r")
  expect all.contains("on show") and all.contains("must rest") and not all.contains("Huipil 3")
  expect all.lines().any(line => line.contains("Huipil 4") and line.contains("3 months"))

  narrowed = user.press("yalala BROC")
  expect narrowed.contains("Huipil 2") and not narrowed.contains("Huipil 4")
  _ = user.press("zzz\r" + escape)
  expect user.app.museum.bookings.size == 1 and user.app.dialogs.is_empty()
}

test "a piece that's in another case is refused, and the list stays open" {
  var user = start_on_jan_8(small_museum([booking(1, 2, "2027-03", "2027-03")]))
  expect user.press("\r\r").contains("Not possible: Huipil 1 is in Case 2, Mar 2027.")
  _ = user.press(left + "\r")
  expect year_in(user.app.museum, 1) == "11.........."
}

test "a piece is safe only until it leaves, and only with the light that its loans leave it" {
  (absence, expected) = each(
    (in_the_dark(4, "2027-03", ""), "2 months"),
    (in_the_dark(4, "2026-06", "2027-01"), "away"),
    (loan(4, "2027-01", "2027-01"), "away"),
    (in_the_dark(4, "2026-06", "2026-12"), "3 months"),
    (loan(4, "2027-11", "2027-12"), "1 month "),
    (loan(4, "2027-10", "2027-12"), "must rest"),
  )
  var museum = small_museum()
  museum.add_absence(absence)
  var user = start_on_jan_8(museum)
  expect user.press("\r").lines().any(line => line.contains("Huipil 4") and line.contains(expected))
}

test "a piece that's away until further notice can't be queued years later" {
  var user = sample_on_jan_9()
  _ = user.send_away("everyday", "Conservation\t2027-02")
  screen = user.press("1{page_down.repeat(3)}\reveryday\r")
  expect screen.contains("Queue in Entrance case from Jan 2030")
  expect screen.lines().any(line => line.contains("San Felipe Usila") and line.contains(" away "))
  expect screen.contains("Not possible: Everyday huipil is away at Conservation, from Feb 2027")
  expect user.app.revision == 1
}

// June 2027 is empty in the Dim gallery, and three months from then would push the Silk-flowered
// huipil's booking into the brighter April 2028.
fn before_a_brighter_spring() -> Driver {
  var user = sample_on_jan_9()
  _ = user.press("3" + down.repeat(3))
  _ = user.enter_brightness(50, "2028-03")
  expect user.press("1{right.repeat(6)}\rpansy{left}\r").contains("for Jul 2027 to Aug 2027")
  expect user.press(left + "\r").contains("Queue in Dim gallery from Jun 2027")
  user
}

test "a stay is only called safe if the piece's own bookings are, once they're pushed back" {
  (query, expected) =
    each(("silk", " 2 months"), ("red wedding", " 15 months"), ("pansy", " 1 month "))
  var user = before_a_brighter_spring()
  expect user.press(query).lines().any(line => line.contains("San ") and line.contains(expected))
}

test "the safe stay leaves no mark, and a longer one is accepted and marked" {
  (keys, pushed, total, due) = each(
    (left, booking(4, 4, "2027-10", "2028-03"), 54_720, -1),
    ("", booking(4, 4, "2027-11", "2028-04"), 64_880, month("2028-04")),
  )
  var user = before_a_brighter_spring()
  _ = user.press("silk{keys}\r")
  expect user.app.museum.bookings.has(pushed) and (user.app.due(pushed) else -1) == due
  expect user.total(4, "2028-04").units == total * 100
}

test "a push that would be refused doesn't shorten the figure" {
  (behind, refusal) = each(
    (booking(1, 2, "2199-12", "2199-12"), "Huipil 1 is in Case 2"),
    (booking(2, 1, "2199-12", "2199-12"), "The calendar runs from"),
  )
  var museum =
    small_museum([booking(4, 1, "2199-09", "2199-10"), booking(1, 1, "2199-11", "2199-11"), behind])
  museum.put_piece(piece(4, lux_hours: 100_000))
  museum.book(booking(3, 1, "2199-07", "2199-08"))
  var user = start_on_jan_8(museum)
  user.app.month = month("2199-06")
  screen = user.press("\rhuipil 4{left}\r")
  expect screen.lines().any(line => line.contains("Usila") and line.contains(" 3 months"))
  expect screen.contains("Not possible: {refusal}")
}
