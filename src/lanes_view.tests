import ./driver { Driver, down, escape, home, right, sample_on_jan_9, start_on_jan_8 }
import ./fixtures { booking, month, small_museum, year_in }

// The cursor is in January, on a booking that has begun.
fn user_with_queue() -> Driver {
  start_on_jan_8(small_museum([
    booking(1, 1, "2027-01", "2027-02"),
    booking(2, 1, "2027-03", "2027-04"),
    booking(3, 1, "2027-05", "2027-07"),
    booking(3, 2, "2027-09", "2027-09"),
  ]))
}

fn Driver.year_after(edit self, keys: Str) -> Text {
  _ = @press(keys)
  year_in(@app.museum, 1)
}

test "keys rearrange the queue, and u takes back each change" {
  var user = user_with_queue()
  expect user.year_after(right + right + "+") == "11222333...."
  expect user.year_after("-") == "1122.333...."
  expect user.year_after(">>") == "11.33322...."
  expect user.app.month == month("2027-07")
  expect user.year_after("x") == "11.333......"
  expect user.year_after("uuuuu") == "1122333....."
  expect user.press("u").contains("There's nothing to undo.")
}

test "undo goes back 100 changes, and no further" {
  var user = sample_on_jan_9()
  expect user.press(down.repeat(3) + right.repeat(8) + "+".repeat(101))
    .contains("Silk-flowered huipil stays for 107 months.")

  expect user.press("u".repeat(100)).contains("Undone.")
  expect user.app.museum.bookings.has(booking(4, 4, "2027-09", "2028-03"))

  oldest = copy user.app.museum.value
  expect user.press("u").contains("There's nothing to undo.") and user.app.museum.value == oldest
}

test "a change that would put a piece in two cases is refused whole" {
  var user = user_with_queue()
  expect user.press("++").contains("Not possible: Huipil 3 is in Case 2, Sep 2027.")
  expect year_in(user.app.museum, 1) == "11122333...."
}

test "the marks follow each change" {
  var user = start_on_jan_8(small_museum([booking(1, 1, "2027-01", "2027-03")]))
  expect user.press("+").contains("It must come down before Apr 2027.")
  expect not user.press("u").contains("must come down")
}

test "a booking that has begun is removed only after y" {
  var user = user_with_queue()
  expect user.press("x").contains("Erase light that's on record?")
  expect user.year_after(each("n", escape)) == "1122333....."
  expect user.year_after("xy") == "..22333....."
}

test "while a question or a list of stand-ins is open, other keys don't change the museum" {
  var user = user_with_queue()
  expect user.year_after(right + right + "-" + home + each("x", "s")) == "112.333....."
  expect user.year_after(each("u", "+", "-", ">", "x")) == "112.333....."
}
