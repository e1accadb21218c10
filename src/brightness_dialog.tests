import ./driver { clear, down, escape, sample_on_jan_9, start_on_jan_8 }
import ./fixtures { case_with_changes, small_museum }

test "one brightness is removed without a question, and undo brings it back" {
  var user = sample_on_jan_9()
  _ = user.enter_brightness(50, "2027-05")
  expect user.enter_brightness(20, "2027-02").contains("b remove a brightness")
  removed = user.press("b{down}\r")
  expect removed.contains("Removed 50 lux from May 2027.")
  expect removed.lines().any(line => line.trim() == "50 lux, then 20 from Feb 2027")
  expect user.total(1, "2027-06") == 52_080 and not user.press("1").contains("must come down")

  expect user.press("u").contains("It must come down before Jun 2027.")
  expect user.press("3e{clear}Foyer\r")
    .lines()
    .any(line => line.trim() == "50 lux, then 20 from Feb 2027, then 50 from May 2027")
}

test "removing a brightness asks first if it would lower light that's been received" {
  var user = sample_on_jan_9()
  _ = user.enter_brightness(60, "2026-12")
  expect user.press("b\r").contains("Erase light that's on record?")
  expect user.press("n").contains("50 lux, then 60 from Dec 2026")
  expect not user.press("b\ry").contains("then 60")
}

test "Esc removes nothing, and the first brightness can't be removed" {
  var user = sample_on_jan_9()
  expect user.press("3b").contains("Entrance case has only its first brightness.")
  _ = user.enter_brightness(20, "2027-02")
  expect user.press("b" + escape).contains("50 lux, then 20 from Feb 2027")
  expect user.app.dialogs.is_empty()
}

test "a month that was listed twice by hand is one entry, and goes whole" {
  var museum = small_museum()
  museum.put_case(case_with_changes([("2028-01", 30), ("2027-03", 60), ("2027-03", 65)]))
  var user = start_on_jan_8(museum)
  screen = user.press("3b\r")
  expect screen.contains("Removed 65 lux from Mar 2027.")
  expect screen.contains("50 lux, then 30 from Jan 2028")
}
