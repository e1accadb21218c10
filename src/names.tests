// Pieces that share a name are told apart by their numbers.
import ./driver { Driver, clear, escape, start_sample }
import ./reports

fn Driver.rename(edit self, query: Str, name: Str) -> Text {
  @press("2{escape}/{query}\re{clear}{name}\r")
}

test "pieces show their numbers for as long as they share a name" {
  var user = start_sample()
  _ = user.rename("gala", "Huipil")
  _ = user.rename("red wedding", "huipil")
  expect user.press("1").contains("▏#1 Huipil") and user.press("5").contains("#1 Huipil")
  offers = user.press("1s").lines().filter(line => line.contains(" of 3 months"))
  expect offers[0].starts_with("│ #2 huipil ") and offers[1].starts_with("│ Everyday huipil ")
  expect reports.changeovers(user.app.museum, user.app.today).contains(",Huipil (no. 1),")

  _ = user.press("{escape}2{escape}/huipil usila brocade\r\x1b[Be{clear}Red huipil\r")
  expect user.press("1").contains("▏Huipil") and user.press("s").contains("│ Red huipil ")
  expect not user.press("").contains("#") and not user.press(escape + "5").contains("#")
}
