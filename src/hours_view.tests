import ./driver { Driver, clear, down, escape, sample_on_jan_9, start_on_jan_8, up }
import ./fixtures { booking, day, month, small_museum }
import ./opening { Schedule }
import ./saved

test "a closure takes its hours out of the month, and can lift a mark" {
  var user = start_on_jan_8(small_museum([booking(1, 1, "2027-01", "2027-04")]))
  expect user.app.marks.bookings.size == 1
  screen = user.press("4s{clear}2027-03-01\t{clear}2027-03-26\t\tRepairs\r")
  expect screen.contains("2027-03-01 to 2027-03-26  Closed  Repairs")
  expect user.app.museum.schedule.hours_in(month("2027-03")) == 50
    and user.app.marks.bookings.is_empty()

  _ = user.press(down + "e\t\t{clear}0.25\r")
  expect user.app.museum.schedule.hours_in(month("2027-03")) == 56.5
    and user.app.marks.bookings.size == 1
  _ = user.press("x")
  expect user.app.museum.schedule.special_days.is_empty()
}

test "new usual hours leave earlier months alone" {
  var user = start_on_jan_8(small_museum([booking(1, 1, "2026-12", "2027-02")]))
  expect user.press("4a{clear}2027-02-01\t{clear}0\r").contains("From 2027-02-01  Mon 0  Tue 10")
  expect user.app.museum.schedule.hours_in(month("2027-01")) == 310
  expect user.app.museum.schedule.hours_in(month("2027-02")) == 240
  expect user.press("e\t{clear}9\r").contains("Erase light that's on record?")
}

test "hours that make no sense are refused" {
  var user = start_on_jan_8(small_museum())
  (keys, message) = each(
    ("x", "needs some usual hours"),
    ("a\t{clear}24.5\r", "Monday must be from 0 to 24."),
    ("a\t{clear}8.000\r", "Monday must be a number with at most two decimal places."),
    ("a{clear}1900-01-01\r", "From is the first day of other usual hours."),
    ("s{clear}2027-02-30\r", "First day must be a date"),
    ("s{clear}2027-02-03\r", "Last day can't be before the first."),
  )
  expect user.press("4" + keys).contains(message) and user.app.revision == 0
}

fn Driver.hours_in(self, codes: [Str]) -> List<Text> {
  codes.map(code => hours_name(@app.museum.schedule.hours_in(month(code))))
}

test "the first hours, saved with a later From, are added from that day" {
  var user = sample_on_jan_9()
  screen = user.press("4e{clear}2027-06-01\t{clear}8\r")
  expect screen.contains("At first         Mon 0") and screen.contains("From 2027-06-01  Mon 8")
  expect user.app.pending is none and user.hours_in(["2027-05", "2027-06"]) == ["208", "240"]
  expect user.total(1, "2027-01") == 31_600 and user.app.marks.bookings[0].due == month("2027-04")
}

test "the first hours, saved with From left alone, are corrected" {
  var user = sample_on_jan_9()
  _ = user.press("4e\t{clear}8\r")
  expect user.app.museum.schedule.weeks.size == 1 and user.total(1, "2027-01") == 36_800
}

test "later hours move with their From, and are dated 1900 once the first are removed" {
  var user = sample_on_jan_9()
  _ = user.press("4a{clear}2027-03-01\t{clear}8\r")
  expect user.hours_in(["2027-03"]) == ["248"]

  _ = user.press("{down}e{clear}2027-06-01\r")
  expect user.app.museum.schedule.weeks.size == 2
  expect user.hours_in(["2027-03", "2027-06"]) == ["208", "240"]

  screen = user.press(up + "x")
  expect user.app.pending is none and screen.contains("At first         Mon 8")
  expect user.app.museum.schedule.weeks.map(week => week.from) == [day("1900-01-01")]
  expect saved.encode(user.app.museum).contains(`"from": "1900-01-01"`)
  expect user.total(1, "2027-01") == 36_800
  expect user.app.due(booking(1, 1, "2026-11", "2027-06")) == month("2027-03")
}

test "a saved museum's first hours count from 1900, whatever their date" {
  text = saved.encode(sample_on_jan_9().app.museum).replace("1900-01-01", "2027-06-01")
  var user = start_on_jan_8(saved.decode(text.replace("[\n        0.00,", "[8,")))
  _ = user.press("4a{clear}2027-03-01\t{clear}0\r")
  expect user.app.pending is none
  expect user.hours_in(["2027-02", "2027-03", "2027-06"]) == ["224", "208", "208"]
}

type January = Int where 1 <= it <= 31

// The open hours of the last day of 2026, and of each day of January.
fn daily_hours(schedule: Schedule) -> List<opening.Hours> {
  day("2026-12-31")
    .through(day("2027-01-31"))
    .map(date => { schedule.hours_through(date, date.plus_days(-1)) })
}

test "hours that are added, by a or from the first, count from their day until the next entry" (
  saved_days: [January; 2],
  additions: [(Bool, January); 4],
) {
  var museum = small_museum()
  weeks = List.filled_by(2, at => Week {
    from: day("2027-01-{saved_days[at].zero_pad(2)}"),
    hours: [opening.Hours.units(100 * at); 7],
  })

  museum.schedule = Schedule.new(Weeks.of(weeks) else panic("there are two"), [])
  var user = start_on_jan_8(museum), starts: List<Int> = [max(saved_days[0], saved_days[1])]
  for at, (edits_first, from) in additions {
    var expected = daily_hours(user.app.museum.schedule)
    key = if edits_first { "e" } else { "a" }
    hours = "\t{clear}{10 + at}".repeat(7)
    screen = user.press("4{key}{clear}2027-01-{from.zero_pad(2)}{hours}\r")
    if starts.has(from) {
      expect screen.contains("From is the first day of other usual hours.")
      _ = user.press(escape)
    } else {
      next = starts.filter(each => each > from).min() else 32
      for edit each in expected[from..next] { each = opening.Hours.units(100 * (10 + at)) }
      starts.push(from)
    }

    expect daily_hours(user.app.museum.schedule) == expected
  }
}
