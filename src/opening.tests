import ./fixtures { day, month }

fn every_day(from: Str, hours: DayHours) -> Week { Week { from: day(from), hours: [hours; 7] } }

fn special(first: Str, last: Str, hours: DayHours) -> SpecialDays {
  SpecialDays { first: day(first), last: day(last), hours, reason: "" }
}

test "a month's hours follow its real days" {
  schedule = Schedule.usual()
  expect schedule.hours_in(month("2027-01")) == 216  // It has four Mondays,
  expect schedule.hours_in(month("2027-03")) == 208  // and this has five.
  expect schedule.hours_in(month("2027-02")) == 192
  expect schedule.hours_in(month("2028-02")) == 200
  expect schedule.hours_through(day("2027-01-08")) == 56
}

test "new hours begin on their day, and the first hours in 1900" {
  schedule = Schedule.new([every_day("2027-04-11", 7.25), every_day("2027-01-01", 10)], [])
  expect schedule.hours_in(month("1999-04")) == 300
  expect schedule.hours_in(month("2027-04")) == 245
  expect schedule.hours_in(month("2027-05")) == 224.75
}

test "special days replace the usual hours, and a later entry replaces an earlier one" {
  schedule = Schedule.new(
    [every_day("2027-01-01", 10)],
    [special("2027-10-30", "2027-11-02", 0), special("2027-11-02", "2027-11-02", 14)],
  )
  expect schedule.hours_in(month("2027-10")) == 290
  expect schedule.hours_in(month("2027-11")) == 294
}

test "a museum can be open all day and night" {
  expect Schedule.new([every_day("2027-01-01", 24)], []).hours_in(month("2199-12")) == 744
}

test "a closure that begins and ends in other months covers the whole of this one" {
  schedule = Schedule.new([every_day("2027-01-01", 10)], [special("2027-01-31", "2027-03-01", 0)])
  expect ["2027-01", "2027-02", "2027-03"].map(code => schedule.hours_in(month(code)))
    == [300, 0, 300]
  expect schedule.hours_through(day("2027-03-01")) == 0
  expect schedule.hours_through(day("2027-03-02")) == 10
}
