// Months and runs of months, in which everything is planned, and where today falls in them.
import json { Json }
import time

// The years are limited so that a slip such as 20227 or 0227 is caught as it's typed.
pub const first_year = 1900
pub const last_year = 2199
pub const count = (last_year - first_year + 1) * 12

// The number of months since January of `first_year`.
pub type Month = Int where 0 <= it < count

pub type Day = time.Date
  where from_calendar(it.year_month()) is not none, "must be within the years 1900 to 2199"

// A run of months, which includes both its ends.
pub data Span { first: Month, last: Month } where first <= last

// A file has months as people write them.
pub data WrittenSpan is Json { first: time.YearMonth, last: time.YearMonth }

pub Span is StandIn {
  rejection = "must run forward, and be within the years 1900 to 2199"

  fn stand_in(self) -> WrittenSpan {
    WrittenSpan { first: to_calendar(@first), last: to_calendar(@last) }
  }

  fn from_stand_in(take written: WrittenSpan) -> Span? {
    span(try from_calendar(written.first), try from_calendar(written.last))
  }
}

// Returns none if there's no such run, because it's empty or leaves the calendar.
pub fn span(first: Int, last: Int) -> Span? {
  if 0 <= first <= last < count { Span { first, last } } else { none }
}

pub fn Span.length(self) -> Int { @last - @first + 1 }

pub fn Span.has(self, month: Int) -> Bool { @first <= month <= @last }

pub fn Span.overlaps(self, other: Span) -> Bool { @first <= other.last and other.first <= @last }

pub fn Span.shifted(self, months: Int) -> Span? { span(@first + months, @last + months) }

pub fn from_calendar(month: time.YearMonth) -> Month? {
  Month.of((month.year - first_year) * 12 + month.month - 1)
}

pub fn of_day(day: Day) -> Month {
  claim from_calendar(day.year_month()) == result

  (day.year - first_year) * 12 + day.month - 1
}

pub fn to_calendar(month: Month) -> time.YearMonth {
  claim from_calendar(result) == month

  time.YearMonth { year: first_year + month / 12, month: month % 12 + 1 }
}

pub data Today { date: Day, month: Month } where month == of_day(date)

pub fn Today.of(date: time.Date) -> Today? {
  day = try Day.of(date)
  Today { date: day, month: of_day(day) }
}

// Reads a month such as 2027-03.
pub fn parse(text: Str) -> Month? { from_calendar(try time.YearMonth.parse(text)) }

// As in 2027-03.
pub fn code(month: Month) -> Text { "{to_calendar(month)}" }

// As in Mar.
pub fn short_name(month: Month) -> Text { time.month_names[month % 12].first_bytes(3) }

// As in Mar 2027.
pub fn name(month: Month) -> Text { "{short_name(month)} {to_calendar(month).year}" }

pub fn Span.name(self) -> Text {
  if @first == @last { name(@first) } else { "{name(@first)} to {name(@last)}" }
}

pub fn length_name(length: Int) -> Text { length.with_noun("month", "months") }

test "a month reads back from its code" (month: Month) { expect parse(code(month)) == month }

test "months are named, and only those of the calendar are read" {
  expect parse("2027-03").map(month => name(month)) == "Mar 2027"
  expect parse("1900-01") == 0 and parse("2199-12") == count - 1
  expect parse(each("1899-12", "2200-01", "2027-13", "2027-3", "")) is none
}
