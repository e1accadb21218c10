// When the museum is open, which is when its cases are lit.
import time { Date }
import ./months { Month }

pub type Hours = Decimal(2)
pub type DayHours = Hours where 0 <= it <= 24
pub type MonthHours = Hours where 0 <= it <= 744

// As in 8 or 7.5.
pub fn hours_name(hours: Hours) -> Text { hours.text().without_trailing_zeros() }

const first_day = Date { year: months.first_year, month: 1, day: 1 }

pub const weekdays: [Str; 7] = [
  "Monday", "Tuesday", "Wednesday", "Thursday", "Friday", "Saturday", "Sunday",
]

// The usual hours from Monday to Sunday, from this day until the next Week begins.
pub data Week { from: Date, hours: [DayHours; 7] }

// Days that don't keep the usual hours, as for a holiday or a late opening.
pub data SpecialDays { first: Date, last: Date, hours: DayHours, reason: Text }
  where first.day_number() <= last.day_number(), "must not end before it begins"

// A Schedule dates the first week 1900-01-01, so that no month is left without hours.
pub type Weeks = List<Week> where it.size > 0, "must have at least one week"

// A Schedule never changes, so its table of months can't go out of date.
pub type Schedule {
  pub readonly weeks: Weeks,
  // Where these overlap, the one that's later in the list counts.
  pub readonly special_days: List<SpecialDays>,
  by_month: List<MonthHours>,
} where by_month.size == months.count
  claim is_in_order(@weeks)
  // So no week that's added can come first, and lose its own date.
  claim @weeks[0].from == first_day
  claim every month, hours in @by_month {
    month >= months.count
      or hours.units == open_time(@weeks, @special_days, none, months.to_calendar(month).last_day())
  }

spec fn is_in_order(weeks: [Week]) -> Bool {
  every j in 0..weeks.size {
    every i in 0..j { weeks[i].from <= weeks[j].from }
  }
}

// How long the museum is open on this day, in hundredths of an hour.
pub spec fn open_time_on(weeks: [Week], special_days: [SpecialDays], day: Date) -> Int {
  if special_days.last_where(days => days.first <= day <= days.last) is some(special) {
    return special.hours.units
  }

  // A file's weeks may all begin later, until they're dated by `from_first_day`.
  earliest = weeks.first() else return 0
  week = weeks.last_where(each => each.from <= day) else earliest
  week.hours[day.weekday() - 1].units
}

// Whether this day comes after that one. Every day comes after none.
pub spec fn is_after(day: Date, after: Date?) -> Bool {
  if after is some(last) { day > last } else { true }
}

// The open time of the days of one month that come after `after`, through the day `through`.
pub spec fn open_time(
  weeks: [Week],
  special_days: [SpecialDays],
  after: Date?,
  through: Date,
) -> Int {
  opaque
  through.with_day(1).through(through).sum(day => {
    if is_after(day, after) { open_time_on(weeks, special_days, day) } else { 0 }
  })
}

// Dates the first week, and any from before the calendar, to the calendar's first day.
fn from_first_day(weeks: Weeks) -> Weeks {
  proved require is_in_order(weeks)
  claim is_in_order(result) and result[0].from == first_day

  // No day's hours change.
  claim every special_days: List<SpecialDays>, day: Date {
    if day >= first_day {
      open_time_on(result, special_days, day) == open_time_on(weeks, special_days, day)
    }
  }

  List.filled_by(weeks.size, at => {
    if at == 0 or weeks[at].from < first_day {
      Week { ..weeks[at], from: first_day }
    } else {
      weeks[at]
    }
  })
}

pub fn Schedule.new(weeks: Weeks, special_days: [SpecialDays]) -> Schedule {
  claim result.weeks == from_first_day(weeks.sorted_by(week => week.from))
  claim result.special_days == special_days

  in_order = from_first_day(weeks.sorted_by(week => week.from))
  by_month = List.filled_by(months.count, month => {
    hours_so_far(in_order, special_days, none, months.to_calendar(month).last_day())
  })

  Schedule { weeks: in_order, special_days: copy special_days, by_month }
}

// What a new museum starts with: ten to six, and closed on Mondays.
pub fn Schedule.usual() -> Schedule {
  Schedule.new([Week { from: first_day, hours: [0, 8, 8, 8, 8, 8, 8] }], [])
}

// The month's open hours, or given `after`, those of its days after that one.
pub fn Schedule.hours_in(self, month: Month, after: Date? = none) -> MonthHours {
  claim result.units
    == open_time(@weeks, @special_days, after, months.to_calendar(month).last_day())

  if after is none { return @by_month[month] }
  @hours_through(months.to_calendar(month).last_day(), after)
}

// The open hours through this day, from the first of its month or from the day after `after`.
pub fn Schedule.hours_through(self, day: Date, after: Date? = none) -> MonthHours {
  claim result.units == open_time(@weeks, @special_days, after, day)

  hours_so_far(@weeks, @special_days, after, day)
}

fn hours_so_far(
  weeks: Weeks,
  special_days: [SpecialDays],
  after: Date?,
  through: Date,
) -> MonthHours {
  proved require is_in_order(weeks)
  claim result.units == open_time(weeks, special_days, after, through)

  first = through.with_day(1)
  nearby = special_days.filter(days => days.first <= through and first <= days.last)
  prove every day in first.through(through) {
    open_time_on(weeks, nearby, day) == open_time_on(weeks, special_days, day)
  } by {
    only_nearby_days_count(special_days, first, through, day)
  }

  first.through(through).sum(day => {
    if after is some(last) and day <= last { 0 } else { hours_on(weeks, nearby, day) }
  })
}

proof fn only_nearby_days_count(special_days: [SpecialDays], first: Date, last: Date, day: Date) {
  require first <= day <= last
  decreases special_days.size

  spec nearby = special_days.filter(days => days.first <= last and first <= days.last)
  claim nearby.last_where(days => days.first <= day <= days.last)
    == special_days.last_where(days => days.first <= day <= days.last)

  if special_days.size > 0 {
    only_nearby_days_count(special_days[..special_days.size - 1], first, last, day)
  }
}

fn hours_on(weeks: Weeks, special_days: [SpecialDays], day: Date) -> DayHours {
  proved require is_in_order(weeks)
  claim result.units == open_time_on(weeks, special_days, day)

  if special_days.last_where(days => days.first <= day <= days.last) is some(special) {
    return special.hours
  }

  begun = weeks.partition_point(week => week.from <= day)
  weeks[max(begun - 1, 0)].hours[day.weekday() - 1]
}
