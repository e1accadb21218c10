// The arithmetic of light: doses, and their totals over rolling periods.
import ./months { Month, Span }
import ./opening { MonthHours }

// Direct sunlight is about 120,000 lux.
pub type Lux = Int where 0 <= it <= 200_000

// Hours have two decimal places and lux has none, so no dose is ever rounded.
pub type LuxHours = Decimal(2)
pub type Amount = LuxHours where it >= 0
pub type Years = Int where 1 <= it <= months.count / 12

// A piece may receive this much light in any run of months that's this many years long.
pub data Allowance { lux_hours: Amount, years: Years }

// Where a dose comes from. The positions are in the piece's past light, and in the museum's part
// months.
pub type Origin = past_light(Size) | part_month(Size) | booking | absence

// One month of light in one place. A piece's light record is a list of these, in any order.
pub data Dose { month: Month, lux: Lux, hours: MonthHours, place: Text, origin: Origin }

pub fn lux_hours(lux: Lux, hours: MonthHours) -> LuxHours { LuxHours.units(lux * hours.units) }

pub fn Dose.lux_hours(self) -> LuxHours { lux_hours(@lux, @hours) }

// Whether `month` is in the period of so many years that ends with the month `last`.
pub spec fn in_period(month: Int, years: Int, last: Int) -> Bool {
  last - 12 * years < month <= last
}

// What a dose adds to that period, in hundredths of a lux-hour.
pub spec fn share(dose: Dose, years: Int, last: Int) -> Int {
  if in_period(dose.month, years, last) { dose.lux * dose.hours.units } else { 0 }
}

pub spec fn exact_total(doses: [Dose], years: Int, last: Int) -> Int {
  doses.sum(dose => share(dose, years, last))
}

pub spec fn exceeds(doses: [Dose], allowance: Allowance, last: Int) -> Bool {
  exact_total(doses, allowance.years, last) > allowance.lux_hours.units
}

// The light in the period that ends with the month `last`.
pub fn total(doses: [Dose], years: Years, last: Month) -> LuxHours {
  claim result.units == exact_total(doses, years, last)

  first = last - 12 * years + 1
  var sum: LuxHours = 0
  for dose in doses {
    if first <= dose.month <= last { sum += dose.lux_hours() }
  }

  sum
}

// The light in one period, and the allowance that it counts against.
pub data Usage { total: LuxHours, allowance: Allowance }

pub fn Usage.is_over(self) -> Bool { @total > @allowance.lux_hours }

// For the allowance's period that ends with the month `last`.
pub fn usage(doses: [Dose], allowance: Allowance, last: Month) -> Usage {
  claim result.total.units == exact_total(doses, allowance.years, last)
  claim result.allowance == allowance and result.is_over() == exceeds(doses, allowance, last)

  Usage { total: total(doses, allowance.years, last), allowance }
}

// The first month of `span` that ends a period with too much light.
pub fn first_month_over(doses: [Dose], allowance: Allowance, span: Span) -> Month? {
  claim match result {
    some(due) => span.has(due)
      and exceeds(doses, allowance, due)
      and every month in span.first..due { not exceeds(doses, allowance, month) }
    none => every month in span.first..=span.last { not exceeds(doses, allowance, month) }
  }

  for month in span.first..=span.last {
    if usage(doses, allowance, month).is_over() { return month }
  }

  none
}

// How the total changes from each month of the span to the next. With these, a long booking's
// periods needn't each be added up.
fn steps(doses: [Dose], years: Years, span: Span) -> List<LuxHours> {
  claim result.size == span.last - span.first
  claim every at, step in result { step.units == rise(doses, years, span.first + at) }

  var found = List.filled(span.last - span.first, LuxHours.units(0))
  for done, dose in doses {
    // A dose only changes the total as it enters the period, and as it leaves.
    invariant every at, step in found { step.units == rise(doses[..done], years, span.first + at) }

    enters = dose.month - span.first - 1
    leaves = enters + 12 * years
    if 0 <= enters < found.size { found[enters] += dose.lux_hours() }
    if 0 <= leaves < found.size { found[leaves] -= dose.lux_hours() }
  }

  found
}

spec fn rise(doses: [Dose], years: Int, last: Int) -> Int {
  exact_total(doses, years, last + 1) - exact_total(doses, years, last)
}

// Whether every period that ends in or after the month `from` is within the allowance.
pub fn stays_within(doses: [Dose], allowance: Allowance, from: Month) -> Bool {
  claim if result {
    every last: Int {
      if last >= from { not exceeds(doses, allowance, last) }
    }
  }

  claim result or any last in from..months.count { exceeds(doses, allowance, last) }

  var sum = total(doses, allowance.years, from)
  if sum > allowance.lux_hours { return false }

  // A total only rises in a month that has a dose, so those after the last needn't be tried.
  end = max(doses.map(dose => dose.month).max() else from, from)
  for at, step in steps(doses, allowance.years, Span { first: from, last: end }) {
    invariant sum.units == exact_total(doses, allowance.years, from + at)
    invariant every last in from..=from + at { not exceeds(doses, allowance, last) }

    sum += step
    if sum > allowance.lux_hours { return false }
  }

  prove every last: Int {
    if last >= from { not exceeds(doses, allowance, last) }
  } by {
    if last >= from { lit_months_decide(doses, allowance, from, last) }
  }

  true
}

proof fn lit_months_decide(doses: [Dose], allowance: Allowance, from: Int, last: Int) {
  require from <= last, not exceeds(doses, allowance, from)
  require every dose in doses {
    dose.month <= from or not exceeds(doses, allowance, dose.month)
  }

  decreases last - from
  claim not exceeds(doses, allowance, last)

  if last > from and every dose in doses { dose.month != last } {
    lit_months_decide(doses, allowance, from, last - 1)
  }
}

// As in 45,000 or 10,837.5.
pub fn amount_name(amount: LuxHours) -> Text {
  amount.text().without_trailing_zeros().with_commas()
}

pub fn Allowance.name(self) -> Text {
  "{amount_name(@lux_hours)} lux-hours in {@years.with_noun("year", "years")}"
}

pub fn Usage.name(self) -> Text { "{amount_name(@total)} of {@allowance.name()}" }

// It's rounded up, so that it's above 100% exactly when the piece is over its allowance.
pub fn Usage.percentage(self) -> Text {
  if @total == 0 { return "0%" }
  if @allowance.lux_hours == 0 { return "over" }
  percent = (@total.units * 100).ceil_div(@allowance.lux_hours.units)
  if percent < 1000 { "{percent}%" } else { "over" }
}
