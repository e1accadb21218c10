import ./fixtures { month, span }

fn dose(code: Str, lux: Lux, hours: MonthHours) -> Dose {
  Dose { month: month(code), lux, hours, place: "", origin: :booking }
}

const yearly = Allowance { lux_hours: 20_000, years: 1 }

test "a dose counts for exactly the length of the period" {
  doses = [dose("2027-03", 50, 208.25), dose("2025-03", 33, 0.01)]
  expect total(doses, 2, month("2025-02")) == 0
  expect total(doses, 2, month("2027-02")) == 0.33
  expect total(doses, 2, month("2027-03")) == 10_412.5
  expect total(doses, 3, month("2027-03")) == 10_412.83
}

test "a piece may use all of its allowance, and not a hundredth more" {
  full = [dose("2027-01", 50, 200), dose("2027-12", 50, 200)]
  expect first_month_over(full, yearly, span("2027-01", "2028-12")) is none

  over = [dose("2027-01", 50, 200), dose("2027-12", 50, 200), dose("2027-01", 1, 0.01)]
  expect first_month_over(over, yearly, span("2027-01", "2028-12")) == month("2027-12")
}

test "a later period counts against staying within, and one that's over and done doesn't" {
  doses = [dose("2030-06", 200, 200)]
  expect not stays_within(doses, yearly, month("2027-01"))
  expect not stays_within(doses, yearly, month("2031-05"))
  expect stays_within(doses, yearly, month("2031-06"))
  expect stays_within([], Allowance { lux_hours: 0, years: 300 }, 0)
}

fn share_used(total: LuxHours, lux_hours: Amount) -> Text {
  Usage { total, allowance: Allowance { lux_hours, years: 1 } }.percentage()
}

test "a share is above 100% only when it's over" {
  expect share_used(1000, 1000) == "100%" and share_used(1000.01, 1000) == "101%"
  expect share_used(10_000, 1000) == "over" and share_used(0.01, 0) == "over"
}

expect amount_name(1_010_412.5) == "1,010,412.5" and amount_name(100) == "100"
expect yearly.name() == "20,000 lux-hours in 1 year"
