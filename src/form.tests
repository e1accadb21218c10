fn typed(text: Str) -> Fields { Fields { all: [Field { label: "It", text }] } }

test "commas group thousands, and are never taken for a decimal point" {
  expect typed(" 60,000.5 ").lux_hours("It") == 60_000.5 and typed("1,200").lux("It") == 1200
  expect typed(each("7,5", "1,20", ",5", "7.125", "-1", "", "many")).lux_hours("It") fails Mistake {
    ..,
  }
}

test "whatever is typed is read or refused" (text: Text) {
  _ = typed(text).lux_hours("It") catch _ {}
  _ = typed(text).day_hours("It") catch _ {}
  _ = typed(text).years("It") catch _ {}
  _ = typed(text).date("It") catch _ {}
}

type Digit = Int where 0 <= it <= 9
type Few = Int where 0 <= it <= 4

fn refusal(read: fn() fails Mistake) -> Text {
  read() catch wrong { return wrong.message }
  ""
}

test "a number is read as written, or else refused for its size or its places" (
  whole: Digit,
  fraction: [Digit; 4],
  places: Few,
  has_commas: Bool,
) {
  digits = fraction[..places].map(digit => "{digit}").join("")
  point = if places == 0 { "" } else { ".{digits}" }
  fields = typed("{whole}{point}")
  if places <= 2 {
    units = 100 * whole + (digits.pad_end(2, '0').to_int() else panic("they're digits"))
    expect fields.lux_hours("It").units == units
    expect fields.day_hours("It").units == units and fields.month_hours("It").units == units
  } else {
    expected = "It must be a number with at most two decimal places."
    expect refusal(() => _ = fields.lux_hours("It")) == expected
    expect refusal(() => _ = fields.day_hours("It")) == expected
    expect refusal(() => _ = fields.month_hours("It")) == expected
  }

  for zeros in [18, 400] {
    large = "1{whole}{"0".repeat(zeros)}"
    huge = typed((if has_commas { large.with_commas() } else { large }) + point)
    expect refusal(() => _ = huge.lux_hours("It")) == "It is too large."
    expect refusal(() => _ = huge.day_hours("It")) == "It is too large."
    expect refusal(() => _ = huge.month_hours("It")) == "It is too large."
    expect places > 0 or refusal(() => _ = huge.whole("It")) == "It is too large."
  }
}

test "a number that has too many places is refused for its size first" {
  expect refusal(() => _ = typed("25.000").day_hours("It")) == "It is too large."
  expect refusal(() => _ = typed("24.000").day_hours("It")) == "It {decimal_rule}."
  expect refusal(() => _ = typed("-1.000").lux_hours("It")) == "It can't be negative."
  expect typed("92233720368547758.07").lux_hours("It").units == Int.max_value()
  expect refusal(() => _ = typed("92233720368547758.08").lux_hours("It")) == "It is too large."
}

test "hours are too large as soon as they pass their limit, even by less than a hundredth" {
  expect refusal(() => _ = typed("24.0000001").day_hours("It")) == "It is too large."
  expect refusal(() => _ = typed("23.999").day_hours("It")) == "It {decimal_rule}."
  expect refusal(() => _ = typed("744.001").month_hours("It")) == "It is too large."
  expect refusal(() => _ = typed("744.000").month_hours("It")) == "It {decimal_rule}."
}
