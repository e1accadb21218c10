// A form and its fields, and reading what's typed in them. Each form has a module whose name ends
// in _form, with a `new` that fills it in and a `save` that makes its change.
import time { Date }
import unicode
import ./away { Absence }
import ./catalog { CaseId, Centimeters, Dimensions, Name, PieceId }
import ./light { Amount, Lux, LuxHours, Years }
import ./months { Month }
import ./opening { DayHours, Hours, MonthHours }

pub data Field { label: Text, text: Text = "", hint: Text = "" }

// What's wrong, and the label of the field to mend.
pub data Mistake { label: Text, message: Text }

pub data Fields { all: List<Field> }

// What a form adds or edits.
pub type Subject =
  | piece(PieceId)
  | duplicate(PieceId)
  | past_light(PieceId)
  | absence(PieceId, Absence?)
  | case(CaseId)
  | week(Size?)
  | special_days(Size?)

pub data Form { title: Text, subject: Subject, fields: Fields, problem: Text = "" }

pub fn Form.new(title: Str, subject: Subject, take fields: List<Field>) -> Form {
  Form { title, subject, fields: Fields { all: fields } }
}

pub fn mistake(label: Str, message: Str) -> Mistake {
  Mistake { label, message: "{label} {message}." }
}

pub fn Fields.text(self, label: Str) -> Text {
  field = @all.first_where(each => each.label == label) else panic("the form has no field {label}")
  unicode.trim(field.text)
}

pub fn Fields.name(self, label: Str) -> Name {
  Name.of(@text(label)) else fail mistake(label, "can't be blank")
}

// A comma may only group thousands, so that 7,5 is refused and not read as 75.
fn Fields.number(self, label: Str) -> Text {
  typed = @text(label)
  bare = typed.replace(",", "")
  if bare.with_commas() == typed { bare } else { typed }
}

const too_large = "is too large"

pub fn Fields.whole(self, label: Str) -> Int {
  @number(label).parse_int() catch e {
    fail mistake(label, if e is :too_large { too_large } else { "must be a whole number" })
  }
}

fn Fields.centimeters(self, label: Str) -> Centimeters {
  Centimeters.of(@whole(label)) else fail mistake(label, "must be at least 1")
}

pub fn size_fields(size: Dimensions?, hint: Str) -> List<Field> {
  [
    Field { label: "Width", text: size.map(known => "{known.width}") else "", hint },
    Field { label: "Height", text: size.map(known => "{known.height}") else "", hint },
  ]
}

pub fn Fields.dimensions(self) -> Dimensions {
  Dimensions { width: @centimeters("Width"), height: @centimeters("Height") }
}

pub fn Fields.lux(self, label: Str) -> Lux {
  Lux.of(@whole(label)) else fail mistake(label, "must be from 0 to 200,000")
}

pub fn Fields.years(self, label: Str) -> Years {
  Years.of(@whole(label)) else fail mistake(label, "must be from 1 to 300")
}

const decimal_rule = "must be a number with at most two decimal places"

// Even zeros count as places, so that 45.000 is refused and not read as 45. `most` only chooses the
// reason for a refusal, and the caller checks the range.
fn Fields.decimal<D: Decimal>(self, label: Str, most: F64) -> D {
  number = @number(label)
  fraction = number.cut('.').1 else ""
  has_third_place = fraction.size >= 3 and fraction.bytes[..3].all(byte => byte.is_digit())
  if not has_third_place and D.read(number) is some(value) { return value }

  size = number.parse_float() catch e {
    fail mistake(label, if e is :too_large { too_large } else { decimal_rule })
  }

  if size < 0 { fail mistake(label, "can't be negative") }
  fail mistake(label, if size > most { too_large } else { decimal_rule })
}

// A little less than the most that LuxHours can hold.
const most_lux_hours = 9e16

pub fn Fields.lux_hours(self, label: Str) -> Amount {
  Amount.of(@decimal<LuxHours>(label, most_lux_hours)) else fail mistake(label, "can't be negative")
}

pub fn Fields.day_hours(self, label: Str) -> DayHours {
  DayHours.of(@decimal<Hours>(label, 24)) else fail mistake(label, "must be from 0 to 24")
}

pub fn Fields.month_hours(self, label: Str) -> MonthHours {
  MonthHours.of(@decimal<Hours>(label, 744)) else fail mistake(label, "must be from 0 to 744")
}

pub fn Fields.month(self, label: Str) -> Month {
  months.parse(@text(label))
    else fail mistake(label, "must be a month such as 2027-03, from 1900 to 2199")
}

pub fn Fields.date(self, label: Str) -> Date {
  if Date.parse(@text(label)) is some(date)
      and months.from_calendar(date.year_month()) is not none {
    return date
  }

  fail mistake(label, "must be a date such as 2027-03-21, from 1900 to 2199")
}

fn typed(text: Str) -> Fields { Fields { all: [Field { label: "It", text }] } }

test "commas group thousands, and are never taken for a decimal point" {
  expect typed(" 60,000.5 ").lux_hours("It") == 60_000.5 and typed("1,200").lux("It") == 1200
  expect typed(each("7,5", "1,20", ",5", "7.125", "-1", "", "many")).lux_hours("It") fails Mistake {
    ..,
  }
}

test "whatever is typed is read or refused" (text: Text) {
  _ = typed(text).lux_hours("It") catch _ {}
  _ = typed(text).day_hours("It") catch _ {}
  _ = typed(text).years("It") catch _ {}
  _ = typed(text).date("It") catch _ {}
}

type Digit = Int where 0 <= it <= 9
type Few = Int where 0 <= it <= 4

fn refusal(read: fn() fails Mistake) -> Text {
  read() catch wrong { return wrong.message }
  ""
}

test "a number is read as written, or else refused for its size or its places" (
  whole: Digit,
  fraction: [Digit; 4],
  places: Few,
  has_commas: Bool,
) {
  digits = fraction[..places].map(digit => "{digit}").join("")
  point = if places == 0 { "" } else { ".{digits}" }
  fields = typed("{whole}{point}")
  if places <= 2 {
    units = 100 * whole + (digits.pad_end(2, '0').to_int() else panic("they're digits"))
    expect fields.lux_hours("It").units == units
    expect fields.day_hours("It").units == units and fields.month_hours("It").units == units
  } else {
    expected = "It must be a number with at most two decimal places."
    expect refusal(() => _ = fields.lux_hours("It")) == expected
    expect refusal(() => _ = fields.day_hours("It")) == expected
    expect refusal(() => _ = fields.month_hours("It")) == expected
  }

  for zeros in [18, 400] {
    large = "1{whole}{"0".repeat(zeros)}"
    huge = typed((if has_commas { large.with_commas() } else { large }) + point)
    expect refusal(() => _ = huge.lux_hours("It")) == "It is too large."
    expect refusal(() => _ = huge.day_hours("It")) == "It is too large."
    expect refusal(() => _ = huge.month_hours("It")) == "It is too large."
    expect places > 0 or refusal(() => _ = huge.whole("It")) == "It is too large."
  }
}

test "a number that has too many places is refused for its size first" {
  expect refusal(() => _ = typed("25.000").day_hours("It")) == "It is too large."
  expect refusal(() => _ = typed("24.000").day_hours("It")) == "It {decimal_rule}."
  expect refusal(() => _ = typed("-1.000").lux_hours("It")) == "It can't be negative."
  expect typed("92233720368547758.07").lux_hours("It").units == Int.max_value()
  expect refusal(() => _ = typed("92233720368547758.08").lux_hours("It")) == "It is too large."
}
