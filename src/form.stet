// A form and its fields, and reading what's typed in them. Each form has a module whose name ends
// in _form, with a `new` that fills it in and a `save` that makes its change.
import time { Date }
import unicode
import ./away { Absence }
import ./catalog { CaseId, Centimeters, Dimensions, Name, PieceId }
import ./light { Amount, Lux, LuxHours, Years }
import ./months { Month }
import ./opening { DayHours, Hours, MonthHours }

pub data Field { label: Text, text: Text = "", hint: Text = "" }

// What's wrong, and the label of the field to mend.
pub data Mistake { label: Text, message: Text }

pub data Fields { all: List<Field> }

// What a form adds or edits.
pub type Subject =
  | piece(PieceId)
  | duplicate(PieceId)
  | past_light(PieceId)
  | absence(PieceId, Absence?)
  | case(CaseId)
  | week(Size?)
  | special_days(Size?)

pub data Form { title: Text, subject: Subject, fields: Fields, problem: Text = "" }

pub fn Form.new(title: Str, subject: Subject, take fields: List<Field>) -> Form {
  Form { title, subject, fields: Fields { all: fields } }
}

pub fn mistake(label: Str, message: Str) -> Mistake {
  Mistake { label, message: "{label} {message}." }
}

pub fn Fields.text(self, label: Str) -> Text {
  field = @all.first_where(each => each.label == label) else panic("the form has no field {label}")
  unicode.trim(field.text)
}

pub fn Fields.name(self, label: Str) -> Name {
  Name.of(@text(label)) else fail mistake(label, "can't be blank")
}

// A comma may only group thousands, so that 7,5 is refused and not read as 75.
fn Fields.number(self, label: Str) -> Text {
  typed = @text(label)
  bare = typed.replace(",", "")
  if bare.with_commas() == typed { bare } else { typed }
}

const too_large = "is too large"

pub fn Fields.whole(self, label: Str) -> Int {
  @number(label).parse_int() catch e {
    fail mistake(label, if e is :too_large { too_large } else { "must be a whole number" })
  }
}

fn Fields.centimeters(self, label: Str) -> Centimeters {
  Centimeters.of(@whole(label)) else fail mistake(label, "must be at least 1")
}

pub fn size_fields(size: Dimensions?, hint: Str) -> List<Field> {
  [
    Field { label: "Width", text: size.map(known => "{known.width}") else "", hint },
    Field { label: "Height", text: size.map(known => "{known.height}") else "", hint },
  ]
}

pub fn Fields.dimensions(self) -> Dimensions {
  Dimensions { width: @centimeters("Width"), height: @centimeters("Height") }
}

pub fn Fields.lux(self, label: Str) -> Lux {
  Lux.of(@whole(label)) else fail mistake(label, "must be from 0 to 200,000")
}

pub fn Fields.years(self, label: Str) -> Years {
  Years.of(@whole(label)) else fail mistake(label, "must be from 1 to 300")
}

const decimal_rule = "must be a number with at most two decimal places"

// Even zeros count as places, so that 45.000 is refused and not read as 45.
fn Fields.decimal<D: Decimal>(self, label: Str) -> D? {
  number = @number(label)
  fraction = number.cut('.').1 else ""
  has_third_place = fraction.size >= 3 and fraction.bytes[..3].all(byte => byte.is_digit())
  if has_third_place { none } else { D.read(number) }
}

// Why `decimal` can't read the field. A number's size matters before its places.
fn Fields.why_unreadable(self, label: Str, is_small_enough: fn(F64) -> Bool) -> Mistake {
  size = @number(label).parse_float() catch e {
    return mistake(label, if e is :too_large { too_large } else { decimal_rule })
  }

  if size < 0 { return mistake(label, "can't be negative") }
  mistake(label, if is_small_enough(size) { decimal_rule } else { too_large })
}

// An allowance has no limit of its own, and this is a little less than LuxHours can hold.
const most_lux_hours = 9e16

pub fn Fields.lux_hours(self, label: Str) -> Amount {
  amount =
    @decimal<LuxHours>(label) else fail @why_unreadable(label, size => size <= most_lux_hours)
  Amount.of(amount) else fail mistake(label, "can't be negative")
}

// `of` is the test of the field's own type, which alone decides what's too large.
fn Fields.hours<T>(self, label: Str, of: fn(Hours) -> T?, range: Str) -> T {
  hours = @decimal<Hours>(label) else fail @why_unreadable(label, size => {
    Hours.from_float(size, :ceiling) is some(rounded) and of(rounded) is not none
  })

  of(hours) else fail mistake(label, "must be {range}")
}

pub fn Fields.day_hours(self, label: Str) -> DayHours {
  @hours(label, hours => DayHours.of(hours), "from 0 to 24")
}

pub fn Fields.month_hours(self, label: Str) -> MonthHours {
  @hours(label, hours => MonthHours.of(hours), "from 0 to 744")
}

pub fn Fields.month(self, label: Str) -> Month {
  months.parse(@text(label))
    else fail mistake(label, "must be a month such as 2027-03, from 1900 to 2199")
}

pub fn Fields.date(self, label: Str) -> Date {
  if Date.parse(@text(label)) is some(date)
      and months.from_calendar(date.year_month()) is not none {
    return date
  }

  fail mistake(label, "must be a date such as 2027-03-21, from 1900 to 2199")
}
