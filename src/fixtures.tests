// Short ways for tests to write values.
import time { Date }
import ./months { Month, Span }

pub fn day(text: Str) -> Date { Date.parse(text) else panic("{text} isn't a date") }

pub fn month(code: Str) -> Month { months.parse(code) else panic("{code} isn't a month") }

pub fn span(first: Str, last: Str) -> Span { Span { first: month(first), last: month(last) } }
