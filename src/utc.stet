// Universal time, in whole seconds since 1970: its text, and its hours, days and months.
import time { Date, TimeOfDay, Timestamp, YearMonth }
import ./spans { Span, day, hour }

// From the year 0 to the year 9999, which is what RFC 3339 can write.
pub const all_time = Span { start: -62_167_219_200, end: 253_402_300_800 }

// A time that a user wrote. A fraction of a second or a leap second is refused, since rounding it
// could make one reading replace another.
pub fn parse(text: Str) -> Int? {
  claim if result is some(second) { all_time.has(second) }

  timestamp = Timestamp.parse(text) catch _ { return none }
  if has_fraction(text) or text.slice(17, 19) == "60" { return none }
  (second, _) = timestamp.to_parts()
  second
}

// This goes by the text, since a Timestamp drops the digits after the ninth.
fn has_fraction(text: Str) -> Bool {
  (_, some(digits)) = text.cut('.') else return false
  digits.get(digits.skip(0, "0")) is some(after_zeros) and after_zeros.is_digit()
}

pub fn text(second: Int) -> Text {
  require all_time.has(second)

  Timestamp.of(Moment.from_seconds(second)).format_fixed(0)
}

// Reads HH:MM or HH:MM:SS as the seconds since midnight.
pub fn parse_time_of_day(text: Str) -> Int? {
  claim if result is some(seconds) { 0 <= seconds < day }

  shown = try TimeOfDay.parse(text)
  if text.has('.') { return none }
  shown.hour * hour + shown.minute * 60 + shown.second
}

// Reads a time of day that may have a sign, such as +01:00 or -03:30.
pub fn parse_signed_time(text: Str) -> Int? {
  claim if result is some(seconds) { -day < seconds < day }

  if text.strip_prefix("-") is some(rest) { return -(try parse_time_of_day(rest)) }
  parse_time_of_day(text.trim_prefix("+"))
}

pub fn hour_at(second: Int) -> Span {
  start = second.floor_div(hour) * hour
  Span { start, end: start + hour }
}

pub fn day_at(second: Int) -> Span {
  start = second.floor_div(day) * day
  Span { start, end: start + day }
}

pub fn month_at(second: Int) -> YearMonth {
  Date.from_day_number(second.floor_div(day)).year_month()
}

pub fn month_span(month: YearMonth) -> Span {
  claim result.start % day == 0 and result.end % day == 0
  claim 28 * day <= result.end - result.start <= 31 * day and all_time.contains(result)

  Span {
    start: month.first_day().day_number() * day,
    end: (month.last_day().day_number() + 1) * day,
  }
}

pub spec fn month_number(month: YearMonth) -> Int { month.year * 12 + month.month }

// Months follow each other with no gap, and don't overlap.
pub proof fn months_are_in_order(one: YearMonth, other: YearMonth) {
  claim (one < other) == (month_number(one) < month_number(other))
  claim if one < other { month_span(one).end <= month_span(other).start }
  claim if month_number(one) + 1 == month_number(other) {
    month_span(one).end == month_span(other).start
  }

  time.epoch_day_is_monotonic(one.last_day(), other.first_day())
}

pub proof fn a_month_has_its_seconds(month: YearMonth, second: Int) {
  require all_time.has(second)
  claim month_span(month).has(second) == (month_at(second) == month)
}
