test "a time is read with its offset, and written in universal time" {
  expect parse("1970-01-01T01:00:00+01:00") == 0
  expect parse("1969-12-31T23:59:59.000Z") == -1
  expect text(-1) == "1969-12-31T23:59:59Z"
  expect parse("0000-01-01T00:00:00Z") == all_time.start
  expect text(all_time.end - 1) == "9999-12-31T23:59:59Z"
}

test "a time that names no one whole second is refused" {
  refused = each("2026-10-25T02:30:00", "2026-01-01T00:00:00.5Z", "2016-12-31T23:59:60Z", "")
  expect parse(refused) is none
}

test "a fraction of less than a nanosecond is refused too" {
  expect parse("2026-01-01T00:00:00.0000000001Z") is none
}

type AnySecond = Int where -62_167_219_200 <= it < 253_402_300_800
type Zeros = Int where 0 <= it <= 30

test "a time is read only if it names its second exactly" (
  second: AnySecond,
  before: Zeros,
  after: Zeros,
) {
  digit = each(0..10)
  zone = each("Z", "z", "+00:00", "-0000", "+00")
  fraction = "{"0".repeat(before)}{digit}{"0".repeat(after)}"
  expected: Int? = if digit == 0 { second } else { none }
  expect parse("{text(second)[..19]}.{fraction}{zone}") == expected
}

test "times of day" {
  expect parse_signed_time("06:00") == 6 * hour
  expect parse_signed_time("+00:19:32") == 1172
  expect parse_signed_time("-03:30") == -12_600
  expect parse_signed_time(each("24:00", "6", "-+01:00", "++01:00", "01:00:00.5", "")) is none
}

test "the hour, the day and the month of a time before 1970" {
  expect hour_at(-1) == Span { start: -hour, end: 0 }
  expect day_at(-1) == Span { start: -day, end: 0 }
  expect month_span(month_at(-1)) == Span { start: -31 * day, end: 0 }
}

test "an offset can't take a time outside the years that can be written" {
  expect parse(each("0000-01-01T00:00:00+00:01", "9999-12-31T23:59:59-00:01")) is none
}
