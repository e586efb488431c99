import ./spans { hour }

test "weekdays are listed, or given as ranges" {
  expect parse_weekdays("sun-tue,Fri") == [true, true, false, false, true, false, true]
  expect parse_weekdays("mon-wed,tue,tue") == [true, true, true, false, false, false, false]
  expect parse_weekdays("mon-wed,tue-thu") == [true, true, true, true, false, false, false]
  expect parse_weekdays(each("", "mon-", "monday", "mon,,tue", "mon-tue-wed")) is none
}

test "peak hours may end at midnight or after it, and are for working days unless told" {
  weekdays = [true, true, true, true, true, false, false]
  expect parse_peak("22:00-06:00", none) == Peak { from: 22 * hour, until: 6 * hour, weekdays }
  expect parse_peak("00:00-24:00", none) == Peak { from: 0, until: 0, weekdays }
  expect parse_peak("08:00-24:00", none) == Peak { from: 8 * hour, until: 0, weekdays }
  expect parse_peak(each("08:00", "8-20", "08:00-08:00", "24:00-01:00"), none) fails :bad_window
}

test "the longest gap is in hours and minutes, from a minute to a day" {
  expect ["00:01", "01:30", "24:00"].map(text => parse_max_gap(text)) == [60, 5400, 24 * hour]
  expect parse_max_gap(each("00:00", "24:01", "1:00", "01:60", "01:00:30", "+01:00", "60", ""))
    is none
}
