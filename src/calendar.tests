import time { Date }
import ./spans { hour }
import ./utc

const berlin = """
  from,offset
  2025-10-26T01:00:00Z,+01:00
  2026-03-29T01:00:00Z,+02:00
  2026-10-25T01:00:00Z,+01:00
  2027-03-28T01:00:00Z,end
  """

const working_days = [true, true, true, true, true, false, false]
const every_day = [true; 7]

fn days(first: Str, last: Str) -> Period {
  (some(from), some(to)) = (Date.parse(first), Date.parse(last)) else panic("not dates")
  Period { first: from.day_number(), last: to.day_number() }
}

// A day's spans, without their years.
fn shown(calendar: Calendar, date: Str, offset_table: Str = berlin) -> Text {
  set = calendar.spans(offsets.parse(offset_table), days(date, date)) else return "not covered"
  set.spans.map(span => "{utc.text(span.start)[5..16]} {utc.text(span.end)[5..16]}").join(", ")
}

test "a gas day has 23 hours in spring and 25 in autumn" {
  gas = Calendar { day_start: 6 * hour }
  expect shown(gas, "2026-03-28") == "03-28T05:00 03-29T04:00"
  expect shown(gas, "2026-03-29") == "03-29T04:00 03-30T04:00"
  expect shown(gas, "2026-10-24") == "10-24T04:00 10-25T05:00"
}

test "a day may start on the evening before" {
  expect shown(Calendar { day_start: -hour }, "2026-01-10") == "01-09T22:00 01-10T22:00"
}

test "a day that starts in the missing hour starts when the clocks jump" {
  calendar = Calendar { day_start: 2 * hour + 1800 }
  expect shown(calendar, "2026-03-28") == "03-28T01:30 03-29T01:00"
  expect shown(calendar, "2026-03-29") == "03-29T01:00 03-30T00:30"
}

test "a day that starts in the repeated hour shares it with the day before" {
  calendar = Calendar { day_start: 2 * hour + 1800 }
  expect shown(calendar, "2026-10-24") == "10-24T00:30 10-25T00:30, 10-25T01:00 10-25T01:30"
  expect shown(calendar, "2026-10-25") == "10-25T00:30 10-25T01:00, 10-25T01:30 10-26T01:30"
}

test "a date that a country skipped has no time in it" {
  samoa = "from,offset\n2011-09-24T14:00:00Z,-10:00\n2011-12-30T10:00:00Z,+14:00\n2012-03-31T14:00:00Z,end"
  expect shown(Calendar {}, "2011-12-30", samoa) == ""
  expect shown(Calendar {}, "2011-12-31", samoa) == "12-30T10:00 12-31T10:00"
}

test "peak hours go by the local clock and the trading day's weekday" {
  peak = Peak { from: 8 * hour, until: 20 * hour, weekdays: working_days }
  expect shown(Calendar { hours: :peak(peak) }, "2026-03-27") == "03-27T07:00 03-27T19:00"
  expect shown(Calendar { hours: :peak(peak) }, each("2026-03-28", "2026-03-29")) == ""
  expect shown(Calendar { hours: :peak(peak) }, "2026-03-30") == "03-30T06:00 03-30T18:00"
  expect shown(Calendar { hours: :off_peak(peak) }, "2026-03-30")
    == "03-29T22:00 03-30T06:00, 03-30T18:00 03-30T22:00"

  // Friday's gas day runs into Saturday morning.
  night = Peak { from: 22 * hour, until: 4 * hour, weekdays: working_days }
  expect shown(Calendar { day_start: 6 * hour, hours: :peak(night) }, "2026-03-27")
    == "03-27T21:00 03-28T03:00"
}

test "peak hours take both runs of a repeated hour, and none of a missing one" {
  calendar = Calendar {
    hours: :peak(Peak { from: 2 * hour, until: 3 * hour, weekdays: every_day }),
  }

  expect shown(calendar, "2026-10-25") == "10-25T00:00 10-25T02:00"
  expect shown(calendar, "2026-03-29") == ""
}

test "a day that's partly outside the table has no answer" {
  expect shown(Calendar {}, each("2025-10-26", "2027-03-28")) == "not covered"
  expect shown(Calendar {}, each("2025-10-27", "2027-03-27")) != "not covered"
}

test "a day is near an end of the table if any offset could reach it from outside" {
  table_of_2026 =
    offsets.parse("from,offset\n2026-01-01T00:00:00Z,+00:00\n2027-01-01T00:00:00Z,end")
  expect Calendar {}.is_near_an_end(table_of_2026, days("2026-01-01", "2026-06-30"))
  expect Calendar {}.is_near_an_end(table_of_2026, days("2026-07-01", "2026-12-31"))
  expect not Calendar {}.is_near_an_end(table_of_2026, days("2026-01-02", "2026-12-30"))
}
