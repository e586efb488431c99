import io
import system { FakeDisk }
import ./spans { hour }
import ./summary { Reading, Totals, Value }
import ./tally
import ./upkeep

with Fs, Disk, FileInfo, FileControl = FakeDisk.new()

// Each reading's value is the hour of 1970 that it's in.
fn store_at_hours(hours: [Int]) {
  store.create("s")
  _ = upkeep.put("s", hours.map(at => Reading { time: at * hour + 1800, value: Value(at) }))
}

// What the station has for the last two hours of 1969 and the first two of 1970.
fn around_new_year() -> Finding {
  var times = SpanSet.new()
  times.append(Span { start: -2 * hour, end: 2 * hour })
  var station = Station("s", "park")
  station.examine(Period { first: 0, last: 0 }, times, hour)
}

test "a complete day has the figures of its own readings, from both of its months" {
  store_at_hours([-3, -2, -1, 0, 1, 2])
  :complete(answer) = around_new_year() else panic("it's complete")
  expect tally.totals_of(answer.shares) == Totals { count: 4, sum: -2_000_000 }
}

test "a neighboring day's readings don't close a gap" {
  store_at_hours([-3, -1, 0, 1, 2])
  expect around_new_year() == :incomplete(Gap { after: none, before: -1800 })
}

test "a lost month isn't taken for a gap, and a failure names the station" {
  expect around_new_year() fails StationFailure { name: "park", .. }

  store_at_hours([0, 1])
  io.remove("s/1970-01.1.month")
  expect around_new_year() fails StationFailure { name: "park", .. }
}
