import ./spans { Span, hour }

fn gap_in(parts: [(Int, Int)], seconds: [Int], max_gap: MaxGap = hour) -> Gap? {
  var times = SpanSet.new()
  for (start, end) in parts {
    if times.spans.all(span => span.end <= start) { times.append(Span { start, end }) }
  }

  first_gap(times, seconds.map(time => Reading { time, value: 0 }), max_gap)
}

test "readings may be as far apart as the longest gap, but not a second more" {
  three_hours = [(0, 3 * hour)]
  expect gap_in(three_hours, [0, hour, 2 * hour]) is none
  expect gap_in(three_hours, [hour - 1, 2 * hour - 1, 3 * hour - 1]) is none
  expect gap_in(three_hours, [0, hour + 1, 2 * hour]) == Gap { after: 0, before: hour + 1 }
}

test "a stretch includes its start but not its end, at both ends of the day" {
  two_hours = [(0, 2 * hour)]
  expect gap_in(two_hours, [hour]) == Gap { after: none, before: hour }
  expect gap_in(two_hours, [hour - 1]) == Gap { after: hour - 1, before: none }
}

test "a day that's shorter than the longest gap still needs a reading" {
  expect gap_in([(0, 23 * hour)], [], day) == Gap { after: none, before: none }
  expect gap_in([(0, 23 * hour)], [0], day) is none
  expect gap_in([(0, 25 * hour)], [0], day) == Gap { after: 0, before: none }
}

test "the parts of a split day are joined end to end" {
  parts = [(0, 1800), (hour, 2 * hour)]
  expect gap_in(parts, [0, hour + 1800]) is none
  expect gap_in(parts, [0, hour + 1801]) == Gap { after: 0, before: hour + 1801 }
}

// Each half minute is outside the day, or has no reading, or has one near its start or its end.
type Slot = outside | empty | early | late

test "the first gap is where the first empty stretch is" (slots: List<Slot>, extra: u8) {
  max_gap = 60 + Int(extra) % 64
  var parts = List<(Int, Int)>(), in_day = List<Int>(), seconds = List<Int>()
  for at, slot in slots {
    if slot is :outside { continue }
    parts.push((at * 30, at * 30 + 30))
    for second in 0..30 { in_day.push(at * 30 + second) }
    if slot is not :empty {
      seconds.push(at * 30 + if slot is :early { 0 } else { 29 })
    }
  }

  var expected: Gap? = if seconds.is_empty() { Gap { after: none, before: none } } else { none }
  for start in 0..=in_day.size - max_gap {
    if in_day[start..start + max_gap].any(second => seconds.has(second)) { continue }
    expected = Gap {
      after: seconds.last_where(second => second < in_day[start]),
      before: seconds.first_where(second => second > in_day[start]),
    }

    break
  }

  expect gap_in(parts, seconds, max_gap) == expected
}
