import ./summary { Value }

const january = YearMonth { year: 1970, month: 1 }

fn Month.awaiting(self) -> List<Span> { awaiting_repair(@blocks.keys(), @summaries) }

fn sample() -> Month {
  var month = Month { name: january }
  _ = month.put([Reading { time: 60, value: 9 }, Reading { time: day, value: 1 }])
  month
}

test "late and repeated readings leave nothing to repair" {
  var month = sample()
  expect month.put([Reading { time: 0, value: 4 }, Reading { time: 60, value: 9 }])
    == Changes { added: 1, unchanged: 1 }
  expect month.awaiting() == []
}

test "a correction leaves its hour, its day and its month awaiting repair" {
  var month = sample()
  expect month.put([Reading { time: 60, value: 0 }]) == Changes { corrected: 1 }
  expect month.awaiting() == cells_at(60)

  _ = month.put([Reading { time: 61, value: 5 }])
  expect month.awaiting() == cells_at(60)

  expect month.repair() == 3
  expect month.summaries.get(utc.month_span(january))?.extremes.high.value == 5
}

test "a damaged hour can't be read or added to, but can be deleted" {
  var month = sample()
  edit block = month.blocks.get(0) else panic("the sample has this hour")
  block.chunk.bytes[block.chunk.bytes.size - 1] ^= 1

  expect month.put([Reading { time: 5, value: 1 }]) fails DamagedHour { start: 0 }
  expect month.delete(Span { start: 0, end: 100 }) fails DamagedHour { start: 0 }
  expect month.delete(utc.hour_at(0)) == 1
  expect month.repair() == 1
}

// Three times in each of two hours on each of two days, so that steps often meet.
type Slot = Int where 0 <= it < 12
type Level = Int where -2 <= it <= 2
type Step = put(List<(Slot, Level)>) | delete(Slot, Slot) | repair

fn time_of(slot: Slot) -> Int { slot / 6 * day + slot / 3 % 2 * hour + slot % 3 * 1799 }

test "every summary that's kept agrees with the readings" (steps: List<Step>) {
  var month = Month { name: january }, model = Map<Int, Value>()
  for step in steps {
    match step {
      :put(pairs) => {
        batch = Map.of(pairs, ((slot, level)) => (time_of(slot), Value(level)))
        added = batch.count((at, _) => not model.has(at))
        unchanged = batch.count((at, value) => model.get(at) == value)
        expect month.put(
          batch.map((at, value) => Reading { time: at, value }).sorted_by(r => r.time)
        ) == Changes { added, unchanged, corrected: batch.size - added - unchanged }
        for at, value in batch { model[at] = value }
      }
      :delete(from, until) => {
        size_before = model.size
        model.retain((at, _) => at < time_of(from) or at >= time_of(until))
        expect month.delete(Span { start: time_of(from), end: time_of(until) })
          == size_before - model.size
      }
      :repair => {
        _ = month.repair()
        expect month.awaiting() == []
      }
    }

    readings = model.map((at, value) => Reading { time: at, value }).sorted_by(r => r.time)
    expect month.blocks.keys().sorted().flat_map(start => month.readings_in(start)) == readings
    for cell, summary in month.summaries {
      expect summarize(readings.filter(reading => cell.has(reading.time))) == summary
    }
  }
}
