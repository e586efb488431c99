fn readings_of(values: [Value]) -> List<Reading> {
  List.filled_by(values.size, at => Reading { time: at, value: values[at] })
}

test "the earliest of equal extremes is kept, in whichever order they come" {
  readings = readings_of([2, -1.5, 7, -1.5, 7])
  expect summarize(each(readings, readings.reversed())) == Summary {
    totals: Totals { count: 5, sum: 13_000_000 },
    extremes: Extremes { low: readings[1], high: readings[2] },
  }
}

test "a sum can be larger than any value" {
  largest = Value.units(Int.max_value())
  summary = summarize(readings_of([largest, largest, largest])) else panic("there are readings")
  expect summary.totals.sum == i128(Int.max_value()) * 3
  expect summary.totals.mean() == i128(Int.max_value())
}

test "a mean rounds halves to even, and needs a reading" {
  expect Totals { count: 2, sum: 5 }.mean() == 2
  expect Totals { count: 2, sum: -7 }.mean() == -4
  expect Totals {}.mean() is none
}
