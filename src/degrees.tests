import ./summary { Reading }

fn temperature_of(method: Method, units: [Int]) -> i128 {
  readings = units.map(each => Reading { time: 0, value: Value.units(each) })
  method.temperature(summary.summarize(readings) else panic("no readings"))
}

test "a temperature is rounded to six places, with halves to even" {
  method = each(Method.all)
  expect [[0, 1], [1, 2], [-1, 0], [-2, -1]].map(pair => temperature_of(method, pair))
    == [0, 2, 0, -2]
  expect temperature_of(:mean, [0, 0, 8]) == 3
  expect temperature_of(:midrange, [0, 0, 8]) == 4
}

fn days_of(outcomes: [Outcome]) -> List<Day> {
  List.filled_by(outcomes.size, date => Day { date, outcome: outcomes[date] })
}

test "days of 68 and 60 make 5 heating degree days, though their mean suggests 2" {
  expect add_up(days_of([:measured(68_000_000), :skipped, :filled(60_000_000)]), 65) == Sums {
    days: 2,
    degrees: Degrees { heating: 5_000_000, cooling: 3_000_000, temperature: 128_000_000 },
    filled: [2],
    missing: [],
  }
}

test "a missing day is counted, and leaves no sums" {
  expect add_up(days_of([:filled(1), :missing, :measured(2)]), 65)
    == Sums { days: 3, degrees: none, filled: [0], missing: [1] }
}

test "the largest values are exact" {
  (least, most) = (Int.min_value(), Int.max_value())
  expect temperature_of(each(Method.all), [most, most]) == most
  expect add_up(days_of([:measured(most), :measured(most)]), Value.units(least)).degrees
    == Degrees { cooling: 2 * (i128(most) - least), temperature: 2 * i128(most) }
}
