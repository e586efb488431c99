import ./summary { Reading }

fn temperature_of(method: Method, units: [Int]) -> i128 {
  readings = units.map(each => Reading { time: 0, value: Value.units(each) })
  method.temperature(summary.summarize(readings) else panic("no readings"))
}

test "a temperature is rounded to six places, with halves to even" {
  method = each(Method.all)
  expect [[0, 1], [1, 2], [-1, 0], [-2, -1]].map(pair => temperature_of(method, pair))
    == [0, 2, 0, -2]
  expect temperature_of(:mean, [0, 0, 8]) == 3
  expect temperature_of(:midrange, [0, 0, 8]) == 4
}

fn days_of(outcomes: [Outcome]) -> List<Day> {
  List.filled_by(outcomes.size, date => Day { date, outcome: outcomes[date] })
}

test "days of 68 and 60 make 5 heating degree days, though their mean suggests 2" {
  expect add_up(
    days_of([:measured(68_000_000), :skipped, :filled(58_500_000, 1.5)]),
    65,
    each(none, some(all_places)),
  )
    == Sums {
      days: 2,
      degrees: Degrees { hdd: 5_000_000, cdd: 3_000_000, cat: 128_000_000 },
      filled: [2],
      missing: [],
    }
}

test "a missing day is counted, and leaves no sums" {
  expect add_up(days_of([:filled(1, 0), :missing, :measured(2)]), 65, each(none, some(all_places)))
    == Sums { days: 3, degrees: none, filled: [0], missing: [1] }
}

test "the largest values are exact" {
  (least, most) = (Int.min_value(), Int.max_value())
  expect temperature_of(each(Method.all), [most, most]) == most
  expect add_up(
    days_of([:measured(most), :measured(most)]),
    Value.units(least),
    each(none, some(all_places)),
  ).degrees == Degrees { cdd: 2 * (i128(most) - least), cat: 2 * i128(most) }
}

test "a figure is rounded to the nearest, with halves to even" {
  sign = each(1, -1)
  expect [18_125_000, 2_375_000, 18_125_001, 2_374_999, 9_995_000, 3333].map(
    exact => sign * round(sign * exact, 2)
  ) == [18_120_000, 2_380_000, 18_130_000, 2_370_000, 10_000_000, 0]
  expect List.filled_by(7, places => sign * round(sign * 1_454_545, places))
    == [1_000_000, 1_500_000, 1_450_000, 1_455_000, 1_454_500, 1_454_540, 1_454_545]
}

test "degrees come from the whole temperature and the whole base, and are rounded apart" {
  expect Degrees.of(2_500_000, 65, 0) == Degrees { hdd: 62_000_000, cat: 2_000_000 }
  expect Degrees.of(20_600_000, 18.4, 0) == Degrees { cdd: 2_000_000, cat: 21_000_000 }
}

test "a period is the sum of its rounded days" {
  expect add_up(days_of([:measured(-125_000), :skipped, :filled(2_375_000, 0)]), 18, 2).degrees
    == Degrees { hdd: 18_120_000 + 15_620_000, cat: -120_000 + 2_380_000 }
}

test "rounding may carry a figure past the largest value" {
  expect Degrees.of(Int.max_value(), Value.units(Int.min_value()), 0)
    == Degrees { cdd: 18_446_744_073_710_000_000, cat: 9_223_372_036_855_000_000 }
}
