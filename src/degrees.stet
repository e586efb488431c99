// A day's temperature and degrees, and their sums over a period. All are in millionths.
import time { DayNumber }
import ./summary { Summary, Value }

pub type Method = mean | midrange

// Whether `rounded` is the whole number nearest to a fraction, or the even one if two are as near.
pub spec fn is_rounded(rounded: Int, numerator: Int, denominator: Int) -> Bool {
  twice_the_error = (2 * (rounded * denominator - numerator)).abs()
  twice_the_error < denominator or (twice_the_error == denominator and rounded % 2 == 0)
}

// This is the only rounding.
pub fn Method.temperature(self, readings: Summary) -> i128 {
  claim if self is :mean and readings.totals.count > 0 {
    is_rounded(result, readings.totals.sum, readings.totals.count)
  }

  claim if self is :midrange {
    is_rounded(result, readings.extremes.low.value.units + readings.extremes.high.value.units, 2)
  }

  rounded = match self {
    :mean => readings.totals.mean()
    :midrange => {
      (low, high) = (readings.extremes.low.value, readings.extremes.high.value)
      (i128(low.units) + high.units).div_round(2, :half_even)
    }
  }

  rounded else panic("a summary has a reading")
}

// Of one day, or summed over several.
pub data Degrees { heating: i128 = 0, cooling: i128 = 0, temperature: i128 = 0 }

spec fn heating_of(temperature: Int, base: Value) -> Int {
  if temperature < base.units { base.units - temperature } else { 0 }
}

spec fn cooling_of(temperature: Int, base: Value) -> Int {
  if temperature > base.units { temperature - base.units } else { 0 }
}

pub fn Degrees.of(temperature: i128, base: Value) -> Degrees {
  claim result.temperature == temperature
  claim result.heating == heating_of(temperature, base)
  claim result.cooling == cooling_of(temperature, base)

  // No day pays both sides of a contract, or less than nothing.
  claim min(result.heating, result.cooling) == 0

  above = temperature - base.units
  Degrees { heating: max(-above, 0), cooling: max(above, 0), temperature }
}

fn Degrees.plus(self, other: Degrees) -> Degrees {
  Degrees {
    heating: @heating + other.heating,
    cooling: @cooling + other.cooling,
    temperature: @temperature + other.temperature,
  }
}

// What became of a date, with its temperature if it has one.
pub type Outcome = skipped | measured(i128) | filled(i128) | missing
pub data Day { date: DayNumber, outcome: Outcome }

pub fn Outcome.temperature(self) -> i128? {
  match self {
    :measured(temperature) | :filled(temperature) => temperature
    :skipped | :missing => none
  }
}

// `degrees` is none if any day is missing.
pub data Sums { days: Int, degrees: Degrees?, filled: List<DayNumber>, missing: List<DayNumber> }

spec fn Day.heating(self, base: Value) -> Int {
  if @outcome is :measured(own) | :filled(own) { heating_of(own, base) } else { 0 }
}

spec fn Day.cooling(self, base: Value) -> Int {
  if @outcome is :measured(own) | :filled(own) { cooling_of(own, base) } else { 0 }
}

spec fn Day.temperature(self) -> Int {
  if @outcome is :measured(own) | :filled(own) { own } else { 0 }
}

spec fn Degrees.are_sums_of(self, days: [Day], base: Value) -> Bool {
  @heating == days.sum(day => day.heating(base))
    and @cooling == days.sum(day => day.cooling(base))
    and @temperature == days.sum(day => day.temperature())
}

pub spec fn Sums.describe(self, days: [Day], base: Value) -> Bool {
  @days == days.count(day => day.outcome is not :skipped)
    and @filled == days.filter(day => day.outcome is :filled(_)).map(day => day.date)
    and @missing == days.filter(day => day.outcome is :missing).map(day => day.date)
    and (@degrees is none) == (any day in days { day.outcome is :missing })
    and if @degrees is some(total) { total.are_sums_of(days, base) }
}

pub fn add_up(days: [Day], base: Value) -> Sums {
  claim result.describe(days, base)

  var total = Degrees {}
  for at, day in days {
    invariant total.are_sums_of(days[..at], base)

    temperature = day.outcome.temperature() else continue
    total = total.plus(Degrees.of(temperature, base))
  }

  missing = days.filter(day => day.outcome is :missing).map(day => day.date)
  Sums {
    days: days.count(day => day.outcome is not :skipped),
    degrees: if missing.is_empty() { total } else { none },
    filled: days.filter(day => day.outcome is :filled(_)).map(day => day.date),
    missing,
  }
}

// Wherever a period is split, its parts settle for just what it does, and hide no missing day.
pub proof fn parts_add_up_to_the_whole(days: [Day], at: Size, base: Value) {
  require at <= days.size

  spec whole = add_up(days, base)
  spec earlier = add_up(days[..at], base)
  spec later = add_up(days[at..], base)
  claim whole.days == earlier.days + later.days
  claim match (whole.degrees, earlier.degrees, later.degrees) {
    (some(all), some(one), some(other)) => all.heating == one.heating + other.heating
      and all.cooling == one.cooling + other.cooling
      and all.temperature == one.temperature + other.temperature
    (some(_), _, _) => false
    (none, one, other) => one is none or other is none
  }
}
