// A day's temperature and degrees, and their sums over a period. All are in millionths.
import time { DayNumber }
import ./summary { Summary, Value }

pub type Method = mean | midrange

// Whether `rounded` is the whole number nearest to a fraction, or the even one if two are as near.
pub spec fn is_rounded(rounded: Int, numerator: Int, denominator: Int) -> Bool {
  twice_the_error = (2 * (rounded * denominator - numerator)).abs()
  twice_the_error < denominator or (twice_the_error == denominator and rounded % 2 == 0)
}

// To six places, however many the degrees are given to.
pub fn Method.temperature(self, readings: Summary) -> i128 {
  claim if self is :mean and readings.totals.count > 0 {
    is_rounded(result, readings.totals.sum, readings.totals.count)
  }

  claim if self is :midrange {
    is_rounded(result, readings.extremes.low.value.units + readings.extremes.high.value.units, 2)
  }

  rounded = match self {
    :mean => readings.totals.mean()
    :midrange => {
      (low, high) = (readings.extremes.low.value, readings.extremes.high.value)
      (i128(low.units) + high.units).div_round(2, :half_even)
    }
  }

  rounded else panic("a summary has a reading")
}

// How many decimal places a day's degrees are given to.
pub type Places = Int where 0 <= it <= 6

pub const all_places = 6

// What a 1 in the last place is worth.
pub fn last_place(places: Places) -> Int { 10.pow(all_places - places) }

spec fn nearest(exact: Int, places: Places) -> Int {
  step = [1_000_000, 100_000, 10_000, 1000, 100, 10, 1][places]
  (steps, rest) = (exact.floor_div(step), exact.floor_mod(step))
  goes_up = 2 * rest > step or (2 * rest == step and steps % 2 != 0)
  if goes_up { (steps + 1) * step } else { steps * step }
}

fn round(exact: i128, places: Places) -> i128 {
  claim result == nearest(exact, places)

  // Rounding loses no more than half of the last place, and nothing if all six are kept.
  claim 2 * (result - exact).abs() <= last_place(places)
  claim if places == 6 { result == exact }

  step = last_place(places)
  (exact.div_round(step, :half_even) else panic("a power of ten isn't 0")) * step
}

// Of one day, or summed over several.
pub data Degrees { heating: i128 = 0, cooling: i128 = 0, temperature: i128 = 0 }

spec fn heating_of(temperature: Int, base: Value) -> Int {
  if temperature < base.units { base.units - temperature } else { 0 }
}

spec fn cooling_of(temperature: Int, base: Value) -> Int {
  if temperature > base.units { temperature - base.units } else { 0 }
}

// It's each day that's rounded, and never a sum, so that a period stays the sum of its days.
pub fn Degrees.of(temperature: i128, base: Value, places: Places) -> Degrees {
  claim result.temperature == nearest(temperature, places)
  claim result.heating == nearest(heating_of(temperature, base), places)
  claim result.cooling == nearest(cooling_of(temperature, base), places)

  // No day pays both sides of a contract, or less than nothing.
  claim min(result.heating, result.cooling) == 0

  above = temperature - base.units
  Degrees {
    heating: round(max(-above, 0), places),
    cooling: round(max(above, 0), places),
    temperature: round(temperature, places),
  }
}

fn Degrees.plus(self, other: Degrees) -> Degrees {
  Degrees {
    heating: @heating + other.heating,
    cooling: @cooling + other.cooling,
    temperature: @temperature + other.temperature,
  }
}

// What became of a date, with its temperature if it has one.
pub type Outcome = skipped | measured(i128) | filled(i128) | missing
pub data Day { date: DayNumber, outcome: Outcome }

pub fn Outcome.temperature(self) -> i128? {
  match self {
    :measured(temperature) | :filled(temperature) => temperature
    :skipped | :missing => none
  }
}

// `degrees` is none if any day is missing.
pub data Sums { days: Int, degrees: Degrees?, filled: List<DayNumber>, missing: List<DayNumber> }

spec fn Day.heating(self, base: Value, places: Places) -> Int {
  if @outcome is :measured(own) | :filled(own) { nearest(heating_of(own, base), places) } else { 0 }
}

spec fn Day.cooling(self, base: Value, places: Places) -> Int {
  if @outcome is :measured(own) | :filled(own) { nearest(cooling_of(own, base), places) } else { 0 }
}

spec fn Day.temperature(self, places: Places) -> Int {
  if @outcome is :measured(own) | :filled(own) { nearest(own, places) } else { 0 }
}

spec fn Degrees.are_sums_of(self, days: [Day], base: Value, places: Places) -> Bool {
  @heating == days.sum(day => day.heating(base, places))
    and @cooling == days.sum(day => day.cooling(base, places))
    and @temperature == days.sum(day => day.temperature(places))
}

pub spec fn Sums.describe(self, days: [Day], base: Value, places: Places) -> Bool {
  @days == days.count(day => day.outcome is not :skipped)
    and @filled == days.filter(day => day.outcome is :filled(_)).map(day => day.date)
    and @missing == days.filter(day => day.outcome is :missing).map(day => day.date)
    and (@degrees is none) == (any day in days { day.outcome is :missing })
    and if @degrees is some(total) { total.are_sums_of(days, base, places) }
}

pub fn add_up(days: [Day], base: Value, places: Places) -> Sums {
  claim result.describe(days, base, places)

  var total = Degrees {}
  for at, day in days {
    invariant total.are_sums_of(days[..at], base, places)

    temperature = day.outcome.temperature() else continue
    total = total.plus(Degrees.of(temperature, base, places))
  }

  missing = days.filter(day => day.outcome is :missing).map(day => day.date)
  Sums {
    days: days.count(day => day.outcome is not :skipped),
    degrees: if missing.is_empty() { total } else { none },
    filled: days.filter(day => day.outcome is :filled(_)).map(day => day.date),
    missing,
  }
}

// Wherever a period is split, its parts settle for just what it does, and hide no missing day.
pub proof fn parts_add_up_to_the_whole(days: [Day], at: Size, base: Value, places: Places) {
  require at <= days.size

  spec whole = add_up(days, base, places)
  spec earlier = add_up(days[..at], base, places)
  spec later = add_up(days[at..], base, places)
  claim whole.days == earlier.days + later.days
  claim match (whole.degrees, earlier.degrees, later.degrees) {
    (some(all), some(one), some(other)) => all.heating == one.heating + other.heating
      and all.cooling == one.cooling + other.cooling
      and all.temperature == one.temperature + other.temperature
    (some(_), _, _) => false
    (none, one, other) => one is none or other is none
  }
}
