// A day's temperature and degrees, and their sums over a period. All are in millionths.
import time { DayNumber }
import ./summary { Summary, Value }

pub type Method = mean | midrange

// Whether `rounded` is the whole number nearest to a fraction, or the even one if two are as near.
pub spec fn is_rounded(rounded: Int, numerator: Int, denominator: Int) -> Bool {
  twice_the_error = (2 * (rounded * denominator - numerator)).abs()
  twice_the_error < denominator or (twice_the_error == denominator and rounded % 2 == 0)
}

// To six places, however many the degrees are given to.
pub fn Method.temperature(self, readings: Summary) -> i128 {
  claim if self is :mean and readings.totals.count > 0 {
    is_rounded(result, readings.totals.sum, readings.totals.count)
  }

  claim if self is :midrange {
    is_rounded(result, readings.extremes.low.value.units + readings.extremes.high.value.units, 2)
  }

  rounded = match self {
    :mean => readings.totals.mean()
    :midrange => {
      (low, high) = (readings.extremes.low.value, readings.extremes.high.value)
      (i128(low.units) + high.units).div_round(2, :half_even)
    }
  }

  rounded else panic("a summary has a reading")
}

// How many decimal places a day's degrees are given to. With none, they're exact.
pub type Places = Int where 0 <= it <= 6

pub const all_places = 6

// What a 1 in the last place is worth.
pub fn last_place(places: Places) -> Int { 10.pow(all_places - places) }

spec fn nearest(exact: Int, places: Places?) -> Int {
  kept = places else return exact
  step = [1_000_000, 100_000, 10_000, 1000, 100, 10, 1][kept]
  (steps, rest) = (exact.floor_div(step), exact.floor_mod(step))
  goes_up = 2 * rest > step or (2 * rest == step and steps % 2 != 0)
  if goes_up { (steps + 1) * step } else { steps * step }
}

fn round(exact: i128, places: Places?) -> i128 {
  claim result == nearest(exact, places)

  // Rounding loses no more than half of the last place, and nothing unless some are dropped.
  claim if places is some(kept) { 2 * (result - exact).abs() <= last_place(kept) }
  claim if places is none | some(6) { result == exact }

  step = last_place(places else return exact)
  (exact.div_round(step, :half_even) else panic("a power of ten isn't 0")) * step
}

// A day's figures, or their sums over several. `hdd` and `cdd` are the heating and cooling degrees,
// and `cat` is what the temperatures come to, after any rounding.
pub data Degrees { hdd: i128 = 0, cdd: i128 = 0, cat: i128 = 0 }

spec fn heating_of(temperature: Int, base: Value) -> Int {
  if temperature < base.units { base.units - temperature } else { 0 }
}

spec fn cooling_of(temperature: Int, base: Value) -> Int {
  if temperature > base.units { temperature - base.units } else { 0 }
}

// It's each day that's rounded, and never a sum, so that a period stays the sum of its days.
pub fn Degrees.of(temperature: i128, base: Value, places: Places?) -> Degrees {
  claim result.cat == nearest(temperature, places)
  claim result.hdd == nearest(heating_of(temperature, base), places)
  claim result.cdd == nearest(cooling_of(temperature, base), places)

  // No day pays both sides of a contract, or less than nothing.
  claim min(result.hdd, result.cdd) == 0

  above = temperature - base.units
  Degrees {
    hdd: round(max(-above, 0), places),
    cdd: round(max(above, 0), places),
    cat: round(temperature, places),
  }
}

fn Degrees.plus(self, other: Degrees) -> Degrees {
  Degrees { hdd: @hdd + other.hdd, cdd: @cdd + other.cdd, cat: @cat + other.cat }
}

// What became of a date. A filled day has the fallback's own temperature, and what's added to it.
pub type Outcome = skipped | measured(i128) | filled(unshifted: i128, shift: Value) | missing
pub data Day { date: DayNumber, outcome: Outcome }

pub fn Outcome.temperature(self) -> i128? {
  match self {
    :measured(temperature) => temperature
    :filled(unshifted, shift) => unshifted + shift.units
    :skipped | :missing => none
  }
}

// `degrees` is none if any day is missing.
pub data Sums { days: Int, degrees: Degrees?, filled: List<DayNumber>, missing: List<DayNumber> }

// The temperature that a day's figures have to come from.
spec fn Day.counts_as(self) -> Int? {
  if @outcome is :measured(own) { return own }
  if @outcome is :filled(unshifted, shift) { unshifted + shift.units } else { none }
}

spec fn Day.hdd(self, base: Value, places: Places?) -> Int {
  if @counts_as() is some(own) { nearest(heating_of(own, base), places) } else { 0 }
}

spec fn Day.cdd(self, base: Value, places: Places?) -> Int {
  if @counts_as() is some(own) { nearest(cooling_of(own, base), places) } else { 0 }
}

spec fn Day.cat(self, places: Places?) -> Int {
  if @counts_as() is some(own) { nearest(own, places) } else { 0 }
}

spec fn Degrees.are_sums_of(self, days: [Day], base: Value, places: Places?) -> Bool {
  @hdd == days.sum(day => day.hdd(base, places))
    and @cdd == days.sum(day => day.cdd(base, places))
    and @cat == days.sum(day => day.cat(places))
}

pub spec fn Sums.describe(self, days: [Day], base: Value, places: Places?) -> Bool {
  @days == days.count(day => day.outcome is not :skipped)
    and @filled == days.filter(day => day.outcome is :filled(_, _)).map(day => day.date)
    and @missing == days.filter(day => day.outcome is :missing).map(day => day.date)
    and (@degrees is none) == (any day in days { day.outcome is :missing })
    and if @degrees is some(total) { total.are_sums_of(days, base, places) }
}

pub fn add_up(days: [Day], base: Value, places: Places?) -> Sums {
  claim result.describe(days, base, places)

  var total = Degrees {}
  for at, day in days {
    invariant total.are_sums_of(days[..at], base, places)

    temperature = day.outcome.temperature() else continue
    total = total.plus(Degrees.of(temperature, base, places))
  }

  missing = days.filter(day => day.outcome is :missing).map(day => day.date)
  Sums {
    days: days.count(day => day.outcome is not :skipped),
    degrees: if missing.is_empty() { total } else { none },
    filled: days.filter(day => day.outcome is :filled(_, _)).map(day => day.date),
    missing,
  }
}

// Wherever a period is split, its parts settle for just what it does, and hide no missing day.
pub proof fn parts_add_up_to_the_whole(days: [Day], at: Size, base: Value, places: Places?) {
  require at <= days.size

  spec whole = add_up(days, base, places)
  spec earlier = add_up(days[..at], base, places)
  spec later = add_up(days[at..], base, places)
  claim whole.days == earlier.days + later.days
  claim match (whole.degrees, earlier.degrees, later.degrees) {
    (some(all), some(one), some(other)) => all.hdd == one.hdd + other.hdd
      and all.cdd == one.cdd + other.cdd
      and all.cat == one.cat + other.cat
    (some(_), _, _) => false
    (none, one, other) => one is none or other is none
  }
}
