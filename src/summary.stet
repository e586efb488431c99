// Readings, and the summaries that stand for many of them.
import bytes { Bytes }

pub type Value = Decimal(6)
pub data Reading { time: Int, value: Value }
pub Reading is Bytes

// `sum` is in millionths, as a Value's units are. It has room for the largest Value in every second
// of ten thousand years.
pub data Totals { count: Int = 0, sum: i128 = 0 }

pub fn Totals.plus(self, other: Totals) -> Totals {
  Totals { count: @count + other.count, sum: @sum + other.sum }
}

pub fn Totals.minus(self, other: Totals) -> Totals {
  Totals { count: @count - other.count, sum: @sum - other.sum }
}

// In millionths, with a half rounded to even. It's none if there are no readings.
pub fn Totals.mean(self) -> i128? { @sum.div_round(@count, :half_even) }

// If several readings tie, these are the earliest. There's no way to subtract from them.
pub data Extremes { low: Reading, high: Reading }

// Whether neither of these would take the place of the low or the high.
pub spec fn Extremes.encloses(self, low: Reading, high: Reading) -> Bool {
  (@low.value < low.value or (@low.value == low.value and @low.time <= low.time))
    and (@high.value > high.value or (@high.value == high.value and @high.time <= high.time))
}

pub spec fn Extremes.describes(self, readings: [Reading]) -> Bool {
  readings.has(@low)
    and readings.has(@high)
    and every reading in readings { @encloses(reading, reading) }
}

pub fn Extremes.plus(self, other: Extremes) -> Extremes {
  is_lower = (other.low.value, other.low.time) < (@low.value, @low.time)
  is_higher = (@high.value, other.high.time) < (other.high.value, @high.time)
  Extremes {
    low: if is_lower { other.low } else { @low },
    high: if is_higher { other.high } else { @high },
  }
}

// A summary of one reading or more.
pub data Summary { totals: Totals, extremes: Extremes }

pub spec fn Summary.describes(self, readings: [Reading]) -> Bool {
  @totals.count == readings.size
    and @totals.sum == readings.sum(reading => reading.value.units)
    and @extremes.describes(readings)
}

pub spec fn is_summary_of(summary: Summary?, readings: [Reading]) -> Bool {
  if summary is some(found) { found.describes(readings) } else { readings.size == 0 }
}

pub fn Summary.of(reading: Reading) -> Summary {
  Summary {
    totals: Totals { count: 1, sum: reading.value.units },
    extremes: Extremes { low: reading, high: reading },
  }
}

// Whether this is the summary of two others' readings together.
pub spec fn Summary.joins(self, a: Summary, b: Summary) -> Bool {
  @totals.count == a.totals.count + b.totals.count
    and @totals.sum == a.totals.sum + b.totals.sum
    and (@extremes.low == a.extremes.low or @extremes.low == b.extremes.low)
    and (@extremes.high == a.extremes.high or @extremes.high == b.extremes.high)
    and @extremes.encloses(a.extremes.low, a.extremes.high)
    and @extremes.encloses(b.extremes.low, b.extremes.high)
}

pub proof fn Summary.joining_is_right(
  self,
  a: Summary,
  b: Summary,
  of_a: [Reading],
  of_b: [Reading],
) {
  require @joins(a, b), a.describes(of_a), b.describes(of_b)
  claim @describes(of_a + of_b)
}

pub fn Summary.plus(self, other: Summary) -> Summary {
  claim result.joins(self, other)

  Summary { totals: @totals.plus(other.totals), extremes: @extremes.plus(other.extremes) }
}

pub fn summarize(readings: [Reading]) -> Summary? {
  claim (result is none) == readings.is_empty()
  claim if result is some(summary) { summary.describes(readings) }

  var summary = Summary.of(try readings.first())
  for at in 1..readings.size { summary = summary.plus(Summary.of(readings[at])) }

  summary
}
