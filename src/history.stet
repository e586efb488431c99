// The readings that a store ought to hold, for claims to compare it with. None of this is built.
import ./spans { Span }
import ./summary { Reading, Summary }

// In any order.
pub spec data History { readings: List<Reading> }

pub spec fn have_distinct_times(readings: [Reading]) -> Bool {
  every j in 0..readings.size {
    every i in 0..j { readings[i].time != readings[j].time }
  }
}

pub spec fn are_in_order(readings: [Reading]) -> Bool {
  every j in 0..readings.size {
    every i in 0..j { readings[i].time < readings[j].time }
  }
}

pub spec fn between(readings: [Reading], start: Int, end: Int) -> [Reading] {
  claim every reading: Reading {
    result.has(reading) == (readings.has(reading) and start <= reading.time < end)
  }

  claim if have_distinct_times(readings) { have_distinct_times(result) }

  readings.filter(reading => start <= reading.time < end)
}

pub spec fn after_deleting(readings: [Reading], span: Span) -> [Reading] {
  claim every reading: Reading {
    result.has(reading) == (readings.has(reading) and not span.has(reading.time))
  }

  claim if have_distinct_times(readings) { have_distinct_times(result) }

  readings.filter(reading => not span.has(reading.time))
}

pub spec fn has_time(readings: [Reading], time: Int) -> Bool {
  any reading in readings { reading.time == time }
}

// Each reading in the batch takes the place of any other at its time.
pub spec fn after_loading(readings: [Reading], batch: [Reading]) -> [Reading] {
  claim every reading: Reading {
    result.has(reading)
      == (batch.has(reading) or (readings.has(reading) and not has_time(batch, reading.time)))
  }

  claim if have_distinct_times(readings) and have_distinct_times(batch) {
    have_distinct_times(result)
  }

  readings.filter(reading => not has_time(batch, reading.time)) + batch
}

pub spec fn are_the_same(one: [Reading], other: [Reading]) -> Bool {
  have_distinct_times(one)
    and have_distinct_times(other)
    and every reading: Reading { one.has(reading) == other.has(reading) }
}

pub proof fn order_is_ignored(one: [Reading], other: [Reading]) {
  require are_the_same(one, other)
  claim one.size == other.size
  claim every summary: Summary { summary.describes(one) == summary.describes(other) }

  prove is_permutation(one, other)
}

pub proof fn loading_in_two_parts(readings: [Reading], first: [Reading], second: [Reading]) {
  require every reading in first { not has_time(second, reading.time) }
  claim after_loading(after_loading(readings, first), second)
    == after_loading(readings, first + second)

  filter_twice(
    readings,
    reading => not has_time(first, reading.time),
    reading => not has_time(second, reading.time),
    reading => not has_time(first + second, reading.time),
  )
  filter_all(first, reading => not has_time(second, reading.time))
}

pub proof fn filter_twice(
  held: [Reading],
  first: fn(Reading) -> Bool,
  second: fn(Reading) -> Bool,
  both: fn(Reading) -> Bool,
) {
  require every reading in held { both(reading) == (first(reading) and second(reading)) }
  claim held.filter(first).filter(second) == held.filter(both)
}

pub proof fn narrowing(readings: [Reading], outer: Span, inner: Span) {
  require outer.contains(inner)
  claim between(between(readings, outer.start, outer.end), inner.start, inner.end)
    == between(readings, inner.start, inner.end)
}
