// Decides whether a day's readings leave too long a stretch of it empty.
//
// If the clocks split a day, its parts are joined end to end. So stretches are measured by a
// second's place in the day, which is how many of the day's seconds come before it.
import ./history { are_in_order }
import ./spans { SpanSet, day }
import ./summary { Reading }

// In seconds.
pub type MaxGap = Int where 60 <= it <= day

// The times of the readings on either side of a gap. They're none at the day's start and its end.
pub data Gap { after: Int?, before: Int? }

pub spec fn place_of(times: SpanSet, second: Int) -> Int {
  times.spans.sum(span => max(0, min(span.end, second) - span.start))
}

pub spec fn length_of(times: SpanSet) -> Int { times.spans.sum(span => span.end - span.start) }

// Whether the day has a reading, and so does every stretch of it that lasts `max_gap`.
pub spec fn is_complete(times: SpanSet, held: [Reading], max_gap: Int) -> Bool {
  (any reading in held { times.has(reading.time) }) and every start: Int {
    if 0 <= start and start + max_gap <= length_of(times) {
      has_reading_in(times, held, start, start + max_gap)
    }
  }
}

spec fn has_reading_in(times: SpanSet, held: [Reading], start: Int, end: Int) -> Bool {
  any reading in held {
    times.has(reading.time) and start <= place_of(times, reading.time) < end
  }
}

fn seconds_before(times: SpanSet, second: Int) -> Int {
  claim result == place_of(times, second)

  times.spans.sum(span => max(0, min(span.end, second) - span.start))
}

// `readings` are the day's own.
pub fn first_gap(times: SpanSet, readings: [Reading], max_gap: MaxGap) -> Gap? {
  spec are_own = are_in_order(readings) and every reading in readings { times.has(reading.time) }
  claim if are_own { (result is none) == is_complete(times, readings, max_gap) }

  var after: Int? = none, empty_from = 0
  for at, reading in readings {
    invariant (after is none) == (at == 0)
    invariant empty_from == if at == 0 { 0 } else { place_of(times, readings[at - 1].time) + 1 }
    invariant if are_own {
      every start in 0..empty_from { has_reading_in(times, readings, start, start + max_gap) }
    }

    place = seconds_before(times, reading.time)
    if place - empty_from >= max_gap {
      prove if are_own {
        not has_reading_in(times, readings, empty_from, empty_from + max_gap)
      }

      return Gap { after, before: reading.time }
    }

    after = reading.time
    empty_from = place + 1
  }

  prove if are_own {
    not has_reading_in(times, readings, empty_from, empty_from + max_gap)
  }

  if after is none or times.seconds() - empty_from >= max_gap { return Gap { after, before: none } }
  none
}

// Places measure real time: they start at 0, and go up by one for each second that's in the day.
pub proof fn places_count_the_seconds(times: SpanSet, second: Int) {
  claim if every span in times.spans { second <= span.start } { place_of(times, second) == 0 }
  claim if times.ends_by(second) { place_of(times, second) == length_of(times) }
  claim place_of(times, second + 1) == place_of(times, second) + Int(times.has(second))
}

// Whether a day is complete depends on its own readings alone.
pub proof fn other_days_dont_help(times: SpanSet, own: [Reading], held: [Reading], max_gap: Int) {
  require every reading: Reading {
    own.has(reading) == (held.has(reading) and times.has(reading.time))
  }

  claim is_complete(times, own, max_gap) == is_complete(times, held, max_gap)
}
