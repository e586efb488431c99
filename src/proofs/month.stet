part of month

// Whether two sets of readings differ in no hour but the one from `start`.
spec fn differ_only_in(before: [Reading], after: [Reading], start: Int) -> Bool {
  have_distinct_times(before) and have_distinct_times(after) and every reading: Reading {
    start <= reading.time < start + hour or before.has(reading) == after.has(reading)
  }
}

// Whether `blocks` are `earlier`, with these readings for the hour from `start`.
spec fn is_set_to(
  blocks: Map<Int, Block>,
  earlier: Map<Int, Block>,
  start: Int,
  readings: [Reading],
) -> Bool {
  (every other: Int {
    other == start or identical(blocks.get(other), earlier.get(other))
  })
    and if blocks.get(start) is some(block) {
      block.count == readings.size > 0
        and if block.chunk.value<BlockContents>() is some(contents) {
          contents.readings == readings
        }
    } else {
      readings.size == 0
    }
}

spec fn are_discarded(
  summaries: Map<Span, Summary>,
  earlier: Map<Span, Summary>,
  month: Span,
  second: Int,
) -> Bool {
  every cell, summary in summaries {
    earlier.get(cell) == summary and not (is_cell(cell, month) and cell.has(second))
  }
}

proof fn same_elsewhere(before: [Reading], after: [Reading], start: Int, from: Int, until: Int) {
  require differ_only_in(before, after, start), until <= start or start + hour <= from
  claim between(before, from, until).size == between(after, from, until).size
  claim every summary: Summary {
    summary.describes(between(before, from, until))
      == summary.describes(between(after, from, until))
  }

  history.order_is_ignored(between(before, from, until), between(after, from, until))
}

proof fn blocks_follow(
  earlier: Map<Int, Block>,
  blocks: Map<Int, Block>,
  month: Span,
  start: Int,
  listed: [Reading],
  before: [Reading],
  after: [Reading],
) {
  require blocks_hold(earlier, month, before), start % hour == 0, month.has(start)
  require is_set_to(blocks, earlier, start, listed)
  require differ_only_in(before, after, start), is_hour_of(listed, after, start)
  claim blocks_hold(blocks, month, after)

  history.order_is_ignored(listed, between(after, start, start + hour))
  prove every other, block in blocks {
    if other != start {
      other % hour == 0 and month.has(other) and block.holds(after, other)
    }
  } by {
    prove identical(earlier.get(other), blocks.get(other))
    prove other % hour == 0 and block.holds(before, other)
    same_elsewhere(before, after, start, other, other + hour)
  }

  prove every reading in after { blocks.has(reading.time - reading.time.floor_mod(hour)) } by {
    prove if start <= reading.time < start + hour {
      listed.has(reading)
    } else {
      before.has(reading)
    }
  }
}

proof fn discarding_is_enough(
  earlier: Map<Span, Summary>,
  summaries: Map<Span, Summary>,
  month: Span,
  start: Int,
  before: [Reading],
  after: [Reading],
) {
  require month.start % day == 0, month.end % day == 0, start % hour == 0
  require are_right(earlier, month, before), are_discarded(summaries, earlier, month, start)
  require differ_only_in(before, after, start)
  claim are_right(summaries, month, after)

  prove every cell, summary in summaries {
    is_cell(cell, month) and summary.describes(between(after, cell.start, cell.end))
  } by {
    same_elsewhere(before, after, start, cell.start, cell.end)
  }
}

spec fn deleted_in_hour(held: [Reading], span: Span, start: Int) -> [Reading] {
  claim every reading: Reading {
    result.has(reading)
      == (held.has(reading)
        and not (span.has(reading.time) and start <= reading.time < start + hour))
  }

  claim if have_distinct_times(held) { have_distinct_times(result) }

  held.filter(reading => not (span.has(reading.time) and start <= reading.time < start + hour))
}

spec fn deleted_in_hours(held: [Reading], span: Span, starts: [Int]) -> [Reading] {
  last = starts.last() else return held
  deleted_in_hour(deleted_in_hours(held, span, starts[..starts.size - 1]), span, last)
}

spec fn is_in_hours(second: Int, starts: [Int]) -> Bool {
  any start in starts { start <= second < start + hour }
}

proof fn hours_are_deleted(held: [Reading], span: Span, starts: [Int]) {
  claim deleted_in_hours(held, span, starts)
    == held.filter(reading => not (span.has(reading.time) and is_in_hours(reading.time, starts)))

  if starts.last() is some(last) {
    earlier = starts[..starts.size - 1]
    hours_are_deleted(held, span, earlier)
    prove every reading in held {
      is_in_hours(reading.time, starts)
        == (is_in_hours(reading.time, earlier) or last <= reading.time < last + hour)
    }

    filter_twice(
      held,
      reading => not (span.has(reading.time) and is_in_hours(reading.time, earlier)),
      reading => not (span.has(reading.time) and last <= reading.time < last + hour),
      reading => not (span.has(reading.time) and is_in_hours(reading.time, starts)),
    )
  }
}

proof fn filter_twice(
  held: [Reading],
  first: fn(Reading) -> Bool,
  second: fn(Reading) -> Bool,
  both: fn(Reading) -> Bool,
) {
  require every reading in held { both(reading) == (first(reading) and second(reading)) }
  claim held.filter(first).filter(second) == held.filter(both)
}

proof fn all_hours_are_deleted(held: [Reading], span: Span, starts: [Int]) {
  require every reading in held { starts.has(reading.time - reading.time.floor_mod(hour)) }
  claim deleted_in_hours(held, span, starts) == after_deleting(held, span)

  hours_are_deleted(held, span, starts)
}

proof fn deletion_counts(held: [Reading], span: Span, start: Int, kept: [Reading]) {
  spec left = deleted_in_hour(held, span, start)

  require have_distinct_times(held), is_hour_of(kept, left, start)

  claim between(held, start, start + hour).size - kept.size == held.size - left.size
  claim if held.size == left.size { left == held }

  history.order_is_ignored(kept, between(left, start, start + hour))
}
