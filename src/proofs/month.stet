part of month

// Whether two sets of readings differ in no hour but the one from `start`.
spec fn differ_only_in(before: [Reading], after: [Reading], start: Int) -> Bool {
  have_distinct_times(before) and have_distinct_times(after) and every reading: Reading {
    start <= reading.time < start + hour or before.has(reading) == after.has(reading)
  }
}

// Whether `blocks` are `earlier`, with these readings for the hour from `start`.
spec fn is_set_to(
  blocks: Map<Int, Block>,
  earlier: Map<Int, Block>,
  start: Int,
  readings: [Reading],
) -> Bool {
  (every other: Int {
    other == start or identical(blocks.get(other), earlier.get(other))
  })
    and if blocks.get(start) is some(block) {
      block.count == readings.size > 0
        and if block.chunk.value<BlockContents>() is some(contents) {
          contents.readings == readings
        }
    } else {
      readings.size == 0
    }
}

spec fn are_discarded(
  summaries: Map<Span, Summary>,
  earlier: Map<Span, Summary>,
  month: Span,
  second: Int,
) -> Bool {
  every cell, summary in summaries {
    earlier.get(cell) == summary and not (is_cell(cell, month) and cell.has(second))
  }
}

proof fn same_elsewhere(before: [Reading], after: [Reading], start: Int, from: Int, until: Int) {
  require differ_only_in(before, after, start), until <= start or start + hour <= from
  claim between(before, from, until).size == between(after, from, until).size
  claim every summary: Summary {
    summary.describes(between(before, from, until))
      == summary.describes(between(after, from, until))
  }

  history.order_is_ignored(between(before, from, until), between(after, from, until))
}

proof fn blocks_follow(
  earlier: Map<Int, Block>,
  blocks: Map<Int, Block>,
  month: Span,
  start: Int,
  listed: [Reading],
  before: [Reading],
  after: [Reading],
) {
  require blocks_hold(earlier, month, before), start % hour == 0, month.has(start)
  require is_set_to(blocks, earlier, start, listed)
  require differ_only_in(before, after, start), is_hour_of(listed, after, start)
  claim blocks_hold(blocks, month, after)

  history.order_is_ignored(listed, between(after, start, start + hour))
  prove every other, block in blocks {
    if other != start {
      other % hour == 0 and month.has(other) and block.holds(after, other)
    }
  } by {
    prove other % hour == 0 and block.holds(before, other)
    same_elsewhere(before, after, start, other, other + hour)
  }
}

proof fn discarding_is_enough(
  earlier: Map<Span, Summary>,
  summaries: Map<Span, Summary>,
  month: Span,
  start: Int,
  before: [Reading],
  after: [Reading],
) {
  require month.start % day == 0, month.end % day == 0, start % hour == 0
  require are_right(earlier, month, before), are_discarded(summaries, earlier, month, start)
  require differ_only_in(before, after, start)
  claim are_right(summaries, month, after)

  prove every cell, summary in summaries {
    is_cell(cell, month) and summary.describes(between(after, cell.start, cell.end))
  } by {
    same_elsewhere(before, after, start, cell.start, cell.end)
  }
}

spec fn deleted_in_hour(held: [Reading], span: Span, start: Int) -> [Reading] {
  claim every reading: Reading {
    result.has(reading)
      == (held.has(reading)
        and not (span.has(reading.time) and start <= reading.time < start + hour))
  }

  claim if have_distinct_times(held) { have_distinct_times(result) }

  held.filter(reading => not (span.has(reading.time) and start <= reading.time < start + hour))
}

spec fn deleted_in_hours(held: [Reading], span: Span, starts: [Int]) -> [Reading] {
  last = starts.last() else return held
  deleted_in_hour(deleted_in_hours(held, span, starts[..starts.size - 1]), span, last)
}

spec fn is_in_hours(second: Int, starts: [Int]) -> Bool {
  any start in starts { start <= second < start + hour }
}

proof fn hours_are_deleted(held: [Reading], span: Span, starts: [Int]) {
  claim deleted_in_hours(held, span, starts)
    == held.filter(reading => not (span.has(reading.time) and is_in_hours(reading.time, starts)))

  if starts.last() is some(last) {
    earlier = starts[..starts.size - 1]
    hours_are_deleted(held, span, earlier)

    history.filter_twice(
      held,
      reading => not (span.has(reading.time) and is_in_hours(reading.time, earlier)),
      reading => not (span.has(reading.time) and last <= reading.time < last + hour),
      reading => not (span.has(reading.time) and is_in_hours(reading.time, starts)),
    )
  }
}

proof fn all_hours_are_deleted(held: [Reading], span: Span, starts: [Int]) {
  require every reading in held { starts.has(reading.time - reading.time.floor_mod(hour)) }
  claim deleted_in_hours(held, span, starts) == after_deleting(held, span)

  hours_are_deleted(held, span, starts)
}

proof fn deletion_counts(held: [Reading], span: Span, start: Int, kept: [Reading]) {
  spec left = deleted_in_hour(held, span, start)

  require have_distinct_times(held), is_hour_of(kept, left, start)

  claim between(held, start, start + hour).size - kept.size == held.size - left.size
  claim if held.size == left.size { left == held }

  history.order_is_ignored(kept, between(left, start, start + hour))
}

// Whether `summary` is a cell's earlier one with `added` in it, or is `added` in a cell that was
// empty.
spec fn is_added_to(
  summary: Summary,
  earlier: Summary?,
  blocks: Map<Int, Block>,
  cell: Span,
  added: Summary,
) -> Bool {
  if earlier is some(was) {
    summary.joins(was, added)
  } else {
    summary == added and every start, _ in blocks { not cell.has(start) }
  }
}

spec fn are_added_to(
  summaries: Map<Span, Summary>,
  earlier: Map<Span, Summary>,
  blocks: Map<Int, Block>,
  month: Span,
  second: Int,
  added: Summary,
) -> Bool {
  every cell, summary in summaries {
    if is_cell(cell, month) and cell.has(second) {
      is_added_to(summary, earlier.get(cell), blocks, cell, added)
    } else {
      earlier.get(cell) == summary
    }
  }
}

proof fn corrections_and_additions(was: [Reading], stored: [Reading], batch: [Reading]) {
  require are_in_order(was), are_in_order(batch), stored.size == was.size
  require every i in 0..was.size {
    stored[i].time == was[i].time
      and if has_time(batch, stored[i].time) { batch.has(stored[i]) } else { stored[i] == was[i] }
  }

  spec added = batch.filter(each => not has_time(was, each.time))
  claim are_the_same(stored + added, after_loading(was, batch))
}

proof fn hour_is_loaded(
  held: [Reading],
  start: Int,
  was: [Reading],
  batch: [Reading],
  now: [Reading],
) {
  require have_distinct_times(held), is_hour_of(was, held, start), are_in_order(batch)
  require every reading in batch { start <= reading.time < start + hour }
  require are_the_same(now, after_loading(was, batch))
  claim differ_only_in(held, after_loading(held, batch), start)
  claim every reading: Reading {
    now.has(reading)
      == (after_loading(held, batch).has(reading) and start <= reading.time < start + hour)
  }
}

proof fn nothing_is_replaced(
  before: [Reading],
  after: [Reading],
  start: Int,
  was: [Reading],
  added: [Reading],
) {
  require differ_only_in(before, after, start),
    is_hour_of(was, before, start),
    have_distinct_times(was + added)
  require every reading: Reading {
    (was + added).has(reading) == (after.has(reading) and start <= reading.time < start + hour)
  }

  claim are_the_same(after, before + added)
}

proof fn adding_is_right(
  earlier: Map<Span, Summary>,
  summaries: Map<Span, Summary>,
  blocks: Map<Int, Block>,
  month: Span,
  start: Int,
  summary: Summary,
  before: [Reading],
  added: [Reading],
) {
  require month.start % day == 0, month.end % day == 0, start % hour == 0
  require blocks_hold(blocks, month, before), are_right(earlier, month, before)
  require are_added_to(summaries, earlier, blocks, month, start, summary), summary.describes(added)
  require every reading in added { start <= reading.time < start + hour }
  claim are_right(summaries, month, before + added)

  prove every cell, own in summaries {
    is_cell(cell, month) and own.describes(between(before + added, cell.start, cell.end))
  } by {
    spec had = between(before, cell.start, cell.end)
    prove is_cell(cell, month)
    if cell.has(start) {
      filter_all(added, reading => cell.start <= reading.time < cell.end)
      if earlier.get(cell) is some(was) { own.joining_is_right(was, summary, had, added) }
    } else {
      filter_none(added, reading => cell.start <= reading.time < cell.end)
    }
  }
}

proof fn right_in_any_order(
  summaries: Map<Span, Summary>,
  month: Span,
  one: [Reading],
  other: [Reading],
) {
  require are_right(summaries, month, one), are_the_same(other, one)
  claim are_right(summaries, month, other)

  prove every cell, summary in summaries {
    summary.describes(between(other, cell.start, cell.end))
  } by {
    history.order_is_ignored(
      between(one, cell.start, cell.end),
      between(other, cell.start, cell.end),
    )
  }
}

proof fn one_more_cell(
  month: Month,
  held: [Reading],
  from: Int,
  cell: Span,
  so_far: Summary?,
  total: Summary?,
) {
  require month.holds(held),
    is_cell(cell, utc.month_span(month.name)),
    not month.lacks_summary(cell)
  require from <= cell.start, is_summary_of(so_far, between(held, from, cell.start))
  require if month.summaries.get(cell) is some(part) {
    if so_far is some(earlier) {
      total is some(both) and both.joins(earlier, part)
    } else {
      total == part
    }
  } else {
    total == so_far
  }

  claim is_summary_of(total, between(held, from, cell.end))

  (early, late) = (between(held, from, cell.start), between(held, cell.start, cell.end))
  history.order_is_ignored(early + late, between(held, from, cell.end))
  if month.summaries.get(cell) is some(part) {
    if so_far is some(earlier) and total is some(both) {
      both.joining_is_right(earlier, part, early, late)
    }
  }
}

// A batch is put in an hour whose readings `was` become `stored + added`. Either its summaries are
// discarded, or no value has changed and they take in the new readings.
proof fn summaries_follow(
  month: Month,
  summaries: Map<Span, Summary>,
  start: Int,
  held: [Reading],
  batch: [Reading],
  was: [Reading],
  stored: [Reading],
  added: [Reading],
) {
  spec span = utc.month_span(month.name)

  require month.holds(held), start % hour == 0, is_hour_of(was, held, start), are_in_order(batch)
  require every reading in batch { start <= reading.time < start + hour }
  require are_the_same(stored + added, after_loading(was, batch))
  require are_discarded(summaries, month.summaries, span, start)
    or (stored == was and added.size == 0 and identical(summaries, month.summaries))
    or (stored == was and any summary: Summary {
      summary.describes(added)
        and are_added_to(summaries, month.summaries, month.blocks, span, start, summary)
    })

  claim are_right(summaries, span, after_loading(held, batch))

  after = after_loading(held, batch)
  if are_discarded(summaries, month.summaries, span, start) {
    discarding_is_enough(month.summaries, summaries, span, start, held, after)
  } else {
    nothing_is_replaced(held, after, start, was, added)
    prove every summary: Summary {
      if summary.describes(added)
          and are_added_to(summaries, month.summaries, month.blocks, span, start, summary) {
        are_right(summaries, span, held + added)
      }
    } by {
      adding_is_right(month.summaries, summaries, month.blocks, span, start, summary, held, added)
    }

    right_in_any_order(summaries, span, held + added, after)
  }
}
