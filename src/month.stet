// One universal month's readings and summaries, and how a change to the first affects the second.
//
// A summary that awaits repair isn't kept at all, so nothing can use it by mistake. A cell (an
// hour, a day or the month) awaits repair if it has readings and no summary.
import bytes { Bytes }
import time { YearMonth }
import ./chunk { Chunk }
import ./history {
  History, after_deleting, after_loading, are_in_order, are_the_same, between, has_time,
  have_distinct_times,
}
import ./spans { Span, day, hour }
import ./summary { Reading, Summary, is_summary_of, summarize }
import ./utc

part proofs/month

// An hour's readings, in order. They stay encoded until they're needed, so a change to a month
// costs little for its other hours, and damage to one hour gets in the way of no other.
pub data Block { count: Size, chunk: Chunk }

data BlockContents { readings: List<Reading> }
BlockContents is Bytes { is_saved = true }

pub data DamagedHour { start: Int }

pub fn DamagedHour.message(self) -> Text {
  "the hour from {utc.text(@start)} is damaged: delete all of it, and load it again"
}

pub fn unpack(chunk: Chunk, start: Int) -> List<Reading> {
  contents = chunk.value<BlockContents>() else fail DamagedHour { start }
  take contents.readings
}

// `blocks` has each hour that has readings, by its start.
pub type Month {
  pub readonly name: YearMonth,
  pub readonly blocks: Map<Int, Block> = Map(),
  pub readonly summaries: Map<Span, Summary> = Map(),
}
  // No change, even one that's added later, leaves a summary that's wrong for the readings.
  claim every pub method {
    every past: History {
      if succeeds and (old self).holds(past.readings) {
        any now: History { @holds(now.readings) }
      }
    }
  }

pub fn Month.new(name: YearMonth) -> Month {
  claim result.name == name and result.holds([])

  Month { name }
}

// A month as it was saved. No proof covers the trip through its file.
pub fn Month.restored(
  name: YearMonth,
  take blocks: Map<Int, Block>,
  take summaries: Map<Span, Summary>,
) -> Month {
  Month { name, blocks, summaries }
}

// Whether these are the readings of the hour from `start`, in order.
pub spec fn is_hour_of(listed: [Reading], held: [Reading], start: Int) -> Bool {
  are_in_order(listed) and every reading: Reading {
    listed.has(reading) == (held.has(reading) and start <= reading.time < start + hour)
  }
}

// A damaged block needn't have its readings, so long as it doesn't pass for having others.
spec fn Block.holds(self, held: [Reading], start: Int) -> Bool {
  @count > 0
    and @count == between(held, start, start + hour).size
    and if @chunk.value<BlockContents>() is some(contents) {
      is_hour_of(contents.readings, held, start)
    }
}

spec fn blocks_hold(blocks: Map<Int, Block>, month: Span, held: [Reading]) -> Bool {
  have_distinct_times(held)
    and (every reading in held { blocks.has(reading.time - reading.time.floor_mod(hour)) })
    and every start, block in blocks {
      start % hour == 0 and month.has(start) and block.holds(held, start)
    }
}

spec fn is_cell(cell: Span, month: Span) -> Bool {
  cell == month
    or (cell.start % day == 0 and cell.end == cell.start + day)
    or (cell.start % hour == 0 and cell.end == cell.start + hour)
}

pub spec fn are_right(summaries: Map<Span, Summary>, month: Span, held: [Reading]) -> Bool {
  every cell, summary in summaries {
    is_cell(cell, month) and summary.describes(between(held, cell.start, cell.end))
  }
}

// Whether the month has just these readings, and each summary that it keeps is right for them.
pub spec fn Month.holds(self, held: [Reading]) -> Bool {
  blocks_hold(@blocks, utc.month_span(@name), held)
    and are_right(@summaries, utc.month_span(@name), held)
}

pub data Changes { added: Int = 0, corrected: Int = 0, unchanged: Int = 0 }

pub fn Changes.plus(self, other: Changes) -> Changes {
  Changes {
    added: @added + other.added,
    corrected: @corrected + other.corrected,
    unchanged: @unchanged + other.unchanged,
  }
}

// The cells that hold a second, smallest first.
fn cells_at(second: Int) -> [Span; 3] {
  claim result[0].start == second - second.floor_mod(hour)
    and result[0].end == result[0].start + hour
  claim result[1].start == second - second.floor_mod(day) and result[1].end == result[1].start + day
  claim every name: YearMonth {
    if utc.month_span(name).has(second) { result[2] == utc.month_span(name) }
  }

  [utc.hour_at(second), utc.day_at(second), utc.month_span(utc.month_at(second))]
}

pub spec fn awaits_repair(
  cell: Span,
  month: Span,
  hours: [Int],
  summaries: Map<Span, Summary>,
) -> Bool {
  is_cell(cell, month) and not summaries.has(cell) and any start in hours { cell.has(start) }
}

// The cells that await repair, given the starts of the hours with readings. Each comes after the
// cells inside it.
pub fn awaiting_repair(hours: [Int], summaries: Map<Span, Summary>) -> List<Span> {
  claim every name: YearMonth {
    month = utc.month_span(name)
    if every start in hours { month.has(start) } {
      every cell: Span {
        result.has(cell) == awaits_repair(cell, month, hours, summaries)
      }
    }
  }

  claim every j in 0..result.size {
    every i in 0..j {
      not (result[i].contains(result[j]) and result[j].seconds() < result[i].seconds())
    }
  }

  var cells = Set<Span>()
  for at, start in hours {
    invariant every name: YearMonth {
      month = utc.month_span(name)
      if every each in hours { month.has(each) } {
        every cell: Span {
          cells.has(cell) == awaits_repair(cell, month, hours[..at], summaries)
        }
      }
    }

    spec before = cells
    around = cells_at(start)
    for cell in around {
      if not summaries.has(cell) { cells.add(cell) }
    }

    prove every cell: Span {
      cells.has(cell)
        == (before.has(cell)
          or (not summaries.has(cell)
            and (cell == around[0] or cell == around[1] or cell == around[2])))
    }
  }

  cells.keys().sorted_by(cell => (cell.end, cell.seconds()))
}

pub fn Month.count(self) -> Int { @blocks.map((_, block) => block.count).sum() }

fn Month.readings_in(self, start: Int) -> List<Reading> {
  claim every past: History {
    if succeeds
        and start % hour == 0
        and blocks_hold(@blocks, utc.month_span(@name), past.readings) {
      is_hour_of(result, past.readings, start)
    }
  }

  block = @blocks.get(start) else return []
  unpack(block.chunk, start)
}

fn Month.set_readings(edit self, start: Int, take readings: List<Reading>) {
  claim @name == old @name and identical(@summaries, old @summaries)
  claim is_set_to(@blocks, old @blocks, start, old readings)

  if readings.is_empty() {
    _ = @blocks.swap_remove(start)
  } else {
    @blocks[start] = Block { count: readings.size, chunk: Chunk.of(BlockContents { readings }) }
  }
}

fn Month.has_readings_in(self, cell: Span) -> Bool { @blocks.any((start, _) => cell.has(start)) }

// A high or a low can't be taken back, so a reading that's changed or gone spoils its summaries.
fn Month.discard_summaries_at(edit self, second: Int) {
  claim @name == old @name and identical(@blocks, old @blocks)
  claim if utc.month_span(@name).has(second) {
    are_discarded(@summaries, old @summaries, utc.month_span(@name), second)
  }

  for cell in cells_at(second) { _ = @summaries.swap_remove(cell) }
}

// This has to be called before the new readings are stored, to tell an empty cell from one that
// awaits repair.
fn Month.add_to_summaries_at(edit self, second: Int, added: Summary) {
  claim @name == old @name and identical(@blocks, old @blocks)
  claim if utc.month_span(@name).has(second) {
    are_added_to(@summaries, old @summaries, @blocks, utc.month_span(@name), second, added)
  }

  cells = cells_at(second)
  for at, cell in cells {
    invariant @name == old @name and identical(@blocks, old @blocks)
    invariant if utc.month_span(@name).has(second) {
      (every i in at..3 { @summaries.get(cells[i]) == (old @summaries).get(cells[i]) })
        and every each, summary in @summaries {
          if any i in 0..at { cells[i] == each } {
            is_added_to(summary, (old @summaries).get(each), @blocks, each, added)
          } else {
            (old @summaries).get(each) == summary
          }
        }
    }

    if edit @summaries.get(cell) is some(summary) {
      summary = summary.plus(added)
    } else if not @has_readings_in(cell) {
      @summaries[cell] = added
    }
  }
}

// Stores readings, each in place of any other at its time.
pub fn Month.put(edit self, readings: [Reading]) -> Changes {
  require readings.all(
    reading => utc.all_time.has(reading.time) and utc.month_at(reading.time) == @name
  )
  require every i in 1..readings.size { readings[i - 1].time < readings[i].time }
  claim @name == old @name
  claim every past: History {
    if succeeds and (old self).holds(past.readings) {
      @holds(after_loading(past.readings, readings))
    }
  }

  var changes = Changes {}
  spec var done = 0
  runs = readings.chunks_by(reading => utc.hour_at(reading.time).start)
  prove are_in_order(readings)
  for at, run in runs {
    invariant every past: History {
      if (old self).holds(past.readings) { @holds(after_loading(past.readings, readings[..done])) }
    }

    prove done + run.size <= readings.size and run == readings[done..done + run.size]
    prove runs[at + 1..]
      == readings[done + run.size..].chunks_by(reading => utc.hour_at(reading.time).start)

    proof utc.a_month_has_its_seconds(@name, run[0].time)
    changes = changes.plus(@put_in_hour(utc.hour_at(run[0].time).start, run))
    prove every past: History {
      if (old self).holds(past.readings) {
        @holds(after_loading(past.readings, readings[..done + run.size]))
      }
    } by {
      history.loading_in_two_parts(past.readings, readings[..done], run)
      prove readings[..done] + run == readings[..done + run.size]
    }

    spec done += run.size
  }

  prove done == readings.size
  changes
}

fn Month.put_in_hour(edit self, start: Int, readings: [Reading]) -> Changes {
  proved require start % hour == 0, utc.month_span(@name).has(start), are_in_order(readings)
  proved require every reading in readings { start <= reading.time < start + hour }
  claim @name == old @name
  claim every past: History {
    if succeeds and (old self).holds(past.readings) {
      @holds(after_loading(past.readings, readings))
    }
  }

  var stored = @readings_in(start)
  spec was = stored
  (added, corrected) = correct(edit stored, readings)
  if corrected > 0 {
    @discard_summaries_at(start)
  } else if summarize(added) is some(summary) {
    @add_to_summaries_at(start, summary)
  }

  prove every past: History {
    if (old self).holds(past.readings) {
      are_right(@summaries, utc.month_span(@name), after_loading(past.readings, readings))
    }
  } by {
    summaries_follow(old self, @summaries, start, past.readings, readings, was, stored, added)
  }

  stored.extend(added)
  spec unsorted = stored
  stored.sort_by_int(reading => reading.time)
  spec listed = stored
  @set_readings(start, stored)
  prove every past: History {
    if (old self).holds(past.readings) {
      blocks_hold(@blocks, utc.month_span(@name), after_loading(past.readings, readings))
    }
  } by {
    spec after = after_loading(past.readings, readings)
    hour_is_loaded(past.readings, start, was, readings, unsorted)
    prove every reading: Reading { listed.has(reading) == unsorted.has(reading) }
    blocks_follow(old @blocks, @blocks, utc.month_span(@name), start, listed, past.readings, after)
  }

  Changes { added: added.size, corrected, unchanged: readings.size - added.size - corrected }
}

// Gives the stored readings their new values. Returns the readings that are at new times, and how
// many values changed.
fn correct(edit stored: List<Reading>, readings: [Reading]) -> (List<Reading>, Int) {
  claim result.1 >= 0 and (result.1 > 0 or stored == old stored)
  claim if are_in_order(old stored) and are_in_order(readings) {
    are_the_same(stored + result.0, after_loading(old stored, readings))
  }

  var added = List<Reading>(), corrected = 0
  for done, reading in readings {
    invariant stored.size == old stored.size
      and every i in 0..stored.size { stored[i].time == (old stored)[i].time }
    invariant if are_in_order(old stored) and are_in_order(readings) {
      every i in 0..stored.size {
        if has_time(readings[..done], stored[i].time) {
          readings[..done].has(stored[i])
        } else {
          stored[i] == (old stored)[i]
        }
      }
    }

    invariant if are_in_order(old stored) {
      added == readings[..done].filter(each => not has_time(old stored, each.time))
    }

    at = stored.partition_point(other => other.time < reading.time)
    if at == stored.size or stored[at].time != reading.time {
      added.push(reading)
    } else if stored[at] != reading {
      stored[at] = reading
      corrected += 1
    }
  }

  prove if are_in_order(old stored) and are_in_order(readings) {
    are_the_same(stored + added, after_loading(old stored, readings))
  } by {
    corrections_and_additions(old stored, stored, readings)
  }

  (added, corrected)
}

// Returns how many readings were deleted. A whole hour isn't read, so a damaged one can be deleted.
pub fn Month.delete(edit self, span: Span) -> Int {
  claim @name == old @name
  claim every past: History {
    if succeeds and (old self).holds(past.readings) {
      @holds(after_deleting(past.readings, span))
        and result == past.readings.size - after_deleting(past.readings, span).size
    }
  }

  var deleted = 0
  starts = @blocks.keys()
  for at, start in starts {
    invariant every past: History {
      if (old self).holds(past.readings) {
        left = deleted_in_hours(past.readings, span, starts[..at])
        @holds(left) and deleted == past.readings.size - left.size
      }
    }

    deleted += @delete_in_hour(start, span)
    prove every past: History {
      if (old self).holds(past.readings) {
        left = deleted_in_hours(past.readings, span, starts[..at + 1])
        @holds(left) and deleted == past.readings.size - left.size
      }
    }
  }

  prove every past: History {
    if (old self).holds(past.readings) {
      deleted_in_hours(past.readings, span, starts) == after_deleting(past.readings, span)
    }
  } by {
    all_hours_are_deleted(past.readings, span, starts)
  }

  deleted
}

fn Month.delete_in_hour(edit self, start: Int, span: Span) -> Int {
  claim @name == old @name
  claim every past: History {
    if succeeds and (old self).holds(past.readings) and start % hour == 0 {
      left = deleted_in_hour(past.readings, span, start)
      @holds(left) and result == past.readings.size - left.size
    }
  }

  cell = utc.hour_at(start)
  if cell.overlap(span).is_empty() { return 0 }

  var kept = List<Reading>()
  if not span.contains(cell) {
    kept = @readings_in(start).filter(reading => not span.has(reading.time))
  }

  block = @blocks.get(start) else panic("each hour is visited once")
  deleted = block.count - kept.size
  prove every past: History {
    if @holds(past.readings) {
      left = deleted_in_hour(past.readings, span, start)
      is_hour_of(kept, left, start)
        and deleted == past.readings.size - left.size
        and (deleted != 0 or left == past.readings)
    }
  } by {
    prove is_hour_of(kept, deleted_in_hour(past.readings, span, start), start)
    deletion_counts(past.readings, span, start, kept)
  }

  if deleted == 0 { return 0 }
  @discard_summaries_at(start)
  spec listed = kept
  @set_readings(start, kept)
  prove every past: History {
    if (old self).holds(past.readings) { @holds(deleted_in_hour(past.readings, span, start)) }
  } by {
    spec left = deleted_in_hour(past.readings, span, start)
    blocks_follow(old @blocks, @blocks, utc.month_span(@name), start, listed, past.readings, left)
    discarding_is_enough(
      old @summaries,
      @summaries,
      utc.month_span(@name),
      start,
      past.readings,
      left,
    )
  }

  deleted
}

// Rebuilds the summaries that await repair, and returns how many there were.
pub fn Month.repair(edit self) -> Int {
  claim @name == old @name and identical(@blocks, old @blocks)
  claim every past: History {
    if succeeds and (old self).holds(past.readings) {
      @holds(past.readings) and every cell: Span { not @lacks_summary(cell) }
    }
  }

  cells = awaiting_repair(@blocks.keys(), @summaries)
  for at, cell in cells {
    invariant every past: History {
      if (old self).holds(past.readings) {
        @holds(past.readings) and every other: Span {
          if @lacks_summary(other) { cells[at..].has(other) }
        }
      }
    }

    @summaries[cell] = @rebuild(cell) else panic("a cell that awaits repair has readings")
  }

  cells.size
}

spec fn Month.lacks_summary(self, cell: Span) -> Bool {
  is_cell(cell, utc.month_span(@name))
    and not @summaries.has(cell)
    and any start, _ in @blocks { cell.has(start) }
}

spec fn Month.is_ready_below(self, cell: Span) -> Bool {
  every part: Span {
    if cell.contains(part) and part.end - part.start < cell.end - cell.start {
      not @lacks_summary(part)
    }
  }
}

// An hour is rebuilt from its readings, and a larger cell from the summaries just below it.
fn Month.rebuild(self, cell: Span) -> Summary? {
  claim every past: History {
    if succeeds
        and @holds(past.readings)
        and is_cell(cell, utc.month_span(@name))
        and @is_ready_below(cell) {
      is_summary_of(result, between(past.readings, cell.start, cell.end))
    }
  }

  if cell.seconds() == hour {
    readings = @readings_in(cell.start)
    prove every past: History {
      if @holds(past.readings) and is_cell(cell, utc.month_span(@name)) {
        inside = between(past.readings, cell.start, cell.end)
        readings.size == inside.size
          and every each: Summary { each.describes(readings) == each.describes(inside) }
      }
    } by {
      history.order_is_ignored(readings, between(past.readings, cell.start, cell.end))
    }

    return summarize(readings)
  }

  step = if cell.seconds() == day { hour } else { day }
  var total: Summary? = none, start = cell.start
  while start < cell.end {
    invariant if is_cell(cell, utc.month_span(@name)) {
      cell.start <= start <= cell.end and start % step == 0
    }

    invariant every past: History {
      if @holds(past.readings) and is_cell(cell, utc.month_span(@name)) and @is_ready_below(cell) {
        is_summary_of(total, between(past.readings, cell.start, start))
      }
    }

    below = Span { start, end: start + step }
    spec so_far = total
    if @summaries.get(below) is some(part) { total = total?.plus(part) else part }
    prove every past: History {
      if @holds(past.readings) and is_cell(cell, utc.month_span(@name)) and @is_ready_below(cell) {
        is_summary_of(total, between(past.readings, cell.start, below.end))
      }
    } by {
      one_more_cell(self, past.readings, cell.start, below, so_far, total)
    }

    start = below.end
  }

  total
}
