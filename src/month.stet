// One universal month's readings and summaries, and how a change to the first affects the second.
//
// A summary that awaits repair isn't kept at all, so nothing can use it by mistake. A cell (an
// hour, a day or the month) awaits repair if it has readings and no summary.
import bytes { Bytes }
import time { YearMonth }
import ./chunk { Chunk }
import ./spans { Span, day, hour }
import ./summary { Reading, Summary, summarize }
import ./utc

// An hour's readings, in order. They stay encoded until they're needed, so a change to a month
// costs little for its other hours, and damage to one hour gets in the way of no other.
pub data Block { count: Size, chunk: Chunk }

data BlockContents { readings: List<Reading> }
BlockContents is Bytes { is_saved = true }

pub data DamagedHour { start: Int }

pub fn unpack(chunk: Chunk, start: Int) -> List<Reading> {
  contents = chunk.value<BlockContents>() else fail DamagedHour { start }
  take contents.readings
}

// `blocks` has each hour that has readings, by its start.
pub data Month {
  name: YearMonth,
  blocks: Map<Int, Block> = Map(),
  summaries: Map<Span, Summary> = Map(),
}

pub data Changes { added: Int = 0, corrected: Int = 0, unchanged: Int = 0 }

pub fn Changes.plus(self, other: Changes) -> Changes {
  Changes {
    added: @added + other.added,
    corrected: @corrected + other.corrected,
    unchanged: @unchanged + other.unchanged,
  }
}

// The cells that hold a second, smallest first.
fn cells_at(second: Int) -> [Span; 3] {
  [utc.hour_at(second), utc.day_at(second), utc.month_span(utc.month_at(second))]
}

// The cells that await repair, given the starts of the hours with readings. Each comes after the
// cells inside it.
pub fn awaiting_repair(hours: [Int], summaries: Map<Span, Summary>) -> List<Span> {
  var cells = Set<Span>()
  for start in hours {
    for cell in cells_at(start) {
      if not summaries.has(cell) { cells.add(cell) }
    }
  }

  cells.keys().sorted_by(cell => (cell.end, cell.seconds()))
}

pub fn Month.count(self) -> Int { @blocks.map((_, block) => block.count).sum() }

fn Month.readings_in(self, start: Int) -> List<Reading> {
  block = @blocks.get(start) else return []
  unpack(block.chunk, start)
}

fn Month.set_readings(edit self, start: Int, take readings: List<Reading>) {
  if readings.is_empty() {
    _ = @blocks.swap_remove(start)
  } else {
    @blocks[start] = Block { count: readings.size, chunk: Chunk.of(BlockContents { readings }) }
  }
}

fn Month.has_readings_in(self, cell: Span) -> Bool { @blocks.any((start, _) => cell.has(start)) }

// A high or a low can't be taken back, so a reading that's changed or gone spoils its summaries.
fn Month.discard_summaries_at(edit self, second: Int) {
  for cell in cells_at(second) { _ = @summaries.swap_remove(cell) }
}

// This has to be called before the new readings are stored, to tell an empty cell from one that
// awaits repair.
fn Month.add_to_summaries_at(edit self, second: Int, added: Summary) {
  for cell in cells_at(second) {
    if edit @summaries.get(cell) is some(summary) {
      summary = summary.plus(added)
    } else if not @has_readings_in(cell) {
      @summaries[cell] = added
    }
  }
}

// Stores readings, each in place of any other at its time.
pub fn Month.put(edit self, readings: [Reading]) -> Changes {
  require readings.all(reading => utc.month_at(reading.time) == @name)
  require every i in 1..readings.size { readings[i - 1].time < readings[i].time }

  var changes = Changes {}
  for run in readings.chunks_by(reading => utc.hour_at(reading.time).start) {
    changes = changes.plus(@put_in_hour(utc.hour_at(run[0].time).start, run))
  }

  changes
}

fn Month.put_in_hour(edit self, start: Int, readings: [Reading]) -> Changes {
  var stored = @readings_in(start), added = List<Reading>(), corrected = 0
  for reading in readings {
    at = stored.partition_point(other => other.time < reading.time)
    if at == stored.size or stored[at].time != reading.time {
      added.push(reading)
    } else if stored[at] != reading {
      stored[at] = reading
      corrected += 1
    }
  }

  if corrected > 0 {
    @discard_summaries_at(start)
  } else if summarize(added) is some(summary) {
    @add_to_summaries_at(start, summary)
  }

  stored.extend(added)
  stored.sort_by_int(reading => reading.time)
  @set_readings(start, stored)
  Changes { added: added.size, corrected, unchanged: readings.size - added.size - corrected }
}

// Returns how many readings were deleted. A whole hour isn't read, so a damaged one can be deleted.
pub fn Month.delete(edit self, span: Span) -> Int {
  var deleted = 0
  for start in @blocks.keys() {
    cell = utc.hour_at(start)
    if cell.overlap(span).is_empty() { continue }

    var kept = List<Reading>()
    if not span.contains(cell) {
      kept = @readings_in(start).filter(reading => not span.has(reading.time))
    }

    block = @blocks.get(start) else panic("each hour is visited once")
    if kept.size == block.count { continue }
    deleted += block.count - kept.size
    @discard_summaries_at(start)
    @set_readings(start, kept)
  }

  deleted
}

// Rebuilds the summaries that await repair, and returns how many there were.
pub fn Month.repair(edit self) -> Int {
  cells = awaiting_repair(@blocks.keys(), @summaries)
  for cell in cells {
    @summaries[cell] = @rebuild(cell) else panic("a cell that awaits repair has readings")
  }

  cells.size
}

// An hour is rebuilt from its readings, and a larger cell from the summaries just below it.
fn Month.rebuild(self, cell: Span) -> Summary? {
  if cell.seconds() == hour { return summarize(@readings_in(cell.start)) }

  step = if cell.seconds() == day { hour } else { day }
  var total: Summary? = none
  for start in cell.start..cell.end by step {
    part = @summaries.get(Span { start, end: start + step }) else continue
    total = total?.plus(part) else part
  }

  total
}
