// Offset tables, which say how far a local clock is ahead of universal time.
import ./rows { BadLine }
import ./spans { Span, SpanSet, day }
import ./utc

// In seconds.
pub type Offset = Int where -day < it < day

// A span of universal time during which the clocks don't change.
pub data Era { span: Span, offset: Offset }

pub type Offsets { pub readonly eras: List<Era> }
  claim @eras.size > 0
  claim every j in 0..@eras.size {
    every i in 0..j { @eras[i].span.end <= @eras[j].span.start }
  }
  // Each era starts just as the one before it ends.
  claim every i in 1..@eras.size { @eras[i - 1].span.end == @eras[i].span.start }
  claim every era in @eras {
    utc.all_time.start <= era.span.start <= era.span.end < utc.all_time.end
  }

// The universal times from the table's start to its end.
pub fn Offsets.range(self) -> Span {
  Span { start: @eras[0].span.start, end: @eras[@eras.size - 1].span.end }
}

// The local clock shows one time at each second of the table, so no reading falls between two eras.
pub proof fn each_second_has_one_era(offsets: Offsets, second: Int) {
  require offsets.range().has(second)
  claim any era in offsets.eras { era.span.has(second) }
  claim every j in 0..offsets.eras.size {
    every i in 0..j {
      not (offsets.eras[i].span.has(second) and offsets.eras[j].span.has(second))
    }
  }
}

// The local times from the table's start to its end.
pub fn Offsets.local_range(self) -> Span {
  (first, last) = (@eras[0], @eras[@eras.size - 1])
  Span { start: first.span.start + first.offset, end: last.span.end + last.offset }
}

// All the universal times at which the local clock shows one of these times.
pub fn Offsets.universal_times(self, local: SpanSet) -> SpanSet {
  claim every second: Int {
    result.has(second)
      == any era in @eras { era.span.has(second) and local.has(second + era.offset) }
  }

  var times = SpanSet.new()
  (some(first), some(last)) = (local.spans.first(), local.spans.last()) else return times

  // An offset is less than a day, so an era that's further away than that has none of the times.
  from = @eras.partition_point(era => era.span.end + day <= first.start)
  until = @eras.partition_point(era => era.span.start - day < last.end)
  for at in from..until {
    // Eras are in order, so the times of each go after those that have been found.
    invariant every i in at..@eras.size { times.ends_by(@eras[i].span.start) }

    @eras[at].add_times(local, edit times)
  }

  times
}

fn Era.add_times(self, local: SpanSet, edit times: SpanSet) {
  proved require times.ends_by(@span.start)
  claim every limit: Int {
    if (old times).ends_by(limit) and @span.end <= limit { times.ends_by(limit) }
  }

  claim every second: Int {
    times.has(second)
      == ((old times).has(second) or (@span.has(second) and local.has(second + @offset)))
  }

  (from, until) = local.places_near(Span { start: @span.start + @offset, end: @span.end + @offset })
  for at in from..until {
    invariant every i in at..local.spans.size {
      times.ends_by(max(@span.start, local.spans[i].start - @offset))
    }

    span = local.spans[at]
    times.append(@span.overlap(Span { start: span.start - @offset, end: span.end - @offset }))
  }
}

// A row's offset holds until the next row. A row with none ends the table.
data Row { line: Int, from: Int, offset: Offset? }

spec fn is_in_order(found: [Row]) -> Bool {
  (every row in found { utc.all_time.has(row.from) }) and every j in 0..found.size {
    every i in 0..j { found[i].from < found[j].from }
  }
}

fn read_rows(text: Str) -> List<Row> {
  claim if succeeds { is_in_order(result) }

  var found = List<Row>()
  rows.each_pair(text, "from", "offset", (line, from_text, offset_text) => {
    from = utc.parse(from_text)
      else fail BadLine { line, reason: "expected a time such as 2026-03-29T01:00:00Z" }
    offset = utc.parse_signed_time(offset_text)
    if offset is none and offset_text != "end" {
      fail BadLine { line, reason: "expected an offset such as +01:00, or the word end" }
    }

    // A time may end in +05, but at the very end of the text that may be the front of +05:30.
    if text.ends_with(from_text) and from_text.get(from_text.size - 3) is some('+' | '-') {
      fail BadLine { line, reason: "expected the minutes of this time's offset, or a line break" }
    }

    if found.last() is some(before) and from <= before.from {
      fail BadLine { line, reason: "this time isn't after the one before it" }
    }

    found.push(Row { line, from, offset })
  })

  found
}

const sample_end_row = "2030-01-01T00:00:00Z,end"

// Reads CSV with the columns `from` and `offset`.
pub fn parse(text: Str) -> Offsets {
  found = read_rows(text) catch bad {
    // A mistake on the last line may be what a cut has left of a row.
    if bad.line < text.trim_end().lines().size { fail bad }
    fail BadLine {
      line: bad.line,
      reason: "{bad.reason} (if the table is cut short here, it has no end row, such as {sample_end_row})",
    }
  }

  offsets_of(found)
}

fn offsets_of(found: [Row]) -> Offsets {
  proved require is_in_order(found)

  // Rows are accepted just if they're one or more offsets, and then an end.
  claim succeeds
    == (found.size >= 2 and every i, row in found { (row.offset is none) == (i == found.size - 1) })

  // No era depends on a row that may have been lost: each ends at a time that the table gives.
  claim if succeeds {
    every era in result.eras {
      any row in found { row.from == era.span.end }
    }
  }

  // Each row with an offset is an era, which lasts until the next row.
  claim if succeeds {
    result.eras.size == found.size - 1 and every i, era in result.eras {
      era.span.start == found[i].from
        and found[i].offset == era.offset
        and era.span.end == found[i + 1].from
    }
  }

  var eras = List<Era>()
  for at in 1..found.size {
    row = found[at - 1]
    offset = row.offset
      else fail BadLine { line: row.line, reason: "only the last row can end the table" }
    eras.push(Era { span: Span { start: row.from, end: found[at].from }, offset })
  }

  if found.last() is not some(Row { offset: none, .. }) {
    fail BadLine {
      line: found.last()?.line else 1,
      reason: "the table has no end row, so it may be cut short: if it's whole, add a last row that "
        + "says where it stops, such as {sample_end_row}",
    }
  }

  if eras.is_empty() { fail BadLine { line: 1, reason: "the table has no offsets" } }
  Offsets { eras }
}
