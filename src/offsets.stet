// Offset tables, which say how far a local clock is ahead of universal time.
import ./rows { BadLine }
import ./spans { Span }
import ./utc

// A span of universal time during which the clocks don't change.
pub data Era { span: Span, offset: Int }

pub type Offsets { pub readonly eras: List<Era> }
  claim @eras.size > 0
  claim every j in 0..@eras.size {
    every i in 0..j { @eras[i].span.end <= @eras[j].span.start }
  }

// Whether the table says that the local clock shows `local` at the universal time `second`.
pub spec fn Offsets.shows(self, second: Int, local: Int) -> Bool {
  any era in @eras { era.span.has(second) and local == second + era.offset }
}

// The local times from the table's start to its end.
pub fn Offsets.local_range(self) -> Span {
  (first, last) = (@eras[0], @eras[@eras.size - 1])
  Span { start: first.span.start + first.offset, end: last.span.end + last.offset }
}

// A row's offset holds until the next row. A row with none ends the table.
data Row { line: Int, from: Int, offset: Int? }

spec fn is_in_order(found: [Row]) -> Bool {
  every j in 0..found.size {
    every i in 0..j { found[i].from < found[j].from }
  }
}

fn read_rows(text: Str) -> List<Row> {
  claim if succeeds { is_in_order(result) }

  var found = List<Row>()
  rows.each_pair(text, "from", "offset", (line, from_text, offset_text) => {
    invariant is_in_order(found)

    from = utc.parse(from_text)
      else fail BadLine { line, reason: "expected a time such as 2026-03-29T01:00:00Z" }
    offset = utc.parse_signed_time(offset_text)
    if offset is none and offset_text != "end" {
      fail BadLine { line, reason: "expected an offset such as +01:00, or the word end" }
    }

    if found.last() is some(before) and from <= before.from {
      fail BadLine { line, reason: "this time isn't after the one before it" }
    }

    found.push(Row { line, from, offset })
  })

  found
}

// Reads CSV with the columns `from` and `offset`.
pub fn parse(text: Str) -> Offsets {
  found = read_rows(text)
  var eras = List<Era>()
  for at, row in found {
    invariant eras.size == at
    invariant every i in 0..at {
      eras[i].span.start == found[i].from
        and (i + 1 == found.size or eras[i].span.end == found[i + 1].from)
    }

    next = found.get(at + 1)
    offset = row.offset else {
      if next is none { break }
      fail BadLine { line: row.line, reason: "only the last row can end the table" }
    }

    end = next?.from else utc.all_time.end - 1
    eras.push(Era { span: Span { start: row.from, end }, offset })
  }

  if eras.is_empty() { fail BadLine { line: 1, reason: "the table has no offsets" } }
  Offsets { eras }
}
