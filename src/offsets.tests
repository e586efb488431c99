import ./spans { day, hour }

test "each offset holds until the next row" {
  offsets = parse("""
    note,From,Offset
    winter,1970-01-01T00:00:00Z, +01:00
    summer,1970-01-02T02:00:00+02:00,+02:00
    ,1970-01-03T00:00:00Z,end
    """)

  expect offsets.eras == [
    Era { span: Span { start: 0, end: day }, offset: hour },
    Era { span: Span { start: day, end: 2 * day }, offset: 2 * hour },
  ]
  expect offsets.local_range() == Span { start: hour, end: 2 * day + 2 * hour }
}

test "a table that has lost its end row says so, even if it's cut inside a row" {
  text = "from,offset\r\n1970-01-01T00:00:00Z,-03:30\r\n1971-01-01T00:00:00Z,-02:30\r\n1972-01-01T00:00:00Z,end"
  _ = parse(text[..each(0..text.size)]) catch e {
    expect e.reason.contains("has no end row") and e.reason.contains("T00:00:00Z,end")
    return
  }

  expect false
}

test "an end row that stops at the hours of its time's offset needs a line break" {
  (zone, end) = each(("+05", day - 5 * hour), ("-03", day + 3 * hour))
  text = "offset,from\n+01:00,1970-01-01T00:00:00{zone}\nend,1970-01-02T00:00:00{zone}"
  expect parse(text) fails BadLine { line: 3, .. }
  expect parse("{text}{each("\n", ":00", "00")}").range().end == end
}

test "a mistake is refused with its line" {
  (rest, line) = each(
    ("1970-01-01T00:00:00Z,+02:00", 3),
    ("1969-01-01T00:00:00Z,+02:00", 3),
    ("1971-01-01,+02:00", 3),
    ("1971-01-01T00:00:00Z,2", 3),
    ("1971-01-01T00:00:00Z,+24:00", 3),
    ("1971-01-01T00:00:00Z", 3),
    ("\n1971-01-01T00:00:00Z,end\n1972-01-01T00:00:00Z,+01:00", 4),
  )
  _ = parse("from,offset\n1970-01-01T00:00:00Z,+01:00\n{rest}") catch e {
    expect e.line == line
    return
  }

  expect false
}

test "a table needs a header and an offset" {
  text = each("", "from,offset", "from,offset\n1970-01-01T00:00:00Z,end", "time,offset\n")
  expect parse(text) fails BadLine { line: 1, .. }
}

test "a table may run from the first second that can be written to the last" {
  text = "from,offset\n0000-01-01T00:00:00Z,-23:59:59\n9999-12-31T23:59:59Z,end"
  expect parse(text).range() == Span { start: utc.all_time.start, end: utc.all_time.end - 1 }
}

// The ways to lay out a table. A note has a comma and quotes inside its own.
table Layout  | header: Str        | row: Str {
  offset_last | "from,offset"      | "FROM,OFFSET"
  from_last   | "offset,from"      | "OFFSET,FROM"
  quoted      | "from,offset"      | `"FROM","OFFSET"`
  noted       | "from,offset,note" | `FROM,OFFSET,"a, ""b"""`
}

type FewOffsets = List<Offset> where 1 <= it.size <= 4

test "wherever a table is cut, it's refused or has every era that it had" (
  written: FewOffsets,
  layout: Layout,
  is_crlf: Bool,
) {
  line_break = if is_crlf { "\r\n" } else { "\n" }
  cells =
    written.map(offset => "{if offset < 0 { "-" } else { "+" }}{utc.text(offset.abs())[11..19]}")
  var text = "{layout.header}{line_break}"
  for at, cell in cells + ["end"] {
    // The front of this time's own offset would give another time.
    from = "1970-01-0{at + 1}T05:30:00+05:30"
    text.add("{layout.row.replace("FROM", from).replace("OFFSET", cell)}{line_break}")
  }

  eras = List.filled_by(written.size, at => Era {
    span: Span { start: at * day, end: (at + 1) * day },
    offset: written[at],
  })

  expect parse(text).eras == eras and parse(text.trim_end()).eras == eras
  for size in 0..text.size {
    found = parse(text[..size]) catch _ { continue }
    expect found.eras == eras
  }
}
