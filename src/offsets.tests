import ./spans { day, hour }

test "each offset holds until the next row" {
  offsets = parse("""
    note,From,Offset
    winter,1970-01-01T00:00:00Z, +01:00
    summer,1970-01-02T02:00:00+02:00,+02:00
    ,1970-01-03T00:00:00Z,end
    """)

  expect offsets.eras == [
    Era { span: Span { start: 0, end: day }, offset: hour },
    Era { span: Span { start: day, end: 2 * day }, offset: 2 * hour },
  ]
  expect offsets.local_range() == Span { start: hour, end: 2 * day + 2 * hour }
}

test "the last offset lasts if the table has no end" {
  offsets = parse("from,offset\n1970-01-01T00:00:00Z,-03:30\n")
  expect offsets.local_range().end > utc.all_time.end - day
}

test "a mistake is refused with its line" {
  (rest, line) = each(
    ("1970-01-01T00:00:00Z,+02:00", 3),
    ("1969-01-01T00:00:00Z,+02:00", 3),
    ("1971-01-01,+02:00", 3),
    ("1971-01-01T00:00:00Z,2", 3),
    ("1971-01-01T00:00:00Z,+24:00", 3),
    ("1971-01-01T00:00:00Z", 3),
    ("\n1971-01-01T00:00:00Z,end\n1972-01-01T00:00:00Z,+01:00", 4),
  )
  _ = parse("from,offset\n1970-01-01T00:00:00Z,+01:00\n{rest}") catch e {
    expect e.line == line
    return
  }

  expect false
}

test "a table needs a header and an offset" {
  text = each("", "from,offset", "from,offset\n1970-01-01T00:00:00Z,end", "time,offset\n")
  expect parse(text) fails BadLine { line: 1, .. }
}

test "a table may run from the first second that can be written to the last" {
  text = "from,offset\n0000-01-01T00:00:00Z,-23:59:59\n9999-12-31T23:59:59Z,{each("end", "+01:00")}"
  expect parse(text).range() == Span { start: utc.all_time.start, end: utc.all_time.end - 1 }
}
