test "readings come out in order, and one that's written two ways counts once" {
  text = "value,time\r\n2.50,1970-01-01T01:01:00+01:00\r\n-1,1970-01-01T00:00:00Z\r\n2.5,1970-01-01T00:01:00Z\r\n"
  expect parse(text) == [Reading { time: 0, value: -1 }, Reading { time: 60, value: 2.5 }]
}

test "a row that can't be stored exactly is refused" {
  bad_row = each(
    "1970-01-01T00:00:00Z,2",
    "1970-01-01T00:00:01,1",
    "1970-01-01T00:00:01Z,",
    "1970-01-01T00:00:01Z,NaN",
    "1970-01-01T00:00:01Z,0.0000001",
    "1970-01-01T00:00:01Z,1e13",
    "1970-01-01T00:00:01Z,1,5",
  )
  expect parse("{header}1970-01-01T00:00:00Z,1\n{bad_row}\n") fails BadLine { line: 3, .. }
}

test "other columns may have the same name" {
  names = each("flag,value,flag", "T,value,t")
  expect parse("time,{names}\n1970-01-01T00:00:00Z,7,1.5,8\n") == [Reading { time: 0, value: 1.5 }]
}

type AnyTime = Int where -62_167_219_200 <= it < 253_402_300_800

test "a reading that's written reads back" (time: AnyTime, value: Value) {
  expect parse("{header}{row(Reading { time, value })}") == [Reading { time, value }]
}

// The ways to lay out a file. A note has a comma and quotes inside its own.
table Layout | header: Str       | row: Str {
  value_last | "time,value"      | "TIME,VALUE"
  time_last  | "value,time"      | "VALUE,TIME"
  quoted     | "time,value"      | `"TIME","VALUE"`
  flagged    | "time,value,flag" | "TIME,VALUE,ok"
  noted      | "time,value,note" | `TIME,VALUE,"a, ""b"""`
}

type FewValues = List<Value> where it.size <= 4

test "wherever a file is cut, it gives the readings of its whole rows or is refused" (
  values: FewValues,
  layout: Layout,
  is_crlf: Bool,
) {
  line_break = if is_crlf { "\r\n" } else { "\n" }
  written = List.filled_by(values.size, at => Reading { time: at, value: values[at] })
  var text = "{layout.header}{line_break}"
  var row_ends: List<Int> = [text.size]
  for reading in written {
    cells = layout.row.replace("TIME", utc.text(reading.time)).replace("VALUE", "{reading.value}")
    text.add("{cells}{line_break}")
    row_ends.push(text.size)
  }

  for size in reverse 0..=text.size {
    cut = text[..size]
    if row_ends.find(size) is some(whole_rows) {
      expect parse(cut) == written[..whole_rows]
      continue
    }

    expect parse(cut) fails BadLine { .. }

    // The cut is what's reported, whatever it has left of the line.
    _ = parse(cut) catch bad {
      expect cut.ends_with("\n")
        or (bad.line == cut.split('\n').count() and bad.reason.contains("no line break"))
    }
  }
}
