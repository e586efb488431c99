test "readings come out in order, and one that's written two ways counts once" {
  text = "value,time\r\n2.50,1970-01-01T01:01:00+01:00\r\n-1,1970-01-01T00:00:00Z\r\n2.5,1970-01-01T00:01:00Z"
  expect parse(text) == [Reading { time: 0, value: -1 }, Reading { time: 60, value: 2.5 }]
}

test "a row that can't be stored exactly is refused" {
  bad_row = each(
    "1970-01-01T00:00:00Z,2",
    "1970-01-01T00:00:01,1",
    "1970-01-01T00:00:01Z,",
    "1970-01-01T00:00:01Z,NaN",
    "1970-01-01T00:00:01Z,0.0000001",
    "1970-01-01T00:00:01Z,1e13",
    "1970-01-01T00:00:01Z,1,5",
  )
  expect parse("{header}1970-01-01T00:00:00Z,1\n{bad_row}") fails BadLine { line: 3, .. }
}

test "other columns may have the same name" {
  names = each("flag,value,flag", "T,value,t")
  expect parse("time,{names}\n1970-01-01T00:00:00Z,7,1.5,8") == [Reading { time: 0, value: 1.5 }]
}

type AnyTime = Int where -62_167_219_200 <= it < 253_402_300_800

test "a reading that's written reads back" (time: AnyTime, value: Value) {
  expect parse("{header}{row(Reading { time, value })}") == [Reading { time, value }]
}
