// Readings as CSV, with the columns `time` and `value`.
import ./rows { BadLine }
import ./summary { Reading, Value }
import ./utc

pub const header = "time,value\n"

pub fn row(reading: Reading) -> Text {
  "{utc.text(reading.time)},{reading.value.text().without_trailing_zeros()}\n"
}

// Returns the readings in order, with one for each time. Rows that repeat a reading count once, and
// rows that disagree are refused, since there's no telling which is right.
pub fn parse(text: Str) -> List<Reading> {
  // What's left of a line that was cut may still read as a reading, with another value.
  if not text.ends_with("\n") {
    fail BadLine {
      line: text.count("\n") + 1,
      reason: "this line has no line break, so the file may be cut short: if it's whole, add one",
    }
  }

  var found = List<(Int, Reading)>()
  rows.each_pair(text, "time", "value", (line, time_text, value_text) => {
    time = utc.parse(time_text) else fail BadLine {
      line,
      reason: "expected a time in whole seconds with its offset, such as 2026-03-29T06:00:00Z",
    }

    value = Value.read(value_text) else fail BadLine {
      line,
      reason: "expected a number with at most six decimal places, within 9.2 trillion of zero",
    }

    found.push((line, Reading { time, value }))
  })

  found.sort_by_int(((_, reading)) => reading.time)
  var readings = List<Reading>()
  for (line, reading) in found {
    if readings.last() is some(last) and last.time == reading.time {
      if last == reading { continue }
      fail BadLine { line, reason: "an earlier line has another value for {utc.text(last.time)}" }
    }

    readings.push(reading)
  }

  readings
}
