// Each row's line number and its two cells.
fn pairs_in(text: Str) -> List<(Int, Text, Text)> {
  var found = List<(Int, Text, Text)>()
  each_pair(text, "time", "value", (line, first, second) => found.push((line, first, second)))
  found
}

// There are few of these, so that they often repeat, and some look like the two that matter.
const other_names: List<Text> = ["flag", "Flag", " flag", "", "times", "value 2", `"time,value"`]
type OtherName = Int where 0 <= it < 7
type Place = Int where 0 <= it < 20

test "other columns make no difference, whatever their names and places" (
  others: List<(Place, OtherName)>,
  is_value_first: Bool,
) {
  var columns: List<(Text, Text)> = [("Time", "noon"), (" value", "1 ")]
  if is_value_first { columns.reverse() }
  for (place, name) in others {
    columns.insert(place % (columns.size + 1), (other_names[name], "{place}"))
  }

  header = columns.map(column => column.0).join(",")
  row = columns.map(column => column.1).join(",")
  expect pairs_in("{header}\n{row}\n") == [(2, "noon", "1")]

  // A cell too many or too few could put another column's in the place of one that matters.
  short_row = columns[1..].map(column => column.1).join(",")
  for bad_row in ["{row},5", short_row] {
    expect pairs_in("{header}\n{row}\n{bad_row}\n") fails BadLine { line: 3, .. }
  }

  // There's no telling which of two columns is meant.
  for name in ["time", "VALUE"] {
    expect pairs_in("{header},{name}\n{row},5\n") fails BadLine { line: 1, .. }
  }
}

// Notes as people type them. One that's whole is a cell of CSV with no line break.
table Note | text: Str    | is_whole: Bool {
  blank    | ""           | true
  plain    | "icing"      | true
  quoted   | `"a, ""b"""` | true
  ditto    | `"`          | false
  opened   | `"icing`     | false
  closed   | `12"`        | false
  with_lf  | "\"a\nb\""   | false
  with_cr  | "\"a\rb\""   | false
  bare_cr  | "a\rb"       | false
}

// A header and three rows, with every choice of notes on the first three lines, in every column.
fn each_noted_file() -> (List<Note>, Text) {
  (column, line_break) = (each(0..3), each("\n", "\r\n"))
  notes: List<Note> = [each(Note.all), each(Note.all), each(Note.all), :plain]
  var text = ""
  for at, note in notes {
    var cells: List<Text> = if at == 0 { ["time", "value"] } else { ["t{at + 1}", "v{at + 1}"] }
    cells.insert(column, note.text)
    text.add("{cells.join(",")}{line_break}")
  }

  (notes, text)
}

test "whatever its notes, a file gives each line's own pair or is refused" {
  (_, text) = each_noted_file()
  found = pairs_in(text) catch _ { return }
  expect found == [(2, "t2", "v2"), (3, "t3", "v3"), (4, "t4", "v4")]
}

test "a file is refused at its first note that isn't whole, and only there" {
  (notes, text) = each_noted_file()
  first_bad = notes.find_where(note => not note.is_whole)
  _ = pairs_in(text) catch bad {
    expect first_bad == bad.line - 1
    expect bad.reason.contains("several lines") == (notes[bad.line - 1] != :closed)
    return
  }

  expect first_bad is none
}

test "a malformed end is refused at a line that the text has" {
  var text: Text = each("", "time,value\n")
  for _ in 0..4 { text.add(each("", "a", `"`, "\r", "\n")) }
  _ = pairs_in(text) catch bad { expect 1 <= bad.line <= text.count("\n") + 1 }
}
