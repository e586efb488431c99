// Each row's line number and its two cells.
fn pairs_in(text: Str) -> List<(Int, Text, Text)> {
  var found = List<(Int, Text, Text)>()
  each_pair(text, "time", "value", (line, first, second) => found.push((line, first, second)))
  found
}

// There are few of these, so that they often repeat, and some look like the two that matter.
const other_names: List<Text> = ["flag", "Flag", " flag", "", "times", "value 2", `"time,value"`]
type OtherName = Int where 0 <= it < 7
type Place = Int where 0 <= it < 20

test "other columns make no difference, whatever their names and places" (
  others: List<(Place, OtherName)>,
  is_value_first: Bool,
) {
  var columns: List<(Text, Text)> = [("Time", "noon"), (" value", "1 ")]
  if is_value_first { columns.reverse() }
  for (place, name) in others {
    columns.insert(place % (columns.size + 1), (other_names[name], "{place}"))
  }

  header = columns.map(column => column.0).join(",")
  row = columns.map(column => column.1).join(",")
  expect pairs_in("{header}\n{row}\n") == [(2, "noon", "1")]

  // A cell too many or too few could put another column's in the place of one that matters.
  short_row = columns[1..].map(column => column.1).join(",")
  for bad_row in ["{row},5", short_row] {
    expect pairs_in("{header}\n{row}\n{bad_row}\n") fails BadLine { line: 3, .. }
  }

  // There's no telling which of two columns is meant.
  for name in ["time", "VALUE"] {
    expect pairs_in("{header},{name}\n{row},5\n") fails BadLine { line: 1, .. }
  }
}
