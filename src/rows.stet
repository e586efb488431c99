// The CSV files that users supply, each of which has two columns that matter.
import csv

pub data BadLine { line: Int, reason: Text }

// Passes on each row's line number and its cells in the two named columns, without their spaces.
pub fn each_pair(text: Str, first: Str, second: Str, handle: fn(Int, Str, Str) fails BadLine) {
  {
    var reader = csv.named_reader(text, ',')
    reader.rename_columns(name => name.trim().lower_ascii())
    (some(first_at), some(second_at)) = (
      reader.names.find_where(name => name == first),
      reader.names.find_where(name => name == second),
    )
      else fail BadLine {
        line: 1,
        reason: "expected a header with the columns {first} and {second}",
      }

    while reader.next() {
      handle(reader.line, reader.row[first_at].trim(), reader.row[second_at].trim())
    }
  } catch csv.ParseError(e) {
    fail BadLine { line: e.line, reason: "{e.kind.message()}" }
  }
}
