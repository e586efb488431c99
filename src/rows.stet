// The CSV files that users supply, each of which has two columns that matter.
import csv

pub data BadLine { line: Int, reason: Text }

// Passes on each row's line number and its cells in the two named columns, without their spaces.
pub fn each_pair(text: Str, first: Str, second: Str, handle: fn(Int, Str, Str) fails BadLine) {
  {
    // A `named_reader` would refuse other columns that share a name.
    var reader = csv.reader(text, ',')
    names = if reader.next() { reader.row.map(name => name.trim().lower_ascii()) } else { [] }
    (some(first_at), some(second_at)) = (
      names.find_where(name => name == first),
      names.find_where(name => name == second),
    )
      else fail BadLine {
        line: 1,
        reason: "expected a header with the columns {first} and {second}",
      }

    if names.count(name => name == first or name == second) > 2 {
      fail csv.ParseError { line: reader.line, kind: :duplicate_column }
    }

    while reader.next() {
      if reader.row.size != names.size {
        fail csv.ParseError { line: reader.line, kind: :wrong_cell_count }
      }

      handle(reader.line, reader.row[first_at].trim(), reader.row[second_at].trim())
    }
  } catch csv.ParseError(e) {
    fail BadLine { line: e.line, reason: "{e.kind.message()}" }
  }
}
