// The CSV files that users supply, each of which has two columns that matter.
import csv

pub data BadLine { line: Int, reason: Text }

// CSV allows such a cell, but two ditto marks make one, which joins a time to a later line's value.
const several_lines = "a cell runs over several lines"

// Whether a malformed row, which starts on the line `start`, has a line break inside a cell too.
fn runs_on(text: Str, start: Int, e: csv.ParseError) -> Bool {
  lines = text.lines()
  e.line > start
    or (e.kind is :unclosed_quote and start < lines.size)
    or lines[start - 1].trim_end().has('\r')
}

// Moves to the next row of `text`, which has to be all on one line. Returns false if none is left.
fn next_row(text: Str, has_quotes: Bool, edit reader: csv.Reader) -> Bool {
  has_row = reader.next() catch e {
    if not runs_on(text, reader.line, e) { fail e }
    fail BadLine { line: reader.line, reason: "{several_lines}, and {e.kind.message()}" }
  }

  // In a row that's well formed, only a quoted cell can have a line break.
  if has_quotes and reader.row.any(cell => cell.has('\n') or cell.has('\r')) {
    fail BadLine { line: reader.line, reason: several_lines }
  }

  has_row
}

// Passes on each row's line number and its cells in the two named columns, without their spaces.
pub fn each_pair(text: Str, first: Str, second: Str, handle: fn(Int, Str, Str) fails BadLine) {
  {
    // A `named_reader` would refuse other columns that share a name.
    var reader = csv.reader(text, ',')
    has_quotes = text.has('"')
    names = if next_row(text, has_quotes, edit reader) {
      reader.row.map(name => name.trim().lower_ascii())
    } else {
      []
    }

    (some(first_at), some(second_at)) = (
      names.find_where(name => name == first),
      names.find_where(name => name == second),
    )
      else fail BadLine {
        line: 1,
        reason: "expected a header with the columns {first} and {second}",
      }

    if names.count(name => name == first or name == second) > 2 {
      fail csv.ParseError { line: reader.line, kind: :duplicate_column }
    }

    while next_row(text, has_quotes, edit reader) {
      if reader.row.size != names.size {
        fail csv.ParseError { line: reader.line, kind: :wrong_cell_count }
      }

      handle(reader.line, reader.row[first_at].trim(), reader.row[second_at].trim())
    }
  } catch csv.ParseError(e) {
    fail BadLine { line: e.line, reason: "{e.kind.message()}" }
  }
}
