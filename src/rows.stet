// The CSV files that users supply, each of which has two columns that matter.
import csv

pub data BadLine { line: Int, reason: Text }

// CSV allows such a cell, but two ditto marks make one, which joins a time to a later line's value.
const several_lines = "a cell runs over several lines"

// Reads CSV in which each row is on one line. `has_quotes` is only for speed: in a row that's well
// formed, just a quoted cell can have a line break, so other files' cells needn't be searched.
type Rows { text: Str, reader: csv.Reader, has_quotes: Bool }

fn Rows.new(text: Str) -> Rows {
  // A `named_reader` would refuse other columns that share a name.
  Rows { text, reader: csv.reader(text, ','), has_quotes: text.has('"') }
}

fn Rows.bad_line(self, reason: Str) -> BadLine { BadLine { line: @reader.line, reason } }

// Whether the current row, which is malformed, has a line break inside a cell too.
fn Rows.runs_on(self, mistake: csv.ParseError) -> Bool {
  (lines, start) = (@text.lines(), @reader.line)

  // Only a quoted line break lets a row get as far as a mistake on a later line.
  if mistake.line > start { return true }

  // A quote that's never closed takes in all of the lines after it, if there are any.
  if mistake.kind is :unclosed_quote and start < lines.size { return true }

  // A CR by itself is a line break too, though it isn't counted as starting a new line.
  lines[start - 1].trim_end().has('\r')
}

// Moves to the next row. Returns false if none is left.
fn Rows.next(edit self) -> Bool fails BadLine {
  has_row = @reader.next() catch mistake {
    if @runs_on(mistake) {
      fail @bad_line("{several_lines}, and {mistake.kind.message()}")
    }

    fail BadLine { line: mistake.line, reason: "{mistake.kind.message()}" }
  }

  if @has_quotes and @reader.row.any(cell => cell.has('\n') or cell.has('\r')) {
    fail @bad_line(several_lines)
  }

  has_row
}

// Passes on each row's line number and its cells in the two named columns, without their spaces.
pub fn each_pair(text: Str, first: Str, second: Str, handle: fn(Int, Str, Str) fails BadLine) {
  var rows = Rows(text)
  names = if rows.next() { rows.reader.row.map(name => name.trim().lower_ascii()) } else { [] }
  (some(first_at), some(second_at)) = (
    names.find_where(name => name == first),
    names.find_where(name => name == second),
  ) else fail BadLine { line: 1, reason: "expected a header with the columns {first} and {second}" }

  if names.count(name => name == first or name == second) > 2 {
    fail rows.bad_line("{csv.ErrorKind.duplicate_column.message()}")
  }

  while rows.next() {
    cells = rows.reader.row
    if cells.size != names.size {
      fail rows.bad_line("{csv.ErrorKind.wrong_cell_count.message()}")
    }

    handle(rows.reader.line, cells[first_at].trim(), cells[second_at].trim())
  }
}
