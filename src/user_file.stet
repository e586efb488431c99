// Reads what a user supplies, which another program may be rewriting. A file is given as it stood
// at one moment, or refused. A pipe is just read to its end.
import cli
import io
import ./rows { BadLine }

pub data BadFile { name: Text, bad: BadLine }

pub fn BadFile.message(self) -> Text { "{@name}, line {@bad.line}: {@bad.reason}" }

pub data FileChanged { name: Text }

pub fn FileChanged.message(self) -> Text {
  "{@name}: the file changed while it was being read: try again once it's all written"
}

// A busy machine can hold up a writer for longer than it takes to read the file. So a file has to
// have been left alone for this long, which is many of the scheduler's turns.
const settling_time = 50ms

const stdin_name = "-"

fn let_settle(file: io.File) {
  // The disk's clock may be ahead of ours.
  age = max(Clock.now() - file.stat().modified.moment(), 0s)
  if age < settling_time { _ = Timer.sleep(settling_time - age) }
}

// Returns the bytes that `read_rest` reads from a file, so long as the file stays as it is.
fn read_steady(name: Str, file: io.File, read_rest: fn() -> List<u8> fails io.Error) -> List<u8> {
  file.fail_if_changed(() => {
    rest = read_rest()
    let_settle(file)

    // A file's size and time miss a long write that had already begun, and one that puts the time
    // back. A second read doesn't.
    if not file.read_all().ends_with(rest) { fail file.error(:changed) }
    rest
  }) catch io.Error { reason: :changed, .. } {
    fail FileChanged { name }
  }
}

fn read_named(named: cli.File) -> List<u8> {
  file = io.open(named.path())
  if file.stat().kind is not :file { return file.read_all() }
  read_steady(named.text(), file, () => file.read_all())
}

fn read_stdin() -> List<u8> {
  if io.open_stdin() is some(file) { return read_steady(stdin_name, file, () => file.read_all()) }
  if io.stat("/dev/stdin")?.kind is not some(:file) { return io.read_stdin() }

  // This is a file that's partly read already, or open for writing too.
  read_steady(stdin_name, io.open("/dev/stdin"), () => io.read_stdin())
}

// Returns what `parse` makes of a file, or of standard input if there's none.
pub fn read<T: Owned>(file: cli.File?, parse: fn(Str) -> T fails BadLine) -> T {
  input = if file is some(named) { read_named(named) } else { read_stdin() }
  parse(input.utf8_lossy()) catch bad { fail BadFile { name: file?.text() else stdin_name, bad } }
}
