// The command line. It exits with 1 if a command fails, and with 2 if the command line is wrong.
import cli
import io
import system
import ./month { DamagedHour }
import ./month_file { DamagedMonth }
import ./readings
import ./rows { BadLine }
import ./spans { Span }
import ./store
import ./upkeep
import ./utc

// Stores a series of readings, and rolls them up by local days, peak hours and trading months.
type Command =
  | init(store: cli.File)  // make an empty store in a folder
  | load(store: cli.File, file: cli.FileOrDash)  // add or correct readings, from CSV
  | delete(store: cli.File, Deletion)  // delete the readings in a span of time
  | repair(store: cli.File)  // rebuild the summaries that await repair
  | status(store: cli.File)  // count each month's readings, and its summaries that await repair
  | export(store: cli.File)  // print every reading, as CSV

Command is cli.Cli

data Deletion {
  from: Text,   // the first time to delete, such as 2026-03-29T06:00:00Z
  until: Text,  // the first time after those to keep, or the word end
}
  where span_between(from, until) is not none,
    "--from and --until need times such as 2026-03-29T06:00:00Z, in that order"

Deletion is cli.Cli { from as "--from TIME", until as "--until TIME" }

fn span_between(from: Str, until: Str) -> Span? {
  start = try utc.parse(from)
  end = if until == "end" { utc.all_time.end } else { try utc.parse(until) }
  if start < end { Span { start, end } } else { none }
}

data BadFile { name: Text, bad: BadLine }

fn load(folder: Path, file: cli.FileOrDash) {
  input = io.reader_or_stdin(file.path()).read_all()
  batch = readings.parse(input.utf8_lossy()) catch bad { fail BadFile { name: file.text(), bad } }
  changes = upkeep.put(folder, batch)
  Console.print(
    "{changes.added} added, {changes.corrected} corrected, {changes.unchanged} unchanged"
  )
}

fn run(command: Command) {
  match command {
    :init(folder) => store.create(folder.path())
    :load(folder, file) => load(folder.path(), file)
    :delete(folder, deletion) => {
      span = span_between(deletion.from, deletion.until) else panic("a Deletion has a span")
      Console.print("{upkeep.delete(folder.path(), span)} deleted")
    }
    :repair(folder) => Console.print("{upkeep.repair(folder.path())} repaired")
    :status(folder) => io.write_stdout(upkeep.status(folder.path()))
    :export(folder) => io.with_stdout(add => upkeep.export(folder.path(), add))
  }
}

fn main() -> u8 {
  command = cli.read<Command>("rollups") catch e { return cli.report(e) }
  run(command) catch failure {
    message: Text = match failure {
      io.Error(e) => e.unquoted()
      store.Problem(problem) => problem.message
      BadFile(file) => "{file.name}, line {file.bad.line}: {file.bad.reason}"
      DamagedHour(hour) =>
        "the hour from {utc.text(hour.start)} is damaged: delete all of it, and load it again"
      DamagedMonth(damaged) => "the file for {damaged.month} is damaged or missing: delete all of that month, and load it again"
    }

    return io.report(1, "rollups: {system.unquoted_line(message)}")
  }

  0
}
