// The command line. It exits with 1 if a command fails, and with 2 if the command line is wrong.
import cli
import io
import system
import ./month { DamagedHour }
import ./month_file { DamagedMonth }
import ./options { DegreeDays, Deletion, Mistake, Query }
import ./periods { NotCovered }
import ./readings
import ./statement
import ./station { StationFailure }
import ./store
import ./upkeep
import ./user_file { BadFile, FileChanged }

// A file is only changed by making a store, taking a turn, writing a month's new file or
// committing.
claim never uses files except [
  files.read,
  io.Folder.open_to_edit,
  io.Folder.lock,
  store.create,
  store.take_turn,
  month_file.write,
  store.commit,
]

// Stores a series of readings, and rolls them up by local days, peak hours and trading months.
type Command =
  | init(store: cli.File)  // make an empty store in a folder
  | load(store: cli.File, file: cli.FileOrDash)  // add or correct readings, from CSV
  | query(store: cli.File, Query)  // print totals and extremes for local periods, as CSV
  | degree_days(store: cli.File, DegreeDays)  // print heating and cooling degree days, as CSV
  | delete(store: cli.File, Deletion)  // delete the readings in a span of time
  | repair(store: cli.File)  // rebuild the summaries that await repair
  | status(store: cli.File)  // count each month's readings, and its summaries that await repair
  | export(store: cli.File)  // print every reading, as CSV

Command is cli.Cli

fn load(folder: Path, file: cli.FileOrDash) {
  batch = user_file.read(file.file(), readings.parse)
  changes = upkeep.put(folder, batch)
  Console.print(
    "{changes.added} added, {changes.corrected} corrected, {changes.unchanged} unchanged"
  )
}

fn run(command: Command) {
  match command {
    :init(folder) => store.create(folder.path())
    :load(folder, file) => load(folder.path(), file)
    :query(folder, asked) => statement.for_query(folder.path(), asked).print()
    :degree_days(folder, asked) => statement.for_degree_days(folder, asked).print()
    :delete(folder, deletion) =>
      Console.print("{upkeep.delete(folder.path(), deletion.span())} deleted")
    :repair(folder) => Console.print("{upkeep.repair(folder.path())} repaired")
    :status(folder) => io.with_stdout(add => add(upkeep.status(folder.path())))
    :export(folder) => io.with_stdout(add => upkeep.export(folder.path(), add))
  }
}

fn main() -> u8 {
  command = cli.read<Command>("rollups", reject_repeats: true) catch e { return cli.report(e) }
  run(command) catch failure {
    message: Text = match failure {
      Mistake(e) => return cli.report(cli.invalid("rollups", e.message))
      io.Error(e) => e.unquoted()
      store.Problem(e) => e.message
      store.MaybeSaved(e) => e.message()
      BadFile(e) => e.message()
      FileChanged(e) => e.message()
      NotCovered(e) => e.message()
      DamagedHour(e) => e.message()
      DamagedMonth(e) => e.message()
      StationFailure(e) => e.message()
    }

    return io.report(1, "rollups: {system.unquoted_line(message)}")
  }

  0
}
