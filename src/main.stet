// The command line. It exits with 1 if a command fails, and with 2 if the command line is wrong.
import cli
import io
import system
import ./calendar { Period }
import ./degree_days { Stations, Terms }
import ./month { DamagedHour }
import ./month_file { DamagedMonth }
import ./offsets { Offsets }
import ./open_store { OpenStore }
import ./options { DegreeDays, Deletion, Mistake, Query }
import ./periods { NotCovered, TradingDays }
import ./query
import ./readings
import ./report
import ./station { Station, StationFailure }
import ./store
import ./upkeep
import ./user_file { BadFile, FileChanged }
import ./utc

// A file is only changed by making a store, taking a turn, writing a month's new file or
// committing.
claim never uses files except [
  files.read,
  io.Folder.open_to_edit,
  io.Folder.lock,
  store.create,
  store.take_turn,
  month_file.write,
  store.commit,
]

// Stores a series of readings, and rolls them up by local days, peak hours and trading months.
type Command =
  | init(store: cli.File)  // make an empty store in a folder
  | load(store: cli.File, file: cli.FileOrDash)  // add or correct readings, from CSV
  | query(store: cli.File, Query)  // print totals and extremes for local periods, as CSV
  | degree_days(store: cli.File, DegreeDays)  // print heating and cooling degree days, as CSV
  | delete(store: cli.File, Deletion)  // delete the readings in a span of time
  | repair(store: cli.File)  // rebuild the summaries that await repair
  | status(store: cli.File)  // count each month's readings, and its summaries that await repair
  | export(store: cli.File)  // print every reading, as CSV

Command is cli.Cli

fn print(text: Str) { io.with_stdout(add => add(text)) }

fn load(folder: Path, file: cli.FileOrDash) {
  batch = user_file.read(file.file(), readings.parse)
  changes = upkeep.put(folder, batch)
  Console.print(
    "{changes.added} added, {changes.corrected} corrected, {changes.unchanged} unchanged"
  )
}

fn warn_near_an_end(period: Period) {
  io.print_error(
    "rollups: warning: {period.text()} is near an end of the offset table, and may "
      + "be short of some hours if the clocks go back there"
  )
}

// Nothing is printed until every period has its answer.
fn answer(folder: Path, asked: Query) {
  claim never uses files except [files.read, io.Folder.lock]
  claim before print(_) { query.each_answer returned _ }

  question = asked.question()
  offset_table = user_file.read(asked.days.offsets, offsets.parse)
  goal = question.goal
  var output: Text = if asked.explain { "" } else { report.header(goal) }
  var doubtful = List<Period>()
  var stored = OpenStore(folder)
  query.each_answer(edit stored, offset_table, question, found => {
    if question.days.calendar.is_near_an_end(offset_table, found.period) {
      doubtful.push(found.period)
    }

    output.add(
      if asked.explain { report.explanation(found, goal) } else { report.row(found, goal) }
    )
  })

  _ = take stored

  for period in doubtful { warn_near_an_end(period) }

  print(output)
}

// The fallback is opened even if no day needs it, so that a mistyped name is noticed.
fn open_stations(own: cli.File, fallback: cli.File?) -> Stations {
  var stations = Stations { own: Station(own.path(), own.text()), fallback: none }

  // If a store were opened twice, one answer could come from two of its states.
  if fallback is some(other) and not io.is_same_file(own.path(), other.path()) {
    stations.fallback = Station(other.path(), other.text())
  }

  stations
}

// Returns what to print, and how many days are missing.
fn sum_up_periods(
  folder: cli.File,
  asked: DegreeDays,
  days: TradingDays,
  terms: Terms,
  offset_table: Offsets,
) -> (Text, Int) {
  var stations = open_stations(folder, asked.fallback)
  var output: Text = if asked.explain { "" } else { report.degree_days_header }, missing = 0
  fallback_name = asked.fallback?.text() else ""
  for period in days.periods() {
    sums = stations.sum_up(offset_table, days.calendar, terms, period, working => {
      if asked.explain {
        output.add(report.day_explanation(working, terms, folder.text(), fallback_name))
      }
    })

    missing += sums.missing.size
    output.add(
      if asked.explain {
        report.sums_explanation(period, sums, terms.places)
      } else {
        report.degree_days_row(period, sums, terms.places)
      }
    )
  }

  (output, missing)
}

// Nothing is printed until every period has its sums.
fn settle(folder: cli.File, asked: DegreeDays) {
  claim never uses files except [files.read, io.Folder.lock]
  claim before print(_) { sum_up_periods returned _ }

  (days, terms) = (asked.days.trading_days(), asked.terms())
  offset_table = user_file.read(asked.days.offsets, offsets.parse)
  (output, missing) = sum_up_periods(folder, asked, days, terms, offset_table)
  for period in days.periods() {
    if days.calendar.is_near_an_end(offset_table, period) { warn_near_an_end(period) }
  }

  if missing > 0 {
    io.print_error(
      "rollups: warning: {missing.with_noun("day is", "days are")} missing, and a period with a "
        + "missing day has no sums"
    )
  }

  print(output)
}

fn run(command: Command) {
  match command {
    :init(folder) => store.create(folder.path())
    :load(folder, file) => load(folder.path(), file)
    :query(folder, asked) => answer(folder.path(), asked)
    :degree_days(folder, asked) => settle(folder, asked)
    :delete(folder, deletion) =>
      Console.print("{upkeep.delete(folder.path(), deletion.span())} deleted")
    :repair(folder) => Console.print("{upkeep.repair(folder.path())} repaired")
    :status(folder) => print(upkeep.status(folder.path()))
    :export(folder) => io.with_stdout(add => upkeep.export(folder.path(), add))
  }
}

fn main() -> u8 {
  command = cli.read<Command>("rollups", reject_repeats: true) catch e { return cli.report(e) }
  run(command) catch failure {
    message: Text = match failure {
      Mistake(e) => return cli.report(cli.invalid("rollups", e.message))
      io.Error(e) => e.unquoted()
      store.Problem(e) => e.message
      store.MaybeSaved(e) => e.message()
      BadFile(e) => e.message()
      FileChanged(e) => e.message()
      NotCovered(e) => e.message()
      DamagedHour(e) => e.message()
      DamagedMonth(e) => e.message()
      StationFailure(e) => e.message()
    }

    return io.report(1, "rollups: {system.unquoted_line(message)}")
  }

  0
}
