// The tests in this folder run the real main on a simulated machine, with a file for each subject.
// This has what they share, and stations.tests has the stores for degree days.
import io
import sim
import server/scenarios { CommandResult, main_host, run_command, write_file }
import ../main
import ../utc

// Runs a command that has to succeed, and returns what it printed.
pub fn output_of(arguments: Str, input: Str = "") -> Text {
  outcome = run_command(arguments, input: input)
  expect (outcome.exit_code, outcome.stderr) == (0, "")
  outcome.stdout
}

pub fn refusal(message: Str) -> CommandResult {
  CommandResult { exit_code: 1, stderr: "rollups: {message}\n" }
}

// Runs a scene on a machine that has the program, and nothing else.
pub fn with_program(scene: fn()) { scenarios.run(main.main, autostart: false, scene) }

pub const first_readings = """
  time,value
  2026-03-28T04:30:00Z,1.5
  2026-03-28T05:00:00Z,-2
  2026-03-29T03:59:59Z,7
  2026-03-29T04:00:00Z,4
  2026-04-01T00:00:00Z,10

  """

// One correction, one late reading, one that's there already and one in a new month.
pub const later_readings = """
  time,value
  2026-03-29T03:59:59Z,3
  2026-04-01T00:10:00Z,20
  2026-03-28T04:30:00Z,1.5
  2026-05-01T00:00:00Z,0

  """

pub const berlin = """
  from,offset
  2025-10-26T01:00:00Z,+01:00
  2026-03-29T01:00:00Z,+02:00
  2026-10-25T01:00:00Z,+01:00
  2027-03-28T01:00:00Z,end
  """

// Runs a scene on a machine whose store, s, has the first readings.
pub fn with_store(scene: fn()) {
  with_program(() => {
    write_file("first.csv", first_readings)
    write_file("later.csv", later_readings)
    write_file("berlin.csv", berlin)
    expect output_of("init s") == ""
    expect output_of("load s first.csv") == "5 added, 0 corrected, 0 unchanged\n"
    scene()
  })
}

// Gives a repair something to do in two months.
pub fn correct_two_months() {
  _ = output_of("load s -", "time,value\n2026-03-28T05:00:00Z,-3\n2026-04-01T00:00:00Z,11\n")
}

// Puts s back to the first readings, with two months to repair.
pub fn reset_store() {
  main_host().run_function(() => io.remove_tree("s"))
  _ = output_of("init s")
  _ = output_of("load s first.csv")
  correct_two_months()
}

pub const status_header = "month,readings,awaiting_repair\n"

pub fn month_files() -> List<Text> {
  main_host().run_function(() => io.list_names("s").filter(name => name.ends_with(".month")))
}

// Every command that writes, and one that reads several months.
pub table Use | arguments: Str {
  init        | "init s"
  load        | "load s later.csv"
  delete      | "delete s --from 2026-03-29T00:00:00Z --until 2026-04-01T00:05:00Z"
  repair      | "repair s"
  query       | "query s --offsets berlin.csv --from 2026-03-01 --to 2026-05-31 --by month"
}

// The commands that show all that s holds.
pub const state: List<Text> = ["export s", "status s", Use.query.arguments]

// The rows of a query's answer, without the header.
pub fn rows_of(options: Str) -> List<Text> {
  output_of("query s --offsets berlin.csv {options}").lines()[1..].map(line => Text(line))
}

// The period, hours, count and sum of each row.
pub fn totals_of(arguments: Str) -> List<Text> {
  rows_of("{arguments} --totals-only").map(row => row.split(',').list()[..4].join(","))
}

// A feed made of runs of readings, each with its first time, its length and its value.
pub fn feed_of(runs: [(Str, Int, Str)], apart: Duration = 1h) -> Text {
  var feed: Text = "time,value\n"
  for (first, length, value) in runs {
    start = utc.parse("{first}:00Z") else panic("not a time")
    for at in 0..length {
      feed.add("{utc.text(start + at * apart.seconds())},{value}\n")
    }
  }

  feed
}

// Runs a command once for each of its file operations, and pauses it just before that one to call
// `meanwhile`. Each run comes between `prepare` and `check`. Returns how many pauses there were.
pub fn pause_at_each_file_operation(
  arguments: Str,
  prepare: fn(),
  meanwhile: concurrent fn(Int),
  check: fn(CommandResult),
) -> Int {
  var pauses = 0
  loop {
    prepare()
    operation = pauses + 1
    (outcome, paused) = sim.pause_at_file_operation(
      operation,
      1h,
      () => run_command(arguments),
      _ => meanwhile(operation),
    )

    if paused is none { return pauses }
    check(outcome)
    pauses += 1
  }
}
