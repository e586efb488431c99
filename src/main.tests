// These tests run the real main on a simulated machine.
import server/scenarios { CommandResult, run_command }

const first_readings = """
  time,value
  2026-03-28T04:30:00Z,1.5
  2026-03-28T05:00:00Z,-2
  2026-03-29T03:59:59Z,7
  2026-03-29T04:00:00Z,4
  2026-04-01T00:00:00Z,10

  """

// One correction, one late reading, one that's there already and one in a new month.
const later_readings = """
  time,value
  2026-03-29T03:59:59Z,3
  2026-04-01T00:10:00Z,20
  2026-03-28T04:30:00Z,1.5
  2026-05-01T00:00:00Z,0

  """

// Runs a command that has to succeed, and returns what it printed.
fn output_of(arguments: Str, input: Str = "") -> Text {
  outcome = run_command(arguments, input: input)
  expect (outcome.exit_code, outcome.stderr) == (0, "")
  outcome.stdout
}

fn refusal(message: Str) -> CommandResult {
  CommandResult { exit_code: 1, stderr: "rollups: {message}\n" }
}

// Runs a scene on a machine whose store, s, has the first readings.
fn with_store(scene: fn()) {
  files = [("first.csv", first_readings), ("later.csv", later_readings)]
  scenarios.run(main, autostart: false, files: files.map(x => (x.0, x.1.bytes)), () => {
    expect output_of("init s") == ""
    expect output_of("load s first.csv") == "5 added, 0 corrected, 0 unchanged\n"
    scene()
  })
}

test "what's loaded is exported, and loading it again changes nothing" with scenarios {
  with_store(() => {
    expect output_of("load s -", first_readings) == "0 added, 0 corrected, 5 unchanged\n"
    expect output_of("export s") == first_readings
    expect output_of("load s later.csv") == "2 added, 1 corrected, 1 unchanged\n"
  })
}

test "a file with one bad line loads nothing" with scenarios {
  with_store(() => {
    expect run_command("load s -", input: "{later_readings}2026-05-01T00:00:00Z,1")
      == refusal("-, line 6: an earlier line has another value for 2026-05-01T00:00:00Z")
    expect output_of("export s") == first_readings
  })
}

test "a mistyped name is refused" with scenarios {
  with_store(() => {
    expect run_command("load t first.csv")
      == refusal("there's no store here (`rollups init` makes one)")
    expect run_command("load s x.csv") == refusal("x.csv: no such file or folder")
    expect run_command("lode s first.csv").exit_code == 2
  })
}
