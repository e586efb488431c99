// Commands that run at once.
import sim
import tasks
import server/scenarios { check_concurrent, run_command, start_command, write_file }
import ./helpers {
  Use, correct_two_months, first_readings, month_files, output_of, pause_at_each_file_operation,
  reset_store, state, with_store,
}
import ./stations { with_stations }

test "two commands at once act as if one ran after the other" with scenarios {
  set_time_limit(120s)
  (first, second) = (each(Use.all), each(Use.all))
  with_store(() => {
    correct_two_months()
    check_concurrent(first.arguments, second.arguments, reads: state)
  })
}

// Runs a change that has to succeed without waiting for any reader.
fn change_promptly(arguments: Str) { expect start_command(arguments).wait_for_exit(5s) == 0 }

test "wherever a reader stalls, changes go ahead, and it reads one whole state" with scenarios {
  set_time_limit(120s)
  reader = each(state)
  changes = each([Use.load, Use.repair], [Use.delete, Use.load], [Use.repair, Use.init])
  with_store(() => {
    reset_store()
    var answers: List<Text> = [output_of(reader)]
    for change in changes {
      _ = output_of(change.arguments)
      answers.push(output_of(reader))
    }

    swept = month_files()
    pauses = pause_at_each_file_operation(
      reader,
      prepare: reset_store,
      meanwhile: _ => for change in changes { change_promptly(change.arguments) },
      check: outcome => {
        expect (outcome.exit_code, outcome.stderr) == (0, "")
        expect outcome.stdout == answers[0] or outcome.stdout == answers[2]
        expect output_of(reader) == answers[2]

        // With nothing reading, even a change that has nothing to do removes the replaced files.
        expect output_of("delete s --from 2030-01-01T00:00:00Z --until end") == "0 deleted\n"
        expect month_files() == swept
      },
    )

    expect pauses >= 5
  })
}

test "wherever degree days stall, changes go ahead, and each store is read in one state"
    with scenarios {
  set_time_limit(120s)
  arguments = "degree-days park --offsets new-york.csv --from 2026-10-31 --to 2026-11-01 --base 65"
    + " --fallback {each("airport", "./park")}"
  with_stations(() => {
    before = run_command(arguments)
    pauses = pause_at_each_file_operation(
      arguments,
      prepare: () => {
        _ = output_of("delete park --from 2026-11-01T06:00:00Z --until 2026-11-01T07:00:00Z")
      },
      meanwhile: operation => {
        // This makes the park's day complete, and replaces both stores' files for November.
        write_file(
          "late.csv",
          "time,value\n2026-11-01T06:00:00Z,52\n2026-11-20T00:00:00Z,{operation}\n",
        )
        for name in ["park", "airport"] { change_promptly("load {name} late.csv") }
      },
      check: outcome => {
        expect outcome == before or outcome == run_command(arguments)
      },
    )

    expect pauses >= 10
  })
}

// Two readings of one value, in two months.
fn pair(minute: Int) -> List<Text> {
  ["2026-03-30T00:0{minute}:00Z,{minute}\n", "2026-04-02T00:0{minute}:00Z,{minute}\n"]
}

// Which of the pairs an export has. It has to have all of each or none, and the first readings.
fn pairs_in(exported: Str) -> List<Int> {
  minutes = [1, 2, 3].filter(minute => exported.contains(pair(minute)[0]))
  rows = first_readings.lines()[1..].map(line => "{line}\n") + minutes.flat_map(at => pair(at))
  expect exported == "time,value\n{rows.sorted().join("")}"
  minutes
}

// Loads a pair between two exports, and returns whether all three succeeded and whether the load
// did.
fn load_between_exports(minute: Int) -> (Bool, Bool) {
  before = run_command("export s")
  if before.exit_code == 0 { expect not pairs_in(before.stdout).has(minute) }
  is_loaded = run_command("load s -", input: "time,value\n{pair(minute).join("")}").exit_code == 0
  after = run_command("export s")
  if after.exit_code == 0 { expect pairs_in(after.stdout).has(minute) or not is_loaded }
  (before.exit_code == 0 and is_loaded and after.exit_code == 0, is_loaded)
}

test "among loads and exports at once, none is lost and none sees part of a change" with scenarios {
  set_time_limit(120s)
  is_only_slow = each(true, false)
  with_store(() => {
    sim.set_max_delay(4s)
    faults: List<sim.FaultKind> = if is_only_slow { [:slow] } else { sim.FaultKind.all }
    outcomes = simulate(only: faults, () => tasks.map([1, 2, 3], at => load_between_exports(at)))

    kept = pairs_in(output_of("export s"))
    for at, (all_succeeded, is_loaded) in outcomes {
      if is_only_slow { expect all_succeeded }
      if is_loaded { expect kept.has(at + 1) }
    }
  })
}
