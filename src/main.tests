// The command line as a whole. Each other subject has its tests in scenarios/.
import server/scenarios { run_command, start_command }
import ./scenarios/helpers { first_readings, output_of, refusal, state, with_store }
import ./scenarios/stations { with_stations }

test "a mistyped name is refused" with scenarios {
  with_store(() => {
    expect run_command("load t first.csv")
      == refusal("there's no store here (`rollups init` makes one)")
    expect run_command("load s x.csv") == refusal("x.csv: no such file or folder")
    expect run_command("lode s first.csv").exit_code == 2
  })
}

test "options that make no sense are refused" with scenarios {
  with_store(() => {
    wrong = each(
      "--day-start 6",
      "--peak 08:00-20:00 --off-peak 08:00-20:00",
      "--peak-days mon",
      "--peak 08:00-20:00 --peak-days weekdays",
      "--by year",
    )
    outcome = run_command("query s --offsets berlin.csv --from 2026-03-02 --to 2026-03-02 {wrong}")
    expect (outcome.exit_code, outcome.stdout) == (2, "")
  })
}

test "an option that's given twice is refused, and neither value is dropped" with scenarios {
  with_store(() => {
    query = "query s --offsets berlin.csv --from 2026-03-27 --to 2026-03-28"
    outcome = run_command(
      each(
        "{query} --peak 06:00-09:00 --peak 17:00-20:00",
        "{query} --off-peak 06:00-09:00 --off-peak 17:00-20:00",
        "{query} --peak 06:00-09:00 --peak-days fri --peak-days sat",
        "{query} --from 2026-03-01 --to 2026-03-02",
        "delete s --from 2026-03-28T00:00:00Z --until 2026-03-29T00:00:00Z --until end",
      )
    )

    expect (outcome.exit_code, outcome.stdout) == (2, "")
    expect output_of("export s") == first_readings
  })
}

test "a reader that goes away ends the tool quietly" with scenarios {
  with_store(() => {
    process = start_command(each(state))
    process.close_output()
    expect process.wait_for_exit(1m) == 141
  })
}

test "degree days' options that make no sense are refused" with scenarios {
  with_stations(() => {
    wrong = each(
      "",
      "--base warm",
      "--base 65.0000001",
      "--base 65 --base 18",
      "--base 65 --method median",
      "--base 65 --max-gap 00:00",
      "--base 65 --peak 08:00-20:00",
      "--base 65 --fallback-shift 0",
      "--base 65 --fallback airport --fallback-shift 1,5",
      "--base 65 --places 7",
      "--base 65 --places -1",
      "--base 65 --places 2.0",
      "--base 65 --places two",
      "--base 65 --places=",
      "--base 65 --places",
      "--base 65 --places 2 --places 3",
    )
    outcome = run_command(
      "degree-days park --offsets new-york.csv --from 2026-10-30 --to 2026-10-30 {wrong}"
    )
    expect (outcome.exit_code, outcome.stdout) == (2, "")
  })
}

test "a query takes no places" with scenarios {
  with_store(() => {
    command = "query s --offsets berlin.csv --from 2026-01-29 --to 2026-01-29"
    expect ["", "--places 2"].map(option => run_command("{command} {option}").exit_code) == [0, 2]
  })
}
