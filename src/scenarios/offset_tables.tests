// Periods that an offset table doesn't cover, or only just covers.
import server/scenarios { CommandResult, run_command, write_file }
import ./helpers { output_of, refusal, rows_of, with_store }
import ./stations { make_station, with_stations }

test "a question that the offset table can't answer prints nothing" with scenarios {
  with_store(() => {
    expect run_command("query s --offsets berlin.csv --from 2027-03-01 --to 2027-04-01")
      == refusal("the offset table doesn't cover all of 2027-03-28")
    expect run_command("query s --offsets first.csv --from 2026-03-01 --to 2026-03-01")
      == refusal("first.csv, line 1: expected a header with the columns from and offset")
    expect run_command("query s --offsets berlin.csv --from 2026-03-02 --to 2026-03-01").exit_code
      == 2
  })
}

// Asks for one day's totals by a table with these rows.
fn ask_by_table(rows: Str, date: Str) -> CommandResult {
  write_file("table.csv", "from,offset\n{rows}")
  run_command("query s --offsets table.csv --from {date} --to {date} --totals-only")
}

fn no_end_row(line: Int) -> CommandResult {
  refusal(
    "table.csv, line {line}: the table has no end row, so it may be cut short: if it's whole, add a "
      + "last row that says where it stops, such as 2030-01-01T00:00:00Z,end"
  )
}

test "a table that's cut short doesn't give a day the wrong hours" with scenarios {
  with_store(() => {
    feed =
      "time,value\n2026-10-25T10:00:00Z,3.3\n2026-10-25T11:00:00Z,-12.5\n2026-10-25T22:30:00Z,4\n"
    _ = output_of("load s -", feed)
    cut = "2025-10-26T01:00:00Z,+01:00\n2026-03-29T01:00:00Z,+02:00\n"
    for date in ["2026-10-25", "2026-01-15", "1999-01-01"] {
      expect ask_by_table(cut, date) == no_end_row(3)
    }

    expect ask_by_table("2000-01-01T00:00:00Z,+09:00\n", "2026-10-25") == no_end_row(2)

    // The whole table has no line break after its end row.
    expect rows_of("--from 2026-10-25 --to 2026-10-25") == [
      "2026-10-25,25,3,-5.2,-1.733333,-12.5,2026-10-25T11:00:00Z,4,2026-10-25T22:30:00Z,"
        + "add day 2026-10-25",
    ]
  })
}

const totals_header = "period,hours,count,sum,mean,pieces\n"

fn warning(date: Str) -> Text {
  "rollups: warning: {date} is near an end of the offset table, and may be short of some hours if "
    + "the clocks go back there\n"
}

test "a table that ends just as the clocks go back gives a warning" with scenarios {
  with_store(() => {
    santiago = "2025-09-07T04:00:00Z,-03:00\n2026-04-05T03:00:00Z"
    expect ask_by_table("{santiago},-04:00\n2026-09-06T04:00:00Z,end", "2026-04-04")
      == CommandResult { stdout: "{totals_header}2026-04-04,25,0,0,,\n" }
    expect ask_by_table("{santiago},end", "2026-04-04") == CommandResult {
      stdout: "{totals_header}2026-04-04,24,0,0,,\n",
      stderr: warning("2026-04-04"),
    }
  })
}

test "a table that starts just as the clocks go back gives a warning" with scenarios {
  with_store(() => {
    havana = "2026-11-01T05:00:00Z,-05:00\n2027-03-14T05:00:00Z,end"
    expect ask_by_table("2026-03-08T05:00:00Z,-04:00\n{havana}", "2026-11-01")
      == CommandResult { stdout: "{totals_header}2026-11-01,25,0,0,,\n" }
    expect ask_by_table(havana, "2026-11-01") == CommandResult {
      stdout: "{totals_header}2026-11-01,24,0,0,,\n",
      stderr: warning("2026-11-01"),
    }
  })
}

test "degree days have the refusals and warnings of a query" with scenarios {
  with_stations(() => {
    by = each("day", "month", "total")
    (dates, exit_code) = each(
      ("new-york.csv --from 2027-02-27 --to 2027-03-13", 0),
      ("new-york.csv --from 2027-02-27 --to 2027-03-14", 1),
      ("park/catalog --from 2026-10-30 --to 2026-10-30", 1),
      ("new-york.csv --from 2026-10-31 --to 2026-10-30", 2),
      ("new-york.csv --from 2026-10-30 --to 2026-10-30 --day-start 6", 2),
    )
    make_station("full", [("2027-02-27T00:00", 400, "1")])
    queried = run_command("query full --by {by} --offsets {dates}")
    outcome = run_command("degree-days full --base 65 --by {by} --offsets {dates}")
    expect queried.exit_code == exit_code and not queried.stderr.is_empty()
    expect (outcome.exit_code, outcome.stderr) == (exit_code, queried.stderr)
    expect outcome.stdout.is_empty() == (exit_code != 0)
  })
}
