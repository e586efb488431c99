// The rows and explanations that `query` prints.
import server/scenarios { run_command, write_file }
import ../utc
import ./helpers { feed_of, output_of, rows_of, status_header, totals_of, with_program, with_store }

test "each local day has a row, even if it has no readings" with scenarios {
  with_store(() => {
    expect output_of("query s --offsets berlin.csv --from 2026-03-29 --to 2026-03-30") == """
      period,hours,count,sum,mean,low,low_at,high,high_at,pieces
      2026-03-29,23,2,11,5.5,4,2026-03-29T04:00:00Z,7,2026-03-29T03:59:59Z,add day 2026-03-29
      2026-03-30,24,0,0,,,,,,

      """
  })
}

test "a month's totals subtract, and its extremes only add" with scenarios {
  with_store(() => {
    _ = output_of("load s -", feed_of([("2026-09-29T00:00", 35 * 24, "1")]))
    october = "--from 2026-10-01 --to 2026-10-31 --by month"
    expect rows_of("{october} --totals-only") == [
      "2026-10-01..2026-10-31,745,745,745,1,add hour 2026-09-30T22..2026-09-30T23; "
        + "add month 2026-10; subtract hour 2026-10-31T23",
    ]
    expect rows_of(october) == [
      "2026-10-01..2026-10-31,745,745,745,1,1,2026-09-30T22:00:00Z,1,2026-09-30T22:00:00Z,"
        + "add hour 2026-09-30T22..2026-09-30T23; add day 2026-10-01..2026-10-30; "
        + "add hour 2026-10-31T00..2026-10-31T22",
    ]
  })
}

test "a corrected high is right before its repair and after it" with scenarios {
  with_store(() => {
    _ = output_of("load s later.csv")
    numbers = "2026-03-29,23,2,7,3.5,3,2026-03-29T03:59:59Z,4,2026-03-29T04:00:00Z"
    expect rows_of("--from 2026-03-29 --to 2026-03-29")
      == ["{numbers},add readings 2026-03-29T03:00:00..2026-03-29T03:59:59; add hour 2026-03-29T04"]

    _ = output_of("repair s")
    expect rows_of("--from 2026-03-29 --to 2026-03-29") == ["{numbers},add day 2026-03-29"]
  })
}

test "gas days meet at six on the local clock, across a missing hour" with scenarios {
  with_store(() => {
    expect totals_of("--from 2026-03-27 --to 2026-03-29 --day-start 06:00")
      == ["2026-03-27,24,1,1.5", "2026-03-28,23,2,5", "2026-03-29,24,1,4"]
    expect totals_of("--from 2026-03-29 --to 2026-04-01 --day-start -01:00 --by month")
      == ["2026-03-29..2026-03-31,71,2,11", "2026-04-01,24,1,10"]
  })
}

test "a total is one period of all the dates" with scenarios {
  with_store(() => {
    expect totals_of("--from 2026-03-28 --to 2026-04-01 --by total")
      == ["2026-03-28..2026-04-01,119,5,20.5"]
    expect totals_of("--from 2026-03-29 --to 2026-03-29 --by total") == ["2026-03-29,23,2,11"]
  })
}

test "a month's peak and off-peak hours add up to all of it" with scenarios {
  with_store(() => {
    _ = output_of("load s -", feed_of([("2026-09-29T00:00", 35 * 24, "1")]))
    october = "--from 2026-10-01 --to 2026-10-31 --by month"
    expect totals_of("{october} --peak 08:00-20:00") == ["2026-10-01..2026-10-31,264,264,264"]
    expect totals_of("{october} --off-peak 08:00-20:00") == ["2026-10-01..2026-10-31,481,481,481"]
    expect totals_of("{october} --peak 02:00-03:00 --peak-days sun")
      == ["2026-10-01..2026-10-31,5,5,5"]
    expect totals_of("{october} --off-peak 02:00-03:00 --peak-days sun")
      == ["2026-10-01..2026-10-31,740,740,740"]
    expect totals_of("{october} --peak 20:00-24:00") == ["2026-10-01..2026-10-31,88,88,88"]
  })
}

test "an explanation shows the spans, what was bypassed, and each piece" with scenarios {
  with_store(() => {
    _ = output_of("load s later.csv")
    gas_day = "--from 2026-03-28 --to 2026-03-28 --day-start 06:00"
    expect output_of("query s --offsets berlin.csv {gas_day} --explain") == """
      2026-03-28: 23 hours
        from 2026-03-28T05:00:00Z until 2026-03-29T04:00:00Z
        bypass hour 2026-03-29T03, which awaits repair
        bypass day 2026-03-29, which awaits repair
        bypass month 2026-03, which awaits repair
        add hour 2026-03-28T05: count 1, sum -2, low -2, high -2
        add readings 2026-03-29T03:00:00..2026-03-29T03:59:59: count 1, sum 3, low 3, high 3
        in all: count 2, sum 1, low -2, high 3

      """
  })
}

test "an explanation leaves out the summaries that don't touch its period" with scenarios {
  with_store(() => {
    _ = output_of("load s later.csv")
    expect output_of("query s --offsets berlin.csv --from 2026-03-28 --to 2026-03-28 --explain")
        .lines()
        .filter(line => line.contains("bypass"))
      == ["  bypass month 2026-03, which awaits repair"]
  })
}

// Runs a scene on a store whose values count the 30 hours around the night that the clocks go back,
// and which has a few readings near the end of October. One reading is then corrected, and one
// comes late.
fn with_autumn_store(scene: fn()) {
  start = utc.parse("2026-10-24T20:00:00Z") else panic("not a time")
  counted = List.filled_by(30, at => "{utc.text(start + at * 3600)},{at + 1}\n").join("")
  later = """
    2026-10-30T07:00:00Z,10
    2026-10-30T18:59:59Z,12
    2026-10-30T19:00:00Z,99
    2026-10-31T12:00:00Z,12
    2026-10-31T23:30:00Z,7
    2026-11-02T07:00:00Z,-1
    2026-11-02T08:00:00Z,-2

    """
  in_local_time = """
    time,value
    2026-10-25T02:30:00+01:00,0.25
    2026-10-25T00:00:00+02:00,-3.5
    2026-10-24T20:00:00Z,1.0

    """
  with_program(() => {
    write_file("feed.csv", "time,value\n{counted}{later}")
    write_file(
      "berlin.csv",
      "from,offset\n2026-03-29T01:00:00Z,+02:00\n2026-10-25T01:00:00Z,+01:00\n2026-11-03T00:00:00Z,end\n",
    )
    expect output_of("init s") == ""
    expect output_of("load s feed.csv") == "37 added, 0 corrected, 0 unchanged\n"
    expect output_of("load s -", in_local_time) == "1 added, 1 corrected, 1 unchanged\n"
    scene()
  })
}

test "one plan can bypass summaries, read an hour's readings and subtract" with scenarios {
  with_autumn_store(() => {
    long_day = "--from 2026-10-25 --to 2026-10-25 --day-start -01:00"
    expect output_of("query s --offsets berlin.csv {long_day} --totals-only --explain") == """
      2026-10-25: 25 hours
        from 2026-10-24T21:00:00Z until 2026-10-25T22:00:00Z
        bypass hour 2026-10-24T22, which awaits repair
        bypass day 2026-10-24, which awaits repair
        bypass month 2026-10, which awaits repair
        add hour 2026-10-24T21: count 1, sum 2
        add readings 2026-10-24T22:00:00..2026-10-24T22:59:59: count 1, sum -3.5
        add hour 2026-10-24T23: count 1, sum 4
        add day 2026-10-25: count 25, sum 396.25
        subtract hour 2026-10-25T22: count 1, sum 27
        subtract hour 2026-10-25T23: count 1, sum 28
        in all: count 26, sum 343.75

      """
  })
}

test "peak hours on listed days are right after a deletion and a repair" with scenarios {
  with_autumn_store(() => {
    expect output_of("delete s --from 2026-11-02T07:00:00Z --until 2026-11-02T08:00:00Z")
      == "1 deleted\n"
    expect output_of("status s") == "{status_header}2026-10,36,3\n2026-11,1,2\n"
    expect output_of("repair s") == "5 repaired\n"

    outcome = run_command(
      "query s --offsets berlin.csv --from 2026-10-30 --to 2026-11-02 --by month"
        + " --peak 08:00-20:00 --peak-days mon,fri-sat"
    )
    expect outcome.exit_code == 0
    expect outcome.stderr.starts_with("rollups: warning: 2026-11-01..2026-11-02 is near an end")
    expect outcome.stdout == """
      period,hours,count,sum,mean,low,low_at,high,high_at,pieces
      2026-10-30..2026-10-31,24,3,34,11.333333,10,2026-10-30T07:00:00Z,12,2026-10-30T18:59:59Z,add hour 2026-10-30T07; add hour 2026-10-30T18; add hour 2026-10-31T12
      2026-11-01..2026-11-02,12,1,-2,-2,-2,2026-11-02T08:00:00Z,-2,2026-11-02T08:00:00Z,add hour 2026-11-02T08

      """
  })
}
