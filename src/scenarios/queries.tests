// The rows and explanations that `query` prints.
import server/scenarios
import ./helpers { feed_of, output_of, rows_of, totals_of, with_store }

test "each local day has a row, even if it has no readings" with scenarios {
  with_store(() => {
    expect output_of("query s --offsets berlin.csv --from 2026-03-29 --to 2026-03-30") == """
      period,hours,count,sum,mean,low,low_at,high,high_at,pieces
      2026-03-29,23,2,11,5.5,4,2026-03-29T04:00:00Z,7,2026-03-29T03:59:59Z,add day 2026-03-29
      2026-03-30,24,0,0,,,,,,

      """
  })
}

test "a month's totals subtract, and its extremes only add" with scenarios {
  with_store(() => {
    _ = output_of("load s -", feed_of([("2026-09-29T00:00", 35 * 24, "1")]))
    october = "--from 2026-10-01 --to 2026-10-31 --by month"
    expect rows_of("{october} --totals-only") == [
      "2026-10-01..2026-10-31,745,745,745,1,add hour 2026-09-30T22..2026-09-30T23; "
        + "add month 2026-10; subtract hour 2026-10-31T23",
    ]
    expect rows_of(october) == [
      "2026-10-01..2026-10-31,745,745,745,1,1,2026-09-30T22:00:00Z,1,2026-09-30T22:00:00Z,"
        + "add hour 2026-09-30T22..2026-09-30T23; add day 2026-10-01..2026-10-30; "
        + "add hour 2026-10-31T00..2026-10-31T22",
    ]
  })
}

test "a corrected high is right before its repair and after it" with scenarios {
  with_store(() => {
    _ = output_of("load s later.csv")
    numbers = "2026-03-29,23,2,7,3.5,3,2026-03-29T03:59:59Z,4,2026-03-29T04:00:00Z"
    expect rows_of("--from 2026-03-29 --to 2026-03-29")
      == ["{numbers},add readings 2026-03-29T03:00:00..2026-03-29T03:59:59; add hour 2026-03-29T04"]

    _ = output_of("repair s")
    expect rows_of("--from 2026-03-29 --to 2026-03-29") == ["{numbers},add day 2026-03-29"]
  })
}

test "gas days meet at six on the local clock, across a missing hour" with scenarios {
  with_store(() => {
    expect totals_of("--from 2026-03-27 --to 2026-03-29 --day-start 06:00")
      == ["2026-03-27,24,1,1.5", "2026-03-28,23,2,5", "2026-03-29,24,1,4"]
    expect totals_of("--from 2026-03-29 --to 2026-04-01 --day-start -01:00 --by month")
      == ["2026-03-29..2026-03-31,71,2,11", "2026-04-01,24,1,10"]
  })
}

test "a total is one period of all the dates" with scenarios {
  with_store(() => {
    expect totals_of("--from 2026-03-28 --to 2026-04-01 --by total")
      == ["2026-03-28..2026-04-01,119,5,20.5"]
    expect totals_of("--from 2026-03-29 --to 2026-03-29 --by total") == ["2026-03-29,23,2,11"]
  })
}

test "a month's peak and off-peak hours add up to all of it" with scenarios {
  with_store(() => {
    _ = output_of("load s -", feed_of([("2026-09-29T00:00", 35 * 24, "1")]))
    october = "--from 2026-10-01 --to 2026-10-31 --by month"
    expect totals_of("{october} --peak 08:00-20:00") == ["2026-10-01..2026-10-31,264,264,264"]
    expect totals_of("{october} --off-peak 08:00-20:00") == ["2026-10-01..2026-10-31,481,481,481"]
    expect totals_of("{october} --peak 02:00-03:00 --peak-days sun")
      == ["2026-10-01..2026-10-31,5,5,5"]
    expect totals_of("{october} --off-peak 02:00-03:00 --peak-days sun")
      == ["2026-10-01..2026-10-31,740,740,740"]
    expect totals_of("{october} --peak 20:00-24:00") == ["2026-10-01..2026-10-31,88,88,88"]
  })
}

test "an explanation shows the spans, what was bypassed, and each piece" with scenarios {
  with_store(() => {
    _ = output_of("load s later.csv")
    gas_day = "--from 2026-03-28 --to 2026-03-28 --day-start 06:00"
    expect output_of("query s --offsets berlin.csv {gas_day} --explain") == """
      2026-03-28: 23 hours
        from 2026-03-28T05:00:00Z until 2026-03-29T04:00:00Z
        bypass hour 2026-03-29T03, which awaits repair
        bypass day 2026-03-29, which awaits repair
        bypass month 2026-03, which awaits repair
        add hour 2026-03-28T05: count 1, sum -2, low -2, high -2
        add readings 2026-03-29T03:00:00..2026-03-29T03:59:59: count 1, sum 3, low 3, high 3
        in all: count 2, sum 1, low -2, high 3

      """
  })
}

test "an explanation leaves out the summaries that don't touch its period" with scenarios {
  with_store(() => {
    _ = output_of("load s later.csv")
    expect output_of("query s --offsets berlin.csv --from 2026-03-28 --to 2026-03-28 --explain")
        .lines()
        .filter(line => line.contains("bypass"))
      == ["  bypass month 2026-03, which awaits repair"]
  })
}
