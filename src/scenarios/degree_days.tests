// Which days are complete, filled, missing or skipped, and what `degree-days` prints for them.
import server/scenarios { run_command, write_file }
import ../store
import ./helpers { output_of, refusal, with_program }
import ./stations { degree_days_in_park, make_station, settled, with_stations }

test "a complete day has degrees, and any other is missing" with scenarios {
  with_stations(() => {
    expect degree_days_in_park("10-30", "11-04") == settled(
      [
        "2026-10-30,1,0,3,68,,",
        "2026-10-31,1,5,0,60,,",
        "2026-11-01,1,,,,,2026-11-01",
        "2026-11-02,1,24.958333,0,40.041667,,",
        "2026-11-03,1,,,,,2026-11-03",
        "2026-11-04,1,,,,,2026-11-04",
      ],
      missing: 3,
    )
    expect degree_days_in_park("10-30", "11-02", "--by month --method midrange --max-gap 02:00")
      == settled(["2026-10-30..2026-10-31,2,5,2,127,,", "2026-11-01..2026-11-02,2,37,0,93,,"])
  })
}

test "a day that isn't complete is filled if the fallback has all of it" with scenarios {
  with_stations(() => {
    expect degree_days_in_park("10-30", "11-05", "--by month --fallback airport") == settled(
      [
        "2026-10-30..2026-10-31,2,5,3,128,,",
        "2026-11-01..2026-11-05,5,,,,2026-11-01; 2026-11-03,2026-11-04..2026-11-05",
      ],
      missing: 2,
    )
    expect degree_days_in_park(
      "10-30",
      "11-03",
      "--by total --fallback airport --fallback-shift -1.5",
    ) == settled(["2026-10-30..2026-11-03,5,44.258333,4,284.741667,2026-11-01; 2026-11-03,"])
  })
}

test "the shift is added after rounding" with scenarios {
  with_stations(() => {
    make_station("pier", [("2026-11-03T05:00", 12, "0"), ("2026-11-03T17:00", 12, "0.000001")])
    options = "--fallback pier --fallback-shift 0.000001 --method {each("mean", "midrange")}"
    expect degree_days_in_park("11-03", "11-03", options)
      == settled(["2026-11-03,1,64.999999,0,0.000001,2026-11-03,"])
  })
}

test "a fallback has to be a store, even if no day needs it" with scenarios {
  with_stations(() => {
    expect degree_days_in_park("10-30", "10-30", "--fallback pier")
      == refusal("pier: there's no store here (`rollups init` makes one)")
    expect degree_days_in_park("10-30", "10-30", "--fallback new-york.csv")
      == refusal("new-york.csv: it isn't a folder")
    write_file("airport/catalog", "damaged")
    expect degree_days_in_park("10-30", "10-30", "--fallback airport")
      == refusal("airport: {store.Problem.damaged_catalog.message}")
  })
}

test "a date that a country skipped adds nothing, and isn't missing" with scenarios {
  with_stations(() => {
    write_file(
      "samoa.csv",
      "from,offset\n2011-09-24T14:00:00Z,-10:00\n2011-12-30T10:00:00Z,+14:00\n2012-03-31T14:00:00Z,end",
    )
    make_station("apia", [("2011-12-29T10:00", 48, "27")])
    dates = "--offsets samoa.csv --from 2011-12-29 --to 2011-12-31 --base -0.5"
    expect run_command("degree-days apia {dates}")
      == settled(["2011-12-29,1,0,27.5,27,,", "2011-12-30,0,0,0,0,,", "2011-12-31,1,0,27.5,27,,"])
    expect run_command("degree-days park {dates} --by total")
      == settled(["2011-12-29..2011-12-31,2,,,,,2011-12-29; 2011-12-31"], missing: 2)
  })
}

// Samoa skipped 2011-12-30, when its clocks went from -10:00 to +14:00.
const apia_readings = """
  time,value
  2011-12-29T12:00:00-10:00,30.5
  2011-12-29T20:00:00-10:00,27
  2011-12-31T04:00:00+14:00,24.35
  2011-12-31T12:00:00+14:00,31
  2011-12-31T20:00:00+14:00,27.5
  2012-01-01T04:00:00+14:00,24.1

  """

test "a date is skipped only if its trading day has no time in it at all" with scenarios {
  with_program(() => {
    _ = output_of("init apia")
    expect output_of("load apia -", apia_readings) == "6 added, 0 corrected, 0 unchanged\n"
    write_file(
      "samoa.csv",
      "from,offset\n2011-10-01T00:00:00Z,-10:00\n2011-12-30T10:00:00Z,+14:00\n2012-03-01T00:00:00Z,end\n",
    )
    command = "degree-days apia --offsets samoa.csv --base 18 --max-gap 08:00 --places 1"
    expect run_command("{command} --from 2011-12-29 --to 2011-12-31 --day-start 06:00") == settled([
      "2011-12-29,1,0.0,10.8,28.8,,",
      "2011-12-30,1,0.0,6.4,24.4,,",
      "2011-12-31,1,0.0,9.5,27.5,,",
    ])
    expect run_command("{command} --from 2011-12-30 --to 2011-12-30")
      == settled(["2011-12-30,0,0.0,0.0,0.0,,"])
  })
}

test "an explanation shows each day's spans, gaps, store, pieces and degrees" with scenarios {
  with_stations(() => {
    make_station("pier", [
      ("2026-11-03T05:30", 1, "60"),
      ("2026-11-03T17:00", 1, "61"),
      ("2026-11-05T06:00", 1, "0"),
    ])
    _ = output_of("delete park --from 2026-11-04T07:00:00Z --until 2026-11-05T04:00:00Z")
    _ = output_of("load park -", "time,value\n2026-11-04T16:00:00Z,48\n")
    options = "--by total --max-gap 12:00 --fallback pier --fallback-shift 5 --explain"
    outcome = degree_days_in_park("11-03", "11-05", options)
    expect (outcome.exit_code, outcome.stderr) == (0, settled([], missing: 1).stderr)
    expect outcome.stdout == """
      2026-11-03: 24 hours
        from 2026-11-03T05:00:00Z until 2026-11-04T05:00:00Z
        not complete in park: no reading between the day's start and the day's end
        filled from pier
        add day 2026-11-03: count 2, sum 121, low 60, high 61
        in all: count 2, sum 121, low 60, high 61
        temperature 65.5 (mean 60.5, shifted by 5), base 65: hdd 0, cdd 0.5
      2026-11-04: 24 hours
        from 2026-11-04T05:00:00Z until 2026-11-05T05:00:00Z
        complete in park
        bypass day 2026-11-04, which awaits repair
        bypass day 2026-11-05, which awaits repair
        bypass month 2026-11, which awaits repair
        add hour 2026-11-04T06: count 1, sum 45, low 45, high 45
        add hour 2026-11-04T16: count 1, sum 48, low 48, high 48
        add hour 2026-11-05T04: count 1, sum 45, low 45, high 45
        in all: count 3, sum 138, low 45, high 48
        temperature 46 (mean), base 65: hdd 19, cdd 0
      2026-11-05: 24 hours
        from 2026-11-05T05:00:00Z until 2026-11-06T05:00:00Z
        not complete in park: no reading between the day's start and the day's end
        not complete in pier: no reading between 2026-11-05T06:00:00Z and the day's end
        missing
      2026-11-03..2026-11-05 in all: 3 days, no sums, with 1 missing

      """
    expect degree_days_in_park("11-01", "11-01", "--explain").stdout.lines()[2]
      == "  not complete in park: no reading between 2026-11-01T05:00:00Z and 2026-11-01T07:00:00Z"
    expect degree_days_in_park("10-30", "10-31", "--by month --explain").stdout.lines().last()
      == "2026-10-30..2026-10-31 in all: 2 days, hdd 5, cdd 3, cat 128"
  })
}
