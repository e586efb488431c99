// These tests run the real main on a simulated machine.
import server/scenarios { CommandResult, run_command, start_command, write_file }
import ./scenarios/helpers { first_readings, output_of, refusal, state, with_program, with_store }
import ./scenarios/stations { degree_days_in_park, make_station, settled, with_stations }

test "a mistyped name is refused" with scenarios {
  with_store(() => {
    expect run_command("load t first.csv")
      == refusal("there's no store here (`rollups init` makes one)")
    expect run_command("load s x.csv") == refusal("x.csv: no such file or folder")
    expect run_command("lode s first.csv").exit_code == 2
  })
}

test "options that make no sense are refused" with scenarios {
  with_store(() => {
    wrong = each(
      "--day-start 6",
      "--peak 08:00-20:00 --off-peak 08:00-20:00",
      "--peak-days mon",
      "--peak 08:00-20:00 --peak-days weekdays",
      "--by year",
    )
    outcome = run_command("query s --offsets berlin.csv --from 2026-03-02 --to 2026-03-02 {wrong}")
    expect (outcome.exit_code, outcome.stdout) == (2, "")
  })
}

test "an option that's given twice is refused, and neither value is dropped" with scenarios {
  with_store(() => {
    query = "query s --offsets berlin.csv --from 2026-03-27 --to 2026-03-28"
    outcome = run_command(
      each(
        "{query} --peak 06:00-09:00 --peak 17:00-20:00",
        "{query} --off-peak 06:00-09:00 --off-peak 17:00-20:00",
        "{query} --peak 06:00-09:00 --peak-days fri --peak-days sat",
        "{query} --from 2026-03-01 --to 2026-03-02",
        "delete s --from 2026-03-28T00:00:00Z --until 2026-03-29T00:00:00Z --until end",
      )
    )

    expect (outcome.exit_code, outcome.stdout) == (2, "")
    expect output_of("export s") == first_readings
  })
}

test "a reader that goes away ends the tool quietly" with scenarios {
  with_store(() => {
    process = start_command(each(state))
    process.close_output()
    expect process.wait_for_exit(1m) == 141
  })
}

test "a complete day has degrees, and any other is missing" with scenarios {
  with_stations(() => {
    expect degree_days_in_park("10-30", "11-04") == settled(
      [
        "2026-10-30,1,0,3,68,,",
        "2026-10-31,1,5,0,60,,",
        "2026-11-01,1,,,,,2026-11-01",
        "2026-11-02,1,24.958333,0,40.041667,,",
        "2026-11-03,1,,,,,2026-11-03",
        "2026-11-04,1,,,,,2026-11-04",
      ],
      missing: 3,
    )
    expect degree_days_in_park("10-30", "11-02", "--by month --method midrange --max-gap 02:00")
      == settled(["2026-10-30..2026-10-31,2,5,2,127,,", "2026-11-01..2026-11-02,2,37,0,93,,"])
  })
}

test "a date that a country skipped adds nothing, and isn't missing" with scenarios {
  with_stations(() => {
    write_file(
      "samoa.csv",
      "from,offset\n2011-09-24T14:00:00Z,-10:00\n2011-12-30T10:00:00Z,+14:00\n2012-03-31T14:00:00Z,end",
    )
    make_station("apia", [("2011-12-29T10:00", 48, "27")])
    dates = "--offsets samoa.csv --from 2011-12-29 --to 2011-12-31 --base -0.5"
    expect run_command("degree-days apia {dates}")
      == settled(["2011-12-29,1,0,27.5,27,,", "2011-12-30,0,0,0,0,,", "2011-12-31,1,0,27.5,27,,"])
    expect run_command("degree-days park {dates} --by total")
      == settled(["2011-12-29..2011-12-31,2,,,,,2011-12-29; 2011-12-31"], missing: 2)
  })
}

test "degree days' options that make no sense are refused" with scenarios {
  with_stations(() => {
    wrong = each(
      "",
      "--base warm",
      "--base 65.0000001",
      "--base 65 --base 18",
      "--base 65 --method median",
      "--base 65 --max-gap 00:00",
      "--base 65 --peak 08:00-20:00",
      "--base 65 --fallback-shift 0",
      "--base 65 --fallback airport --fallback-shift 1,5",
      "--base 65 --places 7",
      "--base 65 --places -1",
      "--base 65 --places 2.0",
      "--base 65 --places two",
      "--base 65 --places=",
      "--base 65 --places",
      "--base 65 --places 2 --places 3",
    )
    outcome = run_command(
      "degree-days park --offsets new-york.csv --from 2026-10-30 --to 2026-10-30 {wrong}"
    )
    expect (outcome.exit_code, outcome.stdout) == (2, "")
  })
}

test "a day that isn't complete is filled if the fallback has all of it" with scenarios {
  with_stations(() => {
    expect degree_days_in_park("10-30", "11-05", "--by month --fallback airport") == settled(
      [
        "2026-10-30..2026-10-31,2,5,3,128,,",
        "2026-11-01..2026-11-05,5,,,,2026-11-01; 2026-11-03,2026-11-04..2026-11-05",
      ],
      missing: 2,
    )
    expect degree_days_in_park(
      "10-30",
      "11-03",
      "--by total --fallback airport --fallback-shift -1.5",
    ) == settled(["2026-10-30..2026-11-03,5,44.258333,4,284.741667,2026-11-01; 2026-11-03,"])
  })
}

test "the shift is added after rounding" with scenarios {
  with_stations(() => {
    make_station("pier", [("2026-11-03T05:00", 12, "0"), ("2026-11-03T17:00", 12, "0.000001")])
    options = "--fallback pier --fallback-shift 0.000001 --method {each("mean", "midrange")}"
    expect degree_days_in_park("11-03", "11-03", options)
      == settled(["2026-11-03,1,64.999999,0,0.000001,2026-11-03,"])
  })
}

test "a fallback has to be a store, even if no day needs it" with scenarios {
  with_stations(() => {
    expect degree_days_in_park("10-30", "10-30", "--fallback pier")
      == refusal("pier: there's no store here (`rollups init` makes one)")
    expect degree_days_in_park("10-30", "10-30", "--fallback new-york.csv")
      == refusal("new-york.csv: it isn't a folder")
    write_file("airport/catalog", "damaged")
    expect degree_days_in_park("10-30", "10-30", "--fallback airport")
      == refusal("airport: {store.Problem.damaged_catalog.message}")
  })
}

test "an explanation shows each day's spans, gaps, store, pieces and degrees" with scenarios {
  with_stations(() => {
    make_station("pier", [
      ("2026-11-03T05:30", 1, "60"),
      ("2026-11-03T17:00", 1, "61"),
      ("2026-11-05T06:00", 1, "0"),
    ])
    _ = output_of("delete park --from 2026-11-04T07:00:00Z --until 2026-11-05T04:00:00Z")
    _ = output_of("load park -", "time,value\n2026-11-04T16:00:00Z,48\n")
    options = "--by total --max-gap 12:00 --fallback pier --fallback-shift 5 --explain"
    outcome = degree_days_in_park("11-03", "11-05", options)
    expect (outcome.exit_code, outcome.stderr) == (0, settled([], missing: 1).stderr)
    expect outcome.stdout == """
      2026-11-03: 24 hours
        from 2026-11-03T05:00:00Z until 2026-11-04T05:00:00Z
        not complete in park: no reading between the day's start and the day's end
        filled from pier
        add day 2026-11-03: count 2, sum 121, low 60, high 61
        in all: count 2, sum 121, low 60, high 61
        temperature 65.5 (mean 60.5, shifted by 5), base 65: hdd 0, cdd 0.5
      2026-11-04: 24 hours
        from 2026-11-04T05:00:00Z until 2026-11-05T05:00:00Z
        complete in park
        bypass day 2026-11-04, which awaits repair
        bypass day 2026-11-05, which awaits repair
        bypass month 2026-11, which awaits repair
        add hour 2026-11-04T06: count 1, sum 45, low 45, high 45
        add hour 2026-11-04T16: count 1, sum 48, low 48, high 48
        add hour 2026-11-05T04: count 1, sum 45, low 45, high 45
        in all: count 3, sum 138, low 45, high 48
        temperature 46 (mean), base 65: hdd 19, cdd 0
      2026-11-05: 24 hours
        from 2026-11-05T05:00:00Z until 2026-11-06T05:00:00Z
        not complete in park: no reading between the day's start and the day's end
        not complete in pier: no reading between 2026-11-05T06:00:00Z and the day's end
        missing
      2026-11-03..2026-11-05 in all: 3 days, no sums, with 1 missing

      """
    expect degree_days_in_park("11-01", "11-01", "--explain").stdout.lines()[2]
      == "  not complete in park: no reading between 2026-11-01T05:00:00Z and 2026-11-01T07:00:00Z"
    expect degree_days_in_park("10-30", "10-31", "--by month --explain").stdout.lines().last()
      == "2026-10-30..2026-10-31 in all: 2 days, hdd 5, cdd 3, cat 128"
  })
}

const town_readings = """
  time,value
  2026-01-29T04:00:00+01:00,-2.1
  2026-01-29T12:00:00+01:00,3.4
  2026-01-29T20:00:00+01:00,0.4
  2026-01-30T04:00:00+01:00,-1.5
  2026-01-30T12:00:00+01:00,1.625
  2026-01-30T20:00:00+01:00,-0.5
  2026-01-31T04:00:00+01:00,-1.2
  2026-01-31T12:00:00+01:00,1.5
  2026-01-31T20:00:00+01:00,-0.31
  2026-02-01T04:00:00+01:00,1
  2026-02-01T12:00:00+01:00,5.5
  2026-02-01T20:00:00+01:00,1
  2026-02-02T04:00:00+01:00,0.125
  2026-02-02T12:00:00+01:00,5
  2026-02-02T20:00:00+01:00,2
  2026-02-03T04:00:00+01:00,3.2
  2026-02-04T04:00:00+01:00,10
  2026-02-04T12:00:00+01:00,16
  2026-02-04T20:00:00+01:00,13

  """

fn with_town(scene: fn()) {
  winter = "from,offset\n2025-10-26T01:00:00Z,+01:00\n2026-03-29T01:00:00Z,end\n"
  with_program(() => {
    write_file("berlin.csv", winter)
    _ = output_of("init town")
    expect output_of("load town -", town_readings) == "19 added, 0 corrected, 0 unchanged\n"
    scene()
  })
}

fn degree_days_in_town(from: Str, to: Str, options: Str) -> CommandResult {
  dates = "--offsets berlin.csv --from 2026-{from} --to 2026-{to}"
  run_command("degree-days town {dates} --base 18 --max-gap 08:00 {options}")
}

test "degree days are given to the places of a confirmation" with scenarios {
  with_town(() => {
    expect degree_days_in_town("01-29", "02-04", "--places 2") == settled(
      [
        "2026-01-29,1,17.43,0.00,0.57,,",
        "2026-01-30,1,18.12,0.00,-0.12,,",
        "2026-01-31,1,18.00,0.00,0.00,,",
        "2026-02-01,1,15.50,0.00,2.50,,",
        "2026-02-02,1,15.62,0.00,2.38,,",
        "2026-02-03,1,,,,,2026-02-03",
        "2026-02-04,1,5.00,0.00,13.00,,",
      ],
      missing: 1,
    )
    expect degree_days_in_town("01-30", "02-02", "--places 0") == settled([
      "2026-01-30,1,18,0,0,,",
      "2026-01-31,1,18,0,0,,",
      "2026-02-01,1,16,0,2,,",
      "2026-02-02,1,16,0,2,,",
    ])
    expect degree_days_in_town("01-29", "02-04", "--by month --method midrange --places 3")
      == settled(
        [
          "2026-01-29..2026-01-31,3,53.138,0.000,0.862,,",
          "2026-02-01..2026-02-04,4,,,,,2026-02-03",
        ],
        missing: 1,
      )
    expect degree_days_in_town("01-30", "02-02", "--by total --places 6")
      == settled(["2026-01-30..2026-02-02,4,67.253333,0.000000,4.746667,,"])
  })
}

// The exact sums are 67.253333 and 4.746667, which would round to 67 and 5.
test "rounded months and totals are the sums of their rounded days" with scenarios {
  with_town(() => {
    expect degree_days_in_town("01-30", "02-02", "--by month --places 0")
      == settled(["2026-01-30..2026-01-31,2,36,0,0,,", "2026-02-01..2026-02-02,2,32,0,4,,"])
    expect degree_days_in_town("01-30", "02-02", "--by total --places 0")
      == settled(["2026-01-30..2026-02-02,4,68,0,4,,"])
  })
}

// Samoa skipped 2011-12-30, when its clocks went from -10:00 to +14:00.
const apia_readings = """
  time,value
  2011-12-29T12:00:00-10:00,30.5
  2011-12-29T20:00:00-10:00,27
  2011-12-31T04:00:00+14:00,24.35
  2011-12-31T12:00:00+14:00,31
  2011-12-31T20:00:00+14:00,27.5
  2012-01-01T04:00:00+14:00,24.1

  """

test "a date is skipped only if its trading day has no time in it at all" with scenarios {
  with_program(() => {
    _ = output_of("init apia")
    expect output_of("load apia -", apia_readings) == "6 added, 0 corrected, 0 unchanged\n"
    write_file(
      "samoa.csv",
      "from,offset\n2011-10-01T00:00:00Z,-10:00\n2011-12-30T10:00:00Z,+14:00\n2012-03-01T00:00:00Z,end\n",
    )
    command = "degree-days apia --offsets samoa.csv --base 18 --max-gap 08:00 --places 1"
    expect run_command("{command} --from 2011-12-29 --to 2011-12-31 --day-start 06:00") == settled([
      "2011-12-29,1,0.0,10.8,28.8,,",
      "2011-12-30,1,0.0,6.4,24.4,,",
      "2011-12-31,1,0.0,9.5,27.5,,",
    ])
    expect run_command("{command} --from 2011-12-30 --to 2011-12-30")
      == settled(["2011-12-30,0,0.0,0.0,0.0,,"])
  })
}

test "an explanation rounds its degrees as the rows do, and nothing else" with scenarios {
  with_stations(() => {
    command = "degree-days park --offsets new-york.csv --from 2026-11-01 --to 2026-11-02 --by total"
      + " --base 50.004999 --fallback airport --fallback-shift 0.123456"
    expect run_command("{command} --places 2")
      == settled(["2026-11-01..2026-11-02,2,9.96,2.32,92.36,2026-11-01,"])

    in_full = output_of("{command} --explain").lines().map(line => copy line)
    rounded = output_of("{command} --explain --places 2").lines().map(line => copy line)
    expect rounded.size == in_full.size
    expect rounded.filter(line => not in_full.has(line)) == [
      "  temperature 52.323456 (mean 52.2, shifted by 0.123456), base 50.004999: hdd 0.00, cdd 2.32",
      "  temperature 40.041667 (mean), base 50.004999: hdd 9.96, cdd 0.00",
      "2026-11-01..2026-11-02 in all: 2 days, hdd 9.96, cdd 2.32, cat 92.36",
    ]
  })
}

test "a query takes no places" with scenarios {
  with_town(() => {
    command = "query town --offsets berlin.csv --from 2026-01-29 --to 2026-01-29"
    expect ["", "--places 2"].map(option => run_command("{command} {option}").exit_code) == [0, 2]
  })
}
