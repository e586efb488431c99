// Degree days that are rounded by `--places`.
import server/scenarios { CommandResult, run_command, write_file }
import ./helpers { output_of, with_program }
import ./stations { settled, with_stations }

const town_readings = """
  time,value
  2026-01-29T04:00:00+01:00,-2.1
  2026-01-29T12:00:00+01:00,3.4
  2026-01-29T20:00:00+01:00,0.4
  2026-01-30T04:00:00+01:00,-1.5
  2026-01-30T12:00:00+01:00,1.625
  2026-01-30T20:00:00+01:00,-0.5
  2026-01-31T04:00:00+01:00,-1.2
  2026-01-31T12:00:00+01:00,1.5
  2026-01-31T20:00:00+01:00,-0.31
  2026-02-01T04:00:00+01:00,1
  2026-02-01T12:00:00+01:00,5.5
  2026-02-01T20:00:00+01:00,1
  2026-02-02T04:00:00+01:00,0.125
  2026-02-02T12:00:00+01:00,5
  2026-02-02T20:00:00+01:00,2
  2026-02-03T04:00:00+01:00,3.2
  2026-02-04T04:00:00+01:00,10
  2026-02-04T12:00:00+01:00,16
  2026-02-04T20:00:00+01:00,13

  """

fn with_town(scene: fn()) {
  winter = "from,offset\n2025-10-26T01:00:00Z,+01:00\n2026-03-29T01:00:00Z,end\n"
  with_program(() => {
    write_file("berlin.csv", winter)
    _ = output_of("init town")
    expect output_of("load town -", town_readings) == "19 added, 0 corrected, 0 unchanged\n"
    scene()
  })
}

fn degree_days_in_town(from: Str, to: Str, options: Str) -> CommandResult {
  dates = "--offsets berlin.csv --from 2026-{from} --to 2026-{to}"
  run_command("degree-days town {dates} --base 18 --max-gap 08:00 {options}")
}

test "degree days are given to the places of a confirmation" with scenarios {
  with_town(() => {
    expect degree_days_in_town("01-29", "02-04", "--places 2") == settled(
      [
        "2026-01-29,1,17.43,0.00,0.57,,",
        "2026-01-30,1,18.12,0.00,-0.12,,",
        "2026-01-31,1,18.00,0.00,0.00,,",
        "2026-02-01,1,15.50,0.00,2.50,,",
        "2026-02-02,1,15.62,0.00,2.38,,",
        "2026-02-03,1,,,,,2026-02-03",
        "2026-02-04,1,5.00,0.00,13.00,,",
      ],
      missing: 1,
    )
    expect degree_days_in_town("01-30", "02-02", "--places 0") == settled([
      "2026-01-30,1,18,0,0,,",
      "2026-01-31,1,18,0,0,,",
      "2026-02-01,1,16,0,2,,",
      "2026-02-02,1,16,0,2,,",
    ])
    expect degree_days_in_town("01-29", "02-04", "--by month --method midrange --places 3")
      == settled(
        [
          "2026-01-29..2026-01-31,3,53.138,0.000,0.862,,",
          "2026-02-01..2026-02-04,4,,,,,2026-02-03",
        ],
        missing: 1,
      )
    expect degree_days_in_town("01-30", "02-02", "--by total --places 6")
      == settled(["2026-01-30..2026-02-02,4,67.253333,0.000000,4.746667,,"])
  })
}

// The exact sums are 67.253333 and 4.746667, which would round to 67 and 5.
test "rounded months and totals are the sums of their rounded days" with scenarios {
  with_town(() => {
    expect degree_days_in_town("01-30", "02-02", "--by month --places 0")
      == settled(["2026-01-30..2026-01-31,2,36,0,0,,", "2026-02-01..2026-02-02,2,32,0,4,,"])
    expect degree_days_in_town("01-30", "02-02", "--by total --places 0")
      == settled(["2026-01-30..2026-02-02,4,68,0,4,,"])
  })
}

test "an explanation rounds its degrees as the rows do, and nothing else" with scenarios {
  with_stations(() => {
    command = "degree-days park --offsets new-york.csv --from 2026-11-01 --to 2026-11-02 --by total"
      + " --base 50.004999 --fallback airport --fallback-shift 0.123456"
    expect run_command("{command} --places 2")
      == settled(["2026-11-01..2026-11-02,2,9.96,2.32,92.36,2026-11-01,"])

    in_full = output_of("{command} --explain").lines().map(line => copy line)
    rounded = output_of("{command} --explain --places 2").lines().map(line => copy line)
    expect rounded.size == in_full.size
    expect rounded.filter(line => not in_full.has(line)) == [
      "  temperature 52.323456 (mean 52.2, shifted by 0.123456), base 50.004999: hdd 0.00, cdd 2.32",
      "  temperature 40.041667 (mean), base 50.004999: hdd 9.96, cdd 0.00",
      "2026-11-01..2026-11-02 in all: 2 days, hdd 9.96, cdd 2.32, cat 92.36",
    ]
  })
}
