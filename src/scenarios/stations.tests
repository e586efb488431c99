// The weather stations that tests of degree days share.
import server/scenarios { CommandResult, run_command, write_file }
import ./helpers { feed_of, output_of, with_program }

pub fn make_station(name: Str, runs: [(Str, Int, Str)]) {
  _ = output_of("init {name}")
  _ = output_of("load {name} -", feed_of(runs))
}

pub const new_york = """
  from,offset
  2026-03-08T07:00:00Z,-04:00
  2026-11-01T06:00:00Z,-05:00
  2027-03-14T07:00:00Z,end
  """

// The park lacks one hour of November 1, all but one of the 3rd, and the first of the 4th. The
// airport has October 31, November 1 and 3, and just that first hour of the 4th.
pub fn with_stations(scene: fn()) {
  with_program(() => {
    write_file("new-york.csv", new_york)
    make_station("park", [
      ("2026-10-30T04:00", 8, "64"),
      ("2026-10-30T12:00", 16, "70"),
      ("2026-10-31T04:00", 12, "57"),
      ("2026-10-31T16:00", 12, "63"),
      ("2026-11-01T04:00", 2, "50"),
      ("2026-11-01T07:00", 10, "50"),
      ("2026-11-01T17:00", 12, "55"),
      ("2026-11-02T05:00", 23, "40"),
      ("2026-11-03T04:00", 1, "41"),
      ("2026-11-04T06:00", 23, "45"),
    ])
    make_station("airport", [
      ("2026-10-31T04:00", 24, "80"),
      ("2026-11-01T04:00", 24, "52"),
      ("2026-11-02T04:00", 1, "57"),
      ("2026-11-03T05:51", 12, "66"),
      ("2026-11-03T17:51", 12, "69"),
      ("2026-11-04T05:00", 1, "46"),
    ])
    scene()
  })
}

pub fn degree_days_in_park(from: Str, to: Str, options: Str = "") -> CommandResult {
  run_command(
    "degree-days park --offsets new-york.csv --from 2026-{from} --to 2026-{to} --base 65 {options}"
  )
}

// What `degree-days` prints for these rows, if this many days are missing.
pub fn settled(rows: [Str], missing: Int = 0) -> CommandResult {
  warned =
    "rollups: warning: {missing} {if missing == 1 { "day is" } else { "days are" }} missing, "
      + "and a period with a missing day has no sums\n"
  CommandResult {
    stdout: "period,days,hdd,cdd,cat,filled,missing\n{rows.join("\n")}\n",
    stderr: if missing > 0 { warned } else { "" },
  }
}
