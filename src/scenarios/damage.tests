// Stores whose files are damaged.
import bytes
import server/scenarios { CommandResult, read_file_bytes, run_command, write_file }
import ../summary { Value }
import ./helpers { Use, first_readings, output_of, refusal, status_header, totals_of, with_store }
import ./stations { degree_days_in_park, with_stations }

// Cuts some bytes off the end of March's file, which is where its summaries are.
fn cut_march(bytes_lost: Int) {
  saved = read_file_bytes("s/2026-03.1.month") else panic("the first load wrote this")
  write_file("s/2026-03.1.month", saved[..max(saved.size - bytes_lost, 0)])
}

test "damaged summaries await repair" with scenarios {
  with_store(() => {
    cut_march(1)
    expect output_of("status s") == "{status_header}2026-03,4,7\n2026-04,1,0\n"
    expect output_of("repair s") == "7 repaired\n"
    expect output_of("export s") == first_readings
  })
}

test "a damaged month can be deleted and loaded again" with scenarios {
  with_store(() => {
    cut_march(1_000_000)
    expect run_command(each("status s", "repair s", "load s first.csv")) == refusal(
      "the file for 2026-03 is damaged or missing: delete all of that month, and load it again"
    )

    expect output_of("delete s --from 2026-03-01T00:00:00Z --until 2026-04-01T00:00:00Z")
      == "4 deleted\n"
    expect output_of("load s first.csv") == "4 added, 0 corrected, 1 unchanged\n"
    expect output_of("export s") == first_readings
  })
}

test "a damaged catalog stops every command, and asks for the whole folder" with scenarios {
  with_store(() => {
    write_file("s/catalog", "damaged")
    for arguments in Use.all.map(command => Text(command.arguments)) + ["status s", "export s"] {
      expect run_command(arguments) == refusal(
        "the store's catalog is damaged: put back the whole folder from a backup, and never the "
          + "catalog alone"
      )
    }
  })
}

// A reading in this hour, whose value is easy to find in a file.
fn marked_reading(hour: Str) -> Text { "time,value\n{hour}:40:00Z,1234.567891\n" }

// Adds the marked reading to a store that has had one change, and then damages its hour.
fn damage_hour(name: Str, hour: Str) {
  _ = output_of("load {name} -", marked_reading(hour))
  path = "{name}/{hour[..7]}.2.month"
  var saved = read_file_bytes(path) else panic("the load wrote this")

  // The value is stored first in its hour, and only then in its summaries.
  value = bytes.encode(Value(1234.567891))
  at = saved.find_bytes(value[value.size - 4..]) else panic("the value is in the file")
  saved[at] ^= 1
  write_file(path, saved)
}

test "a damaged hour is named, and can be deleted and loaded again" with scenarios {
  with_store(() => {
    damage_hour("s", "2026-06-01T12")
    from_half_past = "--from 2026-06-01 --to 2026-06-01 --day-start 14:30"
    damaged =
      refusal("the hour from 2026-06-01T12:00:00Z is damaged: delete all of it, and load it again")

    expect run_command("query s --offsets berlin.csv {from_half_past}") == damaged

    // An export finds it, though the status doesn't.
    expect run_command("export s")
      == CommandResult { ..damaged, stdout: "{first_readings}export failed\n" }
    expect output_of("status s").ends_with("2026-06,1,0\n")

    expect output_of("delete s --from 2026-06-01T12:00:00Z --until 2026-06-01T13:00:00Z")
      == "1 deleted\n"
    _ = output_of("load s -", marked_reading("2026-06-01T12"))
    expect totals_of(from_half_past) == ["2026-06-01,24,1,1234.567891"]
  })
}

test "damaged readings that are needed name their store, and aren't a gap" with scenarios {
  with_stations(() => {
    (name, time, is_needed) = each(
      ("park", "2026-11-02T05", true),
      ("park", "2026-11-01T12", true),
      ("park", "2026-11-04T05", false),
      ("airport", "2026-11-01T12", true),
      ("airport", "2026-11-02T05", false),
    )
    sound = degree_days_in_park("10-30", "11-03", "--fallback airport")
    damage_hour(name, time)
    expect degree_days_in_park("10-30", "11-03", "--fallback airport")
      == if is_needed {
        refusal(
          "{name}: the hour from {time}:00:00Z is damaged: delete all of it, and load it again"
        )
      } else {
        sound
      }
  })
}
