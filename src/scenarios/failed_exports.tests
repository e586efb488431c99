// An export that stops partway never passes for a whole one.
import csv
import server/scenarios { CommandResult, main_host, read_file_bytes, run_command, write_file }
import ./helpers { first_readings, output_of, refusal, with_store }

test "an export that stops at damage says so, and can't be loaded" with scenarios {
  with_store(() => {
    write_file("s/2026-04.1.month", "damaged\n")
    exported = run_command("export s")
    _ = output_of("init t")
    expect run_command("load t -", input: exported.stdout)
      == refusal("-, line 6: {csv.ErrorKind.wrong_cell_count.message()}")
    expect output_of("export t") == "time,value\n"

    damaged = refusal(
      "the file for 2026-04 is damaged or missing: delete all of that month, and load it again"
    )
    march = first_readings.lines()[..5].join("\n")
    expect exported == CommandResult { ..damaged, stdout: "{march}\nexport failed\n" }
  })
}

// Pipes an export of s into t, which has to take all of the readings or refuse them. Returns
// whether the export failed.
fn check_copy() -> Bool {
  exported = run_command("export s")
  main_host().edit_disk(disk => { disk.failing_calls = [] })
  loaded = run_command("load t -", input: exported.stdout)
  expect loaded.exit_code == exported.exit_code
  if exported.exit_code == 0 {
    expect exported.stdout == first_readings
  } else if not exported.stdout.is_empty() {
    expect exported.stdout.ends_with("\nexport failed\n")
    expect first_readings.starts_with(exported.stdout.trim_suffix("export failed\n"))
  }

  exported.exit_code != 0
}

test "wherever a store is damaged, its export is loaded whole or not at all" with scenarios {
  name = "s/{each("catalog", "2026-03.1.month", "2026-04.1.month")}"
  with_store(() => {
    _ = output_of("init t")
    saved = read_file_bytes(name) else panic("the first load wrote this")
    var failures = 0
    for at in 0..saved.size {
      write_file(name, concat([saved[..at], [saved[at] ^ 1], saved[at + 1..]]))
      if check_copy() { failures += 1 }
    }

    expect failures > 10
  })
}

test "wherever the disk fails an export, it's loaded whole or not at all" with scenarios {
  with_store(() => {
    _ = output_of("init t")
    failures = List.filled_by(60, call => {
      main_host().edit_disk(disk => { disk.failing_calls = [call] })
      check_copy()
    })

    expect failures.has(true) and not failures.last_items(20).has(true)
  })
}
