// What `load`, `delete` and `repair` do to a store.
import file_details
import server/scenarios { main_host, run_command, write_file }
import ./helpers {
  Use, correct_two_months, first_readings, month_files, output_of, status_header, with_store,
}

test "what's loaded is exported, and loading it again changes nothing" with scenarios {
  with_store(() => {
    expect output_of("load s -", first_readings) == "0 added, 0 corrected, 5 unchanged\n"
    expect output_of("export s") == first_readings
    expect output_of("load s later.csv") == "2 added, 1 corrected, 1 unchanged\n"
  })
}

test "a correction leaves summaries to repair" with scenarios {
  with_store(() => {
    _ = output_of("load s later.csv")
    expect output_of("status s") == "{status_header}2026-03,4,3\n2026-04,2,0\n2026-05,1,0\n"
    expect output_of("repair s") == "3 repaired\n"
    expect output_of("status s") == "{status_header}2026-03,4,0\n2026-04,2,0\n2026-05,1,0\n"
  })
}

test "a deletion takes its first time and leaves its last" with scenarios {
  with_store(() => {
    expect output_of("delete s --from 2026-03-28T05:00:00Z --until 2026-03-29T04:00:00Z")
      == "2 deleted\n"
    expect output_of("delete s --from 2026-04-01T00:00:00Z --until end") == "1 deleted\n"
    expect output_of("export s") == "time,value\n2026-03-28T04:30:00Z,1.5\n2026-03-29T04:00:00Z,4\n"
    expect output_of("status s") == "{status_header}2026-03,2,3\n"
    expect run_command(
      "delete s --from 2026-04-01T00:00:00Z --until 2026-03-01T00:00:00Z"
    ).exit_code == 2
  })
}

// The mode and the group of a file in s.
fn permissions_of(name: Str) -> (Int, Int)? {
  found = main_host().run_function(() => file_details.metadata("s/{name}", follow: false))
  found.map(file => (file.mode, file.group))
}

test "whatever the umask, a change gives the catalog's permissions to just the files that it writes"
    with scenarios {
  change = each(Use.load, Use.delete, Use.repair)
  (mode, umask) = (each(0o600, 0o640, 0o664, 0o666), each(0, 0o022, 0o077))
  with_store(() => {
    correct_two_months()
    _ = output_of("load s -", "time,value\n2026-08-01T00:00:00Z,9\n")
    august = "2026-08.3.month"
    as_it_was = permissions_of(august)

    // An interrupted change left this, under the name that the next one needs.
    write_file("s/2026-03.4.month", "unfinished")

    group = 50
    main_host().run_function(() => {
      file_details.chown("s/catalog", none, group)
      file_details.chmod("s/catalog", mode)
    })

    main_host().edit_disk(disk => { disk.default_umask = umask })
    _ = output_of(change.arguments)

    expect month_files().has("2026-03.4.month") and month_files().has(august)
    for name in month_files() + ["catalog"] {
      expect permissions_of(name) == if name == august { as_it_was } else { (mode, group) }
    }
  })
}
