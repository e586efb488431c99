// Files of readings and offset tables that another program rewrites while they're read.
import file_details
import io
import sim
import system
import server/scenarios { CommandResult, main_host, run_command, start_command, write_file }
import ./helpers {
  feed_of, first_readings, output_of, pause_at_each_file_operation, refusal, reset_store,
  with_store,
}

// Writes over the front of a file, as `dd conv=notrunc` does.
fn overwrite(path: Path, text: Str) { io.open_to_write(path).write_at(0, text) }

fn file_changed(name: Str) -> CommandResult {
  refusal("{name}: the file changed while it was being read: try again once it's all written")
}

// Two of a load's file operations. By the 4th, it has taken the feed's size and time, but read none
// of it. By the 7th, it has read the first 256 KiB, which is as much as one read gives.
const before_the_first_read = 4
const between_two_reads = 7

test "a feed that's overwritten during its load stores no mix of its versions" with scenarios {
  operation = each(before_the_first_read, between_two_reads)
  with_store(() => {
    write_file("feed.csv", feed_of([("1970-01-01T00:00", 12_000, "19.9")], 10m))
    next = feed_of([("1970-01-01T00:00", 12_000, "20.1")], 10m)
    sim.sleep(1s)  // Otherwise both versions could have the same modification time.
    (outcome, _) = sim.pause_at_file_operation(
      operation,
      1m,
      () => run_command("load s feed.csv"),
      _ => main_host().run_function(() => overwrite("feed.csv", next)),
    )

    exported = output_of("export s")
    expect (exported.count(",19."), exported.count(",20.")) == (0, 0)
    expect outcome == file_changed("feed.csv")
  })
}

test "a feed whose writer is held up for a moment is refused" with scenarios {
  sim.set_max_delay(0s)  // Otherwise the writer's own calls lengthen its pause.
  with_store(() => {
    write_file("feed.csv", feed_of([("1970-01-01T00:00", 2, "19.9")], 10m))
    next = feed_of([("1970-01-01T00:00", 2, "20.1")], 10m)
    main_host().run_function(() => overwrite("feed.csv", next.cut('.').0))
    process = start_command("load s feed.csv")
    sim.sleep(40ms)
    main_host().run_function(() => overwrite("feed.csv", next))

    expect process.wait_for_exit(1m) == 1
    expect process.stderr() == file_changed("feed.csv").stderr
    expect output_of("export s") == first_readings
  })
}

test "a feed is loaded promptly, however far off its file's time is" with scenarios {
  with_store(() => {
    modified = system.FileTime.from_seconds(each(-1 << 50, 0, 1 << 32, 1 << 50))
    main_host().run_function(() => file_details.set_times("later.csv", modified, modified))
    expect start_command("load s later.csv").wait_for_exit(5s) == 0
  })
}

// How another program puts a new version of input.csv in place.
type Delivery = overwritten | backdated | emptied_first | renamed

fn Delivery.make(self, text: Str) {
  main_host().run_function(() => match self {
    :overwritten => overwrite("input.csv", text)
    :backdated => {
      before = io.open("input.csv").stat()
      overwrite("input.csv", text)
      file_details.set_times("input.csv", before.modified, before.modified)
    }
    :emptied_first => {
      io.open_to_write("input.csv").resize(0)
      overwrite("input.csv", text)
    }
    :renamed => io.save("input.csv", text)
  })
}

// Every command that reads a user's file, and the two cells that differ between its versions.
table Input   | arguments: Str     | old_cell: Str | new_cell: Str {
  load        | "load s input.csv" | "19.9"        | "20.1"
  query       | "query s --offsets input.csv --from 2026-03-28 --to 2026-03-29 --explain" | "+01:00" | "+02:30"
  degree_days | "degree-days s --offsets input.csv --from 2026-03-28 --to 2026-03-29 --base 18 --explain" | "+01:00" | "+02:30"
}

// A note of this size puts the two cells in separate reads.
const long_note = 300_000

fn Input.version(self, cell: Str, note_size: Int) -> Text {
  (header, last) = if self is :load { ("time,value", "0") } else { ("from,offset", "end") }
  "{header},note\n2026-01-01T00:00:00Z,{cell},{"n".repeat(note_size)}\n"
    + "2026-03-29T01:00:00Z,{cell},\n2027-01-01T00:00:00Z,{last},\n"
}

test "whenever and however a file is rewritten, it's used as it stood or refused" with scenarios {
  set_time_limit(120s)
  input = each(Input.all)
  (delivery, note_size) = each(
    (Delivery.overwritten, long_note),
    (Delivery.overwritten, long_note + 10),
    (Delivery.backdated, long_note),
    (Delivery.emptied_first, long_note),
    (Delivery.emptied_first, 10),
    (Delivery.renamed, long_note),
  )
  versions = [input.version(input.old_cell, long_note), input.version(input.new_cell, note_size)]
  with_store(() => {
    reset_store()
    refused = (file_changed("input.csv"), output_of("export s"))
    whole = versions.map(text => {
      reset_store()
      write_file("input.csv", text)
      (run_command(input.arguments), output_of("export s"))
    })

    expect whole[0] != whole[1] and whole.all(((outcome, _)) => outcome.exit_code == 0)

    pauses = pause_at_each_file_operation(
      input.arguments,
      prepare: () => {
        if input is :load { reset_store() }
        write_file("input.csv", versions[0])
      },
      meanwhile: _ => delivery.make(versions[1]),
      check: outcome => {
        found = (outcome, output_of("export s"))
        expect whole.has(found) or (found == refused and delivery != :renamed)
      },
    )

    expect pauses >= 5
  })
}
