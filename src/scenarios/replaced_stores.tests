// A command stays in one store, even if another takes its name meanwhile.
import file_details
import io
import sim
import server/scenarios { CommandResult, main_host, run_command }
import ./helpers {
  Use, month_files, output_of, pause_at_each_file_operation, reset_store, with_store,
}

const other_readings = "time,value\n2026-03-28T04:30:00Z,8\n2026-08-01T00:00:00Z,9\n"

// How the name s comes to mean another store, such as a backup. The first store ends up as was_s.
type Replacement = moved | relinked

// Makes the other store, t, and gets s ready to be replaced.
fn Replacement.prepare(self) {
  _ = output_of("init t")
  _ = output_of("load t -", other_readings)
  if self is :moved { return }

  main_host().run_function(() => {
    io.rename("s", "was_s")
    file_details.make_symlink("was_s", "s")
  })
}

fn Replacement.make(self) {
  main_host().run_function(() => match self {
    :moved => {
      io.rename("s", "was_s")
      io.rename("t", "s")
    }
    :relinked => {
      io.remove("s")
      file_details.make_symlink("t", "s")
    }
  })
}

// By this file operation, loading later.csv has written March's new file, but no other, and has yet
// to save the catalog. If it went on by the store's name, it would finish in the other store.
const halfway_through_a_load = 40

test "a store that's moved into place during a load keeps its readings" with scenarios {
  with_store(() => {
    Replacement.moved.prepare()
    (_, files_at_the_pause) = sim.pause_at_file_operation(
      halfway_through_a_load,
      1m,
      () => run_command("load s later.csv"),
      _ => {
        files = month_files()
        Replacement.moved.make()
        files
      },
    )

    expect files_at_the_pause == ["2026-03.1.month", "2026-03.2.month", "2026-04.1.month"]
    expect output_of("export s") == other_readings
  })
}

// Starts again with two new stores.
fn Replacement.reset(self) {
  main_host().run_function(() => for name in ["t", "was_s"] { io.remove_tree("./{name}") })
  reset_store()
  @prepare()
}

// What each store holds, once s has been replaced.
fn both_stores() -> List<CommandResult> {
  ["export s", "status s", "export was_s", "status was_s"].map(arguments => run_command(arguments))
}

test "whenever its store is replaced, a command acts wholly on one of the two" with scenarios {
  set_time_limit(120s)
  (arguments, replacement) = (each(Use.all).arguments, each(Replacement.all))
  with_store(() => {
    replacement.reset()
    before_it_is_replaced = run_command(arguments)
    replacement.make()
    on_the_first = (before_it_is_replaced, both_stores())

    replacement.reset()
    replacement.make()
    on_the_second = (run_command(arguments), both_stores())

    pauses = pause_at_each_file_operation(
      arguments,
      prepare: () => replacement.reset(),
      meanwhile: _ => replacement.make(),
      check: outcome => {
        found = (outcome, both_stores())
        expect found == on_the_first or found == on_the_second
      },
    )

    expect pauses >= 5
  })
}
