// Changes that meet a kill, a power cut or a failing disk.
import io
import server/scenarios { CommandResult, check_all_or_nothing, main_host, run_command }
import ./helpers { Use, correct_two_months, output_of, refusal, reset_store, state, with_store }

test "whatever fails, a change is made whole or not at all" with scenarios {
  set_time_limit(120s)
  change = each(Use.load, Use.delete, Use.repair)
  with_store(() => {
    correct_two_months()
    check_all_or_nothing(change.arguments, reads: state)
  })
}

test "whatever fails, a new store is made whole or not at all" with scenarios {
  with_store(() => check_all_or_nothing("init t", reads: ["status t"]))
}

const may_be_saved = ": the change may have been saved, and is safe to run again"

test "a load whose last sync fails says that it may have been saved" with scenarios {
  with_store(() => {
    // The load syncs the month's new file, its name in the folder, and the new catalog. It then
    // renames that catalog into place, and syncs the folder again, which is the sync that fails.
    main_host().edit_disk(disk => { disk.syncs_before_failure = 3 })
    outcome = run_command("load s -", input: "time,value\n2026-04-01T00:00:00Z,11\n")
    expect output_of("export s").ends_with(",11\n")
    expect outcome == refusal("s/catalog: the system reported an error{may_be_saved}")
  })
}

// How a disk fails, once it has let some steps through.
type Breakdown = one_call | every_call | every_change | every_sync

fn Breakdown.run(self, arguments: Str, steps: Int) -> CommandResult {
  main_host().edit_disk(disk => match self {
    :one_call => disk.failing_calls = [steps]
    :every_call => disk.failing_calls = [steps] + List.filled(100, 0)
    :every_change => disk.failing_changes = [steps] + List.filled(100, 0)
    :every_sync => disk.syncs_before_failure = steps
  })

  outcome = run_command(arguments)
  main_host().edit_disk(disk => {
    disk.failing_calls = []
    disk.failing_changes = []
    disk.syncs_before_failure = none
  })

  outcome
}

test "wherever a change fails, it says that it may have been saved just if readers see it"
    with scenarios {
  set_time_limit(120s)
  (change, breakdown) = (each(Use.init, Use.load, Use.delete, Use.repair), each(Breakdown.all))
  with_store(() => {
    var seen = 0, unseen = 0, successes_in_a_row = 0, steps = 0
    while successes_in_a_row < 10 {
      if change is :init {
        main_host().run_function(() => io.remove_tree("s"))
      } else {
        reset_store()
      }

      before = run_command("status s")
      outcome = breakdown.run(change.arguments, steps)
      is_seen = run_command("status s") != before
      steps += 1
      if outcome.exit_code == 0 {
        expect is_seen
        successes_in_a_row += 1
        continue
      }

      // If the disk fails every call from the middle of the catalog's save, there's no telling.
      is_unknown = breakdown is :every_call and not is_seen and outcome.stderr.contains("catalog")
      expect outcome.exit_code == 1
      expect outcome.stderr.contains(may_be_saved) == is_seen or is_unknown
      if is_seen { seen += 1 } else { unseen += 1 }
      successes_in_a_row = 0
    }

    expect seen > 0 and unseen > 0
  })
}
