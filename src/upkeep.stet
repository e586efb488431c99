// The commands that change a store's readings, or show what it holds.
import io
import ./month { Changes }
import ./readings
import ./spans { Span }
import ./store { Store }
import ./summary { Reading }
import ./utc

// The readings have to be in order, with one for each time.
pub fn put(folder: Path, batch: [Reading]) -> Changes {
  store.change(folder, (edit draft) => {
    var total = Changes {}
    for run in batch.chunks_by(reading => utc.month_at(reading.time)) {
      var contents = draft.load(utc.month_at(run[0].time))
      changes = contents.put(run)
      if changes.unchanged < run.size { draft.put(contents) }
      total = total.plus(changes)
    }

    total
  })
}

// Returns how many readings were deleted. A whole month isn't read, so a damaged one can be
// deleted.
pub fn delete(folder: Path, span: Span) -> Int {
  store.change(folder, (edit draft) => {
    var total = 0
    for entry in draft.store.months_in(span) {
      if span.contains(utc.month_span(entry.month)) {
        draft.drop(entry.month)
        total += entry.count
        continue
      }

      var contents = draft.load(entry.month)
      deleted = contents.delete(span)
      if deleted > 0 { draft.put(contents) }
      total += deleted
    }

    total
  })
}

// Returns how many summaries were rebuilt.
pub fn repair(folder: Path) -> Int {
  store.change(folder, (edit draft) => {
    var total = 0
    for entry in draft.store.months_in(utc.all_time) {
      file = draft.store.open(entry)
      if file.awaiting_repair().is_empty() { continue }

      var contents = file.load()
      total += contents.repair()
      draft.put(contents)
    }

    total
  })
}

pub fn status(folder: Path) -> Text {
  store.read(folder, stored => {
    var lines = "month,readings,awaiting_repair\n"
    for entry in stored.months_in(utc.all_time) {
      lines.add("{entry.month},{entry.count},{stored.open(entry).awaiting_repair().size}\n")
    }

    lines
  })
}

fn export_rows(stored: Store, add: fn([u8]) fails io.Error) {
  for entry in stored.months_in(utc.all_time) {
    file = stored.open(entry)
    for start in file.hour_starts() {
      for reading in file.readings_in(start) { add(readings.row(reading)) }
    }
  }
}

pub fn export(folder: Path, add: fn([u8]) fails io.Error) {
  store.read(folder, stored => {
    add(readings.header)
    export_rows(stored, add) catch failure {
      // The rows so far would pass for a whole file, so they end with a line that `load` refuses.
      // If that can't be printed, it's still the first failure that's reported.
      add("export failed\n") catch _ {}
      fail failure
    }
  })
}
