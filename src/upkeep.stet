// The commands that change a store's readings, or show what it holds.
import io
import ./month { Changes }
import ./readings
import ./store
import ./summary { Reading }
import ./utc

// The readings have to be in order, with one for each time.
pub fn put(folder: Path, batch: [Reading]) -> Changes {
  store.change(folder, (edit draft) => {
    var total = Changes {}
    for run in batch.chunks_by(reading => utc.month_at(reading.time)) {
      var contents = draft.load(utc.month_at(run[0].time))
      changes = contents.put(run)
      if changes.unchanged < run.size { draft.put(contents) }
      total = total.plus(changes)
    }

    total
  })
}

pub fn export(folder: Path, add: fn([u8]) fails io.Error) {
  store.read(folder, stored => {
    add(readings.header)
    for entry in stored.months_in(utc.all_time) {
      file = stored.open(entry)
      for start in file.hour_starts() {
        for reading in file.readings_in(start) { add(readings.row(reading)) }
      }
    }
  })
}
