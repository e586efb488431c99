import system { FakeDisk }
import ./month { DamagedHour }

with Fs, Disk, FileInfo, FileControl = FakeDisk.new()

const readings: List<Reading> = [Reading { time: 5, value: 1.5 }, Reading { time: 3600, value: -2 }]

fn sample() -> Month {
  var contents = Month(YearMonth { year: 1970, month: 1 })
  _ = contents.put(readings)
  contents
}

test "a month reads back as it was written" {
  folder = Folder.open_or_create("s")
  entry = write(folder, sample(), 7, like: "catalog")
  expect io.list_names("s") == ["1970-01.7.month"]
  expect open(folder, entry).load() == sample()
  expect open(folder, entry).readings_in(3600) == [readings[1]]
}

test "only a month's file has such a name" {
  expect is_file_name("2026-03.12.month")
  expect not is_file_name(each("2026-03.month", "2026-03.x.month", "notes.1.month", "catalog"))
}

test "wherever a file is changed or cut, what's read is right or is refused" {
  run_as_written()  // It does its own damage, at every byte.
  folder = Folder.open_or_create("s")
  entry = write(folder, sample(), 1, like: "catalog")
  path: Path = "s/{entry.file_name()}"
  var damaged = io.read(path)
  at = each(0..damaged.size)
  if each(true, false) { damaged[at] ^= 1 } else { damaged.truncate(at) }
  io.save(path, damaged)

  if at < entry.index.size {
    expect open(folder, entry) fails DamagedMonth { .. }
    return
  }

  file = open(folder, entry)
  var refused = 0
  for reading in readings {
    found = file.readings_in(reading.time / 3600 * 3600) catch DamagedHour(_) {
      refused += 1
      continue
    }

    expect found == [reading]
  }

  expect file.summaries.is_empty() or (refused == 1 and file.summaries == sample().summaries)
}
