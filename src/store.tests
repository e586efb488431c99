import file_details
import system { FakeDisk }
import ./spans { day }
import ./summary { Reading }

with Fs, Disk, FileInfo, FileControl = FakeDisk.new()

fn add_reading(edit draft: Draft, at: Int) {
  var contents = draft.load(utc.month_at(at))
  _ = contents.put([Reading { time: at, value: 1 }])
  draft.put(contents)
}

fn counts(span: Span) -> List<Text> {
  read("s", store => store.months_in(span).map(entry => "{entry.month}: {entry.count}"))
}

test "a change replaces its months' files, and leaves others' alone" {
  create("s")
  io.save("s/notes.txt", "mine")
  change("s", (edit draft) => for at in [40 * day, 0] { add_reading(edit draft, at) })
  change("s", (edit draft) => add_reading(edit draft, 1))

  expect io.list_names("s")
    == ["1970-01.2.month", "1970-02.1.month", "catalog", "changes.lock", "notes.txt"]
  expect counts(utc.all_time) == ["1970-01: 2", "1970-02: 1"]
  expect counts(Span { start: 0, end: 31 * day }) == ["1970-01: 2"]
  expect counts(Span { start: 31 * day, end: 32 * day }) == ["1970-02: 1"]
}

test "a change that fails leaves no trace once the next is made" {
  create("s")
  expect change("s", (edit draft) => {
    add_reading(edit draft, 0)
    if draft.store.catalog.months.size == 1 { fail Problem.not_empty }
  }) fails Problem.not_empty

  expect counts(utc.all_time) == []

  change("s", (edit draft) => add_reading(edit draft, 40 * day))
  expect io.list_names("s") == ["1970-02.1.month", "catalog", "changes.lock"]
}

test "replaced files stay until the last reader has gone" {
  create("s")
  change("s", (edit draft) => add_reading(edit draft, 0))
  read("s", first => {
    change("s", (edit draft) => add_reading(edit draft, 1))
    read("s", second => {
      change("s", (edit draft) => draft.drop(utc.month_at(0)))
      expect second.open(second.catalog.months[0]).readings_in(0).size == 2
    })

    change("s", (edit draft) => add_reading(edit draft, 2))
    expect first.open(first.catalog.months[0]).readings_in(0).size == 1
  })

  change("s", (edit _) => {})
  expect io.list_names("s") == ["1970-01.4.month", "catalog", "changes.lock"]
}

test "a store with no lock file can be read without permission to write, and then changed" {
  create("s")
  change("s", (edit draft) => add_reading(edit draft, 0))
  io.remove("s/changes.lock")
  file_details.chmod("s/catalog", 0o444)
  file_details.chmod("s", each(0o555, 0o755))
  expect counts(utc.all_time) == ["1970-01: 1"]

  expect change("s", (edit _) => {}) fails io.Error { reason: :denied, .. }
  expect io.list_names("s") == ["1970-01.1.month", "catalog"]

  file_details.chmod("s", 0o770)
  file_details.chmod("s/catalog", 0o660)
  change("s", (edit draft) => add_reading(edit draft, 1))
  expect counts(utc.all_time) == ["1970-01: 2"]
  expect file_details.metadata("s/changes.lock", follow: false)?.mode == 0o660
}

test "a correction under umask 077 doesn't shut colleagues out of its month" {
  create("s")
  change("s", (edit draft) => add_reading(edit draft, 0))
  for name in io.list_names("s") { file_details.chmod("s/{name}", 0o664) }

  Fs.default_umask = 0o077
  change("s", (edit draft) => add_reading(edit draft, 1))
  expect file_details.metadata("s/1970-01.2.month", follow: false)?.mode == 0o664
}

test "a change leaves nothing in a folder that isn't a store" {
  io.make_folders("s")
  expect change("s", (edit _) => {}) fails Problem.not_a_store
  expect io.list_names("s") == []
}

test "a change keeps out an earlier release's, which locks the folder" {
  create("s")
  change("s", (edit _) => {
    expect io.lock("s/", wait: 0s) fails io.Error { reason: :busy, .. }
  })
}

test "creating a store never empties one" {
  create("s")
  change("s", (edit draft) => add_reading(edit draft, 0))
  create("s")
  expect counts(utc.all_time) == ["1970-01: 1"]

  io.remove("s/catalog")
  expect create("s") fails Problem.not_empty
  expect counts(utc.all_time) fails Problem.not_a_store
}

test "a catalog that's changed or cut anywhere is refused" {
  create("s")
  change("s", (edit draft) => add_reading(edit draft, 0))
  var damaged = io.read("s/catalog")
  at = each(0..damaged.size)
  if each(true, false) { damaged[at] ^= 1 } else { damaged.truncate(at) }
  io.save("s/catalog", damaged)

  expect counts(utc.all_time) fails Problem.damaged_catalog
}

test "a catalog that lists a month twice is refused" {
  create("s")
  change("s", (edit draft) => add_reading(edit draft, 0))
  folder = Folder.open_to_edit("s")
  catalog = read_catalog(folder)
  save_catalog(folder, Catalog { ..catalog, months: catalog.months + catalog.months })

  expect counts(utc.all_time) fails Problem.damaged_catalog
}
