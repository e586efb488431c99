// A folder that holds one series of readings: a file for each month, and a catalog that names them.
//
// A change writes new files for its months, and then replaces the catalog, which is the one step
// that makes it happen. So a reader has one whole state, for as long as its catalog's files stay.
//
// There are two locks:
// - Changes take turns by a lock on a file, which readers never touch.
// - A command has a shared lock on the folder while it uses the store. Old files are only removed
//   under the exclusive one, which a change tries for once, and never waits for.
//
// A command opens the folder once, and reaches every file through that. So it stays in the store
// that it locked, even if another is moved or linked to the same path meanwhile.
import bytes { Bytes }
import file_trees
import io { Folder }
import time { YearMonth }
import ./chunk { Chunk }
import ./month { Month }
import ./month_file { Entry, MonthFile }
import ./spans { Span }
import ./utc

// `months` is in order. `generation` counts the changes, and keeps a new file's name apart from the
// name of the one that it replaces.
data Catalog { generation: Size = 0, months: List<Entry> = [] }
Catalog is Bytes { is_saved = true }

pub spec fn are_in_order(entries: [Entry]) -> Bool {
  every j in 0..entries.size {
    every i in 0..j { entries[i].month < entries[j].month }
  }
}

fn is_in_order(entries: [Entry]) -> Bool {
  claim result == are_in_order(entries)

  for at in 1..entries.size {
    if entries[at - 1].month >= entries[at].month { return false }
  }

  true
}

pub table Problem | message: Str {
  not_a_store     | "there's no store here (`rollups init` makes one)"
  not_empty       | "a new store needs an empty folder"
  damaged_catalog | "the store's catalog is damaged: put back the whole folder from a backup, and never the catalog alone"
}

// A change failed once readers could see it.
pub data MaybeSaved { cause: io.Error }

pub fn MaybeSaved.message(self) -> Text {
  "{@cause.unquoted()}: the change may have been saved, and is safe to run again"
}

const catalog_name = "catalog"
const turn_name = "changes.lock"

// This is true of a catalog that can't be read, since there's then no telling.
fn catalog_may_be(folder: Folder, contents: [u8]) -> Bool {
  found = folder.read(catalog_name) catch e { return e.reason != :missing }
  found == contents
}

fn save_catalog(folder: Folder, catalog: Catalog) {
  claim if succeeds { Folder.save returned _ }
  claim before Folder.save(_, _, _, _, durable) { durable }

  chunk = Chunk.of(catalog)
  contents = concat([chunk.checksum.be_bytes(), chunk.bytes])
  folder.save(catalog_name, contents) catch cause {
    // A save can fail in the same way before it has replaced the catalog and after.
    if catalog_may_be(folder, contents) { fail MaybeSaved { cause } }
    fail cause
  }
}

fn read_catalog(folder: Folder) -> Catalog {
  claim if succeeds { are_in_order(result.months) }

  saved = folder.read(catalog_name) catch io.Error { reason: :missing, .. } {
    fail Problem.not_a_store
  }

  checksum = saved.be32(0) else fail Problem.damaged_catalog
  catalog = Chunk { bytes: saved[4..], checksum }.value<Catalog>() else fail Problem.damaged_catalog
  if not is_in_order(catalog.months) { fail Problem.damaged_catalog }
  catalog
}

// Waits for other changes to end. The turn lasts until the file is closed.
fn take_turn(folder: Folder) -> io.File {
  claim if succeeds { io.File.lock(shared: false) returned _ }

  // The first change makes the file. It mustn't shut out anyone who may write the catalog, so only
  // they can make it, and it gets the catalog's permissions.
  _ = folder.open_to_write(catalog_name, create: false) catch io.Error { reason: :missing, .. } {
    fail Problem.not_a_store
  }

  file = folder.create_new(turn_name, catalog_name) catch io.Error { reason: :exists, .. } {
    folder.open_to_write(turn_name, create: false)
  }

  file.lock()
  file
}

// Makes an empty store, unless the folder already is a store.
pub fn create(path: Path) {
  io.make_folders(path)
  folder = Folder.open_to_edit(path)

  // A store that's there is only read, so there's no need to wait for its readers.
  _lock = folder.lock(shared: folder.exists(catalog_name))
  names = folder.list_names()
  if names.has(catalog_name) {
    _ = read_catalog(folder)
    folder.sync()  // Whoever made it may have been killed before it was durable.
    return
  }

  // This also protects a store that has lost its catalog, whose months would be swept away.
  if not names.all(name => file_trees.is_unfinished(name)) { fail Problem.not_empty }
  save_catalog(folder, Catalog {})
}

pub type Store { folder: Folder, catalog: Catalog }
  // No month is listed twice, so none can be counted twice.
  claim are_in_order(@catalog.months)

pub spec fn Store.has(self, entry: Entry) -> Bool { @catalog.months.has(entry) }

// A store as it stood when it was opened, whatever changes are made while this is kept.
pub type Snapshot { pub readonly store: Store, _using: io.Lock }

pub fn Snapshot.new(path: Path) -> Snapshot {
  claim before read_catalog(_) { Folder.lock(shared: true) returned _ }

  // It takes no lock that a change waits for, and needs no permission to write.
  claim before Folder.lock(_, _, shared) { shared }
  claim never uses files except [files.read, Folder.lock]

  folder = Folder.open_to_read(path) catch io.Error { reason: :missing, .. } {
    fail Problem.not_a_store
  }

  using = folder.lock(shared: true)
  Snapshot { store: Store { catalog: read_catalog(folder), folder }, _using: using }
}

// Lets `look` read the store as it stands now, whatever changes are made meanwhile.
pub fn read<R: Owned, E>(path: Path, look: fn(Store) -> R fails E) -> R {
  // What's claimed of a snapshot goes for `look` too.
  claim before read_catalog(_) { Folder.lock(shared: true) returned _ }
  claim before Folder.lock(_, _, shared) { shared }
  claim never uses files except [files.read, Folder.lock]

  snapshot = Snapshot(path)
  look(snapshot.store)
}

// The months that have readings and overlap a span, in order.
pub fn Store.months_in(self, span: Span) -> List<Entry> {
  claim are_in_order(result)
  claim every entry: Entry {
    month = utc.month_span(entry.month)
    result.has(entry) == (@has(entry) and span.start < month.end and month.start < span.end)
  }

  // The searches work because months that are in order have spans that are in order.
  prove every j in 0..@catalog.months.size {
    every i in 0..j {
      utc.month_span(@catalog.months[i].month).end <= utc.month_span(@catalog.months[j].month).start
    }
  }

  first = @catalog.months.partition_point(entry => utc.month_span(entry.month).end <= span.start)
  later = @catalog.months[first..]
  copy later[..later.partition_point(entry => utc.month_span(entry.month).start < span.end)]
}

pub fn Store.open(self, entry: Entry) -> MonthFile { month_file.open(@folder, entry) }

// A store with changes that nobody else can see yet.
pub type Draft { pub readonly store: Store }

// A month to edit, which is empty if the store has no readings in it.
pub fn Draft.load(self, name: YearMonth) -> Month {
  entry = @store.catalog.months.first_where(entry => entry.month == name) else return Month(name)
  @store.open(entry).load()
}

pub fn Draft.drop(edit self, name: YearMonth) {
  claim every entry: Entry {
    @store.has(entry) == ((old @store).has(entry) and entry.month != name)
  }

  @store.catalog.months.retain(entry => entry.month != name)
}

pub fn Draft.put(edit self, contents: Month) {
  // No other month is touched, and this one is listed if it has any readings.
  claim every entry: Entry {
    entry.month == contents.name or @store.has(entry) == (old @store).has(entry)
  }

  claim if succeeds {
    contents.blocks.is_empty()
      != any entry in @store.catalog.months { entry.month == contents.name }
  }

  @drop(contents.name)
  if contents.blocks.is_empty() { return }

  entry = month_file.write(@store.folder, contents, @store.catalog.generation, like: catalog_name)
  at = @store.catalog.months.partition_point(other => other.month < entry.month)
  @store.catalog.months.insert(at, entry)
}

// Saves all that `edit_draft` does, durably, or else none of it. After `MaybeSaved`, readers may
// see all of it, though a power cut could still undo it.
pub fn change<R, E>(path: Path, edit_draft: fn(edit Draft) -> R fails E) -> R {
  claim before read_catalog(_) { take_turn returned _ }
  claim if succeeds { commit returned _ }
  claim commit.calls.size <= 1

  // It never waits for a lock that a reader can keep from it.
  claim before Folder.lock(_, wait, shared) { shared or wait == 0s }

  folder = Folder.open_to_edit(path) catch io.Error { reason: :missing, .. } {
    fail Problem.not_a_store
  }

  _turn = take_turn(folder)

  // This keeps out a change by an earlier release, whose turn was an exclusive lock on the folder.
  using = folder.lock(shared: true)
  var draft = Draft { store: Store { catalog: read_catalog(folder), folder } }
  draft.store.catalog.generation += 1
  outcome = edit_draft(edit draft)
  commit(draft.store.folder, draft.store.catalog, using)
  outcome
}

// The catalog is saved even if no month has changed. The one that was read may be from a command
// that was killed before it was durable, and a power cut would then bring back one that names
// files which the sweep has removed.
fn commit(folder: Folder, catalog: Catalog, take using: io.Lock) {
  claim before Folder.remove(_, _, _) { save_catalog returned _ }
  claim if succeeds { save_catalog returned _ }

  // A file is only removed once nothing has been found to be reading, after the catalog was saved.
  // Any reader that comes later gets the new catalog.
  claim before Folder.lock(_, _, _) { save_catalog returned _ }
  claim before Folder.remove(_, _, _) { Folder.lock(shared: false) returned _ }

  // No file that the new catalog names is removed.
  claim before discard(_, name) {
    every entry in catalog.months { name != entry.file_name() }
  }

  claim never uses files except [files.read, Folder.lock, save_catalog, discard]

  save_catalog(folder, catalog)
  sweep(folder, catalog, using) catch e {
    Log.line("the change is saved, but old files remain: {e}")
  }
}

// Removes the files of replaced months, and those that an interrupted change left behind. If
// anything is reading, it may still need them, so they're left for a later change.
fn sweep(folder: Folder, catalog: Catalog, take using: io.Lock) {
  // These are listed first, since an earlier release could add files once the folder is unlocked.
  names = folder.list_names()
  _ = take using
  _alone = folder.lock(wait: 0s) catch io.Error { reason: :busy, .. } { return }

  in_use = Set.of(catalog.months.map(entry => entry.file_name()))
  for name in names {
    is_ours = month_file.is_file_name(name) or file_trees.is_unfinished(name)
    if is_ours and not in_use.has(name) { discard(folder, name) }
  }
}

fn discard(folder: Folder, name: Str) { folder.remove(name, durable: false) }
