// The file that holds a month: an index, then each hour's readings, then the summaries. It's never
// changed once it's written. The checksum of each chunk is kept by whatever points to it.
import bytes { Bytes }
import io { Folder }
import time { YearMonth }
import ./chunk { Chunk }
import ./history { between }
import ./month { Block, Month }
import ./spans { Span, hour }
import ./summary { Reading, Summary }
import ./utc

pub data Extent { offset: Size, size: Size, checksum: u32 }

// What the catalog knows of a month's file. `generation` is the change that wrote it.
pub data Entry { month: YearMonth, generation: Size, count: Size, index: Extent }

// Its offsets count from the end of the index.
data Index { hours: Map<Int, HourEntry>, summaries: Extent }
data HourEntry { count: Size, extent: Extent }
Index is Bytes { is_saved = true }

data Summaries { by_cell: Map<Span, Summary> }
Summaries is Bytes { is_saved = true }

pub data DamagedMonth { month: YearMonth }

pub fn DamagedMonth.message(self) -> Text {
  "the file for {@month} is damaged or missing: delete all of that month, and load it again"
}

const suffix = ".month"

pub fn Entry.file_name(self) -> Text { "{@month}.{@generation}{suffix}" }

pub fn is_file_name(name: Str) -> Bool {
  stem = name.strip_suffix(suffix) else return false
  (month_text, some(generation)) = stem.cut('.') else return false
  YearMonth.parse(month_text) is not none and generation.to_u64() is not none
}

fn append(edit body: List<u8>, chunk: Chunk) -> Extent {
  extent = Extent { offset: body.size, size: chunk.bytes.size, checksum: chunk.checksum }
  body.extend(chunk.bytes)
  extent
}

// The file gets the permissions of the one named `like`, and is durable when this returns. A crash
// may leave part of it, so `generation` has to be later than the saved catalog's.
pub fn write(folder: Folder, contents: Month, generation: Size, like: Str) -> Entry {
  claim if succeeds {
    result.month == contents.name and result.generation == generation
  }

  claim if succeeds { Folder.stage_with returned _ }
  claim before Folder.stage_with(_, path, _, _, durable, _, _) { durable and path == like }

  // A file is only removed to make way for this one.
  claim after Folder.remove(_, name, _) returned _ { Folder.stage_with(at: name) called }
  claim Folder.stage_with.calls.size <= 1
  claim never uses files except [files.read, Folder.remove, Folder.stage_with]

  var body = List<u8>(), hours = Map<Int, HourEntry>()
  for start, block in contents.blocks {
    hours[start] = HourEntry { count: block.count, extent: append(edit body, block.chunk) }
  }

  summaries = append(edit body, Chunk.of(Summaries { by_cell: contents.summaries }))
  index = Chunk.of(Index { hours, summaries })
  entry = Entry {
    month: contents.name,
    generation,
    count: contents.count(),
    index: Extent { offset: 0, size: index.bytes.size, checksum: index.checksum },
  }

  // An interrupted change may have left a file of this name.
  name = entry.file_name()
  folder.remove(name, durable: false)
  folder.stage_with(like, at: name, add => {
    add(index.bytes)
    add(body)
  })

  entry
}

// A month whose index and summaries have been read. Its readings are read only on demand.
pub type MonthFile {
  pub readonly name: YearMonth,
  pub readonly summaries: Map<Span, Summary>,
  hours: Map<Int, HourEntry>,
  body_offset: Size,
  file: io.File,
}

pub spec fn MonthFile.count_in(self, start: Int) -> Size? { @hours.get(start)?.count }

// Whether the index has the hour of each of these readings that's in the month, and the summaries
// are right for them.
pub spec fn MonthFile.agrees_with(self, held: [Reading]) -> Bool {
  span = utc.month_span(@name)
  own = between(held, span.start, span.end)
  (every reading in own { @hours.has(reading.time - reading.time.floor_mod(hour)) })
    and month.are_right(@summaries, span, own)
}

// If the file has been cut short, the chunk is empty, which makes it a damaged one.
fn read_chunk(file: io.File, base: Size, extent: Extent) -> Chunk {
  Chunk {
    bytes: file.read_exact(base + extent.offset, extent.size) else [],
    checksum: extent.checksum,
  }
}

pub fn open(folder: Folder, entry: Entry) -> MonthFile {
  claim if succeeds { result.name == entry.month }

  file = folder.open(entry.file_name()) catch io.Error { reason: :missing, .. } {
    fail DamagedMonth { month: entry.month }
  }

  index = read_chunk(file, 0, entry.index).value<Index>()
    else fail DamagedMonth { month: entry.month }

  // Summaries that are damaged can be rebuilt, so they just await repair.
  summaries = read_chunk(file, entry.index.size, index.summaries).value<Summaries>()
    else Summaries { by_cell: Map() }

  MonthFile {
    name: entry.month,
    summaries: summaries.by_cell,
    hours: index.hours,
    body_offset: entry.index.size,
    file,
  }
}

// The start of each hour that has readings, in order.
pub fn MonthFile.hour_starts(self) -> List<Int> { @hours.keys().sorted() }

pub fn MonthFile.hour_counts(self) -> Map<Int, Size> {
  claim every start: Int { result.get(start) == @count_in(start) }

  Map.of_pairs(@hours.map((start, entry) => (start, entry.count)))
}

pub fn MonthFile.awaiting_repair(self) -> List<Span> {
  month.awaiting_repair(@hours.keys(), @summaries)
}

pub fn MonthFile.readings_in(self, start: Int) -> List<Reading> {
  entry = @hours.get(start) else return []
  month.unpack(read_chunk(@file, @body_offset, entry.extent), start)
}

// Reads all of the month, in order to change it.
pub fn MonthFile.load(self) -> Month {
  var blocks = Map<Int, Block>()
  for start, entry in @hours {
    blocks[start] = Block {
      count: entry.count,
      chunk: read_chunk(@file, @body_offset, entry.extent),
    }
  }

  Month.restored(@name, blocks, @summaries)
}
