// A store as it stood at one moment, with the months that were last used kept open. Periods come in
// order, so the next one often needs a month that's still open.
import ./history { History, are_in_order }
import ./month_file { Entry }
import ./open_month { OpenMonth, are_readings_in, files_agreed_with }
import ./spans { Span, SpanSet }
import ./store { Snapshot }
import ./summary { Reading }
import ./utc

part proofs/open_store

pub type OpenStore { pub readonly snapshot: Snapshot, pub readonly open: List<OpenMonth> }

// Whether the catalog lists the month of each of these readings.
pub spec fn OpenStore.lists_months_of(self, held: [Reading]) -> Bool {
  every reading in held {
    any entry: Entry {
      @snapshot.store.has(entry) and utc.month_span(entry.month).has(reading.time)
    }
  }
}

pub spec fn OpenStore.open_months_agree_with(self, held: [Reading]) -> Bool {
  every month in @open { month.file.agrees_with(held) }
}

// Whether the catalog, and the months that are still open, agree with these readings.
pub spec fn OpenStore.holds(self, held: [Reading]) -> Bool {
  @lists_months_of(held) and @open_months_agree_with(held)
}

pub fn OpenStore.new(path: Path) -> OpenStore {
  claim every past: History {
    if succeeds {
      result.holds(past.readings) == result.lists_months_of(past.readings)
    }
  }

  OpenStore { snapshot: Snapshot(path), open: [] }
}

// The months that some times reach into, in order.
pub fn OpenStore.months_of(self, times: SpanSet) -> List<Entry> {
  claim store.are_in_order(result)
  claim every entry: Entry {
    every second: Int {
      if @snapshot.store.has(entry)
          and utc.month_span(entry.month).has(second)
          and times.has(second) {
        result.has(entry)
      }
    }
  }

  (some(first), some(last)) = (times.spans.first(), times.spans.last()) else return []
  @snapshot.store.months_in(Span { start: first.start, end: last.end })
}

// Opens a month unless it's open already, and returns its place in `open`. A period may have more
// months than there can be open files, so those that ended before the previous month are closed.
pub fn OpenStore.keep_open(edit self, entry: Entry) -> Size {
  claim identical(@snapshot, old @snapshot)
  claim if succeeds {
    result < @open.size and @open[result].file.name == entry.month
  }

  claim every past: History {
    if succeeds
        and (old self).open_months_agree_with(past.readings)
        and files_agreed_with(past.readings) {
      @open_months_agree_with(past.readings)
    }
  }

  if @open.find_where(month => month.file.name == entry.month) is some(at) { return at }

  start = utc.month_span(entry.month).start
  @open.retain(month => month.stock.month.end >= start)
  @open.push(OpenMonth(@snapshot.store, entry))
  @open.size - 1
}

pub fn OpenStore.readings_in(edit self, span: Span) -> List<Reading> {
  claim every past: History {
    if succeeds and (old self).holds(past.readings) and files_agreed_with(past.readings) {
      @holds(past.readings) and are_readings_in(result, span, past.readings)
    }
  }

  entries = @snapshot.store.months_in(span)
  var found = List<Reading>()
  for at, entry in entries {
    invariant every past: History {
      if (old self).holds(past.readings) and files_agreed_with(past.readings) {
        @holds(past.readings) and are_from_months(found, span, entries[..at], past.readings)
      }
    }

    place = @keep_open(entry)
    more = @open[place].readings_in(span.overlap(utc.month_span(entry.month)))
    prove every past: History {
      if (old self).holds(past.readings) and files_agreed_with(past.readings) {
        are_from_months(found + more, span, entries[..at + 1], past.readings)
      }
    } by {
      one_more_month_of_readings(found, more, span, entries, at, past.readings)
    }

    found.extend(more)
  }

  found
}
