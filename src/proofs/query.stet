part of query

// Whether each share is right, and they count just the wanted readings that are in these months.
spec fn cover(shares: [Share], times: SpanSet, months: [Entry], held: [Reading]) -> Bool {
  (every share in shares { share.is_true_to(held) }) and every reading in held {
    planner.times_counted(shares.map(share => share.piece), reading.time)
      == Int(times.has(reading.time) and is_in_months(reading.time, months))
  }
}

spec fn is_in_months(second: Int, months: [Entry]) -> Bool {
  any entry in months { utc.month_span(entry.month).has(second) }
}

pub spec fn agree_with(open: [OpenMonth], held: [Reading]) -> Bool {
  every month in open { month.file.agrees_with(held) }
}

proof fn one_more_month(
  shares: [Share],
  more: [Share],
  times: SpanSet,
  entries: [Entry],
  at: Int,
  held: [Reading],
) {
  require store.are_in_order(entries),
    0 <= at < entries.size,
    cover(shares, times, entries[..at], held)
  require every share in more { share.is_true_to(held) }
  require every reading in held {
    planner.times_counted(more.map(share => share.piece), reading.time)
      == Int(times.has(reading.time) and utc.month_span(entries[at].month).has(reading.time))
  }

  claim cover(shares + more, times, entries[..at + 1], held)
}

// Whether `found` has the span's readings that are in these months, in order, and no others.
spec fn are_from_months(found: [Reading], span: Span, months: [Entry], held: [Reading]) -> Bool {
  are_in_order(found) and every reading: Reading {
    found.has(reading)
      == (held.has(reading) and span.has(reading.time) and is_in_months(reading.time, months))
  }
}

proof fn one_more_month_of_readings(
  found: [Reading],
  more: [Reading],
  span: Span,
  entries: [Entry],
  at: Int,
  held: [Reading],
) {
  require store.are_in_order(entries), 0 <= at < entries.size
  require are_from_months(found, span, entries[..at], held)
  require are_readings_in(more, span.overlap(utc.month_span(entries[at].month)), held)
  claim are_from_months(found + more, span, entries[..at + 1], held)
}
