part of open_store

pub spec fn is_in_months(second: Int, months: [Entry]) -> Bool {
  any entry in months { utc.month_span(entry.month).has(second) }
}

// Whether `found` has the span's readings that are in these months, in order, and no others.
spec fn are_from_months(found: [Reading], span: Span, months: [Entry], held: [Reading]) -> Bool {
  are_in_order(found) and every reading: Reading {
    found.has(reading)
      == (held.has(reading) and span.has(reading.time) and is_in_months(reading.time, months))
  }
}

proof fn one_more_month_of_readings(
  found: [Reading],
  more: [Reading],
  span: Span,
  entries: [Entry],
  at: Int,
  held: [Reading],
) {
  require store.are_in_order(entries), 0 <= at < entries.size
  require are_from_months(found, span, entries[..at], held)
  require are_readings_in(more, span.overlap(utc.month_span(entries[at].month)), held)
  claim are_from_months(found + more, span, entries[..at + 1], held)
}
