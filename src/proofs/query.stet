part of query

// Whether each share is right, and they count just the wanted readings that are in these months.
spec fn cover(shares: [Share], times: SpanSet, months: [Entry], held: [Reading]) -> Bool {
  (every share in shares { share.is_true_to(held) }) and every reading in held {
    planner.times_counted(shares.map(share => share.piece), reading.time)
      == Int(times.has(reading.time) and is_in_months(reading.time, months))
  }
}

proof fn one_more_month(
  shares: [Share],
  more: [Share],
  times: SpanSet,
  entries: [Entry],
  at: Int,
  held: [Reading],
) {
  require store.are_in_order(entries),
    0 <= at < entries.size,
    cover(shares, times, entries[..at], held)
  require every share in more { share.is_true_to(held) }
  require every reading in held {
    planner.times_counted(more.map(share => share.piece), reading.time)
      == Int(times.has(reading.time) and utc.month_span(entries[at].month).has(reading.time))
  }

  claim cover(shares + more, times, entries[..at + 1], held)
}
