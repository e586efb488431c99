part of query

proof fn months_run_between(months: [YearMonth], from: Date, to: Date) {
  require from <= to
  require months.size == utc.month_number(to.year_month()) - utc.month_number(from.year_month()) + 1
  require every i, month in months {
    utc.month_number(month) == utc.month_number(from.year_month()) + i
  }

  spec periods = months.map(month => month_between(month, from.day_number(), to.day_number()))
  claim run_between(periods, from.day_number(), to.day_number())
  claim every i, period in periods { Date.from_day_number(period.first).year_month() == months[i] }

  prove every i, month in months {
    periods[i].first <= periods[i].last
      and periods[i].first
        == (if i == 0 { from.day_number() } else { month.first_day().day_number() })
      and periods[i].last
        == (if i == months.size - 1 { to.day_number() } else { month.last_day().day_number() })
      and Date.from_day_number(periods[i].first).year_month() == month
  }

  prove every i in 1..months.size { periods[i - 1].last + 1 == periods[i].first } by {
    utc.months_are_in_order(months[i - 1], months[i])
  }
}

proof fn each_day_once(periods: [Period], first: Int, last: Int, day: Int) {
  require run_between(periods, first, last)
  claim first <= last
  claim periods.count(period => period.first <= day <= period.last) == Int(first <= day <= last)

  if periods.size > 1 {
    each_day_once(periods[..periods.size - 1], first, periods[periods.size - 2].last, day)
  }
}

// Whether each share is right, and they count just the wanted readings that are in these months.
spec fn cover(shares: [Share], times: SpanSet, months: [Entry], held: [Reading]) -> Bool {
  (every share in shares { share.is_true_to(held) }) and every reading in held {
    planner.times_counted(shares.map(share => share.piece), reading.time)
      == Int(times.has(reading.time) and is_in_months(reading.time, months))
  }
}

spec fn is_in_months(second: Int, months: [Entry]) -> Bool {
  any entry in months { utc.month_span(entry.month).has(second) }
}

pub spec fn agree_with(open: [OpenMonth], held: [Reading]) -> Bool {
  every month in open { month.file.agrees_with(held) }
}

proof fn one_more_month(
  shares: [Share],
  more: [Share],
  times: SpanSet,
  entries: [Entry],
  at: Int,
  held: [Reading],
) {
  require store.are_in_order(entries),
    0 <= at < entries.size,
    cover(shares, times, entries[..at], held)
  require every share in more { share.is_true_to(held) }
  require every reading in held {
    planner.times_counted(more.map(share => share.piece), reading.time)
      == Int(times.has(reading.time) and utc.month_span(entries[at].month).has(reading.time))
  }

  claim cover(shares + more, times, entries[..at + 1], held)
}

// Whether `found` has the span's readings that are in these months, in order, and no others.
spec fn are_from_months(found: [Reading], span: Span, months: [Entry], held: [Reading]) -> Bool {
  are_in_order(found) and every reading: Reading {
    found.has(reading)
      == (held.has(reading) and span.has(reading.time) and is_in_months(reading.time, months))
  }
}

proof fn one_more_month_of_readings(
  found: [Reading],
  more: [Reading],
  span: Span,
  entries: [Entry],
  at: Int,
  held: [Reading],
) {
  require store.are_in_order(entries), 0 <= at < entries.size
  require are_from_months(found, span, entries[..at], held)
  require are_readings_in(more, span.overlap(utc.month_span(entries[at].month)), held)
  claim are_from_months(found + more, span, entries[..at + 1], held)
}
