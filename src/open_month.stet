// One month of a store, with its file open, which gives the pieces or the readings for some times.
import ./history { History, are_in_order, between, have_distinct_times }
import ./month { is_hour_of }
import ./month_file { Entry, MonthFile }
import ./planner { Goal, Piece, Stock }
import ./spans { Span, SpanSet, hour }
import ./store { Store }
import ./summary { Reading, Summary, is_summary_of, summarize }
import ./tally { Share }
import ./utc

pub type OpenMonth {
  pub readonly file: MonthFile,
  pub readonly stock: Stock,
  pub readonly awaiting_repair: List<Span>,
}
  claim @stock.month == utc.month_span(@file.name)
  claim every start: Int { @stock.counts.get(start) == @file.count_in(start) }
  claim every cell: Span { @stock.ready.has(cell) == @file.summaries.has(cell) }

// Whether each month that was opened, and each hour that was read, agreed with these readings.
pub spec fn files_agreed_with(held: [Reading]) -> Bool {
  have_distinct_times(held)
    and (every Store.open(_, _) returned file { file.agrees_with(held) })
    and every MonthFile.readings_in(_, start) returned listed { is_hour_of(listed, held, start) }
}

pub fn OpenMonth.new(stored: Store, entry: Entry) -> OpenMonth {
  claim if succeeds { result.file.name == entry.month }
  claim every past: History {
    if succeeds and files_agreed_with(past.readings) { result.file.agrees_with(past.readings) }
  }

  file = stored.open(entry)
  stock = Stock {
    month: utc.month_span(entry.month),
    counts: file.hour_counts(),
    ready: Set.of(file.summaries.keys()),
  }

  OpenMonth { stock, awaiting_repair: file.awaiting_repair(), file }
}

fn OpenMonth.read(self, piece: Piece) -> Summary? {
  proved require @stock.offers(piece), @stock.month.contains(piece.span)
  claim every past: History {
    if succeeds and @file.agrees_with(past.readings) and files_agreed_with(past.readings) {
      is_summary_of(result, between(past.readings, piece.span.start, piece.span.end))
    }
  }

  match piece.source {
    :summary => {
      prove every past: History {
        between(
          between(past.readings, @stock.month.start, @stock.month.end),
          piece.span.start,
          piece.span.end,
        ) == between(past.readings, piece.span.start, piece.span.end)
      } by {
        history.narrowing(past.readings, @stock.month, piece.span)
      }

      @file.summaries.get(piece.span) else panic("a plan uses only ready summaries")
    }
    :readings => {
      in_hour = @file.readings_in(utc.hour_at(piece.span.start).start)
      inside = in_hour.filter(reading => piece.span.has(reading.time))
      prove every past: History {
        if files_agreed_with(past.readings) {
          own = between(past.readings, piece.span.start, piece.span.end)
          inside.size == own.size
            and every each: Summary { each.describes(inside) == each.describes(own) }
        }
      } by {
        prove is_hour_of(in_hour, past.readings, utc.hour_at(piece.span.start).start)
        history.order_is_ignored(inside, between(past.readings, piece.span.start, piece.span.end))
      }

      summarize(inside)
    }
  }
}

pub fn OpenMonth.shares(self, times: SpanSet, goal: Goal) -> List<Share> {
  claim if succeeds { tally.are_allowed(result, goal) }
  claim every past: History {
    if succeeds and @file.agrees_with(past.readings) and files_agreed_with(past.readings) {
      (every share in result { share.is_true_to(past.readings) })
        and every reading in past.readings {
          planner.times_counted(result.map(share => share.piece), reading.time)
            == Int(times.has(reading.time) and @stock.month.has(reading.time))
        }
    }
  }

  pieces = planner.plan(@stock, times, goal)
  var shares = List<Share>()
  for at, piece in pieces {
    invariant shares.map(share => share.piece) == pieces[..at]
    invariant every past: History {
      if @file.agrees_with(past.readings) and files_agreed_with(past.readings) {
        every share in shares { share.is_true_to(past.readings) }
      }
    }

    shares.push(Share { piece, summary: @read(piece) })
  }

  prove every second: Int {
    @stock.month.has(second) or planner.times_counted(pieces, second) == 0
  }

  shares
}

pub fn OpenMonth.bypassed(self, times: SpanSet) -> List<Span> {
  // A summary that awaits repair is listed just if it shares a second with the period.
  claim every cell: Span {
    result.has(cell)
      == (@awaiting_repair.has(cell) and any second: Int { cell.has(second) and times.has(second) })
  }

  @awaiting_repair.filter(cell => times.overlaps(cell))
}

// Whether `found` has the readings in a span, in order, and no others.
pub spec fn are_readings_in(found: [Reading], span: Span, held: [Reading]) -> Bool {
  are_in_order(found) and every reading: Reading {
    found.has(reading) == (held.has(reading) and span.has(reading.time))
  }
}

pub fn OpenMonth.readings_in(self, span: Span) -> List<Reading> {
  proved require @stock.month.contains(span)
  claim every past: History {
    if succeeds and files_agreed_with(past.readings) {
      are_readings_in(result, span, past.readings)
    }
  }

  var found = List<Reading>(), start = utc.hour_at(span.start).start
  while start < span.end {
    invariant every past: History {
      if files_agreed_with(past.readings) {
        are_readings_in(found, Span { start: span.start, end: min(start, span.end) }, past.readings)
      }
    }

    found.extend(@file.readings_in(start).filter(reading => span.has(reading.time)))
    start += hour
  }

  found
}
