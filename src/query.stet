// Answers a question from a store, a period at a time.
import ./calendar { Period }
import ./history { History, are_in_order, between, have_distinct_times }
import ./month { is_hour_of }
import ./month_file { Entry, MonthFile }
import ./offsets { Offsets }
import ./periods { NotCovered, TradingDays }
import ./planner { Goal, Piece, Stock }
import ./spans { Span, SpanSet, hour }
import ./store { Store }
import ./summary { Reading, Summary, is_summary_of, summarize }
import ./tally { Share }
import ./utc

part proofs/query

pub data Question { days: TradingDays, goal: Goal }

// `bypassed` has the summaries that overlap the period, but await repair.
pub data Answer { period: Period, times: SpanSet, shares: List<Share>, bypassed: List<Span> }

pub type OpenMonth { file: MonthFile, stock: Stock, awaiting_repair: List<Span> }
  claim @stock.month == utc.month_span(@file.name)
  claim every start: Int { @stock.counts.get(start) == @file.count_in(start) }
  claim every cell: Span { @stock.ready.has(cell) == @file.summaries.has(cell) }

// Whether each month that was opened, and each hour that was read, agreed with these readings.
pub spec fn files_agreed_with(held: [Reading]) -> Bool {
  have_distinct_times(held)
    and (every Store.open(_, _) returned file { file.agrees_with(held) })
    and every MonthFile.readings_in(_, start) returned listed { is_hour_of(listed, held, start) }
}

fn OpenMonth.new(stored: Store, entry: Entry) -> OpenMonth {
  claim if succeeds { result.file.name == entry.month }
  claim every past: History {
    if succeeds and files_agreed_with(past.readings) { result.file.agrees_with(past.readings) }
  }

  file = stored.open(entry)
  stock = Stock {
    month: utc.month_span(entry.month),
    counts: file.hour_counts(),
    ready: Set.of(file.summaries.keys()),
  }

  OpenMonth { stock, awaiting_repair: file.awaiting_repair(), file }
}

fn OpenMonth.read(self, piece: Piece) -> Summary? {
  proved require @stock.offers(piece), @stock.month.contains(piece.span)
  claim every past: History {
    if succeeds and @file.agrees_with(past.readings) and files_agreed_with(past.readings) {
      is_summary_of(result, between(past.readings, piece.span.start, piece.span.end))
    }
  }

  match piece.source {
    :summary => {
      prove every past: History {
        between(
          between(past.readings, @stock.month.start, @stock.month.end),
          piece.span.start,
          piece.span.end,
        ) == between(past.readings, piece.span.start, piece.span.end)
      } by {
        history.narrowing(past.readings, @stock.month, piece.span)
      }

      @file.summaries.get(piece.span) else panic("a plan uses only ready summaries")
    }
    :readings => {
      in_hour = @file.readings_in(utc.hour_at(piece.span.start).start)
      inside = in_hour.filter(reading => piece.span.has(reading.time))
      prove every past: History {
        if files_agreed_with(past.readings) {
          own = between(past.readings, piece.span.start, piece.span.end)
          inside.size == own.size
            and every each: Summary { each.describes(inside) == each.describes(own) }
        }
      } by {
        prove is_hour_of(in_hour, past.readings, utc.hour_at(piece.span.start).start)
        history.order_is_ignored(inside, between(past.readings, piece.span.start, piece.span.end))
      }

      summarize(inside)
    }
  }
}

spec fn are_allowed(shares: [Share], goal: Goal) -> Bool {
  goal is :totals or every share in shares { share.piece.is_added }
}

fn OpenMonth.shares(self, times: SpanSet, goal: Goal) -> List<Share> {
  claim if succeeds { are_allowed(result, goal) }
  claim every past: History {
    if succeeds and @file.agrees_with(past.readings) and files_agreed_with(past.readings) {
      (every share in result { share.is_true_to(past.readings) })
        and every reading in past.readings {
          planner.times_counted(result.map(share => share.piece), reading.time)
            == Int(times.has(reading.time) and @stock.month.has(reading.time))
        }
    }
  }

  pieces = planner.plan(@stock, times, goal)
  var shares = List<Share>()
  for at, piece in pieces {
    invariant shares.map(share => share.piece) == pieces[..at]
    invariant every past: History {
      if @file.agrees_with(past.readings) and files_agreed_with(past.readings) {
        every share in shares { share.is_true_to(past.readings) }
      }
    }

    shares.push(Share { piece, summary: @read(piece) })
  }

  prove every second: Int {
    @stock.month.has(second) or planner.times_counted(pieces, second) == 0
  }

  shares
}

fn OpenMonth.bypassed(self, times: SpanSet) -> List<Span> {
  // A summary that awaits repair is listed just if it shares a second with the period.
  claim every cell: Span {
    result.has(cell)
      == (@awaiting_repair.has(cell) and any second: Int { cell.has(second) and times.has(second) })
  }

  @awaiting_repair.filter(cell => times.overlaps(cell))
}

fn months_of(stored: Store, times: SpanSet) -> List<Entry> {
  claim store.are_in_order(result)
  claim every entry: Entry {
    every second: Int {
      if stored.has(entry) and utc.month_span(entry.month).has(second) and times.has(second) {
        result.has(entry)
      }
    }
  }

  (some(first), some(last)) = (times.spans.first(), times.spans.last()) else return []
  stored.months_in(Span { start: first.start, end: last.end })
}

// Whether the store lists the month of each of these readings.
pub spec fn lists_months_of(stored: Store, held: [Reading]) -> Bool {
  every reading in held {
    any entry: Entry {
      stored.has(entry) and utc.month_span(entry.month).has(reading.time)
    }
  }
}

// Opens a month unless it's open already, and returns its place in the list. A period may have more
// months than there can be open files, so those that ended before the previous month are closed.
fn keep_open(stored: Store, edit open: List<OpenMonth>, entry: Entry) -> Size {
  claim if succeeds { result < open.size and open[result].file.name == entry.month }
  claim every past: History {
    if succeeds and agree_with(old open, past.readings) and files_agreed_with(past.readings) {
      agree_with(open, past.readings)
    }
  }

  if open.find_where(month => month.file.name == entry.month) is some(at) { return at }

  start = utc.month_span(entry.month).start
  open.retain(month => month.stock.month.end >= start)
  open.push(OpenMonth(stored, entry))
  open.size - 1
}

// Joins the pieces from each month that a period reaches into.
pub fn answer_for(
  stored: Store,
  edit open: List<OpenMonth>,
  period: Period,
  take times: SpanSet,
  goal: Goal,
) -> Answer {
  claim if succeeds {
    result.period == period and result.times == old times and are_allowed(result.shares, goal)
  }

  claim every past: History {
    if succeeds and agree_with(old open, past.readings) and files_agreed_with(past.readings) {
      agree_with(open, past.readings)
        and if lists_months_of(stored, past.readings) {
          tally.count_each_once(result.times, result.shares, past.readings)
        }
    }
  }

  entries = months_of(stored, times)
  var shares = List<Share>(), bypassed = List<Span>()
  for at, entry in entries {
    invariant every past: History {
      if agree_with(old open, past.readings) and files_agreed_with(past.readings) {
        agree_with(open, past.readings) and cover(shares, times, entries[..at], past.readings)
      }
    }

    place = keep_open(stored, edit open, entry)
    month = open[place]

    // Planning looks at each span for each hour, so it's given just this month's.
    nearby = times.near(month.stock.month)
    more = month.shares(nearby, goal)
    prove every past: History {
      if agree_with(old open, past.readings) and files_agreed_with(past.readings) {
        cover(shares + more, times, entries[..at + 1], past.readings)
      }
    } by {
      prove month.file.agrees_with(past.readings)
      one_more_month(shares, more, times, entries, at, past.readings)
    }

    shares.extend(more)
    bypassed.extend(month.bypassed(nearby))
  }

  Answer { period, times, shares, bypassed }
}

// Whether `found` has the readings in a span, in order, and no others.
spec fn are_readings_in(found: [Reading], span: Span, held: [Reading]) -> Bool {
  are_in_order(found) and every reading: Reading {
    found.has(reading) == (held.has(reading) and span.has(reading.time))
  }
}

fn OpenMonth.readings_in(self, span: Span) -> List<Reading> {
  proved require @stock.month.contains(span)
  claim every past: History {
    if succeeds and files_agreed_with(past.readings) {
      are_readings_in(result, span, past.readings)
    }
  }

  var found = List<Reading>(), start = utc.hour_at(span.start).start
  while start < span.end {
    invariant every past: History {
      if files_agreed_with(past.readings) {
        are_readings_in(found, Span { start: span.start, end: min(start, span.end) }, past.readings)
      }
    }

    found.extend(@file.readings_in(start).filter(reading => span.has(reading.time)))
    start += hour
  }

  found
}

fn readings_between(stored: Store, edit open: List<OpenMonth>, span: Span) -> List<Reading> {
  claim every past: History {
    if succeeds and agree_with(old open, past.readings) and files_agreed_with(past.readings) {
      agree_with(open, past.readings)
        and if lists_months_of(stored, past.readings) {
          are_readings_in(result, span, past.readings)
        }
    }
  }

  entries = stored.months_in(span)
  var found = List<Reading>()
  for at, entry in entries {
    invariant every past: History {
      if agree_with(old open, past.readings) and files_agreed_with(past.readings) {
        agree_with(open, past.readings)
          and are_from_months(found, span, entries[..at], past.readings)
      }
    }

    place = keep_open(stored, edit open, entry)
    more = open[place].readings_in(span.overlap(utc.month_span(entry.month)))
    prove every past: History {
      if agree_with(old open, past.readings) and files_agreed_with(past.readings) {
        are_from_months(found + more, span, entries[..at + 1], past.readings)
      }
    } by {
      one_more_month_of_readings(found, more, span, entries, at, past.readings)
    }

    found.extend(more)
  }

  found
}

// Whether `found` has the readings at these times, in order, and no others.
pub spec fn are_readings_at(found: [Reading], times: [Span], held: [Reading]) -> Bool {
  are_in_order(found) and every reading: Reading {
    found.has(reading) == (held.has(reading) and any span in times { span.has(reading.time) })
  }
}

// The readings themselves, for what a summary can't tell.
pub fn readings_for(stored: Store, edit open: List<OpenMonth>, times: SpanSet) -> List<Reading> {
  claim every past: History {
    if succeeds and agree_with(old open, past.readings) and files_agreed_with(past.readings) {
      agree_with(open, past.readings)
        and if lists_months_of(stored, past.readings) {
          are_readings_at(result, times.spans, past.readings)
        }
    }
  }

  var found = List<Reading>()
  for span in times.spans { found.extend(readings_between(stored, edit open, span)) }

  found
}

// Whether the local clock, by the table, shows one of a period's chosen hours at this second.
pub spec fn Question.takes(self, offsets: Offsets, period: Period, second: Int) -> Bool {
  any era in offsets.eras {
    era.span.has(second) and @days.calendar.selects(period, second + era.offset)
  }
}

pub spec fn Answer.is_right(self, question: Question, offsets: Offsets, held: [Reading]) -> Bool {
  (every second: Int {
    @times.has(second) == question.takes(offsets, @period, second)
  }) and tally.count_each_once(@times, @shares, held)
}

// A right answer has the count, the sum, the low and the high of its period's own readings.
pub proof fn answers_match_the_readings(
  answer: Answer,
  question: Question,
  offsets: Offsets,
  held: [Reading],
) {
  require answer.is_right(question, offsets, held), are_allowed(answer.shares, question.goal)

  spec own = held.filter(reading => question.takes(offsets, answer.period, reading.time))
  claim tally.totals_of(answer.shares).count == own.size
  claim tally.totals_of(answer.shares).sum == own.sum(reading => reading.value.units)
  claim if question.goal is :extremes {
    if tally.extremes_of(answer.shares) is some(found) {
      found.describes(own)
    } else {
      own.size == 0
    }
  }

  tally.shares_match_the_readings(answer.times, answer.shares, held)
}

// Every answer is handed over here, since a claim can't name the calls of `handle` itself.
fn deliver(answer: Answer, handle: fn(Answer)) { handle(answer) }

pub fn each_answer(stored: Store, offsets: Offsets, question: Question, handle: fn(Answer)) {
  // Each period is answered once, in order.
  claim before deliver(answer, _) {
    question.days.periods().get(deliver.calls.size) == answer.period
  }

  claim if succeeds { deliver.calls.size == question.days.periods().size }

  // Nothing is subtracted for a low or a high.
  claim before deliver(answer, _) { are_allowed(answer.shares, question.goal) }

  // The answer is right for any readings that the store's files agree with.
  claim before deliver(answer, _) {
    every past: History {
      if lists_months_of(stored, past.readings) and files_agreed_with(past.readings) {
        answer.is_right(question, offsets, past.readings)
      }
    }
  }

  // Periods come in order, so the next one often needs a month that's still open.
  var open = List<OpenMonth>()
  for period in question.days.periods() {
    invariant every past: History {
      if files_agreed_with(past.readings) { agree_with(open, past.readings) }
    }

    times = question.days.calendar.spans(offsets, period) else fail NotCovered { period }
    deliver(answer_for(stored, edit open, period, times, question.goal), handle)
  }
}
