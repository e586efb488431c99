// Answers a question from a store, a period at a time.
import ./calendar { Period }
import ./history { History, are_in_order }
import ./month_file { Entry }
import ./offsets { Offsets }
import ./open_month { OpenMonth, are_readings_in, files_agreed_with }
import ./periods { NotCovered, TradingDays }
import ./planner { Goal }
import ./spans { Span, SpanSet }
import ./store { Store }
import ./summary { Reading }
import ./tally { Share }
import ./utc

part proofs/query

pub data Question { days: TradingDays, goal: Goal }

// `bypassed` has the summaries that overlap the period, but await repair.
pub data Answer { period: Period, times: SpanSet, shares: List<Share>, bypassed: List<Span> }

fn months_of(stored: Store, times: SpanSet) -> List<Entry> {
  claim store.are_in_order(result)
  claim every entry: Entry {
    every second: Int {
      if stored.has(entry) and utc.month_span(entry.month).has(second) and times.has(second) {
        result.has(entry)
      }
    }
  }

  (some(first), some(last)) = (times.spans.first(), times.spans.last()) else return []
  stored.months_in(Span { start: first.start, end: last.end })
}

// Whether the store lists the month of each of these readings.
pub spec fn lists_months_of(stored: Store, held: [Reading]) -> Bool {
  every reading in held {
    any entry: Entry {
      stored.has(entry) and utc.month_span(entry.month).has(reading.time)
    }
  }
}

// Opens a month unless it's open already, and returns its place in the list. A period may have more
// months than there can be open files, so those that ended before the previous month are closed.
fn keep_open(stored: Store, edit open: List<OpenMonth>, entry: Entry) -> Size {
  claim if succeeds { result < open.size and open[result].file.name == entry.month }
  claim every past: History {
    if succeeds and agree_with(old open, past.readings) and files_agreed_with(past.readings) {
      agree_with(open, past.readings)
    }
  }

  if open.find_where(month => month.file.name == entry.month) is some(at) { return at }

  start = utc.month_span(entry.month).start
  open.retain(month => month.stock.month.end >= start)
  open.push(OpenMonth(stored, entry))
  open.size - 1
}

// Joins the pieces from each month that a period reaches into.
pub fn answer_for(
  stored: Store,
  edit open: List<OpenMonth>,
  period: Period,
  take times: SpanSet,
  goal: Goal,
) -> Answer {
  claim if succeeds {
    result.period == period and result.times == old times and tally.are_allowed(result.shares, goal)
  }

  claim every past: History {
    if succeeds and agree_with(old open, past.readings) and files_agreed_with(past.readings) {
      agree_with(open, past.readings)
        and if lists_months_of(stored, past.readings) {
          tally.count_each_once(result.times, result.shares, past.readings)
        }
    }
  }

  entries = months_of(stored, times)
  var shares = List<Share>(), bypassed = List<Span>()
  for at, entry in entries {
    invariant every past: History {
      if agree_with(old open, past.readings) and files_agreed_with(past.readings) {
        agree_with(open, past.readings) and cover(shares, times, entries[..at], past.readings)
      }
    }

    place = keep_open(stored, edit open, entry)
    month = open[place]

    // Planning looks at each span for each hour, so it's given just this month's.
    nearby = times.near(month.stock.month)
    more = month.shares(nearby, goal)
    prove every past: History {
      if agree_with(old open, past.readings) and files_agreed_with(past.readings) {
        cover(shares + more, times, entries[..at + 1], past.readings)
      }
    } by {
      prove month.file.agrees_with(past.readings)
      one_more_month(shares, more, times, entries, at, past.readings)
    }

    shares.extend(more)
    bypassed.extend(month.bypassed(nearby))
  }

  Answer { period, times, shares, bypassed }
}

fn readings_between(stored: Store, edit open: List<OpenMonth>, span: Span) -> List<Reading> {
  claim every past: History {
    if succeeds and agree_with(old open, past.readings) and files_agreed_with(past.readings) {
      agree_with(open, past.readings)
        and if lists_months_of(stored, past.readings) {
          are_readings_in(result, span, past.readings)
        }
    }
  }

  entries = stored.months_in(span)
  var found = List<Reading>()
  for at, entry in entries {
    invariant every past: History {
      if agree_with(old open, past.readings) and files_agreed_with(past.readings) {
        agree_with(open, past.readings)
          and are_from_months(found, span, entries[..at], past.readings)
      }
    }

    place = keep_open(stored, edit open, entry)
    more = open[place].readings_in(span.overlap(utc.month_span(entry.month)))
    prove every past: History {
      if agree_with(old open, past.readings) and files_agreed_with(past.readings) {
        are_from_months(found + more, span, entries[..at + 1], past.readings)
      }
    } by {
      one_more_month_of_readings(found, more, span, entries, at, past.readings)
    }

    found.extend(more)
  }

  found
}

// Whether `found` has the readings at these times, in order, and no others.
pub spec fn are_readings_at(found: [Reading], times: [Span], held: [Reading]) -> Bool {
  are_in_order(found) and every reading: Reading {
    found.has(reading) == (held.has(reading) and any span in times { span.has(reading.time) })
  }
}

// The readings themselves, for what a summary can't tell.
pub fn readings_for(stored: Store, edit open: List<OpenMonth>, times: SpanSet) -> List<Reading> {
  claim every past: History {
    if succeeds and agree_with(old open, past.readings) and files_agreed_with(past.readings) {
      agree_with(open, past.readings)
        and if lists_months_of(stored, past.readings) {
          are_readings_at(result, times.spans, past.readings)
        }
    }
  }

  var found = List<Reading>()
  for span in times.spans { found.extend(readings_between(stored, edit open, span)) }

  found
}

// Whether the local clock, by the table, shows one of a period's chosen hours at this second.
pub spec fn Question.takes(self, offsets: Offsets, period: Period, second: Int) -> Bool {
  any era in offsets.eras {
    era.span.has(second) and @days.calendar.selects(period, second + era.offset)
  }
}

pub spec fn Answer.is_right(self, question: Question, offsets: Offsets, held: [Reading]) -> Bool {
  (every second: Int {
    @times.has(second) == question.takes(offsets, @period, second)
  }) and tally.count_each_once(@times, @shares, held)
}

// A right answer has the count, the sum, the low and the high of its period's own readings.
pub proof fn answers_match_the_readings(
  answer: Answer,
  question: Question,
  offsets: Offsets,
  held: [Reading],
) {
  require answer.is_right(question, offsets, held), tally.are_allowed(answer.shares, question.goal)

  spec own = held.filter(reading => question.takes(offsets, answer.period, reading.time))
  claim tally.totals_of(answer.shares).count == own.size
  claim tally.totals_of(answer.shares).sum == own.sum(reading => reading.value.units)
  claim if question.goal is :extremes {
    if tally.extremes_of(answer.shares) is some(found) {
      found.describes(own)
    } else {
      own.size == 0
    }
  }

  tally.shares_match_the_readings(answer.times, answer.shares, held)
}

// Every answer is handed over here, since a claim can't name the calls of `handle` itself.
fn deliver(answer: Answer, handle: fn(Answer)) { handle(answer) }

pub fn each_answer(stored: Store, offsets: Offsets, question: Question, handle: fn(Answer)) {
  // Each period is answered once, in order.
  claim before deliver(answer, _) {
    question.days.periods().get(deliver.calls.size) == answer.period
  }

  claim if succeeds { deliver.calls.size == question.days.periods().size }

  // Nothing is subtracted for a low or a high.
  claim before deliver(answer, _) { tally.are_allowed(answer.shares, question.goal) }

  // The answer is right for any readings that the store's files agree with.
  claim before deliver(answer, _) {
    every past: History {
      if lists_months_of(stored, past.readings) and files_agreed_with(past.readings) {
        answer.is_right(question, offsets, past.readings)
      }
    }
  }

  // Periods come in order, so the next one often needs a month that's still open.
  var open = List<OpenMonth>()
  for period in question.days.periods() {
    invariant every past: History {
      if files_agreed_with(past.readings) { agree_with(open, past.readings) }
    }

    times = question.days.calendar.spans(offsets, period) else fail NotCovered { period }
    deliver(answer_for(stored, edit open, period, times, question.goal), handle)
  }
}
