// Answers a question from a store, a period at a time.
import ./calendar { Period }
import ./history { History }
import ./month_file { Entry }
import ./offsets { Offsets }
import ./open_month { files_agreed_with }
import ./open_store { OpenStore, is_in_months }
import ./periods { NotCovered, TradingDays }
import ./planner { Goal }
import ./spans { Span, SpanSet }
import ./store
import ./summary { Reading }
import ./tally { Share }
import ./utc

part proofs/query

pub data Question { days: TradingDays, goal: Goal }

// `bypassed` has the summaries that overlap the period, but await repair.
pub data Answer { period: Period, times: SpanSet, shares: List<Share>, bypassed: List<Span> }

// Joins the pieces from each month that a period reaches into.
pub fn answer_for(
  edit stored: OpenStore,
  period: Period,
  take times: SpanSet,
  goal: Goal,
) -> Answer {
  claim if succeeds {
    result.period == period and result.times == old times and tally.are_allowed(result.shares, goal)
  }

  claim every past: History {
    if succeeds and (old stored).holds(past.readings) and files_agreed_with(past.readings) {
      stored.holds(past.readings)
        and tally.count_each_once(result.times, result.shares, past.readings)
    }
  }

  entries = stored.months_of(times)
  var shares = List<Share>(), bypassed = List<Span>()
  for at, entry in entries {
    invariant every past: History {
      if (old stored).holds(past.readings) and files_agreed_with(past.readings) {
        stored.holds(past.readings) and cover(shares, times, entries[..at], past.readings)
      }
    }

    place = stored.keep_open(entry)
    month = stored.open[place]

    // Planning looks at each span for each hour, so it's given just this month's.
    nearby = times.near(month.stock.month)
    more = month.shares(nearby, goal)
    prove every past: History {
      if (old stored).holds(past.readings) and files_agreed_with(past.readings) {
        cover(shares + more, times, entries[..at + 1], past.readings)
      }
    } by {
      prove month.file.agrees_with(past.readings)
      one_more_month(shares, more, times, entries, at, past.readings)
    }

    shares.extend(more)
    bypassed.extend(month.bypassed(nearby))
  }

  Answer { period, times, shares, bypassed }
}

// Whether the local clock, by the table, shows one of a period's chosen hours at this second.
pub spec fn Question.takes(self, offsets: Offsets, period: Period, second: Int) -> Bool {
  any era in offsets.eras {
    era.span.has(second) and @days.calendar.selects(period, second + era.offset)
  }
}

pub spec fn Answer.is_right(self, question: Question, offsets: Offsets, held: [Reading]) -> Bool {
  (every second: Int {
    @times.has(second) == question.takes(offsets, @period, second)
  }) and tally.count_each_once(@times, @shares, held)
}

// A right answer has the count, the sum, the low and the high of its period's own readings.
pub proof fn answers_match_the_readings(
  answer: Answer,
  question: Question,
  offsets: Offsets,
  held: [Reading],
) {
  require answer.is_right(question, offsets, held), tally.are_allowed(answer.shares, question.goal)

  spec own = held.filter(reading => question.takes(offsets, answer.period, reading.time))
  claim tally.totals_of(answer.shares).count == own.size
  claim tally.totals_of(answer.shares).sum == own.sum(reading => reading.value.units)
  claim if question.goal is :extremes {
    if tally.extremes_of(answer.shares) is some(found) {
      found.describes(own)
    } else {
      own.size == 0
    }
  }

  tally.shares_match_the_readings(answer.times, answer.shares, held)
}

// Every answer is handed over here, since a claim can't name the calls of `handle` itself.
fn deliver(answer: Answer, handle: fn(Answer)) { handle(answer) }

pub fn each_answer(
  edit stored: OpenStore,
  offsets: Offsets,
  question: Question,
  handle: fn(Answer),
) {
  // Each period is answered once, in order.
  claim before deliver(answer, _) {
    question.days.periods().get(deliver.calls.size) == answer.period
  }

  claim if succeeds { deliver.calls.size == question.days.periods().size }

  // Nothing is subtracted for a low or a high.
  claim before deliver(answer, _) { tally.are_allowed(answer.shares, question.goal) }

  // The answer is right for any readings that the store's files agree with.
  claim before deliver(answer, _) {
    every past: History {
      if (old stored).holds(past.readings) and files_agreed_with(past.readings) {
        answer.is_right(question, offsets, past.readings)
      }
    }
  }

  for period in question.days.periods() {
    invariant every past: History {
      if (old stored).holds(past.readings) and files_agreed_with(past.readings) {
        stored.holds(past.readings)
      }
    }

    times = question.days.calendar.spans(offsets, period) else fail NotCovered { period }
    deliver(answer_for(edit stored, period, times, question.goal), handle)
  }
}
