// Answers a question from a store, a period at a time.
import time { Date, DayNumber, YearMonth }
import ./calendar { Calendar, Period }
import ./month_file { Entry, MonthFile }
import ./offsets { Offsets }
import ./planner { Goal, Piece, Stock }
import ./spans { Span, SpanSet }
import ./store { Store }
import ./summary { Summary, summarize }
import ./tally { Share }
import ./utc

part proofs/query

pub type Grouping = day | month

// `from` and `to` are the first and last trading days.
pub data Question { from: Date, to: Date, by: Grouping, calendar: Calendar, goal: Goal }
  where from <= to

// `bypassed` has the summaries that overlap the period, but await repair.
pub data Answer {
  period: Period,
  times: SpanSet,
  shares: List<Share> = [],
  bypassed: List<Span> = [],
}

pub data NotCovered { period: Period }

// Whether the periods run from one day to another, in order and with no gap.
spec fn run_between(periods: [Period], first: Int, last: Int) -> Bool {
  periods.size > 0
    and periods[0].first == first
    and periods[periods.size - 1].last == last
    and (every period in periods { period.first <= period.last })
    and every i in 1..periods.size { periods[i - 1].last + 1 == periods[i].first }
}

// A month is cut short where the question starts or ends inside it.
fn Question.periods(self) -> List<Period> {
  claim run_between(result, @from.day_number(), @to.day_number())

  // Each is one day, or goes on until its month or the question ends.
  claim every period in result {
    month_end = Date.from_day_number(period.first).year_month().last_day().day_number()
    period.last == if @by is :day { period.first } else { min(@to.day_number(), month_end) }
  }

  proof time.epoch_day_is_monotonic(@to, @from)

  (first, last) = (@from.day_number(), @to.day_number())
  match @by {
    :day => List.filled_by(last - first + 1, at => Period { first: first + at, last: first + at })
    :month => {
      months = @from.year_month().through(@to.year_month())
      prove months.size
        == utc.month_number(@to.year_month()) - utc.month_number(@from.year_month()) + 1
      prove every i, month in months {
        utc.month_number(month) == utc.month_number(@from.year_month()) + i
      }

      proof months_run_between(months, @from, @to)
      months.map(month => month_between(month, first, last))
    }
  }
}

fn month_between(month: YearMonth, first: DayNumber, last: DayNumber) -> Period {
  Period {
    first: max(first, month.first_day().day_number()),
    last: min(last, month.last_day().day_number()),
  }
}

// Each day that's asked for is in one period, and no other day is in any.
pub proof fn periods_take_each_day_once(question: Question, day: Int) {
  claim question.periods().count(period => period.first <= day <= period.last)
    == Int(question.from.day_number() <= day <= question.to.day_number())

  each_day_once(question.periods(), question.from.day_number(), question.to.day_number(), day)
}

type OpenMonth { file: MonthFile, stock: Stock, awaiting_repair: List<Span> }

fn OpenMonth.new(stored: Store, entry: Entry) -> OpenMonth {
  file = stored.open(entry)
  stock = Stock {
    month: utc.month_span(entry.month),
    counts: file.hour_counts(),
    ready: Set.of(file.summaries.keys()),
  }

  OpenMonth { stock, awaiting_repair: file.awaiting_repair(), file }
}

fn OpenMonth.read(self, piece: Piece) -> Summary? {
  match piece.source {
    :summary => @file.summaries.get(piece.span) else panic("a plan uses only ready summaries")
    :readings => {
      in_hour = @file.readings_in(utc.hour_at(piece.span.start).start)
      summarize(in_hour.filter(reading => piece.span.has(reading.time)))
    }
  }
}

fn OpenMonth.add_to(self, edit answer: Answer, goal: Goal) {
  // A summary that awaits repair is listed as bypassed just if it shares a second with the period.
  claim if succeeds {
    every cell: Span {
      answer.bypassed.has(cell)
        == ((old answer).bypassed.has(cell)
          or (@awaiting_repair.has(cell)
            and any second: Int { cell.has(second) and answer.times.has(second) }))
    }
  }

  for piece in planner.plan(@stock, answer.times, goal) {
    answer.shares.push(Share { piece, summary: @read(piece) })
  }

  answer.bypassed.extend(@awaiting_repair.filter(cell => answer.times.overlaps(cell)))
}

fn months_of(stored: Store, times: SpanSet) -> List<Entry> {
  (some(first), some(last)) = (times.spans.first(), times.spans.last()) else return []
  stored.months_in(Span { start: first.start, end: last.end })
}

pub fn each_answer(stored: Store, offsets: Offsets, question: Question, handle: fn(Answer)) {
  // Periods come in order, so a month is kept open only until a period doesn't need it.
  var open = List<OpenMonth>()
  for period in question.periods() {
    times = question.calendar.spans(offsets, period) else fail NotCovered { period }
    entries = months_of(stored, times)
    if entries.first() is some(first) { open.retain(month => month.file.name >= first.month) }

    var answer = Answer { period, times }
    for entry in entries {
      if not open.any(month => month.file.name == entry.month) {
        open.push(OpenMonth(stored, entry))
      }

      month = open.first_where(month => month.file.name == entry.month) else panic("it's open")
      month.add_to(edit answer, question.goal)
    }

    handle(answer)
  }
}
