// Decides where each day's temperature comes from, and adds up a period's days.
import ./calendar { Calendar, Period }
import ./degrees { Day, Method, Outcome, Sums }
import ./gaps { Gap, MaxGap }
import ./offsets { Offsets }
import ./query { Answer, NotCovered }
import ./spans { SpanSet }
import ./station { Station }
import ./summary { Summary, Value }
import ./tally

pub data Terms { base: Value, method: Method, max_gap: MaxGap, fallback_shift: Value }

pub data Stations { own: Station, fallback: Station? }

// Each gap is the first that its store has in the day.
pub type Source =
  | skipped
  | own(answer: Answer)
  | fallback(own_gap: Gap, answer: Answer)
  | missing(own_gap: Gap, fallback_gap: Gap?)

fn Stations.find_source(edit self, day: Period, times: SpanSet, max_gap: MaxGap) -> Source {
  if times.spans.is_empty() { return :skipped }

  own_gap = match @own.examine(day, times, max_gap) {
    :complete(answer) => return :own(answer)
    :incomplete(gap) => gap
  }

  edit fallback = @fallback else return :missing(own_gap, none)
  match fallback.examine(day, times, max_gap) {
    :complete(answer) => :fallback(own_gap, answer)
    :incomplete(gap) => :missing(own_gap, gap)
  }
}

fn summary_of(answer: Answer) -> Summary {
  Summary {
    totals: tally.totals_of(answer.shares),
    extremes: tally.extremes_of(answer.shares) else panic("a complete day has a reading"),
  }
}

fn Source.outcome(self, terms: Terms) -> Outcome {
  match self {
    :skipped => :skipped
    :own(answer) => :measured(terms.method.temperature(summary_of(answer)))
    :fallback(_, answer) =>
      :filled(terms.method.temperature(summary_of(answer)) + terms.fallback_shift.units)
    :missing(_, _) => :missing
  }
}

// All that went into a day.
pub data Working { day: Day, times: SpanSet, source: Source }

pub fn Stations.sum_up(
  edit self,
  offsets: Offsets,
  calendar: Calendar,
  terms: Terms,
  period: Period,
  show: fn(Working),
) -> Sums {
  var days = List<Day>()
  for date in period.first..period.last + 1 {
    one_day = Period { first: date, last: date }
    times = calendar.spans(offsets, one_day) else fail NotCovered { period }
    source = @find_source(one_day, times, terms.max_gap)
    day = Day { date, outcome: source.outcome(terms) }
    show(Working { day, times, source })
    days.push(day)
  }

  degrees.add_up(days, terms.base)
}
