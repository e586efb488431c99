// Decides where each day's temperature comes from, and adds up a period's days.
import ./calendar { Calendar, Period }
import ./degrees { Day, Method, Outcome, Sums }
import ./gaps { Gap, MaxGap }
import ./offsets { Offsets }
import ./query { Answer, NotCovered }
import ./spans { SpanSet }
import ./station { Station }
import ./summary { Summary, Value }
import ./tally

pub data Terms { base: Value, method: Method, max_gap: MaxGap }

pub type Source = skipped | own(Answer) | missing(Gap)

fn find_source(edit own: Station, day: Period, times: SpanSet, max_gap: MaxGap) -> Source {
  if times.spans.is_empty() { return :skipped }

  match own.examine(day, times, max_gap) {
    :complete(answer) => :own(answer)
    :incomplete(gap) => :missing(gap)
  }
}

fn summary_of(answer: Answer) -> Summary {
  Summary {
    totals: tally.totals_of(answer.shares),
    extremes: tally.extremes_of(answer.shares) else panic("a complete day has a reading"),
  }
}

fn Source.outcome(self, terms: Terms) -> Outcome {
  match self {
    :skipped => :skipped
    :own(answer) => :measured(terms.method.temperature(summary_of(answer)))
    :missing(_) => :missing
  }
}

pub fn sum_up(
  edit own: Station,
  offsets: Offsets,
  calendar: Calendar,
  terms: Terms,
  period: Period,
) -> Sums {
  var days = List<Day>()
  for date in period.first..period.last + 1 {
    day = Period { first: date, last: date }
    times = calendar.spans(offsets, day) else fail NotCovered { period }
    source = find_source(edit own, day, times, terms.max_gap)
    days.push(Day { date, outcome: source.outcome(terms) })
  }

  degrees.add_up(days, terms.base)
}
