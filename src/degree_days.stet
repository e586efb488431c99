// Decides where each day's temperature comes from, and adds up a period's days.
import ./calendar { Calendar, Period }
import ./degrees { Day, Method, Outcome, Places, Sums }
import ./gaps { Gap, MaxGap }
import ./history { History }
import ./offsets { Offsets }
import ./periods { NotCovered }
import ./query { Answer }
import ./spans { SpanSet }
import ./station { Station }
import ./summary { Summary, Value }
import ./tally

pub data Terms {
  base: Value,
  method: Method,
  max_gap: MaxGap,
  fallback_shift: Value,
  places: Places? = none,
}

pub data Stations { own: Station, fallback: Station? }

// Each gap is the first that its store has in the day.
pub type Source =
  | skipped
  | own(answer: Answer)
  | fallback(own_gap: Gap, answer: Answer)
  | missing(own_gap: Gap, fallback_gap: Gap?)

fn Stations.find_source(edit self, day: Period, times: SpanSet, max_gap: MaxGap) -> Source {
  claim if succeeds { (result is :skipped) == times.spans.is_empty() }
  claim (@fallback is none) == (old @fallback is none)
  claim before Station.examine(_, _, examined, gap) { examined == times and gap == max_gap }

  // A day that's complete in my own store is taken from there, and is never filled or missing.
  claim if succeeds and result is not :skipped {
    any Station.examine(station, _, _, _) returned found {
      identical(station, @own)
        and if result is :own(answer) {
          found == :complete(answer)
        } else {
          found is :incomplete(_)
        }
    }
  }

  // Any other is filled, from the fallback alone, just if it's complete there.
  claim if succeeds and result is :fallback(_, _) | :missing(_, _) {
    if @fallback is some(second) {
      any Station.examine(station, _, _, _) returned found {
        identical(station, second)
          and if result is :fallback(_, answer) {
            found == :complete(answer)
          } else {
            found is :incomplete(_)
          }
      }
    } else {
      result is :missing(_, _)
    }
  }

  if times.spans.is_empty() { return :skipped }

  own_gap = match @own.examine(day, times, max_gap) {
    :complete(answer) => return :own(answer)
    :incomplete(gap) => gap
  }

  edit fallback = @fallback else return :missing(own_gap, none)
  match fallback.examine(day, times, max_gap) {
    :complete(answer) => :fallback(own_gap, answer)
    :incomplete(gap) => :missing(own_gap, gap)
  }
}

fn summary_of(answer: Answer) -> Summary {
  claim every past: History {
    if tally.count_each_once(answer.times, answer.shares, past.readings) {
      result.describes(past.readings.filter(reading => answer.times.has(reading.time)))
    }
  } by {
    if tally.count_each_once(answer.times, answer.shares, past.readings) {
      tally.shares_match_the_readings(answer.times, answer.shares, past.readings)
    }
  }

  Summary {
    totals: tally.totals_of(answer.shares),
    extremes: tally.extremes_of(answer.shares) else panic("a complete day has a reading"),
  }
}

fn Source.outcome(self, terms: Terms) -> Outcome {
  // Only a filled day is shifted, and that's after the rounding.
  claim match self {
    :skipped => result is :skipped
    :own(answer) => result is :measured(own) and own == terms.method.temperature(summary_of(answer))
    :fallback(_, answer) => result is :filled(shifted)
      and shifted - terms.fallback_shift.units == terms.method.temperature(summary_of(answer))
    :missing(_, _) => result is :missing
  }

  match self {
    :skipped => :skipped
    :own(answer) => :measured(terms.method.temperature(summary_of(answer)))
    :fallback(_, answer) =>
      :filled(terms.method.temperature(summary_of(answer)) + terms.fallback_shift.units)
    :missing(_, _) => :missing
  }
}

// All that went into a day.
pub data Working { day: Day, times: SpanSet, source: Source }

pub fn Stations.sum_up(
  edit self,
  offsets: Offsets,
  calendar: Calendar,
  terms: Terms,
  period: Period,
  show: fn(Working),
) -> Sums {
  // Each date is worked out once, in order, from its own spans and whatever period it's in.
  claim before Stations.find_source(_, one_day, times, max_gap) {
    one_day.first == one_day.last == period.first + Stations.find_source.calls.size
      and calendar.spans(offsets, one_day) == times
      and max_gap == terms.max_gap
  }

  // The sums are those of just these days.
  claim if succeeds {
    any degrees.add_up(days, _, _) returned _ {
      result.describe(days, terms.base, terms.places)
        and days.size == Stations.find_source.calls.size == max(period.last + 1 - period.first, 0)
        and every i, day in days {
          day.date == period.first + i
            and Stations.find_source.calls[i].result is some(source)
            and day.outcome == source.outcome(terms)
        }
    }
  }

  var days = List<Day>()
  for date in period.first..period.last + 1 {
    invariant days.size == Stations.find_source.calls.size == date - period.first
    invariant every i, day in days {
      day.date == period.first + i
        and Stations.find_source.calls[i].result is some(source)
        and day.outcome == source.outcome(terms)
    }

    one_day = Period { first: date, last: date }
    times = calendar.spans(offsets, one_day) else fail NotCovered { period }
    source = @find_source(one_day, times, terms.max_gap)
    day = Day { date, outcome: source.outcome(terms) }
    show(Working { day, times, source })
    days.push(day)
  }

  degrees.add_up(days, terms.base, terms.places)
}
