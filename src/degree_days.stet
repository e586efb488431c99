// Decides where each day's temperature comes from, and adds up a period's days.
import ./calendar { Calendar, Period }
import ./degrees { Day, Method, Outcome, Places, Sums }
import ./gaps { MaxGap }
import ./history { History }
import ./offsets { Offsets }
import ./periods { NotCovered }
import ./query { Answer }
import ./spans { SpanSet }
import ./station { Finding, Station }
import ./summary { Summary, Value }
import ./tally

pub data Terms {
  base: Value,
  method: Method,
  max_gap: MaxGap,
  fallback_shift: Value,
  places: Places? = none,
}

pub data Stations { own: Station, fallback: Station? }

// What each store has for a day. It's none for a store that wasn't examined.
pub data Findings { own: Finding? = none, fallback: Finding? = none }

fn Stations.examine(edit self, day: Period, times: SpanSet, max_gap: MaxGap) -> Findings {
  claim (@fallback is none) == (old @fallback is none)
  claim before Station.examine(_, _, examined, gap) { examined == times and gap == max_gap }

  // My own store is examined for every day that has any time in it.
  claim if succeeds { (result.own is none) == times.spans.is_empty() }
  claim if succeeds and result.own is some(own) {
    any Station.examine(station, _, _, _) returned found {
      identical(station, @own) and found == own
    }
  }

  // The fallback is examined for just the days that aren't complete in my own.
  claim if succeeds {
    (result.fallback is not none) == (result.own is some(:incomplete(_)) and @fallback is not none)
  }

  claim if succeeds and result.fallback is some(theirs) and @fallback is some(second) {
    any Station.examine(station, _, _, _) returned found {
      identical(station, second) and found == theirs
    }
  }

  if times.spans.is_empty() { return Findings {} }

  own = @own.examine(day, times, max_gap)
  if own is :complete(_) { return Findings { own } }

  edit fallback = @fallback else return Findings { own }
  Findings { own, fallback: fallback.examine(day, times, max_gap) }
}

fn summary_of(answer: Answer) -> Summary {
  claim every past: History {
    if tally.count_each_once(answer.times, answer.shares, past.readings) {
      result.describes(past.readings.filter(reading => answer.times.has(reading.time)))
    }
  } by {
    if tally.count_each_once(answer.times, answer.shares, past.readings) {
      tally.shares_match_the_readings(answer.times, answer.shares, past.readings)
    }
  }

  Summary {
    totals: tally.totals_of(answer.shares),
    extremes: tally.extremes_of(answer.shares) else panic("a complete day has a reading"),
  }
}

fn Findings.outcome(self, terms: Terms) -> Outcome {
  claim (result is :skipped) == (@own is none)

  // A day that's complete in my own store is taken from there, and is never filled or missing.
  claim if @own is some(:complete(answer)) {
    result is :measured(own) and own == terms.method.temperature(summary_of(answer))
  }

  // Any other is filled, from the fallback alone, just if it's complete there. Only a filled day is
  // shifted, and that's after the rounding.
  claim if @own is some(:incomplete(_)) {
    if @fallback is some(:complete(answer)) {
      result is :filled(unshifted, shift)
        and unshifted == terms.method.temperature(summary_of(answer))
        and shift == terms.fallback_shift
    } else {
      result is :missing
    }
  }

  own = @own else return :skipped
  if own is :complete(answer) {
    return :measured(terms.method.temperature(summary_of(answer)))
  }

  some(:complete(answer)) = @fallback else return :missing
  :filled(terms.method.temperature(summary_of(answer)), terms.fallback_shift)
}

// All that went into a day.
pub data Working { day: Day, times: SpanSet, findings: Findings }

pub fn Stations.sum_up(
  edit self,
  offsets: Offsets,
  calendar: Calendar,
  terms: Terms,
  period: Period,
  show: fn(Working),
) -> Sums {
  // Each date is worked out once, in order, from its own spans and whatever period it's in.
  claim before Stations.examine(_, one_day, times, max_gap) {
    one_day.first == one_day.last == period.first + Stations.examine.calls.size
      and calendar.spans(offsets, one_day) == times
      and max_gap == terms.max_gap
  }

  // The sums are those of just these days.
  claim if succeeds {
    any degrees.add_up(days, _, _) returned _ {
      result.describe(days, terms.base, terms.places)
        and days.size == Stations.examine.calls.size == max(period.last + 1 - period.first, 0)
        and every i, day in days {
          day.date == period.first + i
            and Stations.examine.calls[i].result is some(findings)
            and day.outcome == findings.outcome(terms)
        }
    }
  }

  var days = List<Day>()
  for date in period.first..period.last + 1 {
    invariant days.size == Stations.examine.calls.size == date - period.first
    invariant every i, day in days {
      day.date == period.first + i
        and Stations.examine.calls[i].result is some(findings)
        and day.outcome == findings.outcome(terms)
    }

    one_day = Period { first: date, last: date }
    times = calendar.spans(offsets, one_day) else fail NotCovered { period }
    findings = @examine(one_day, times, terms.max_gap)
    day = Day { date, outcome: findings.outcome(terms) }
    show(Working { day, times, findings })
    days.push(day)
  }

  degrees.add_up(days, terms.base, terms.places)
}
