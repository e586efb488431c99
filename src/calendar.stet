// Turns local trading days into exact spans of universal time.
//
// What the local clock shows at a second decides which trading day it's in, and whether it's a peak
// time. So a repeated hour is taken twice and a missing one never, with no special case for either.
import time { Date, DayNumber }
import ./offsets { Era, Offset, Offsets }
import ./spans { Span, SpanSet, day }

// In seconds after midnight. It's negative if a day starts on the evening before its date.
pub type DayStart = Int where -day < it < day
pub type ClockTime = Int where 0 <= it < day

// The times from `from` until `until`, which may be past midnight, on some trading days of the
// week. If the two times are the same, it's the whole day. Monday is first.
pub data Peak { from: ClockTime, until: ClockTime, weekdays: [Bool; 7] }

pub type Hours = all | peak(Peak) | off_peak(Peak)
pub data Calendar { day_start: DayStart = 0, hours: Hours = :all }

// The trading days from `first` to `last`, as days since 1970.
pub data Period { first: DayNumber, last: DayNumber }

pub fn Period.text(self) -> Text {
  first = Date.from_day_number(@first)
  if @first == @last { return "{first}" }
  "{first}..{Date.from_day_number(@last)}"
}

pub spec fn Calendar.day_of(self, local: Int) -> Int { (local - @day_start).floor_div(day) }

pub spec fn Calendar.is_peak(self, peak: Peak, local: Int) -> Bool {
  length = if peak.from == peak.until { day } else { (peak.until - peak.from).floor_mod(day) }
  peak.weekdays[(@day_of(local) + 3).floor_mod(7)] and (local - peak.from).floor_mod(day) < length
}

pub spec fn Calendar.is_chosen(self, local: Int) -> Bool {
  match @hours {
    :all => true
    :peak(peak) => @is_peak(peak, local)
    :off_peak(peak) => not @is_peak(peak, local)
  }
}

// Whether a local time is among a period's chosen hours.
pub spec fn Calendar.selects(self, period: Period, local: Int) -> Bool {
  period.first <= @day_of(local) <= period.last and @is_chosen(local)
}

// The local times from a period's start to its end.
pub fn Calendar.local_span(self, period: Period) -> Span {
  Span { start: period.first * day + @day_start, end: (period.last + 1) * day + @day_start }
}

fn Peak.has(self, trading_day: Int, local: Int) -> Bool {
  clock = local.floor_mod(day)
  is_in_window = if @from < @until {
    @from <= clock < @until
  } else {
    @from <= clock or clock < @until
  }

  // The first day of 1970 was a Thursday.
  is_in_window and @weekdays[(trading_day + 3).floor_mod(7)]
}

fn Calendar.chooses(self, local: Int) -> Bool {
  claim result == @is_chosen(local)

  trading_day = (local - @day_start).floor_div(day)
  match @hours {
    :all => true
    :peak(peak) => peak.has(trading_day, local)
    :off_peak(peak) => not peak.has(trading_day, local)
  }
}

// Where a trading day starts, where its peak hours begin and end, and where it ends, in order.
// Between two of these, either every time is chosen or none is.
fn Calendar.cuts(self, trading_day: DayNumber) -> [Int; 4] {
  claim result[0] == trading_day * day + @day_start and result[3] == result[0] + day
  claim result[0] <= result[1] <= result[2] <= result[3]
  claim every i in 0..3 {
    every local in result[i]..result[i + 1] { @is_chosen(local) == @is_chosen(result[i]) }
  }

  start = trading_day * day + @day_start
  (one, other) = match @hours {
    :all => (0, 0)
    :peak(peak) | :off_peak(peak) =>
      ((peak.from - @day_start).floor_mod(day), (peak.until - @day_start).floor_mod(day))
  }

  [start, start + min(one, other), start + max(one, other), start + day]
}

fn Calendar.add_day(self, trading_day: DayNumber, edit times: SpanSet) {
  spec start = trading_day * day + @day_start
  proved require times.ends_by(start)
  claim times.ends_by(start + day)
  claim every local: Int {
    times.has(local)
      == ((old times).has(local) or (start <= local < start + day and @is_chosen(local)))
  }

  cuts = @cuts(trading_day)
  for i in 0..3 {
    invariant times.ends_by(cuts[i])
    invariant every local: Int {
      times.has(local)
        == ((old times).has(local) or (start <= local < cuts[i] and @is_chosen(local)))
    }

    if @chooses(cuts[i]) { times.append(Span { start: cuts[i], end: cuts[i + 1] }) }
  }
}

fn Calendar.local_times(self, period: Period) -> SpanSet {
  claim every local: Int { result.has(local) == @selects(period, local) }

  var times = SpanSet.new()
  for trading_day in period.first..period.last + 1 {
    invariant every local: Int {
      times.has(local) == (@day_of(local) < trading_day and @selects(period, local))
    }

    @add_day(trading_day, edit times)
  }

  times
}

// The universal times of a period's chosen hours, or none if the table doesn't cover the period.
pub fn Calendar.spans(self, offsets: Offsets, period: Period) -> SpanSet? {
  claim (result is not none) == offsets.local_range().contains(@local_span(period))
  claim if result is some(set) {
    every second: Int {
      set.has(second) == any era in offsets.eras {
        era.span.has(second) and @selects(period, second + era.offset)
      }
    }
  }

  // However long the table is, a period is worked out from the eras within a day of it.
  claim before Era.add_times(era, _, _) {
    era.span.start - day < @local_span(period).end
      and @local_span(period).start < era.span.end + day
  }

  if not offsets.local_range().contains(@local_span(period)) { return none }

  times = @local_times(period)
  prove every span in times.spans { times.has(span.start) and times.has(span.end - 1) }
  offsets.universal_times(times)
}

// A table can't tell what the clocks do outside it. If they go back just where it starts or ends, a
// period that it seems to cover can have more hours out there.
pub fn Calendar.is_near_an_end(self, offsets: Offsets, period: Period) -> Bool {
  // Otherwise no offset at all could bring a second from outside the table into the period.
  claim if not result {
    every second: Int {
      every offset: Offset {
        offsets.range().has(second) or not @selects(period, second + offset)
      }
    }
  }

  known = offsets.range()
  not Span { start: known.start + day, end: known.end - day }.contains(@local_span(period))
}

// Even near an end of the table, a period that's answered can only miss a second if the clocks go
// back: from a larger offset before the table, or to a smaller one after it.
pub proof fn only_going_back_hides_time(
  calendar: Calendar,
  offsets: Offsets,
  period: Period,
  second: Int,
  offset: Offset,
) {
  require not offsets.range().has(second), calendar.selects(period, second + offset)
  claim if calendar.spans(offsets, period) is not none {
    if second < offsets.range().start {
      offset > offsets.eras[0].offset
    } else {
      offset < offsets.eras[offsets.eras.size - 1].offset
    }
  }
}

// No time is lost or counted twice where two periods meet, whatever the clocks do there.
pub proof fn neighbors_share_out_their_time(
  calendar: Calendar,
  offsets: Offsets,
  whole: Period,
  earlier: Period,
  later: Period,
  second: Int,
) {
  require whole.first == earlier.first <= earlier.last
  require earlier.last + 1 == later.first <= later.last == whole.last
  claim if calendar.spans(offsets, whole) is some(all)
      and calendar.spans(offsets, earlier) is some(one)
      and calendar.spans(offsets, later) is some(other) {
    Int(one.has(second)) + Int(other.has(second)) == Int(all.has(second))
  }
}

// Each time in a period is peak or off-peak, and never both.
pub proof fn peak_and_off_peak_share_out_their_time(
  day_start: DayStart,
  peak: Peak,
  offsets: Offsets,
  period: Period,
  second: Int,
) {
  claim if Calendar { day_start }.spans(offsets, period) is some(all)
      and Calendar { day_start, hours: :peak(peak) }.spans(offsets, period) is some(one)
      and Calendar { day_start, hours: :off_peak(peak) }.spans(offsets, period) is some(other) {
    Int(one.has(second)) + Int(other.has(second)) == Int(all.has(second))
  }
}
