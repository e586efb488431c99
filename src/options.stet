// The options of the commands that have any.
import cli
import time { Date }
import ./calendar { Calendar, Peak }
import ./degree_days { Terms }
import ./degrees { Method, Places }
import ./gaps { MaxGap }
import ./periods { Grouping, TradingDays }
import ./query { Question }
import ./spans { Span, day }
import ./summary { Value }
import ./utc

pub data Deletion {
  from: Text,   // the first time to delete, such as 2026-03-29T06:00:00Z
  until: Text,  // the first time after that to keep, or the word end
}
  where span_between(from, until) is not none,
    "--from and --until need times such as 2026-03-29T06:00:00Z, in that order"

pub Deletion is cli.Cli { from as "--from TIME", until as "--until TIME" }

pub fn Deletion.span(self) -> Span {
  span_between(@from, @until) else panic("its `where` tests this")
}

fn span_between(from: Str, until: Str) -> Span? {
  start = try utc.parse(from)
  end = if until == "end" { utc.all_time.end } else { try utc.parse(until) }
  if start < end { Span { start, end } } else { none }
}

// The options that choose trading days, which `query` and `degree-days` share.
pub data DayOptions {
  offsets: cli.File,          // the offset table, as CSV with the columns from and offset
  from: Date,                 // the first trading day
  to: Date,                   // the last trading day
  by: Grouping = :day,        // what each row is for
  day_start: Text = "00:00",  // when a trading day starts; -01:00 is 23:00 the evening before
}

pub DayOptions is cli.Cli {
  from as "--from DATE"
  to as "--to DATE"
  by as "--by"
  day_start as "--day-start HH:MM"
}

pub data Query {
  days: DayOptions,
  peak: Text?,        // take only these local hours of the peak days, such as 08:00-20:00
  off_peak: Text?,    // take all but these local hours of the peak days
  peak_days: Text?,   // such as mon-sat or sat,sun (default: mon-fri)
  totals_only: Bool,  // leave out lows and highs, which lets the planner subtract
  explain: Bool,      // print the exact spans and each piece's figures, in place of CSV
}

pub Query is cli.Cli {
  peak as "--peak HH:MM-HH:MM"
  off_peak as "--off-peak HH:MM-HH:MM"
  peak_days as "--peak-days DAYS"
}

pub data DegreeDays {
  base: Text,  // the temperature that degrees are counted from
  days: DayOptions,
  method: Method = :mean,   // how a day's temperature is worked out
  max_gap: Text = "01:00",  // a day is complete if every stretch that's this long has a reading
  fallback: cli.File?,      // a second station's store, to fill the days that aren't complete
  fallback_shift: Text?,    // what to add to a filled day's temperature (default: 0)
  places: Places?,          // round each day's hdd, cdd and cat to this many decimal places
  explain: Bool,            // print what's needed to check each day, in place of CSV
}

pub DegreeDays is cli.Cli {
  base as "--base VALUE"
  method as "--method"
  max_gap as "--max-gap HH:MM"
  fallback as "--fallback STORE"
  fallback_shift as "--fallback-shift VALUE"
  places as "--places N"
}

pub table Mistake    | message: LogLine {
  backwards          | "--from is after --to"
  bad_day_start      | "--day-start needs a time such as 06:00 or -01:00"
  bad_window         | "peak hours need two different times, such as 08:00-20:00"
  bad_days           | "--peak-days needs days such as mon-fri or sat,sun"
  peak_and_off_peak  | "give --peak or --off-peak, but not both"
  days_without_hours | "--peak-days needs --peak or --off-peak"
  bad_base           | "--base needs a number with at most six decimal places, within 9.2 trillion of zero"
  bad_max_gap        | "--max-gap needs HH:MM, from 00:01 to 24:00"
  bad_shift          | "--fallback-shift needs a number with at most six decimal places, within 9.2 trillion of zero"
  shift_alone        | "--fallback-shift needs --fallback"
}

pub fn DayOptions.trading_days(self) -> TradingDays {
  if @from > @to { fail Mistake.backwards }
  day_start = utc.parse_signed_time(@day_start) else fail Mistake.bad_day_start
  TradingDays { from: @from, to: @to, by: @by, calendar: Calendar { day_start } }
}

pub fn Query.question(self) -> Question {
  var days = @days.trading_days()
  days.calendar.hours = match (@peak, @off_peak) {
    (some(_), some(_)) => fail Mistake.peak_and_off_peak
    (some(window), none) => :peak(parse_peak(window, @peak_days))
    (none, some(window)) => :off_peak(parse_peak(window, @peak_days))
    (none, none) => if @peak_days is none { :all } else { fail Mistake.days_without_hours }
  }

  // Pieces that give extremes give totals too, so one plan serves for both.
  Question { days, goal: if @totals_only { :totals } else { :extremes } }
}

pub fn DegreeDays.terms(self) -> Terms {
  if @fallback is none and @fallback_shift is not none { fail Mistake.shift_alone }
  Terms {
    base: Value.read(@base) else fail Mistake.bad_base,
    method: @method,
    max_gap: parse_max_gap(@max_gap) else fail Mistake.bad_max_gap,
    fallback_shift: Value.read(@fallback_shift else "0") else fail Mistake.bad_shift,
    places: @places,
  }
}

fn parse_max_gap(text: Str) -> MaxGap? {
  if text == "24:00" { return day }
  if text.count(":") != 1 { return none }
  MaxGap.of(try utc.parse_time_of_day(text))
}

// The whole day is written 00:00-24:00, since 08:00-08:00 could as well mean no time at all.
fn parse_peak(window: Str, days: Str?) -> Peak {
  (from_text, some(until_text)) = window.cut('-') else fail Mistake.bad_window
  from = utc.parse_time_of_day(from_text) else fail Mistake.bad_window
  weekdays = parse_weekdays(days else "mon-fri") else fail Mistake.bad_days
  if until_text == "24:00" { return Peak { from, until: 0, weekdays } }

  until = utc.parse_time_of_day(until_text) else fail Mistake.bad_window
  if from == until { fail Mistake.bad_window }
  Peak { from, until, weekdays }
}

type Weekday = mon | tue | wed | thu | fri | sat | sun

// A range may run past Sunday, as sun-thu does.
fn parse_weekdays(text: Str) -> [Bool; 7]? {
  var weekdays = [false; 7]
  for range in text.lower_ascii().split(',') {
    (first_name, last_name) = range.cut('-')
    first = Int(try Weekday.from_name(first_name))
    last = Int(try Weekday.from_name(last_name else first_name))
    for step in 0..=(last - first).floor_mod(7) { weekdays[(first + step) % 7] = true }
  }

  weekdays
}
