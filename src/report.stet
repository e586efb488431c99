// Answers as text.
import time { DayNumber }
import ./calendar { Period }
import ./degree_days { Terms, Working }
import ./degrees { Degrees, Outcome, Places, Sums }
import ./gaps { Gap }
import ./planner { Goal, Piece }
import ./query { Answer }
import ./spans { Span, SpanSet, day, hour }
import ./station { Finding }
import ./summary { Extremes, Reading, Totals }
import ./tally { Share }
import ./utc

fn six_places(units: i128) -> Text {
  sign = if units < 0 { "-" } else { "" }
  fraction = Int(units.abs() % 1_000_000).zero_pad(6)
  "{sign}{units.abs() / 1_000_000}.{fraction}"
}

fn millionths(units: i128) -> Text { six_places(units).without_trailing_zeros() }

// An hdd, a cdd or a cat. It has been rounded already, so only zeros are left off.
fn degrees_text(units: i128, places: Places?) -> Text {
  require if places is some(kept) { units % degrees.last_place(kept) == 0 }

  kept = places else return millionths(units)
  text = six_places(units)
  text[..text.size - (degrees.all_places - kept)].trim_suffix(".")
}

fn hours(seconds: Int) -> Text {
  millionths((i128(seconds) * 1_000_000).div_round(hour, :half_even) else panic("an hour isn't 0"))
}

// `width` is how much of a timestamp it takes to name one.
table Unit | width: Size {
  month    | 7
  day      | 10
  hour     | 13
  readings | 19
}

fn unit_of_cell(cell: Span) -> Unit {
  if cell.seconds() == hour { :hour } else if cell.seconds() == day { :day } else { :month }
}

// Pieces of one kind that follow each other with no gap.
data Run { is_added: Bool, unit: Unit, span: Span }

fn Run.of(piece: Piece) -> Run {
  unit: Unit = if piece.source is :readings { :readings } else { unit_of_cell(piece.span) }
  Run { is_added: piece.is_added, unit, span: piece.span }
}

// Names the first and the last unit in a span, as in "hour 2026-03-28T05..2026-03-28T23".
fn units_text(unit: Unit, span: Span) -> Text {
  (first, last) = (utc.text(span.start), utc.text(span.end - 1))
  if first[..unit.width] == last[..unit.width] { return "{unit.name} {first[..unit.width]}" }
  "{unit.name} {first[..unit.width]}..{last[..unit.width]}"
}

fn Run.text(self) -> Text {
  verb = if @is_added { "add" } else { "subtract" }
  "{verb} {units_text(@unit, @span)}"
}

spec fn Run.times_counted(self, second: Int) -> Int {
  if not @span.has(second) { 0 } else if @is_added { 1 } else { -1 }
}

fn runs_of(shares: [Share]) -> List<Run> {
  // The runs that are printed count each second just as the pieces did.
  claim if every share in shares { not share.piece.span.is_empty() } {
    every second: Int {
      result.sum(run => run.times_counted(second))
        == shares.sum(share => share.piece.times_counted(second))
    }
  }

  var runs = List<Run>()
  for at, share in shares {
    invariant if every each in shares { not each.piece.span.is_empty() } {
      (every run in runs { not run.span.is_empty() }) and every second: Int {
        runs.sum(run => run.times_counted(second))
          == shares[..at].sum(each => each.piece.times_counted(second))
      }
    }

    run = Run.of(share.piece)
    if edit runs.last() is some(last)
        and (last.is_added, last.unit, last.span.end) == (run.is_added, run.unit, run.span.start) {
      last.span.end = run.span.end
    } else {
      runs.push(run)
    }
  }

  runs
}

fn pieces_text(answer: Answer) -> Text { runs_of(answer.shares).map(run => run.text()).join("; ") }

pub table header(goal: Goal) -> Str {
  :totals   => "period,hours,count,sum,mean,pieces\n"
  :extremes => "period,hours,count,sum,mean,low,low_at,high,high_at,pieces\n"
}

fn extreme_cells(reading: Reading?) -> Text {
  found = reading else return ","
  "{millionths(found.value.units)},{utc.text(found.time)}"
}

// A row of CSV. No cell can hold a comma or a quote.
pub fn row(answer: Answer, goal: Goal) -> Text {
  totals = tally.totals_of(answer.shares)
  var cells: List<Text> = [
    answer.period.text(),
    hours(answer.times.seconds()),
    "{totals.count}",
    millionths(totals.sum),
    totals.mean().map(mean => millionths(mean)) else "",
  ]

  if goal is :extremes {
    extremes = tally.extremes_of(answer.shares)
    cells.extend([extreme_cells(extremes?.low), extreme_cells(extremes?.high)])
  }

  cells.push(pieces_text(answer))
  "{cells.join(",")}\n"
}

fn figures(totals: Totals, extremes: Extremes?) -> Text {
  text = "count {totals.count}, sum {millionths(totals.sum)}"
  found = extremes else return text
  "{text}, low {millionths(found.low.value.units)}, high {millionths(found.high.value.units)}"
}

fn explain_spans(period: Period, times: SpanSet) -> Text {
  var text = "{period.text()}: {hours(times.seconds())} hours\n"
  for span in times.spans {
    text.add("  from {utc.text(span.start)} until {utc.text(span.end)}\n")
  }

  text
}

fn explain_pieces(answer: Answer, goal: Goal) -> Text {
  var text = ""
  for cell in answer.bypassed {
    text.add("  bypass {units_text(unit_of_cell(cell), cell)}, which awaits repair\n")
  }

  has_extremes = goal is :extremes
  for share in answer.shares {
    totals = share.summary?.totals else Totals {}
    extremes = if has_extremes { share.summary?.extremes } else { none }
    text.add("  {Run.of(share.piece).text()}: {figures(totals, extremes)}\n")
  }

  extremes = if has_extremes { tally.extremes_of(answer.shares) } else { none }
  text.add("  in all: {figures(tally.totals_of(answer.shares), extremes)}\n")
  text
}

// The working behind a row: its exact spans, the summaries that it bypassed, and each piece.
pub fn explanation(answer: Answer, goal: Goal) -> Text {
  explain_spans(answer.period, answer.times) + explain_pieces(answer, goal)
}

// Joins consecutive dates.
fn ranges_of(dates: [DayNumber]) -> List<Period> {
  // The ranges have each date as often as the list does, and no other date.
  claim every date: Int {
    result.count(range => range.first <= date <= range.last) == dates.count(each => each == date)
  }

  var ranges = List<Period>()
  for date in dates {
    invariant every range in ranges { range.first <= range.last }

    if edit ranges.last() is some(range) and range.last + 1 == date {
      range.last = date
    } else {
      ranges.push(Period { first: date, last: date })
    }
  }

  ranges
}

fn dates_text(dates: [DayNumber]) -> Text { ranges_of(dates).map(range => range.text()).join("; ") }

pub const degree_days_header = "period,days,hdd,cdd,cat,filled,missing\n"

pub fn degree_days_row(period: Period, sums: Sums, places: Places?) -> Text {
  figures: List<Text> = if sums.degrees is some(total) {
    [total.hdd, total.cdd, total.cat].map(units => degrees_text(units, places))
  } else {
    ["", "", ""]
  }

  "{period.text()},{sums.days},{figures.join(",")},"
    + "{dates_text(sums.filled)},{dates_text(sums.missing)}\n"
}

fn explain_gap(store: Str, gap: Gap) -> Text {
  after = gap.after.map(second => utc.text(second)) else "the day's start"
  before = gap.before.map(second => utc.text(second)) else "the day's end"
  "  not complete in {store}: no reading between {after} and {before}\n"
}

// `if_complete` says what a complete day means for this store, as in "filled from".
fn explain_finding(finding: Finding?, if_complete: Str, store: Str) -> Text {
  match finding {
    some(:complete(answer)) => "  {if_complete} {store}\n{explain_pieces(answer, :extremes)}"
    some(:incomplete(gap)) => explain_gap(store, gap)
    none => ""
  }
}

fn explain_degrees(found: Degrees, places: Places?) -> Text {
  "hdd {degrees_text(found.hdd, places)}, cdd {degrees_text(found.cdd, places)}"
}

fn explain_outcome(outcome: Outcome, terms: Terms) -> Text {
  method: Text = match outcome {
    :skipped => return "  skipped: the clocks never showed this day\n"
    :missing => return "  missing\n"
    :measured(_) => terms.method.name
    :filled(unshifted, shift) =>
      "{terms.method.name} {millionths(unshifted)}, shifted by {millionths(shift.units)}"
  }

  temperature = outcome.temperature() else panic("a measured or filled day has one")
  figures = Degrees.of(temperature, terms.base, terms.places)
  "  temperature {millionths(temperature)} ({method}), base {millionths(terms.base.units)}: "
    + "{explain_degrees(figures, terms.places)}\n"
}

// What a counterparty needs to check a day. `own` and `fallback` name the stores.
pub fn day_explanation(working: Working, terms: Terms, own: Str, fallback: Str) -> Text {
  date = working.day.date
  explain_spans(Period { first: date, last: date }, working.times)
    + explain_finding(working.findings.own, "complete in", own)
    + explain_finding(working.findings.fallback, "filled from", fallback)
    + explain_outcome(working.day.outcome, terms)
}

// The line that follows a period's days.
pub fn sums_explanation(period: Period, sums: Sums, places: Places?) -> Text {
  figures = sums.degrees.map(
    total => "{explain_degrees(total, places)}, cat {degrees_text(total.cat, places)}"
  ) else "no sums, with {sums.missing.size} missing"
  "{period.text()} in all: {sums.days.with_noun("day", "days")}, {figures}\n"
}
