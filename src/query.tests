// Compares answers with a model that has no spans, summaries or plans. It looks at the local clock
// for each reading, and adds the reading to that period.
import io
import random { Rng }
import system { FakeDisk }
import time { Date, YearMonth }
import ./calendar { Calendar, Hours, Peak }
import ./month { Changes, DamagedHour }
import ./month_file { DamagedMonth }
import ./periods { Grouping }
import ./report
import ./summary { Extremes, Reading, Totals, Value }
import ./upkeep

with Fs, Disk, FileInfo, FileControl = FakeDisk.new()

// The readings are from late November 1969 to early February 1970.
const earliest = -35 * 86_400
const latest = 35 * 86_400

// Mostly on an hour or a half hour, where boundaries meet.
fn round_somehow(edit rng: Rng, seconds: Int) -> Int {
  unit = [3600, 3600, 1800, 1][rng.below(4)]
  seconds.floor_div(unit) * unit
}

fn any_time(edit rng: Rng) -> Int {
  seconds = earliest + rng.below(latest - earliest)
  round_somehow(edit rng, seconds)
}

fn any_clock_time(edit rng: Rng) -> Int {
  seconds = rng.below(86_400)
  round_somehow(edit rng, seconds)
}

fn any_signed_time(edit rng: Rng) -> Int { any_clock_time(edit rng) * [1, -1][rng.below(2)] }

fn any_question(edit rng: Rng) -> Question {
  var weekdays = [false; 7]
  for edit is_peak in weekdays { is_peak = rng.below(4) > 0 }
  peak = Peak { from: any_clock_time(edit rng), until: any_clock_time(edit rng), weekdays }
  hours: [Hours; 4] = [:all, :all, :peak(peak), :off_peak(peak)]
  days = TradingDays {
    from: Date.from_day_number(-rng.below(40)),
    to: Date.from_day_number(rng.below(40)),
    by: Grouping.all[rng.below(3)],
    calendar: Calendar { day_start: any_signed_time(edit rng), hours: hours[rng.below(4)] },
  }

  Question { days, goal: Goal.all[rng.below(2)] }
}

// When each offset starts. The clocks may jump by anything up to two days, either way.
fn any_clock_changes(edit rng: Rng) -> List<(Int, Int)> {
  var changes = Map.of_pairs([(earliest * 2, any_signed_time(edit rng))])
  for _ in 0..rng.below(8) { changes[any_time(edit rng)] = any_signed_time(edit rng) }
  changes.map((from, offset) => (from, offset)).sorted()
}

fn table_text(changes: [(Int, Int)]) -> Text {
  var text = "from,offset\n"
  for (from, offset) in changes {
    sign = if offset < 0 { "-" } else { "+" }
    text.add("{utc.text(from)},{sign}{utc.text(offset.abs())[11..19]}\n")
  }

  "{text}{utc.text(latest * 2)},end\n"
}

// The first day of the period that a reading counts in, if any.
fn period_of(second: Int, changes: [(Int, Int)], days: TradingDays) -> Date? {
  (_, offset) = changes.last_where(((from, _)) => from <= second) else panic("before the table")
  date = time.date(Moment.from_seconds(second + offset - days.calendar.day_start))
  clock = (second + offset).floor_mod(86_400)
  is_chosen = match days.calendar.hours {
    :all => true
    :peak(peak) => is_peak_time(peak, date, clock)
    :off_peak(peak) => not is_peak_time(peak, date, clock)
  }

  if not is_chosen or date < days.from or date > days.to { return none }
  if days.by is :day { return date }
  if days.by is :total { return days.from }
  if date.with_day(1) < days.from { days.from } else { date.with_day(1) }
}

fn is_peak_time(peak: Peak, date: Date, clock: Int) -> Bool {
  if not peak.weekdays[date.weekday() - 1] { return false }
  if peak.from < peak.until { return peak.from <= clock < peak.until }
  not (peak.until <= clock < peak.from)
}

// The readings in a printed piece, such as "add hour 1970-01-01T22..1970-01-01T23", and its sign.
fn read_piece(text: Str, stored: [Reading]) -> (Int, [Reading]) {
  [verb, unit, range] = text.split(' ').list() else panic("not a piece: {text}")
  (first, last) = range.cut_text("..")
  final = last else first
  width = match unit {
    "month" => 7
    "day" => 10
    "hour" => 13
    else => 19
  }

  expect (first.size, final.size) == (width, width)

  from = utc.parse(first + "0000-00-01T00:00:00Z"[width..]) else panic("not a time: {text}")
  through = "{final}{"0000-00-31T23:59:59Z"[width..]}"
  start = stored.partition_point(reading => reading.time < from)
  end = stored.partition_point(reading => utc.text(reading.time) <= through)
  expect verb == "add" or verb == "subtract"
  (if verb == "add" { 1 } else { -1 }, stored[start..end])
}

fn lowest(readings: [Reading]) -> Reading? { readings.min_by(r => (r.value, r.time)) }

fn highest(readings: [Reading]) -> Reading? { readings.min_by(r => (-r.value, r.time)) }

fn shown(value: Value) -> Text { value.text().without_trailing_zeros() }

// A row's figures are those of its readings, and so is what its printed pieces come to.
fn check_row(row: Str, goal: Goal, readings: [Reading], stored: [Reading]) {
  cells = row.trim().split(',').list()
  sum = readings.sum(reading => reading.value.units)
  mean = sum.mul_div(1, readings.size, :half_even).map(units => shown(Value.units(units))) else ""
  var expected: List<Text> = ["{readings.size}", shown(Value.units(sum)), mean]
  if goal is :extremes {
    for extreme in [lowest(readings), highest(readings)] {
      expected.push(extreme.map(found => "{shown(found.value)},{utc.text(found.time)}") else ",")
    }
  }

  expect cells[2..cells.size - 1].join(",") == expected.join(",")

  var times_counted = Map<Int, Int>()
  for piece in cells[cells.size - 1].split_text("; ") {
    if piece.is_empty() { continue }
    (sign, inside) = read_piece(piece, stored)
    expect sign == 1 or goal is :totals
    for reading in inside { times_counted.get_or_insert(reading.time, 0) += sign }
  }

  times_counted.retain((_, times) => times != 0)
  expect times_counted == Map.of(readings, reading => (reading.time, 1))
}

fn figures_of(readings: [Reading], goal: Goal) -> Text {
  totals = "count {readings.size}, sum {shown(readings.sum(reading => reading.value))}"
  (:extremes, some(low), some(high)) =
    (goal, lowest(readings), highest(readings)) else return totals
  "{totals}, low {shown(low.value)}, high {shown(high.value)}"
}

// Each piece that's explained has the figures of its own readings, and the last line has the row's.
fn check_explanation(answer: Answer, goal: Goal, readings: [Reading], stored: [Reading]) {
  text = report.explanation(answer, goal)
  expect text.lines().filter(line => line.starts_with("  from ")).join("")
    == answer.times.spans
      .map(span => "  from {utc.text(span.start)} until {utc.text(span.end)}")
      .join("")

  var count = 0
  for line in text.lines() {
    if not line.starts_with("  add ") and not line.starts_with("  subtract ") { continue }
    (piece, figures) = line.trim().cut_text(": ")
    (sign, inside) = read_piece(piece, stored)
    expect figures == figures_of(inside, goal)
    count += sign * inside.size
  }

  expect count == readings.size
  expect text.ends_with("  in all: {figures_of(readings, goal)}\n")
}

fn in_order(values: Map<Int, Value>) -> List<Reading> {
  values.map((at, value) => Reading { time: at, value }).sorted_by(reading => reading.time)
}

// `spoiled` has the hours, days and months that await repair.
data Model { values: Map<Int, Value> = Map(), spoiled: Set<Span> = Set() }

fn cells_around(second: Int) -> [Span; 3] {
  [utc.hour_at(second), utc.day_at(second), utc.month_span(utc.month_at(second))]
}

fn Model.put(edit self, at: Int, value: Value) {
  if @values.get(at) is some(was) and was != value { @spoiled.extend(cells_around(at)) }
  @values[at] = value
}

fn Model.delete(edit self, start: Int, end: Int) {
  for at in @values.keys() {
    if start <= at < end { @spoiled.extend(cells_around(at)) }
  }

  @values.retain((at, _) => at < start or at >= end)
  in_use = Set.of(@values.keys().flat_map(at => copy cells_around(at)[..]))
  @spoiled = @spoiled.intersection(in_use)
}

// The summaries that await repair are never used, and are listed if they touch the period.
fn check_bypassed(answer: Answer, spoiled: Set<Span>) {
  touched = spoiled.filter(
    cell => answer.times.spans.any(span => span.start < cell.end and cell.start < span.end)
  )
  expect Set.of(answer.bypassed) == touched and answer.bypassed.size == touched.size
  expect not answer.shares.any(
    share => share.piece.source is :summary and spoiled.has(share.piece.span)
  )
}

// The planner is told how many readings each hour really has.
fn check_costs(answer: Answer, stored: [Reading]) {
  for share in answer.shares {
    if share.piece.source is :summary { continue }
    cell = utc.hour_at(share.piece.span.start)
    first = stored.partition_point(reading => reading.time < cell.start)
    expect share.piece.cost
      == 1 + stored[first..].partition_point(reading => reading.time < cell.end)
  }
}

fn check_question(model: Model, changes: [(Int, Int)], question: Question) {
  var expected = Map<Date, List<Reading>>()
  for at, value in model.values {
    period = period_of(at, changes, question.days) else continue
    expected.get_or_insert(period, []).push(Reading { time: at, value })
  }

  offset_table = offsets.parse(table_text(changes))
  all = in_order(model.values)
  var stored = OpenStore("s")
  each_answer(edit stored, offset_table, question, answer => {
    readings = expected.swap_remove(Date.from_day_number(answer.period.first)) else []
    expect tally.totals_of(answer.shares)
      == Totals { count: readings.size, sum: readings.sum(reading => reading.value.units) }
    if question.goal is :extremes {
      extremes = tally.extremes_of(answer.shares)
      expect extremes?.low == lowest(readings)
      expect extremes?.high == highest(readings)
    }

    check_bypassed(answer, model.spoiled)
    check_costs(answer, all)
    check_row(report.row(answer, question.goal), question.goal, readings, all)
    check_explanation(answer, question.goal, readings, all)
  })

  expect expected.is_empty()
}

fn put_some(edit rng: Rng, edit model: Model, count: Int) {
  var batch = Map<Int, Value>()
  for _ in 0..count {
    batch[any_time(edit rng)] = Value.units(rng.below(200) - 100)
  }

  added = batch.count((at, _) => not model.values.has(at))
  unchanged = batch.count((at, value) => model.values.get(at) == value)
  for at, value in batch { model.put(at, value) }
  expect upkeep.put("s", in_order(batch))
    == Changes { added, unchanged, corrected: batch.size - added - unchanged }
}

test "answers match the readings, through corrections, deletions and repairs" {
  run_as_written()
  set_time_limit(120s)
  var rng = random.new(each(0..60)), model = Model {}
  store.create("s")
  put_some(edit rng, edit model, [30, 4000, 4000][rng.below(3)])
  for _ in 0..6 {
    for _ in 0..3 {
      check_question(model, any_clock_changes(edit rng), any_question(edit rng))
    }

    match rng.below(3) {
      0 => put_some(edit rng, edit model, [3, 100][rng.below(2)])
      1 => {
        start = any_time(edit rng)
        end = start + 1 + rng.below([5000, 200_000, 4_000_000][rng.below(3)])
        expect upkeep.delete("s", Span { start, end })
          == model.values.count((at, _) => start <= at < end)
        model.delete(start, end)
      }
      else => {
        expect upkeep.repair("s") == model.spoiled.size
        model.spoiled = Set()
      }
    }

    var exported = List<u8>()
    upkeep.export("s", text => exported.extend(text))
    expect exported
      == "time,value\n{in_order(model.values).map(r => "{utc.text(r.time)},{shown(r.value)}\n").join("")}".bytes
  }
}

// The first day of 1970, by a clock that's 90 minutes ahead. It needs readings and summaries from
// both December and January.
fn check_new_years_day(model: Model) {
  date = Date.from_day_number(0)
  question = Question { days: TradingDays { from: date, to: date, by: :day }, goal: :extremes }
  all = in_order(model.values)
  offset_table = offsets.parse(table_text([(earliest, 5400)]))
  var stored = OpenStore("s")
  each_answer(edit stored, offset_table, question, answer => {
    check_row(report.row(answer, :extremes), :extremes, all[1..all.size - 1], all)
  })
}

fn store_around_new_year() -> Model {
  var model = Model {}
  for at, second in [-5401, -5400, -1, 0, 80_999, 81_000] { model.put(second, Value(at)) }
  store.create("s")
  _ = upkeep.put("s", in_order(model.values))
  model
}

test "wherever a month's file is changed or cut, an answer is right or is refused" {
  run_as_written()  // It does its own damage, at every byte.
  model = store_around_new_year()
  path: Path = "s/{each("1969-12", "1970-01")}.1.month"
  var damaged = io.read(path)
  at = each(0..damaged.size)
  if each(true, false) { damaged[at] ^= 1 } else { damaged.truncate(at) }
  io.save(path, damaged)

  // Only damaged readings are a reason to refuse.
  var has_lost_readings = false
  upkeep.export("s", _ => {}) catch DamagedHour(_) | DamagedMonth(_) { has_lost_readings = true }
  check_new_years_day(model) catch DamagedHour(_) | DamagedMonth(_) { expect has_lost_readings }

  // Nor does a change copy the damage into a new file as if it were sound.
  var changed = copy model
  {
    batch = [Reading { time: -4000, value: 9 }, Reading { time: 7200, value: -9 }]
    _ = upkeep.put("s", batch)
    for reading in batch { changed.put(reading.time, reading.value) }
    _ = upkeep.repair("s")
  } catch DamagedHour(_) | DamagedMonth(_) {
    expect has_lost_readings
  }

  check_new_years_day(changed) catch DamagedHour(_) | DamagedMonth(_) { expect has_lost_readings }
}

test "a month's file that's missing, out of date or another month's is refused" {
  var model = store_around_new_year()
  earlier = io.read("s/1970-01.1.month")
  model.put(0, 7)
  _ = upkeep.put("s", in_order(model.values))
  check_new_years_day(model)

  path: Path = "s/1970-01.2.month"
  match each(0..3) {
    0 => io.remove(path)
    1 => io.save(path, earlier)
    else => io.save(path, io.read("s/1969-12.1.month"))
  }

  expect check_new_years_day(model) fails DamagedMonth { month: YearMonth { year: 1970, month: 1 } }
}
