// A month of `days` days from the start of 1970, with six readings in every hour.
fn full_stock(days: Int) -> Stock {
  month = Span { start: 0, end: days * day }
  var stock = Stock { month, counts: Map(), ready: Set.of([month]) }
  for at in 0..days { stock.ready.add(hours(at * 24, at * 24 + 24)) }
  for at in 0..days * 24 {
    stock.counts[at * hour] = 6
    stock.ready.add(hours(at, at + 1))
  }

  stock
}

fn hours(first: Int, end: Int) -> Span { Span { start: first * hour, end: end * hour } }

fn set_of(spans: [Span]) -> SpanSet {
  var set = SpanSet.new()
  for span in spans { set.append(span) }
  set
}

// Each piece's sign, an r if it's readings, and its hours.
fn shown(stock: Stock, wanted: [Span], goal: Goal) -> Text {
  plan(stock, set_of(wanted), goal)
    .map(piece => {
      sign = if piece.is_added { "+" } else { "-" }
      source = if piece.source is :readings { "r" } else { "" }
      "{sign}{source}{F64(piece.span.start) / 3600.0}..{F64(piece.span.end) / 3600.0}"
    })
    .join(" ")
}

test "a day that's shifted by an hour takes three pieces, unless it's for extremes" {
  expect shown(full_stock(31), [hours(23, 47)], :totals) == "+23..24 +24..48 -47..48"
  expect plan(full_stock(31), set_of([hours(23, 47)]), :extremes).size == 24
}

test "a whole month takes one piece" {
  expect shown(full_stock(31), [hours(-5, 800)], each(Goal.all)) == "+0..744"
}

test "subtraction works across spans, and a subtracted day gives an hour back" {
  expect shown(full_stock(31), [hours(0, 25), hours(48, 240), hours(264, 744)], :totals)
    == "+0..744 -24..48 +24..25 -240..264"
}

test "part of an hour comes from its readings" {
  expect shown(full_stock(31), [Span { start: 1800, end: 2 * hour }], :totals) == "+r0.5..1 +1..2"
}

test "summaries that await repair are bypassed" {
  var stock = full_stock(2)
  for cell in [stock.month, hours(24, 48), hours(30, 31)] { _ = stock.ready.swap_remove(cell) }
  expect shown(stock, [hours(0, 24), hours(29, 31)], each(Goal.all)) == "+0..24 +29..30 +r30..31"
}

test "an hour with no readings needs no piece" {
  var stock = full_stock(2)
  _ = stock.counts.swap_remove(0)
  _ = stock.ready.swap_remove(hours(0, 1))
  expect shown(stock, [hours(1, 24)], each(Goal.all)) == "+0..24"
}

test "an hour's readings cost 1 more than their number" {
  // The last hour awaits repair, so it can be read, or be the day less its other 23 hours.
  var stock = full_stock(1)
  _ = stock.ready.swap_remove(hours(23, 24))
  stock.counts[23 * hour] = 23
  expect shown(stock, [hours(23, 24)], :totals) == "+r23..24"

  stock.counts[23 * hour] = 24
  expect shown(stock, [hours(23, 24)], :totals).starts_with("+0..24 -0..1 -1..2")
}

test "a few readings are read, even where subtracting takes only a few pieces" {
  var stock = full_stock(1)
  for at in 3..24 {
    _ = stock.counts.swap_remove(at * hour)
    _ = stock.ready.swap_remove(hours(at, at + 1))
  }

  _ = stock.ready.swap_remove(hours(0, 1))
  stock.counts[0] = 1
  expect shown(stock, [hours(0, 1)], :totals) == "+r0..1"
}

const half_hour = 1800

// What NOTES.md says that a plan costs, whatever its pieces say.
fn price(stock: Stock, pieces: [Piece]) -> Int {
  pieces.sum(piece => if piece.source is :summary { 1 } else { price_to_read(stock, piece.span) })
}

fn price_to_read(stock: Stock, span: Span) -> Int {
  stock.counts.get(span.start / hour * hour).map(count => 1 + count) else 0
}

const impossible = 1_000_000

// The cost of the readings that put an hour right, once summaries have counted it `above` times.
fn least_cost_to_read(stock: Stock, cell: Span, wanted: SpanSet, goal: Goal, above: Int) -> Int {
  if not stock.counts.has(cell.start) { return 0 }
  middle = cell.start + half_hour
  early = Int(wanted.contains(Span { ..cell, end: middle })) - above
  late = Int(wanted.contains(Span { ..cell, start: middle })) - above
  if min(early, late) < 0 and goal is :extremes { return impossible }
  max(early.abs(), late.abs()) * price_to_read(stock, cell)
}

// The least cost of any plan for half hours, trying every number of times from -2 to 2 that each
// summary could be used. `above` is how many times the larger cells have counted this one.
fn least_cost(stock: Stock, cell: Span, wanted: SpanSet, goal: Goal, above: Int) -> Int {
  var least = impossible
  for times in -2..=2 {
    if (times != 0 and not stock.ready.has(cell)) or (times < 0 and goal is :extremes) { continue }
    var cost = times.abs()
    if cell.seconds() == hour {
      cost += least_cost_to_read(stock, cell, wanted, goal, above + times)
    } else {
      step = if cell == stock.month { day } else { hour }
      for at in 0..cell.seconds() / step {
        part = Span { start: cell.start + at * step, end: cell.start + (at + 1) * step }
        cost += least_cost(stock, part, wanted, goal, above + times)
      }
    }

    least = min(least, cost)
  }

  least
}

type HourNumber = Int where 0 <= it < 96
type HalfHourNumber = Int where 0 <= it < 192
type Count = Int where 0 <= it <= 40
type Unready = month | day(HourNumber) | hour(HourNumber)

// Four days with six readings an hour, apart from the stretches of hours in `counts`.
fn uneven_stock(counts: [(HourNumber, HourNumber, Count)], unready: [Unready]) -> Stock {
  var stock = full_stock(4)
  for (first, last, count) in counts {
    for at in first..=last { stock.counts[at * hour] = count }
  }

  stock.counts.retain((_, count) => count > 0)
  stock.ready.retain(cell => stock.counts.any((start, _) => cell.has(start)))
  for cell in unready {
    _ = stock.ready.swap_remove(match cell {
      :month => stock.month
      :day(at) => hours(at / 24 * 24, at / 24 * 24 + 24)
      :hour(at) => hours(at, at + 1)
    })
  }

  stock
}

test "no plan is cheaper" (
  edges: List<HalfHourNumber>,
  counts: List<(HourNumber, HourNumber, Count)>,
  unready: List<Unready>,
  goal: Goal,
) {
  stock = uneven_stock(counts, unready)
  wanted = set_of(edges.sorted()
    .chunks(2)
    .map(pair => Span { start: pair[0] * half_hour, end: (pair.get(1) else 192) * half_hour }))
  expect price(stock, plan(stock, wanted, goal)) == least_cost(stock, stock.month, wanted, goal, 0)
}
