// A month of `days` days from the start of 1970, with six readings in every hour.
fn full_stock(days: Int) -> Stock {
  month = Span { start: 0, end: days * day }
  var stock = Stock { month, counts: Map(), ready: Set.of([month]) }
  for at in 0..days { stock.ready.add(hours(at * 24, at * 24 + 24)) }
  for at in 0..days * 24 {
    stock.counts[at * hour] = 6
    stock.ready.add(hours(at, at + 1))
  }

  stock
}

fn hours(first: Int, end: Int) -> Span { Span { start: first * hour, end: end * hour } }

fn set_of(spans: [Span]) -> SpanSet {
  var set = SpanSet.new()
  for span in spans { set.append(span) }
  set
}

// Each piece's sign, an r if it's readings, and its hours.
fn shown(stock: Stock, wanted: [Span], goal: Goal) -> Text {
  plan(stock, set_of(wanted), goal)
    .map(piece => {
      sign = if piece.is_added { "+" } else { "-" }
      source = if piece.source is :readings { "r" } else { "" }
      "{sign}{source}{F64(piece.span.start) / 3600.0}..{F64(piece.span.end) / 3600.0}"
    })
    .join(" ")
}

test "a day that's shifted by an hour takes three pieces, unless it's for extremes" {
  expect shown(full_stock(31), [hours(23, 47)], :totals) == "+23..24 +24..48 -47..48"
  expect plan(full_stock(31), set_of([hours(23, 47)]), :extremes).size == 24
}

test "a whole month takes one piece" {
  expect shown(full_stock(31), [hours(-5, 800)], each(Goal.all)) == "+0..744"
}

test "subtraction works across spans, and a subtracted day gives an hour back" {
  expect shown(full_stock(31), [hours(0, 25), hours(48, 240), hours(264, 744)], :totals)
    == "+0..744 -24..48 +24..25 -240..264"
}

test "part of an hour comes from its readings" {
  expect shown(full_stock(31), [Span { start: 1800, end: 2 * hour }], :totals) == "+r0.5..1 +1..2"
}

test "summaries that await repair are bypassed" {
  var stock = full_stock(2)
  for cell in [stock.month, hours(24, 48), hours(30, 31)] { _ = stock.ready.swap_remove(cell) }
  expect shown(stock, [hours(0, 24), hours(29, 31)], each(Goal.all)) == "+0..24 +29..30 +r30..31"
}

test "an hour with no readings needs no piece" {
  var stock = full_stock(2)
  _ = stock.counts.swap_remove(0)
  _ = stock.ready.swap_remove(hours(0, 1))
  expect shown(stock, [hours(1, 24)], each(Goal.all)) == "+0..24"
}

// The least cost of any plan for whole hours, trying every number of times from -2 to 2 that each
// summary could be used. `above` is how many times the larger cells have counted this one.
fn least_cost(stock: Stock, cell: Span, wanted: SpanSet, goal: Goal, above: Int) -> Int {
  impossible = 1_000_000
  var least = impossible
  for times in -2..=2 {
    if (times != 0 and not stock.ready.has(cell)) or (times < 0 and goal is :extremes) { continue }
    var cost = times.abs()
    if cell.seconds() == hour {
      missing = Int(wanted.contains(cell)) - above - times
      cost += if missing < 0 and goal is :extremes { impossible } else { missing.abs() * 7 }
    } else {
      step = if cell == stock.month { day } else { hour }
      for at in 0..cell.seconds() / step {
        part = Span { start: cell.start + at * step, end: cell.start + (at + 1) * step }
        cost += least_cost(stock, part, wanted, goal, above + times)
      }
    }

    least = min(least, cost)
  }

  least
}

type HourNumber = Int where 0 <= it < 96
type Unready = month | day(HourNumber) | hour(HourNumber)

test "no plan is cheaper" (edges: List<HourNumber>, unready: List<Unready>, goal: Goal) {
  var stock = full_stock(4)
  for cell in unready {
    _ = stock.ready.swap_remove(match cell {
      :month => stock.month
      :day(at) => hours(at / 24 * 24, at / 24 * 24 + 24)
      :hour(at) => hours(at, at + 1)
    })
  }

  wanted = set_of(edges.sorted().chunks(2).map(pair => hours(pair[0], pair.get(1) else 96)))
  expect cost_of(plan(stock, wanted, goal)) == least_cost(stock, stock.month, wanted, goal, 0)
}
