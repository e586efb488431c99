// Finds the cheapest way to build a set of times from one universal month's stored pieces.
//
// A month holds days, and a day holds hours. For each of these cells, the planner finds the
// cheapest pieces for the part that's wanted, and the cheapest for the rest. Either can be put
// together from smaller cells, or be the cell's summary less the other.
import ./spans { Span, SpanSet, day, hour }

// What a month has to build from. `counts` says how many readings are in each hour that has any, by
// the hour's start. `ready` has the cells with a summary that doesn't await repair.
pub data Stock { month: Span, counts: Map<Int, Size>, ready: Set<Span> }

pub type Source = summary | readings
pub data Piece { source: Source, span: Span, cost: Int, is_added: Bool = true }

pub table Goal | may_subtract: Bool {
  totals       | true
  extremes     | false
}

// Whether a reading could be at this second. A plan ignores the hours that have none.
pub spec fn Stock.may_hold(self, second: Int) -> Bool {
  @counts.has(second - second.floor_mod(hour))
}

pub spec fn Piece.times_counted(self, second: Int) -> Int {
  if not (@span.start <= second < @span.end) { 0 } else if @is_added { 1 } else { -1 }
}

pub spec fn times_counted(pieces: [Piece], second: Int) -> Int {
  pieces.sum(piece => piece.times_counted(second))
}

// Whether a piece can be had for its cost. A summary costs 1. Readings come from a single hour, and
// cost 1 plus the number that the hour has.
pub spec fn Stock.offers(self, piece: Piece) -> Bool {
  start = piece.span.start - piece.span.start.floor_mod(hour)
  match piece.source {
    :summary => @ready.has(piece.span) and piece.cost == 1
    :readings => piece.span.end <= start + hour
      and @counts.get(start) is some(count)
      and piece.cost == 1 + count
  }
}

pub spec fn are_inside(pieces: [Piece], start: Int, end: Int) -> Bool {
  every piece in pieces { start <= piece.span.start < piece.span.end <= end }
}

spec fn are_allowed(pieces: [Piece], stock: Stock, goal: Goal) -> Bool {
  every piece in pieces { (piece.is_added or goal is :totals) and stock.offers(piece) }
}

pub fn plan(stock: Stock, wanted: SpanSet, goal: Goal) -> List<Piece> {
  require stock.month.start % hour == 0, stock.month.end % hour == 0

  // Each wanted second of the month counts once, and no other second counts.
  claim every second: Int {
    if stock.may_hold(second) {
      times_counted(result, second)
        == Int(stock.month.start <= second < stock.month.end and wanted.has(second))
    }
  }

  // Nothing is subtracted for a high or a low.
  claim if goal is :extremes {
    every piece in result { piece.is_added }
  }

  // A summary that awaits repair is bypassed.
  claim every piece in result {
    if piece.source is :summary { stock.ready.has(piece.span) }
  }

  // Each piece is costed by the rule, and none reaches into another month.
  claim every piece in result { stock.offers(piece) }
  claim if not stock.month.is_empty() { are_inside(result, stock.month.start, stock.month.end) }

  divide(stock, stock.month, wanted, goal).wanted
}

// The pieces for the wanted part of a cell, and for the rest of it.
data Division { wanted: List<Piece> = [], rest: List<Piece> = [] }

spec fn Division.divides(self, stock: Stock, start: Int, end: Int, wanted: SpanSet) -> Bool {
  every second: Int {
    if stock.may_hold(second) {
      times_counted(@wanted, second) == Int(start <= second < end and wanted.has(second))
        and times_counted(@rest, second) == Int(start <= second < end and not wanted.has(second))
    }
  }
}

spec fn Division.is_allowed(self, stock: Stock, goal: Goal) -> Bool {
  are_allowed(@wanted, stock, goal) and are_allowed(@rest, stock, goal)
}

spec fn Division.is_inside(self, start: Int, end: Int) -> Bool {
  are_inside(@wanted, start, end) and are_inside(@rest, start, end)
}

fn divide(stock: Stock, cell: Span, wanted: SpanSet, goal: Goal) -> Division {
  proved require cell.start % hour == 0 and cell.end % hour == 0
  claim result.divides(stock, cell.start, cell.end, wanted)
  claim result.is_allowed(stock, goal)
  claim if not cell.is_empty() { result.is_inside(cell.start, cell.end) }

  if not stock.ready.has(cell) { return divide_by_parts(stock, cell, wanted, goal) }

  whole = Piece { source: :summary, span: cell, cost: 1 }
  if wanted.contains(cell) { return Division { wanted: [whole] } }
  if not wanted.overlaps(cell) { return Division { rest: [whole] } }

  parts = divide_by_parts(stock, cell, wanted, goal)
  Division {
    wanted: cheaper(parts.wanted, whole, parts.rest, goal),
    rest: cheaper(parts.rest, whole, parts.wanted, goal),
  }
}

// Divides a cell without its own summary.
fn divide_by_parts(stock: Stock, cell: Span, wanted: SpanSet, goal: Goal) -> Division {
  proved require cell.start % hour == 0 and cell.end % hour == 0
  claim result.divides(stock, cell.start, cell.end, wanted)
  claim result.is_allowed(stock, goal)
  claim if not cell.is_empty() { result.is_inside(cell.start, cell.end) }

  if cell.seconds() == hour {
    count = stock.counts.get(cell.start) else return Division {}

    // An hour's readings are stored together, so reading any of them costs as much as all.
    return divide_readings(cell, wanted, 1 + count)
  }

  step = if cell.seconds() > day { day } else { hour }
  var division = Division {}, start = cell.start
  while start < cell.end {
    // The smaller cells so far tile the cell up to `start`, so their pieces just go side by side.
    invariant division.divides(stock, cell.start, start, wanted)

    end = min(start + step, cell.end)
    part = divide(stock, Span { start, end }, wanted, goal)
    division.wanted.extend(part.wanted)
    division.rest.extend(part.rest)
    start = end
  }

  division
}

spec fn are_added_readings(pieces: [Piece], cost: Int) -> Bool {
  every piece in pieces {
    piece.is_added and piece.source is :readings and piece.cost == cost
  }
}

fn divide_readings(cell: Span, wanted: SpanSet, cost: Int) -> Division {
  claim every second: Int {
    times_counted(result.wanted, second)
        == Int(cell.start <= second < cell.end and wanted.has(second))
      and times_counted(result.rest, second)
        == Int(cell.start <= second < cell.end and not wanted.has(second))
  }

  claim are_added_readings(result.wanted, cost) and are_added_readings(result.rest, cost)
  claim result.is_inside(cell.start, cell.end)

  var division = Division {}, done = cell.start
  for at, span in wanted.spans {
    invariant cell.start <= done <= max(cell.start, cell.end)
    invariant every i in at..wanted.spans.size { done <= max(cell.start, wanted.spans[i].start) }
    invariant every i in 0..at {
      cell.end <= wanted.spans[i].start or min(wanted.spans[i].end, cell.end) <= done
    }

    invariant every second: Int {
      times_counted(division.wanted, second)
          == Int(cell.start <= second < done and wanted.has(second))
        and times_counted(division.rest, second)
          == Int(cell.start <= second < done and not wanted.has(second))
    }

    part = cell.overlap(span)
    if part.is_empty() { continue }
    add_readings(edit division.rest, Span { start: done, end: part.start }, cost)
    add_readings(edit division.wanted, part, cost)
    done = part.end
  }

  add_readings(edit division.rest, Span { start: done, end: cell.end }, cost)
  division
}

fn add_readings(edit pieces: List<Piece>, span: Span, cost: Int) {
  if not span.is_empty() { pieces.push(Piece { source: :readings, span, cost }) }
}

fn cost_of(pieces: [Piece]) -> Int { pieces.sum(piece => piece.cost) }

// Chooses between `direct` and the whole less `others`.
fn cheaper(direct: [Piece], whole: Piece, others: [Piece], goal: Goal) -> List<Piece> {
  is_possible = goal.may_subtract or others.is_empty()
  if is_possible and whole.cost + cost_of(others) < cost_of(direct) {
    without(whole, others)
  } else {
    copy direct
  }
}

fn without(whole: Piece, others: [Piece]) -> List<Piece> {
  claim every second: Int {
    times_counted(result, second) == whole.times_counted(second) - times_counted(others, second)
  }

  claim every piece in result {
    piece == whole
      or any other in others { piece == Piece { ..other, is_added: not other.is_added } }
  }

  var pieces: List<Piece> = [whole]
  for other in others { pieces.push(Piece { ..other, is_added: not other.is_added }) }

  pieces
}
