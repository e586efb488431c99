// Adds up a plan's pieces, once each has been read.
import ./planner { Goal, Piece, times_counted }
import ./spans { SpanSet }
import ./summary { Extremes, Reading, Summary, Totals }

part proofs/tally

// A piece, and what it holds. That's none if it has no readings.
pub data Share { piece: Piece, summary: Summary? }

pub spec fn are_allowed(shares: [Share], goal: Goal) -> Bool {
  goal is :totals or every share in shares { share.piece.is_added }
}

pub spec fn Share.signed_count(self) -> Int {
  summary = @summary else return 0
  if @piece.is_added { summary.totals.count } else { -summary.totals.count }
}

pub spec fn Share.signed_sum(self) -> Int {
  summary = @summary else return 0
  if @piece.is_added { Int(summary.totals.sum) } else { -Int(summary.totals.sum) }
}

pub fn totals_of(shares: [Share]) -> Totals {
  claim result.count == shares.sum(share => share.signed_count())
  claim result.sum == shares.sum(share => share.signed_sum())

  var totals = Totals {}
  for share in shares {
    summary = share.summary else continue
    totals = if share.piece.is_added {
      totals.plus(summary.totals)
    } else {
      totals.minus(summary.totals)
    }
  }

  totals
}

pub spec fn are_extremes_of(extremes: Extremes?, shares: [Share]) -> Bool {
  found = extremes else return every share in shares { share.summary is none }
  (any share in shares { share.summary is some(own) and own.extremes.low == found.low })
    and (any share in shares {
      share.summary is some(own) and own.extremes.high == found.high
    })
    and every share in shares {
      if share.summary is some(own) { found.encloses(own.extremes.low, own.extremes.high) }
    }
}

pub fn extremes_of(shares: [Share]) -> Extremes? {
  require shares.all(share => share.piece.is_added)
  claim are_extremes_of(result, shares)

  var extremes: Extremes? = none
  for share in shares {
    summary = share.summary else continue
    extremes = extremes?.plus(summary.extremes) else summary.extremes
  }

  extremes
}

// Whether a share holds what the readings in its span come to.
pub spec fn Share.is_true_to(self, readings: [Reading]) -> Bool {
  inside = readings.filter(reading => @piece.span.has(reading.time))
  if @summary is some(summary) { summary.describes(inside) } else { inside.size == 0 }
}

// Whether each share is right, and together they count each wanted reading once and no other.
pub spec fn count_each_once(wanted: SpanSet, shares: [Share], readings: [Reading]) -> Bool {
  (every share in shares { share.is_true_to(readings) }) and every reading in readings {
    times_counted(shares.map(share => share.piece), reading.time) == Int(wanted.has(reading.time))
  }
}

// Whatever is added or subtracted, the count and the sum are those of the wanted readings. If
// nothing is subtracted, so are the low and the high.
pub proof fn shares_match_the_readings(wanted: SpanSet, shares: [Share], readings: [Reading]) {
  require count_each_once(wanted, shares, readings)

  spec chosen = readings.filter(reading => wanted.has(reading.time))
  claim totals_of(shares).count == chosen.size
  claim totals_of(shares).sum == chosen.sum(reading => reading.value.units)
  claim if every share in shares { share.piece.is_added } {
    if extremes_of(shares) is some(found) { found.describes(chosen) } else { chosen.size == 0 }
  }

  counts_match(wanted, shares, readings)
  sums_match(wanted, shares, readings)
  if every share in shares { share.piece.is_added } {
    extremes_match(wanted, shares, readings, extremes_of(shares))
  }
}
