part of tally

// Adding up piece by piece is the same as adding up reading by reading.
proof fn counts_match(wanted: SpanSet, shares: [Share], readings: [Reading]) {
  require count_each_once(wanted, shares, readings)
  claim shares.sum(share => share.signed_count())
    == readings.filter(reading => wanted.has(reading.time)).size

  sum_by_rows_or_columns(
    shares,
    readings,
    (share, reading) => share.piece.times_counted(reading.time),
    share => share.signed_count(),
    reading => Int(wanted.has(reading.time)),
  )
}

spec fn Share.portion_of(self, reading: Reading) -> Int {
  if not @piece.span.has(reading.time) {
    0
  } else if @piece.is_added {
    reading.value.units
  } else {
    -reading.value.units
  }
}

proof fn portions_of_one(shares: [Share], reading: Reading) {
  claim shares.sum(share => share.portion_of(reading))
    == reading.value.units * times_counted(shares.map(share => share.piece), reading.time)
}

proof fn sums_match(wanted: SpanSet, shares: [Share], readings: [Reading]) {
  require count_each_once(wanted, shares, readings)
  claim shares.sum(share => share.signed_sum())
    == readings.filter(reading => wanted.has(reading.time)).sum(reading => reading.value.units)

  prove every reading in readings {
    shares.sum(share => share.portion_of(reading))
      == if wanted.has(reading.time) { reading.value.units } else { 0 }
  } by {
    portions_of_one(shares, reading)
  }

  sum_by_rows_or_columns(
    shares,
    readings,
    (share, reading) => share.portion_of(reading),
    share => share.signed_sum(),
    reading => if wanted.has(reading.time) { reading.value.units } else { 0 },
  )
}

proof fn counted_if_inside(shares: [Share], second: Int) {
  require every share in shares { share.piece.is_added }
  claim times_counted(shares.map(share => share.piece), second) >= 0
  claim (times_counted(shares.map(share => share.piece), second) > 0)
    == any share in shares { share.piece.span.start <= second < share.piece.span.end }
}

proof fn extremes_match(
  wanted: SpanSet,
  shares: [Share],
  readings: [Reading],
  extremes: Extremes?,
) {
  require count_each_once(wanted, shares, readings), are_extremes_of(extremes, shares)
  require every share in shares { share.piece.is_added }

  spec chosen = readings.filter(reading => wanted.has(reading.time))
  claim if extremes is some(found) { found.describes(chosen) } else { chosen.size == 0 }

  prove every reading in readings {
    wanted.has(reading.time) == any share in shares { share.piece.span.has(reading.time) }
  } by {
    counted_if_inside(shares, reading.time)
  }
}
