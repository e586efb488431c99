import ./spans { Span }
import ./summary { Value, summarize }

fn share_of(values: [Value], is_added: Bool) -> Share {
  Share {
    piece: Piece { source: :summary, span: Span { start: 0, end: 3600 }, cost: 1, is_added },
    summary: summarize(values.map(value => Reading { time: 0, value })),
  }
}

test "a subtracted piece comes off the count and the sum" {
  shares = [share_of([1, 2, 9], true), share_of([9], false), share_of([], false)]
  expect totals_of(shares) == Totals { count: 2, sum: 3_000_000 }
}

test "a piece with no readings has no extremes" {
  expect extremes_of([share_of([], true)]) is none
  expect extremes_of([share_of([], true), share_of([-3, -5], true)])?.high.value == -3
}
