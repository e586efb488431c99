test "spans that touch are joined, and empty ones are left out" {
  var set = SpanSet.new()
  set.append(Span { start: 0, end: 5 })
  set.append(Span { start: 5, end: 7 })
  set.append(Span { start: 9, end: 2 })
  set.append(Span { start: 8, end: 9 })

  expect set.spans == [Span { start: 0, end: 7 }, Span { start: 8, end: 9 }]
  expect set.seconds() == 8
  expect set.contains(Span { start: 3, end: 7 }) and not set.contains(Span { start: 6, end: 9 })
  expect set.overlaps(Span { start: 6, end: 8 }) and not set.overlaps(Span { start: 7, end: 8 })
}

test "the spans near another are those that share a second with it" {
  var set = SpanSet.new()
  for start in [0, 4, 8] { set.append(Span { start, end: start + 2 }) }

  expect set.near(Span { start: 2, end: 8 }).spans == [Span { start: 4, end: 6 }]
  expect set.near(Span { start: 1, end: 9 }).spans == set.spans
  expect set.near(Span { start: 2, end: 4 }).spans == []
}
