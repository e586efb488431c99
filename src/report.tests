import ./planner { Source }

test "numbers are exact, with no zeros to spare" {
  expect millionths(0) == "0"
  expect millionths(-500_000) == "-0.5"
  expect millionths(10_000_001) == "10.000001"
  expect millionths(i128(Int.min_value()) * 1000) == "-9223372036854775.808"
  expect hours(23 * hour + 1200) == "23.333333"
  expect hours(23 * hour + 2400) == "23.666667"
}

test "degrees have just the places that were asked for" {
  expect List.filled_by(7, places => degrees_text(-50_000_000, places))
    == ["-50", "-50.0", "-50.00", "-50.000", "-50.0000", "-50.00000", "-50.000000"]
  expect [0, -10_000, 100_000].map(units => degrees_text(units, 2)) == ["0.00", "-0.01", "0.10"]
  expect degrees_text(0, 0) == "0"
  expect degrees_text(i128(Int.min_value()) * 1000, 4) == "-9223372036854775.8080"
}

fn hour_share(number: Int, is_added: Bool, source: Source = :summary) -> Share {
  span = Span { start: number * hour, end: (number + 1) * hour }
  Share { piece: Piece { source, span, cost: 1, is_added }, summary: none }
}

fn listed(shares: [Share]) -> List<Text> { runs_of(shares).map(run => run.text()) }

test "pieces are printed as one only if they touch, and have the same sign and unit" {
  expect listed([hour_share(23, false), hour_share(24, true), hour_share(25, true)])
    == ["subtract hour 1970-01-01T23", "add hour 1970-01-02T00..1970-01-02T01"]
  expect listed([hour_share(0, true), hour_share(2, true)])
    == ["add hour 1970-01-01T00", "add hour 1970-01-01T02"]
  expect listed([hour_share(0, true), hour_share(1, true, :readings)])
    == ["add hour 1970-01-01T00", "add readings 1970-01-01T01:00:00..1970-01-01T01:59:59"]
}

test "consecutive dates are joined" {
  expect dates_text([]) == ""
  expect dates_text([-1, 0, 1, 3, 5, 6])
    == "1969-12-31..1970-01-02; 1970-01-04; 1970-01-06..1970-01-07"
}
