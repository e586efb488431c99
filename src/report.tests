test "numbers are exact, with no zeros to spare" {
  expect millionths(0) == "0"
  expect millionths(-500_000) == "-0.5"
  expect millionths(10_000_001) == "10.000001"
  expect millionths(i128(Int.min_value()) * 1000) == "-9223372036854775.808"
  expect hours(23 * hour + 1200) == "23.333333"
}
