fn periods_of(from: Str, to: Str, by: Grouping) -> List<Text> {
  (some(first), some(last)) = (Date.parse(from), Date.parse(to)) else panic("not dates")
  TradingDays { from: first, to: last, by }.periods().map(period => period.text())
}

test "periods go through a new year and a leap day, and reach the first and last dates" {
  expect periods_of("2027-12-31", "2028-03-02", :month)
    == ["2027-12-31", "2028-01-01..2028-01-31", "2028-02-01..2028-02-29", "2028-03-01..2028-03-02"]
  expect periods_of("2028-02-28", "2028-03-01", :day) == ["2028-02-28", "2028-02-29", "2028-03-01"]
  expect periods_of("0000-01-01", "9999-12-31", :total) == ["0000-01-01..9999-12-31"]
  expect periods_of("0000-01-01", "0000-01-01", each(Grouping.all)) == ["0000-01-01"]
  expect periods_of("9999-11-30", "9999-12-31", :month) == ["9999-11-30", "9999-12-01..9999-12-31"]
}
