part of periods

proof fn months_run_between(months: [YearMonth], from: Date, to: Date) {
  require from <= to
  require months.size == utc.month_number(to.year_month()) - utc.month_number(from.year_month()) + 1
  require every i, month in months {
    utc.month_number(month) == utc.month_number(from.year_month()) + i
  }

  spec periods = months.map(month => month_between(month, from.day_number(), to.day_number()))
  claim run_between(periods, from.day_number(), to.day_number())
  claim every i, period in periods { Date.from_day_number(period.first).year_month() == months[i] }

  prove every i, month in months {
    periods[i].first <= periods[i].last
      and periods[i].first
        == (if i == 0 { from.day_number() } else { month.first_day().day_number() })
      and periods[i].last
        == (if i == months.size - 1 { to.day_number() } else { month.last_day().day_number() })
      and Date.from_day_number(periods[i].first).year_month() == month
  }

  prove every i in 1..months.size { periods[i - 1].last + 1 == periods[i].first } by {
    utc.months_are_in_order(months[i - 1], months[i])
  }
}

proof fn each_day_once(periods: [Period], first: Int, last: Int, day: Int) {
  require run_between(periods, first, last)
  claim first <= last
  claim periods.count(period => period.first <= day <= period.last) == Int(first <= day <= last)

  if periods.size > 1 {
    each_day_once(periods[..periods.size - 1], first, periods[periods.size - 2].last, day)
  }
}
