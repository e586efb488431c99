// Splits the trading days that are asked about into periods, each of which gets a row.
import time { Date, DayNumber, YearMonth }
import ./calendar { Calendar, Period }
import ./utc

part proofs/periods

pub type Grouping = day | month | total

// `from` and `to` are the first and the last of them.
pub data TradingDays { from: Date, to: Date, by: Grouping, calendar: Calendar = Calendar {} }
  where from <= to

pub data NotCovered { period: Period }

pub fn NotCovered.message(self) -> Text { "the offset table doesn't cover all of {@period.text()}" }

// Whether the periods run from one day to another, in order and with no gap.
spec fn run_between(periods: [Period], first: Int, last: Int) -> Bool {
  periods.size > 0
    and periods[0].first == first
    and periods[periods.size - 1].last == last
    and (every period in periods { period.first <= period.last })
    and every i in 1..periods.size { periods[i - 1].last + 1 == periods[i].first }
}

// A month is cut short where the days start or end inside it.
pub fn TradingDays.periods(self) -> List<Period> {
  claim run_between(result, @from.day_number(), @to.day_number())

  // Each is one day, or goes on until its month or the days end, or is all of the days.
  claim every period in result {
    month_end = Date.from_day_number(period.first).year_month().last_day().day_number()
    period.last == match @by {
      :day => period.first
      :month => min(@to.day_number(), month_end)
      :total => @to.day_number()
    }
  }

  (first, last) = (@from.day_number(), @to.day_number())
  match @by {
    :day => List.filled_by(last - first + 1, at => Period { first: first + at, last: first + at })
    :month => {
      months = @from.year_month().through(@to.year_month())
      proof months_run_between(months, @from, @to)
      months.map(month => month_between(month, first, last))
    }
    :total => [Period { first, last }]
  }
}

fn month_between(month: YearMonth, first: DayNumber, last: DayNumber) -> Period {
  Period {
    first: max(first, month.first_day().day_number()),
    last: min(last, month.last_day().day_number()),
  }
}

// Each day that's asked for is in one period, and no other day is in any.
pub proof fn periods_take_each_day_once(days: TradingDays, day: Int) {
  claim days.periods().count(period => period.first <= day <= period.last)
    == Int(days.from.day_number() <= day <= days.to.day_number())

  each_day_once(days.periods(), days.from.day_number(), days.to.day_number(), day)
}
