// The rules count in whole days of the city's calendar.
import sql { Row }
import time

pub type Day = time.DayNumber

// Both ends are included.
pub data Span is Row { first: Day, last: Day } where first <= last

pub fn Span.has(self, day: Day) -> Bool { @first <= day <= @last }

// A funding year is known by the calendar year in which it starts.
pub type FundingYear = Int where 1900 <= it <= 9998
pub type Month = Int where 1 <= it <= 12

pub fn funding_year(year: FundingYear, first_month: Month) -> Span {
  claim time.Date.from_day_number(result.first) == time.Date { year, month: first_month, day: 1 }

  Span { first: first_day(year, first_month), last: first_day(year + 1, first_month) - 1 }
}

fn first_day(year: time.Year, month: Month) -> Day {
  time.Date { year, month, day: 1 }.day_number()
}

pub proof fn no_day_is_lost_or_shared_between_years(year: FundingYear, first_month: Month) {
  require year < 9998
  claim funding_year(year, first_month).last + 1 == funding_year(year + 1, first_month).first
}
