// A filed year keeps its dates, and the years beside it give way.
import time
import ./days { FundingYear, Month, Span }

// `filed` has the dates of each year that's been filed.
pub fn dates_of(year: FundingYear, first_month: Month, filed: Map<Int, Span>) -> Span {
  claim if filed.get(year) is some(span) { result == span }

  // Where no filed year is in the way, it follows the month.
  claim if not filed.has(year) and not filed.has(year - 1) {
    result.first == days.funding_year(year, first_month).first
  }

  claim if not filed.has(year) and not filed.has(year + 1) {
    result.last == days.funding_year(year, first_month).last
  }

  if filed.get(year) is some(span) { return span }

  usual = days.funding_year(year, first_month)
  Span {
    first: if filed.get(year - 1) is some(before) { before.last + 1 } else { usual.first },
    last: if filed.get(year + 1) is some(after) { after.first - 1 } else { usual.last },
  }
}

// Each filed year begins in its own calendar year, as does the year after it, and neighbors meet.
// The database refuses a filing that would break this.
spec fn fit_together(filed: Map<Int, Span>) -> Bool {
  every year, span in filed {
    is_in(year, span.first)
      and is_in(year + 1, span.last + 1)
      and if filed.get(year + 1) is some(after) { span.last + 1 == after.first }
  }
}

spec fn is_in(year: Int, day: Int) -> Bool {
  time.DayNumber.of(day) is some(number) and time.Date.from_day_number(number).year == year
}

pub proof fn no_day_is_lost_or_shared(year: FundingYear, month: Month, filed: Map<Int, Span>) {
  require year < 9998, fit_together(filed)
  claim dates_of(year, month, filed).last + 1 == dates_of(year + 1, month, filed).first

  days.no_day_is_lost_or_shared_between_years(year, month)
}
