import time { Date }

fn dates(span: Span) -> Text {
  "{Date.from_day_number(span.first)} to {Date.from_day_number(span.last)}"
}

test "a change of month makes a short or a long year beside a filed one" {
  filed = Map.of_pairs([(2025, days.funding_year(2025, 7))])
  expect [2023, 2024, 2025, 2026, 2027].map(year => dates(dates_of(FundingYear(year), 10, filed)))
    == [
      "2023-10-01 to 2024-09-30",
      "2024-10-01 to 2025-06-30",
      "2025-07-01 to 2026-06-30",
      "2026-07-01 to 2027-09-30",
      "2027-10-01 to 2028-09-30",
    ]
}

test "a year between two filed ones has just the days that they leave" {
  filed = Map.of_pairs([(2024, days.funding_year(2024, 12)), (2026, days.funding_year(2026, 1))])
  expect dates(dates_of(2025, Month(each(1..=12)), filed)) == "2025-12-01 to 2025-12-31"
}

type SomeYear = Int where 2020 <= it <= 2025

test "whichever years are filed under whichever months, each begins in its own year, after the last" (
  filings: List<(SomeYear, Month)>,
  month: Month,
) {
  var filed = Map<Int, Span>()
  for (year, month_then) in filings { filed[year] = dates_of(year, month_then, filed) }

  for year in 2019..=2026 {
    span = dates_of(FundingYear(year), month, filed)
    expect Date.from_day_number(span.first).year == year
    expect span.first == dates_of(FundingYear(year - 1), month, filed).last + 1
  }
}
