fn dates(span: Span) -> Text {
  "{time.Date.from_day_number(span.first)} to {time.Date.from_day_number(span.last)}"
}

expect dates(funding_year(2026, 7)) == "2026-07-01 to 2027-06-30"
expect dates(funding_year(2026, 1)) == "2026-01-01 to 2026-12-31"
expect dates(funding_year(2027, 3)) == "2027-03-01 to 2028-02-29"
expect dates(funding_year(9998, 12)) == "9998-12-01 to 9999-11-30"
