// What a year's report goes by, which is the policy unless a filing says otherwise.
import error
import sql { Row }
import time { Date }
import server/db { Tx }
import ./access
import ./calendar
import ./policy
import ./rules/days { FundingYear, Span }
import ./rules/periods { SilenceLimit }
import ./rules/years

pub data Terms {
  year: FundingYear,
  span: Span,
  limit: SilenceLimit,
  today: Date,
  latest_filing: Int?,  // Its number.
}

// Returns the latest filing's number.
pub fn Terms.require_filing(self) -> Int {
  @latest_filing else fail error.conflict("That year hasn't been filed.", code: "not_filed")
}

data Filed is Row {
  year: Int,
  number: Int,
  first_day: Date,
  last_day: Date,
  exit_after_days: SilenceLimit,
}

// A filed year keeps its latest filing's limit, unless it's being amended to take the policy's.
pub fn current(edit tx: Tx, year: FundingYear, takes_new_limit: Bool = false) -> Terms {
  claim if succeeds { result.year == year and calendar.today returned result.today }
  claim if succeeds {
    any policy.current(_) returned rules {
      any latest_filings_around(_, asked) returned filed {
        asked == year
          and result.span == years.dates_of(year, rules.year_starts_in_month, spans_of(filed))
          and result.latest_filing == filed.get(year)?.number
          and if filed.get(year) is some(latest) and not takes_new_limit {
            result.limit == latest.exit_after_days
          } else {
            result.limit == rules.exit_after_days
          }
      }
    }
  }

  (rules, filed) = (policy.current(edit tx), latest_filings_around(edit tx, year))
  latest = filed.get(year)
  kept_limit = if takes_new_limit { none } else { latest?.exit_after_days }
  Terms {
    year,
    span: years.dates_of(year, rules.year_starts_in_month, spans_of(filed)),
    limit: kept_limit else rules.exit_after_days,
    today: calendar.today(),
    latest_filing: latest?.number,
  }
}

fn latest_filings_around(edit tx: Tx, year: FundingYear) -> Map<Int, Filed> {
  rows = tx.all<Filed>("""
    select distinct on (year) year, number, first_day, last_day, exit_after_days
    from {access.filings()} where year between {year - 1} and {year + 1}
    order by year, number desc
    """)
  Map.of(rows, filed => (filed.year, filed))
}

fn spans_of(filed: Map<Int, Filed>) -> Map<Int, Span> {
  claim every year: Int { result.has(year) == filed.has(year) }
  claim every year, span in result {
    span.first == filed[year].first_day.day_number()
      and span.last == filed[year].last_day.day_number()
  }

  Map.of_pairs(filed.map((year, filing) => {
    (year, Span { first: filing.first_day.day_number(), last: filing.last_day.day_number() })
  }))
}
