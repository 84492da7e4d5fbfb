// The report on a funding year. Funders read it, so it has totals and nothing about any one person.
import format
import json { Json }
import sql
import time { Date }
import server/db { Tx }
import server/http { SignedIn }
import server/verbs { Verbs }
import ./access
import ./calendar { Hours }
import ./histories
import ./policy
import ./rules/days { FundingYear }
import ./rules/tally { Figures, Tally }
import ./sites { Site }

pub fn add_routes(edit router: http.Router<Text>) {
  router.query("GET /reports/:year", show_report)
}

data Report is Json {
  year: Int,
  first_day: Date,
  last_day: Date,
  as_of: Date,
  exit_after_days: Int,
  city: Totals,
  sites: List<SiteTotals>,
}

data Totals is Json { hours: Hours, figures: format.Flat<Figures> }
data SiteTotals is Json { site: Site, totals: format.Flat<Totals> }

fn totals(figures: Figures) -> Totals {
  Totals { hours: calendar.hours(figures.minutes), figures: format.Flat(figures) }
}

fn show_report(_: SignedIn<Text>, edit tx: Tx, year: FundingYear) -> Report {
  // None of these has a person's name in it.
  claim never uses sql.any_owned except [
    access.policy,
    access.all_sites,
    access.citywide_links,
    access.citywide_attendance,
    access.citywide_tests,
    access.citywide_absences,
  ]

  (rules, today) = (policy.current(edit tx), calendar.today())
  span = days.funding_year(year, rules.year_starts_in_month)

  var counts = Tally(span)
  histories.for_each(edit tx, histories.with_records_in(edit tx, span), learner => {
    counts.add(learner, rules.exit_after_days, today.day_number())
  })

  Report {
    year,
    first_day: Date.from_day_number(span.first),
    last_day: Date.from_day_number(span.last),
    as_of: today,
    exit_after_days: rules.exit_after_days,
    city: totals(counts.city),
    sites: tx.all<Site>("select * from {access.all_sites()} order by id").map(site => SiteTotals {
      site,
      totals: format.Flat(totals(counts.sites.get(site.id.value) else Figures {})),
    }),
  }
}
