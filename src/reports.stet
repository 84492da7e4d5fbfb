// The report on a funding year. Funders read it, so it has totals and nothing about any one person.
import format
import json { Json }
import sql
import time { Date }
import server/db { Tx }
import server/http { SignedIn }
import server/verbs { Verbs }
import ./access { Bearer }
import ./calendar { Hours }
import ./histories
import ./long_reads
import ./policy
import ./rules/days { Day, FundingYear, Span }
import ./rules/periods { SilenceLimit }
import ./rules/tally { Figures, Tally }
import ./sites { Site }

pub fn add_routes(edit router: http.Router<Bearer>) {
  router.read("GET /reports/:year", show_report)
}

data Report is Json {
  year: Int,
  first_day: Date,
  last_day: Date,
  as_of: Date,
  exit_after_days: Int,
  open_periods: Int,  // Each may yet add an exit to this year.
  city: Totals,
  sites: List<SiteTotals>,
}

data Totals is Json { hours: Hours, figures: format.Flat<Figures> }
data SiteTotals is Json { site: Site, totals: format.Flat<Totals> }

fn totals(figures: Figures) -> Totals {
  Totals { hours: calendar.hours(figures.minutes), figures: format.Flat(figures) }
}

fn show_report(_: SignedIn<Bearer>, year: FundingYear) -> Report {
  // None of these has a person's name in it.
  claim never uses sql.any_owned except [
    access.policy,
    access.all_sites,
    access.citywide_links,
    access.citywide_attendance,
    access.citywide_tests,
    access.citywide_absences,
  ]

  // The reply is the report that was made for this year, unchanged.
  claim if succeeds {
    any make_report(_, asked) returned made { asked == year and made == result }
  }

  long_reads.run(tx => make_report(edit tx, year))
}

fn make_report(edit tx: Tx, year: FundingYear) -> Report {
  // The figures are those of the year that was asked for, under the policy and as of today.
  claim if succeeds {
    any policy.current(_) returned rules {
      any count_year(_, span, limit, today) returned counts {
        span == days.funding_year(year, rules.year_starts_in_month)
          and result.year == year
          and result.first_day.day_number() == span.first
          and result.last_day.day_number() == span.last
          and limit == rules.exit_after_days
          and calendar.today returned result.as_of
          and today == result.as_of.day_number()
          and result.exit_after_days == limit
          and shows(result, counts)
      }
    }
  }

  (rules, today) = (policy.current(edit tx), calendar.today())
  span = days.funding_year(year, rules.year_starts_in_month)
  counts = count_year(edit tx, span, rules.exit_after_days, today.day_number())

  Report {
    year,
    first_day: Date.from_day_number(span.first),
    last_day: Date.from_day_number(span.last),
    as_of: today,
    exit_after_days: rules.exit_after_days,
    open_periods: counts.open_periods,
    city: totals(counts.city),
    sites: tx.all<Site>("select * from {access.all_sites()} order by id")
      .map(site => SiteTotals { site, totals: format.Flat(totals(counts.at_site(site.id.value))) }),
  }
}

spec fn shows(report: Report, counts: Tally) -> Bool {
  report.open_periods == counts.open_periods
    and report.city.figures.value == counts.city
    and every entry in report.sites {
      entry.totals.value.figures.value == tally.figures_at(counts.sites, entry.site.id.value)
    }
}

fn count_year(edit tx: Tx, year: Span, limit: SilenceLimit, today: Day) -> Tally {
  claim if succeeds { result.year == year }
  claim before Tally.add(_, _, used_limit, used_day) { used_limit == limit and used_day == today }

  // A learner is added with their records just as they were loaded.
  claim before Tally.add(_, learner, _, _) {
    any histories.load(_, _) returned some(loaded) { loaded.has(learner) }
  }

  // Everyone who was found to have a class or a test in the year is added.
  claim if succeeds {
    any histories.with_records_in(_, span) returned ids {
      span == year and every id in ids { result.added.has(id) }
    }
  }

  var counts = Tally(year)
  ids = histories.with_records_in(edit tx, year)
  var batches = histories.Batches(ids)
  while not batches.ids_left.is_empty() {
    invariant every id in ids { counts.added.has(id) or batches.ids_left.has(id) }

    spec earlier = counts
    learners = batches.load_next(edit tx)
    for at, learner in learners {
      invariant every id in earlier.added { counts.added.has(id) }
      invariant every done in learners[..at] { counts.added.has(done.learner_id) }

      counts.add(learner, limit, today)
    }
  }

  counts
}
