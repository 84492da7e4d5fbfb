// The report on a funding year, filed or not. Funders read it, so it has totals and nothing about
// any one learner. The routes that show filings are here, and not in filings.stet, because they let
// funders in too, and package.stet allows that in only a few modules.
import error
import format
import json { Json }
import sql { Row }
import time { Date }
import server/db { Page, Tx }
import server/http { SignedIn }
import server/row
import server/verbs { Verbs }
import ./access { Bearer, Filer }
import ./calendar { Hours }
import ./fields { Paging }
import ./histories
import ./long_reads
import ./rules/days { Day, FundingYear, Span }
import ./rules/periods { SilenceLimit }
import ./rules/shares { LearnerShare, Ledger }
import ./rules/tally { Figures, Tally }
import ./sites { Site }
import ./terms { Terms }

pub fn add_routes(edit router: http.Router<Bearer>) {
  router.read("GET /reports/:year", show_report)
  router.read("GET /reports/:year/filings", list_filings)
  router.query("GET /reports/:year/filings/:number", show_filing)
}

// Why a year was filed again.
pub type Reason = late_records | correction | new_limit
pub Reason is Json
pub Reason is Row

// A filing is a report that's been saved, with a number.
pub data Report {
  year: Int,
  number: Int? = none,
  reason: Reason? = none,
  filed_by: json.AsText<Filer>? = none,
  first_day: Date,
  last_day: Date,
  as_of: Date,
  exit_after_days: Int,
  open_periods: Int,  // Each may yet add an exit to this year.
  city: json.AsText<Totals>,
  sites: json.AsText<List<SiteTotals>>,
}

pub Report is Json { number as "filing" }
pub Report is Row

data Totals is Json { hours: Hours, figures: format.Flat<Figures> }
data SiteTotals is Json { site: Site, totals: format.Flat<Totals> }

fn totals(figures: Figures) -> Totals {
  Totals { hours: calendar.hours(figures.minutes), figures: format.Flat(figures) }
}

fn Report.shown_to(self, caller: SignedIn<Bearer>) -> Report {
  claim result == Report { ..self, filed_by: result.filed_by }
  claim (result.filed_by is none) == (@filed_by is none)

  Report { ..self, filed_by: @filed_by.map(filer => json.AsText(filer.value.shown_to(caller))) }
}

// A filer who has no account isn't a person.
spec fn names_nobody(report: Report) -> Bool {
  if report.filed_by is some(filer) { filer.value.name is none or filer.value.account_id is none }
}

fn show_report(caller: SignedIn<Bearer>, year: FundingYear) -> Report {
  // None of these has a person's name in it, apart from a filing's `filed_by`.
  claim never uses sql.any_owned except [
    access.policy,
    access.all_sites,
    access.filings,
    access.citywide_links,
    access.citywide_attendance,
    access.citywide_tests,
    access.citywide_absences,
  ]

  claim if succeeds and access.is_funder(caller) { names_nobody(result) }

  // The reply is this year's latest filing as the caller may see it, or else the report that was
  // made for it, unchanged.
  claim if succeeds {
    (any latest_filing(_, asked) returned some(found) {
      asked == year and found.shown_to(caller) == result
    })
      or any terms.current(_, asked, takes_new_limit) returned year_terms {
        asked == year
          and not takes_new_limit
          and year_terms.latest_filing is none
          and any make_draft(_, used, _) returned made {
            used == year_terms and made.report == result
          }
      }
  }

  // A filed year needn't wait for a turn, but a year may be filed during that wait.
  report = db.snapshot(tx => latest_filing(edit tx, year)) else long_reads.run(tx => {
    year_terms = terms.current(edit tx, year)
    if year_terms.latest_filing is none { return make_draft(edit tx, year_terms).report }
    row.required(latest_filing(edit tx, year))
  })

  report.shown_to(caller)
}

fn list_filings(caller: SignedIn<Bearer>, year: FundingYear, paging: Paging) -> Page<Report> {
  claim never uses sql.any_owned except [access.filings]
  claim if succeeds and access.is_funder(caller) {
    every filing in result.items { names_nobody(filing) }
  }

  page = db.page<Report>(access.filings().where("year = {year}"), "number", paging.page())
  Page { items: page.items.map(filing => filing.shown_to(caller)), next: page.next }
}

fn show_filing(caller: SignedIn<Bearer>, edit tx: Tx, year: FundingYear, number: Int) -> Report {
  claim never uses sql.any_owned except [access.filings]
  claim if succeeds and access.is_funder(caller) { names_nobody(result) }

  error.found(find_filing(edit tx, year, number)).shown_to(caller)
}

pub fn find_filing(edit tx: Tx, year: FundingYear, number: Int) -> Report? {
  tx.one<Report>("select * from {access.filings()} where year = {year} and number = {number}")
}

fn latest_filing(edit tx: Tx, year: FundingYear) -> Report? {
  tx.one<Report>(
    "select * from {access.filings()} where year = {year} order by number desc limit 1"
  )
}

// The report from one moment's records. `shares` is empty unless they were asked for.
pub data Draft { based_on: Terms, report: Report, shares: List<LearnerShare> }

pub fn make_draft(edit tx: Tx, year_terms: Terms, with_shares: Bool = false) -> Draft {
  // The figures are those of the terms' year, under their limit and as of their day.
  claim if succeeds {
    report = result.report
    any count_year(_, span, limit, today, _) returned counts {
      result.based_on == year_terms
        and span == year_terms.span
        and report.year == year_terms.year
        and report.number is none
        and report.reason is none
        and report.filed_by is none
        and report.first_day.day_number() == span.first
        and report.last_day.day_number() == span.last
        and limit == year_terms.limit
        and report.as_of == year_terms.today
        and today == report.as_of.day_number()
        and report.exit_after_days == limit
        and shows(report, counts.tally)
    }
  }

  claim if succeeds and with_shares { adds_up(result) }

  ledger = count_year(
    edit tx,
    year_terms.span,
    year_terms.limit,
    year_terms.today.day_number(),
    with_shares,
  )
  counts = ledger.tally
  sites = tx.all<Site>("select * from {access.all_sites()} order by id")
    .map(site => SiteTotals { site, totals: format.Flat(totals(counts.at_site(site.id.value))) })

  report = Report {
    year: year_terms.year,
    first_day: Date.from_day_number(year_terms.span.first),
    last_day: Date.from_day_number(year_terms.span.last),
    as_of: year_terms.today,
    exit_after_days: year_terms.limit,
    open_periods: counts.open_periods,
    city: json.AsText(totals(counts.city)),
    sites: json.AsText(sites),
  }

  Draft { based_on: year_terms, report, shares: ledger.shares }
}

// The shares add up to the figures that the report shows, for the city and each site.
pub spec fn adds_up(draft: Draft) -> Bool {
  shares.add_up_in_city(draft.shares, draft.report.city.value.figures.value)
    and every entry in draft.report.sites.value {
      shares.add_up_at(draft.shares, entry.site.id.value, entry.totals.value.figures.value)
    }
}

spec fn shows(report: Report, counts: Tally) -> Bool {
  report.open_periods == counts.open_periods
    and report.city.value.figures.value == counts.city
    and every entry in report.sites.value {
      entry.totals.value.figures.value == tally.figures_at(counts.sites, entry.site.id.value)
    }
}

fn count_year(
  edit tx: Tx,
  year: Span,
  limit: SilenceLimit,
  today: Day,
  with_shares: Bool,
) -> Ledger {
  claim if succeeds {
    result.tally.year == year and result.keeps_shares == with_shares
  }

  claim before Tally.add(_, _, used_limit, used_day) { used_limit == limit and used_day == today }

  // A learner is added with their records just as they were loaded.
  claim before Tally.add(_, learner, _, _) {
    any histories.load(_, _) returned some(loaded) { loaded.has(learner) }
  }

  // Everyone who was found to have a class or a test in the year is added.
  claim if succeeds {
    any histories.with_records_in(_, span) returned ids {
      span == year and every id in ids { result.tally.added.has(id) }
    }
  }

  var counts = Ledger(year, with_shares)
  ids = histories.with_records_in(edit tx, year)
  var batches = histories.Batches(ids)
  while not batches.ids_left.is_empty() {
    invariant every id in ids { counts.tally.added.has(id) or batches.ids_left.has(id) }

    spec earlier = counts.tally
    learners = batches.load_next(edit tx)
    for at, learner in learners {
      invariant every id in earlier.added { counts.tally.added.has(id) }
      invariant every done in learners[..at] { counts.tally.added.has(done.learner_id) }

      counts.add(learner, limit, today)
    }
  }

  counts
}
