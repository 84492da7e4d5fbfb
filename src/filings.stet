// A coordinator checks a year's draft and files it, which saves the report for good. package.stet
// keeps funders out of this module, so the routes that show them filings are in reports.stet.
import error
import json { Json }
import sql
import server/db { Tx }
import server/http { Created }
import server/repeats
import server/row
import server/verbs { Verbs }
import ./access { Bearer, Coordinator }
import ./filed_enrollments { Ownership }
import ./filed_rows { FilingId }
import ./filed_shares
import ./long_reads
import ./reports { Draft, Reason, Report }
import ./rules/days { FundingYear }
import ./terms { Terms }

pub fn add_routes(edit router: http.Router<Bearer>) {
  router.write("POST /reports/:year/filings", file)
  router.read("GET /reports/:year/draft", show_draft)
}

fn show_draft(_: Coordinator, year: FundingYear) -> Report {
  // The reply is the report that was made by this year's own terms, unchanged.
  claim if succeeds {
    any terms.current(_, asked, takes_new_limit) returned year_terms {
      asked == year and not takes_new_limit and any reports.make_draft(_, used, _) returned made {
        used == year_terms and made.report == result
      }
    }
  }

  long_reads.run(tx => reports.make_draft(edit tx, terms.current(edit tx, year)).report)
}

data NewFiling is Json { reason: Reason? = none }

// All that a filing saves. It was read at one moment.
type Prepared { draft: Draft, enrollments: List<Ownership> }
  claim reports.adds_up(@draft)

// Nothing is prepared yet, or the policy, a filing or the date has changed since it was.
type NeedsPreparing {}

// A transaction that read the whole city would keep conflicting with teachers' writes. So a filing
// is prepared in a long read, and saved only if its terms still stand.
//
// Saving takes seconds too, so it's at read committed. While a serializable transaction is open,
// Postgres keeps the predicate locks of every other, and a few hundred registers use up their room.
fn file(
  coordinator: Coordinator,
  request: http.Request,
  year: FundingYear,
  new: NewFiling,
) -> Created<Report> {
  // Whatever filing this request saves is put down to its own caller.
  claim before Tx.insert<access.Filings, sql.Everyone, Report>(_, _, report) {
    report.filed_by is some(filer) and Coordinator.as_filer(coordinator, _) returned filer.value
  }

  key = coordinator.repeat_key(request, new)
  long_reads.one_filing_at_a_time(() => {
    var prepared: Prepared? = none
    loop {
      return db.read_committed(
        tx => save_once(coordinator, edit tx, key, year, new.reason, prepared)
      ) catch NeedsPreparing(_) {
        prepared = long_reads.run(tx => prepare(coordinator, edit tx, year, new.reason))
        continue
      }
    }
  })
}

fn prepare(coordinator: Coordinator, edit tx: Tx, year: FundingYear, reason: Reason?) -> Prepared {
  Prepared {
    draft: reports.make_draft(edit tx, terms_for(edit tx, year, reason), with_shares: true),
    enrollments: filed_enrollments.current(coordinator, edit tx),
  }
}

fn terms_for(edit tx: Tx, year: FundingYear, reason: Reason?) -> Terms {
  terms.current(edit tx, year, takes_new_limit: reason == :new_limit)
}

// This does what `router.change` does for other routes.
fn save_once(
  coordinator: Coordinator,
  edit tx: Tx,
  key: repeats.Key?,
  year: FundingYear,
  reason: Reason?,
  prepared: Prepared?,
) -> Created<Report> {
  // No other filing can come between reading the terms and saving this one.
  claim before terms_for(_, _, _) { lock_filings(_) returned _ }

  lock_filings(edit tx)
  coordinator.check_again(edit tx)
  match tx.once(key, same => save(coordinator, edit same, year, reason, prepared)) {
    :first(number) | :repeat(number) =>
      Created(row.required(reports.find_filing(edit tx, year, number)))
    :different => fail error.conflict("That key was for another request.", code: "key_reused")
    :running => fail repeats.still_running()
  }
}

// Until the commit, no other copy of the server can file any year. The policy may still change, but
// that doesn't read the filings, so it's as if it came just after this one.
fn lock_filings(edit tx: Tx) {
  _ = tx.one<Int>("select 1 from pg_advisory_xact_lock(hashtext(current_schema() || ' filings'))")
}

// Returns the filing's number.
fn save(
  coordinator: Coordinator,
  edit tx: Tx,
  year: FundingYear,
  reason: Reason?,
  prepared: Prepared?,
) -> Int {
  // The report that's saved is the prepared one, with the filer that this transaction looked up. It
  // has found the same terms too.
  claim before Tx.insert<access.Filings, sql.Everyone, Report>(_, _, report) {
    prepared is some(ready)
      and terms_for(_, year, reason) returned ready.draft.based_on
      and any Coordinator.as_filer(_, _) returned filer {
        report == Report {
          ..ready.draft.report,
          number: report.number,
          reason,
          filed_by: json.AsText(filer),
        }
      }
  }

  // All of its shares are saved under its number.
  claim if succeeds {
    any filed_shares.save(_, _, filing, shares) returned _ {
      filing == FilingId { year, number: result } and prepared?.draft.shares == shares
    }
  }

  year_terms = terms_for(edit tx, year, reason)
  check_request(year_terms, reason)

  made = prepared else fail NeedsPreparing {}
  if made.draft.based_on != year_terms { fail NeedsPreparing {} }
  if year_terms.latest_filing is some(latest)
      and is_as_filed(coordinator, edit tx, made.draft, latest) {
    fail error.conflict(
      "The limit and every share are as they were filed.",
      code: "nothing_changed",
    )
  }

  number = (year_terms.latest_filing else 0) + 1
  filed_by = json.AsText(coordinator.as_filer(edit tx))
  filed = Report { ..made.draft.report, number, reason, filed_by }
  tx.insert(access.filings_to_add(coordinator), filed)
  filed_shares.save(coordinator, edit tx, FilingId { year, number }, made.draft.shares)
  filed_enrollments.save(coordinator, edit tx, FilingId { year, number }, made.enrollments)
  number
}

fn check_request(year_terms: Terms, reason: Reason?) {
  claim succeeds
    == (year_terms.today.day_number() > year_terms.span.last
      and (reason is none) == (year_terms.latest_filing is none))

  if year_terms.today.day_number() <= year_terms.span.last {
    fail error.conflict("That year's last day hasn't passed.", code: "year_not_over")
  }

  if reason is not none {
    _ = year_terms.require_filing()
  } else if year_terms.latest_filing is not none {
    fail error.conflict(
      "That year has been filed. To amend it, send a reason.",
      code: "already_filed",
    )
  }
}

fn is_as_filed(coordinator: Coordinator, edit tx: Tx, draft: Draft, number: Int) -> Bool {
  year = draft.based_on.year
  row.required(reports.find_filing(edit tx, year, number)).exit_after_days == draft.based_on.limit
    and filed_shares.are_exactly(coordinator, edit tx, FilingId { year, number }, draft.shares)
}
