// A coordinator files a year's report, which saves it for good.
import error
import json { Json }
import server/db { Tx }
import server/http { Created }
import server/repeats
import server/row
import server/verbs { Verbs }
import ./access { Bearer, Coordinator }
import ./filed_shares { FilingId }
import ./long_reads
import ./reports { Draft, Report }
import ./rules/days { FundingYear }
import ./terms

pub fn add_routes(edit router: http.Router<Bearer>) {
  router.write("POST /reports/:year/filings", file)
  router.read("GET /reports/:year/draft", show_draft)
}

fn show_draft(_: Coordinator, year: FundingYear) -> Report {
  // The reply is the report that was made by this year's own terms, unchanged.
  claim if succeeds {
    any terms.current(_, asked) returned now {
      asked == year and any reports.make_draft(_, used, _) returned made {
        used == now and made.report == result
      }
    }
  }

  long_reads.run(tx => reports.make_draft(edit tx, terms.current(edit tx, year)).report)
}

data NewFiling is Json {}

// There's no draft yet, or the policy, a filing or the date has changed since it was made.
type NeedsDraft {}

// A transaction that read the whole city would keep conflicting with teachers' writes. So the draft
// is made in a long read, and saved only if its terms still stand.
fn file(
  coordinator: Coordinator,
  request: http.Request,
  year: FundingYear,
  new: NewFiling,
) -> Created<Report> {
  key = coordinator.repeat_key(request, new)
  long_reads.one_filing_at_a_time(() => {
    var draft: Draft? = none
    loop {
      filed = db.transaction(
        tx => save_once(coordinator, edit tx, key, year, draft)
      ) catch NeedsDraft(_) {
        draft = long_reads.run(
          tx => reports.make_draft(edit tx, terms.current(edit tx, year), with_shares: true)
        )
        continue
      }

      return Created(filed)
    }
  })
}

// This does what `router.change` does for other routes.
fn save_once(
  coordinator: Coordinator,
  edit tx: Tx,
  key: repeats.Key?,
  year: FundingYear,
  draft: Draft?,
) -> Report {
  coordinator.check_again(edit tx)
  match tx.once(key, same => save(coordinator, edit same, year, draft)) {
    :first(number) | :repeat(number) => row.required(reports.find_filing(edit tx, year, number))
    :different => fail error.conflict("That key was for another request.", code: "key_reused")
    :running => fail repeats.still_running()
  }
}

// Returns the filing's number.
fn save(coordinator: Coordinator, edit tx: Tx, year: FundingYear, draft: Draft?) -> Int {
  now = terms.current(edit tx, year)
  if now.today.day_number() <= now.span.last {
    fail error.conflict("That year's last day hasn't passed.", code: "year_not_over")
  }

  if now.latest_filing is not none {
    fail error.conflict("That year has been filed.", code: "already_filed")
  }

  made = draft else fail NeedsDraft {}
  if made.based_on != now { fail NeedsDraft {} }

  tx.insert(access.filings_to_add(coordinator), Report { ..made.report, number: 1 })
  filed_shares.save(coordinator, edit tx, FilingId { year, number: 1 }, made.shares)
  1
}
