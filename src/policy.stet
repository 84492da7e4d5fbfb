// The coordinator's choices. They apply to all of history, apart from the years that are filed.
import error
import json { Json }
import sql { Row }
import server/db { Tx }
import server/http { SignedIn }
import server/row
import server/verbs { Verbs }
import ./access { Bearer, Coordinator }
import ./rules/days { Month }
import ./rules/periods { SilenceLimit }

pub fn add_routes(edit router: http.Router<Bearer>) {
  router.query("GET /policy", show_policy)
  router.change("PUT /policy", replace_policy)
}

pub data Policy is Json, Row {
  exit_after_days: SilenceLimit,  // This many silent days end a period.
  warn_after_days: Size,          // After this many, a learner is close to dropping out.
  year_starts_in_month: Month,
}

pub fn current(edit tx: Tx) -> Policy {
  row.required(tx.one<Policy>("select * from {access.policy()}"))
}

fn show_policy(_: SignedIn<Bearer>, edit tx: Tx) -> Policy {
  claim never uses sql.any_owned except [access.policy]

  current(edit tx)
}

fn replace_policy(coordinator: Coordinator, edit tx: Tx, new: Policy) -> Policy {
  if new.warn_after_days >= new.exit_after_days {
    fail error.bad_request("The warning has to come before the exit.", code: "warns_too_late")
  }

  tx.must_change("""
    update {access.policy_to_set(coordinator)} set
      exit_after_days = {new.exit_after_days},
      warn_after_days = {new.warn_after_days},
      year_starts_in_month = {new.year_starts_in_month}
    """)
  new
}
