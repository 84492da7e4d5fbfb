// The learners who are close to dropping out, each listed at the site of their last class.
import json { Json }
import time { Date }
import server/db { Tx }
import server/http
import server/verbs { Verbs }
import ./access { Educator }
import ./calendar
import ./enrollments { Enrollment }
import ./histories
import ./policy
import ./rules/risk { Risk }

pub fn add_routes(edit router: http.Router<Text>) { router.query("GET /at-risk", list_at_risk) }

data Warning is Json {
  enrollment: Enrollment,
  last_class: Date,
  silent_days: Int,
  days_left: Int,
  is_paused: Bool,  // An approved absence covers today.
}

data Warnings is Json { as_of: Date, items: List<Warning> }
data Filter is http.Query { site_id: Int? = none }

fn list_at_risk(educator: Educator, edit tx: Tx, filter: Filter) -> Warnings {
  (rules, as_of) = (policy.current(edit tx), calendar.today())
  today = as_of.day_number()

  var rows = access.enrollments(educator)
  if filter.site_id is some(id) { rows = rows.where("site_id = {id}") }

  // Anyone who's had neither a class nor an approved absence within the limit has already left.
  recent = histories.seen_since(edit tx, today - rules.exit_after_days)
  enrolled = tx.all<Enrollment>("select * from {rows} where learner_id = any({recent}) order by id")
    .group_by(enrollment => enrollment.learner_id)

  var items = List<Warning>()
  histories.for_each(edit tx, enrolled.keys(), learner => {
    found = risk.assess(learner, rules.warn_after_days, rules.exit_after_days, today) else return
    enrollment = enrolled[learner.learner_id].first_where(
      own => own.site_id == found.last_class.site_id
    ) else return
    items.push(Warning {
      enrollment,
      last_class: Date.from_day_number(found.last_class.day),
      silent_days: found.silent_days,
      days_left: found.days_left,
      is_paused: learner.absences.excuses(today),
    })
  })

  items.sort_by(warning => (warning.is_paused, warning.days_left))
  Warnings { as_of, items }
}
