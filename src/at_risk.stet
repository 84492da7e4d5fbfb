// The learners who are close to dropping out, each listed at every site of their last day.
import json { Json }
import time { Date }
import server/db { Tx }
import server/http
import server/verbs { Verbs }
import ./access { Bearer, Educator }
import ./calendar
import ./enrollments { Enrollment }
import ./histories
import ./long_reads
import ./policy { Policy }
import ./rules/days { Day }
import ./rules/history { History }
import ./rules/risk
import ./rules/silence

pub fn add_routes(edit router: http.Router<Bearer>) { router.read("GET /at-risk", list_at_risk) }

data Warning is Json {
  enrollment: Enrollment,
  last_class: Date,
  silent_days: Int,
  days_left: Int,
  is_paused: Bool,  // An approved absence covers today.
}

data Warnings is Json { as_of: Date, items: List<Warning> }
data Filter is http.Query { site_id: Int? = none }

fn list_at_risk(educator: Educator, filter: Filter) -> Warnings {
  // The reply is the whole list that was found for this caller and filter.
  claim if succeeds {
    any find_warnings(caller, _, asked) returned found {
      identical(caller, educator) and asked == filter and found == result
    }
  }

  long_reads.run(tx => find_warnings(educator, edit tx, filter))
}

fn find_warnings(educator: Educator, edit tx: Tx, filter: Filter) -> Warnings {
  // It goes by the policy and today's date, and looks back far enough to find all who are at risk.
  claim before histories.seen_since(_, day) {
    any policy.current(_) returned rules {
      any calendar.today() returned today { day <= today.day_number() - rules.exit_after_days }
    }
  }

  claim before enrollments_of(caller, _, ids, asked) {
    identical(caller, educator) and asked == filter and histories.seen_since returned ids
  }

  claim before warning_for(_, _, rules, today) {
    policy.current returned rules
      and any calendar.today() returned date { today == date.day_number() }
  }

  // A learner is judged by their records just as they were loaded, and only listed if at risk.
  claim before warning_for(learner, _, _, _) {
    any histories.load(_, _) returned some(loaded) { loaded.has(learner) }
  }

  claim if succeeds {
    every item in result.items { was_warned_of(item) }
  }

  // Nobody is listed but by an enrollment that was found at one of the caller's sites.
  claim if succeeds {
    any enrollments_of(_, _, _, _) returned own {
      every item in result.items { own.has(item.enrollment) }
    }
  }

  // Each of those learners is looked at, and no warning is left out.
  claim if succeeds {
    any enrollments_of(_, _, _, _) returned own {
      every enrollment in own { was_looked_at(enrollment) }
    }
  }

  claim if succeeds {
    every warning_for(_, _, _, _) returned found {
      if found is some(item) { result.items.has(item) }
    }
  }

  (rules, as_of) = (policy.current(edit tx), calendar.today())
  today = as_of.day_number()

  // Anyone who's had neither a class nor an approved absence within the limit has already left.
  recent = histories.seen_since(edit tx, today - rules.exit_after_days)
  own = enrollments_of(educator, edit tx, recent, filter)
  enrolled = own.group_by(enrollment => enrollment.learner_id)

  var items = List<Warning>()
  ids = enrolled.keys()
  var batches = histories.Batches(ids)
  while not batches.ids_left.is_empty() {
    invariant every enrollment in own {
      was_looked_at(enrollment) or batches.ids_left.has(enrollment.learner_id)
    }

    invariant every item in items { own.has(item.enrollment) and was_warned_of(item) }
    invariant every warning_for(_, _, _, _) returned found {
      if found is some(item) { items.has(item) }
    }

    learners = batches.load_next(edit tx)
    for at, learner in learners {
      invariant every enrollment in own {
        was_looked_at(enrollment)
          or batches.ids_left.has(enrollment.learner_id)
          or any i in at..learners.size { learners[i].learner_id == enrollment.learner_id }
      }

      invariant every item in items { own.has(item.enrollment) and was_warned_of(item) }

      // No warning that's been found so far is left out.
      invariant every warning_for(_, _, _, _) returned found {
        if found is some(item) { items.has(item) }
      }

      items.push(warning_for(learner, enrolled[learner.learner_id], rules, today) else continue)
    }
  }

  items.sort_by(warning => (warning.is_paused, warning.days_left))
  Warnings { as_of, items }
}

spec fn was_looked_at(enrollment: Enrollment) -> Bool {
  any warning_for(learner, own, _, _) returned _ {
    learner.learner_id == enrollment.learner_id and own.has(enrollment)
  }
}

spec fn was_warned_of(item: Warning) -> Bool {
  any warning_for(_, _, _, _) returned found { found == item }
}

// These learners' enrollments at the caller's sites.
fn enrollments_of(
  educator: Educator,
  edit tx: Tx,
  learner_ids: [Int],
  filter: Filter,
) -> List<Enrollment> {
  var rows = access.enrollments(educator)
  if filter.site_id is some(id) { rows = rows.where("site_id = {id}") }
  tx.all<Enrollment>("select * from {rows} where learner_id = any({learner_ids}) order by id")
}

// `own` has the learner's enrollments at the caller's sites.
fn warning_for(learner: History, own: [Enrollment], rules: Policy, today: Day) -> Warning? {
  // No school that saw them on their last day is left without a warning.
  claim if risk.assess(learner, rules.warn_after_days, rules.exit_after_days, today) is not none {
    every enrollment in own {
      if attended_on_last_day(learner, enrollment.site_id) { result is not none }
    }
  }

  // There's one just if they're at risk, and attended one of those sites on their last day. It
  // shows the site with the highest id.
  claim if risk.assess(learner, rules.warn_after_days, rules.exit_after_days, today) is some(found)
      and any enrollment in own { attended_on_last_day(learner, enrollment.site_id) } {
    result is some(warning)
      and own.has(warning.enrollment)
      and attended_on_last_day(learner, warning.enrollment.site_id)
      and (every other in own {
        if attended_on_last_day(learner, other.site_id) {
          other.site_id <= warning.enrollment.site_id
        }
      })
      and warning.last_class.day_number() == found.last_day
      and warning.silent_days == found.silent_days
      and warning.days_left == found.days_left
      and warning.is_paused == silence.is_excused(learner.absences.spans, today)
  } else {
    result is none
  }

  found = try risk.assess(learner, rules.warn_after_days, rules.exit_after_days, today)

  // A day's classes are in the order of their sites.
  shown = try learner.visits.last_where(
    visit => visit.day == found.last_day
      and own.any(enrollment => enrollment.site_id == visit.site_id)
  )
  Warning {
    enrollment: try own.first_where(enrollment => enrollment.site_id == shown.site_id),
    last_class: Date.from_day_number(found.last_day),
    silent_days: found.silent_days,
    days_left: found.days_left,
    is_paused: learner.absences.excuses(today),
  }
}

spec fn attended_on_last_day(learner: History, site_id: Int) -> Bool {
  any visit in learner.visits {
    visit.site_id == site_id and every other in learner.visits { other.day <= visit.day }
  }
}
