// Says whether a learner is close to dropping out.
import ./days { Day }
import ./history { History }
import ./periods { SilenceLimit }
import ./silence

// `days_left` more silent days, counting today, would end the period.
pub data Risk { last_day: Day, silent_days: Int, days_left: Int }

pub fn assess(history: History, warn_after: Size, limit: SilenceLimit, today: Day) -> Risk? {
  claim if history.visits.last() is some(last_class) {
    silent = silence.count_unexcused(history.absences.spans, last_class.day + 1, today)
    if warn_after <= silent < limit {
      result is some(risk)
        and risk.last_day == last_class.day
        and risk.silent_days == silent
        and risk.days_left == limit - silent
    } else {
      result is none
    }
  } else {
    result is none
  }

  last_class = try history.visits.last()
  silent_days = history.absences.silent_days(last_class.day, today)
  if not (warn_after <= silent_days < limit) { return none }
  Risk { last_day: last_class.day, silent_days, days_left: limit - silent_days }
}

// Whoever is still participating today, and has left by tomorrow, is at risk today.
pub proof fn nobody_leaves_without_a_warning(
  history: History,
  warn_after: Size,
  limit: SilenceLimit,
  today: Day,
  tomorrow: Day,
) {
  require warn_after < limit, tomorrow == today + 1
  claim if is_participating(periods.derive(history, limit, today))
      and not is_participating(periods.derive(history, limit, tomorrow)) {
    assess(history, warn_after, limit, today) is not none
  }
}

// So the list only has to look at learners who were seen within the limit.
pub proof fn nobody_at_risk_is_out_of_sight(
  history: History,
  warn_after: Size,
  limit: SilenceLimit,
  today: Day,
) {
  claim if assess(history, warn_after, limit, today) is not none {
    (any visit in history.visits { visit.day >= today - limit })
      or any span in history.absences.spans { span.last >= today - limit }
  }

  spans = history.absences.spans
  if history.visits.last() is some(last_class)
      and last_class.day < today - limit
      and every span in spans { span.last < today - limit } {
    silence.counts_each_day(spans, last_class.day + 1, today - limit, today)
  }
}

spec fn is_participating(derived: [periods.Period]) -> Bool {
  derived.last() is some(period) and period.exited_on is none
}
