// Divides a learner's attendance into periods of participation.
import ./days { Day, Span }
import ./history { History }
import ./silence

// This many silent days end a period.
pub type SilenceLimit = Int where it >= 1

// `span` runs from the period's first class to its last.
pub data Period { span: Span, exited_on: Day? }

pub spec fn is_long_silence(history: History, limit: Int, class: Int, until: Int) -> Bool {
  silence.count_unexcused(history.absences.spans, class + 1, until) >= limit
}

pub spec fn attended_on(history: History, day: Int) -> Bool {
  any visit in history.visits { visit.day == day }
}

// The learner's periods as of today, earliest first. No claim here mentions a site, so each holds
// whichever schools the classes were at.
pub fn derive(history: History, limit: SilenceLimit, today: Day) -> List<Period> {
  // Each class is in exactly one period, which begins and ends with a class.
  claim every visit in history.visits {
    any period in result { period.span.has(visit.day) }
  }

  claim every i in 0..result.size, j in i + 1..result.size {
    result[i].span.last < result[j].span.first
  }

  claim every period in result {
    attended_on(history, period.span.first) and attended_on(history, period.span.last)
  }

  // A class is in the same period as the one before, unless a long silence came between them.
  claim every i in 1..history.visits.size {
    is_long_silence(history, limit, history.visits[i - 1].day, history.visits[i].day)
      != any period in result {
        period.span.has(history.visits[i - 1].day) and period.span.has(history.visits[i].day)
      }
  }

  // So a long silence lies between each period and the next.
  claim every i in 1..result.size {
    is_long_silence(history, limit, result[i - 1].span.last, result[i].span.first)
  }

  // A period has an exit just when a long silence follows it, and that's dated to its last class.
  claim every i, period in result {
    if is_long_silence(history, limit, period.span.last, next_start(result, i, today)) {
      period.exited_on == period.span.last
    } else {
      period.exited_on is none
    }
  }

  // Nobody who came to a class within the limit is shown as having left.
  claim every visit in history.visits {
    if today - visit.day <= limit { result[result.size - 1].exited_on is none }
  }

  var periods = List<Period>()
  first_visit = history.visits.first() else return periods
  var first = first_visit.day, last = first_visit.day
  for visit in history.visits {
    // Counting goes through every absence, so it's only done for a gap that's long enough.
    if visit.day - last > limit and history.absences.silent_days(last, visit.day) >= limit {
      periods.push(Period { span: Span { first, last }, exited_on: last })
      first = visit.day
    }

    last = visit.day
  }

  has_left = history.absences.silent_days(last, today) >= limit
  periods.push(Period { span: Span { first, last }, exited_on: if has_left { last } else { none } })
  periods
}

// Whether the learner's latest class is in this span, and they haven't exited since.
pub fn is_open_in(history: History, span: Span, limit: SilenceLimit, today: Day) -> Bool {
  claim result == any period in derive(history, limit, today) {
    period.exited_on is none and span.has(period.span.last)
  }

  latest = history.visits.last() else return false
  span.has(latest.day) and history.absences.silent_days(latest.day, today) < limit
}

spec fn next_start(periods: [Period], at: Int, today: Int) -> Int {
  if periods.get(at + 1) is some(next) { next.span.first } else { today }
}
