// One learner's story across all sites, for those who teach them at any.
import error
import json { Json }
import time { Date }
import server/db { Tx }
import server/http
import server/verbs { Verbs }
import ./access { Bearer, Educator }
import ./calendar { Hours }
import ./enrollments { Enrollment }
import ./histories
import ./policy
import ./rules/events { Event }
import ./rules/history { History, LevelTest }
import ./rules/periods { Period }

pub fn add_routes(edit router: http.Router<Bearer>) {
  router.query("GET /learners/:id", show_learner)
}

data Learner is Json {
  id: Int,
  enrollments: List<Enrollment>,  // Only those at the caller's sites.
  periods: List<PeriodView>,
  events: List<EventView>,
  tests: List<TestView>,
  approved_absences: List<AbsenceView>,
}

data PeriodView { first_class: Date, last_class: Date, exited_on: Date?, hours: Hours }
PeriodView is Json { writes_null = true }

data EventView is Json { day: Date, site_id: Int, kind: Literal, levels: Int? }
data TestView is Json { day: Date, site_id: Int, level: Int, is_within_period: Bool }
data AbsenceView is Json { first_day: Date, last_day: Date }

fn show_learner(educator: Educator, edit tx: Tx, id: Int) -> Learner {
  enrolled = enrollments.of_learner(educator, edit tx, id)
  if enrolled.is_empty() { fail error.not_found() }

  learner = histories.load_one(edit tx, id)
  limit = policy.current(edit tx).exit_after_days
  today = calendar.today().day_number()
  derived = periods.derive(learner, limit, today)
  Learner {
    id,
    enrollments: enrolled,
    periods: derived.map(period => view_period(learner, period)),
    events: events.derive(learner, limit, today).sorted_by(event => event.day).map(view_event),
    tests: learner.tests.map(taken => view_test(taken, derived)),
    approved_absences: learner.absences.spans.map(span => AbsenceView {
      first_day: Date.from_day_number(span.first),
      last_day: Date.from_day_number(span.last),
    }),
  }
}

fn view_period(learner: History, period: Period) -> PeriodView {
  PeriodView {
    first_class: Date.from_day_number(period.span.first),
    last_class: Date.from_day_number(period.span.last),
    exited_on: period.exited_on.map(day => Date.from_day_number(day)),
    hours: calendar.hours(learner.visits_in(period.span).sum(visit => Int(visit.minutes))),
  }
}

fn view_event(event: Event) -> EventView {
  kind: Literal = match event.kind {
    :returned => "return"
    :transferred => "transfer"
    :exited => "exit"
    :gained(_) => "gain"
  }

  levels = if event.kind is :gained(gained) { some(gained) } else { none }
  EventView { day: Date.from_day_number(event.day), site_id: event.site_id, kind, levels }
}

fn view_test(taken: LevelTest, derived: [Period]) -> TestView {
  TestView {
    day: Date.from_day_number(taken.day),
    site_id: taken.site_id,
    level: taken.level,
    is_within_period: derived.any(period => period.span.has(taken.day)),
  }
}
