// Gathers learners' records from every site. Nothing that's read here has a name in it.
import sql { Row }
import time { Date }
import server/db { Tx }
import ./access
import ./rules/days { Span }
import ./rules/history { History, LevelTest, Visit }

data VisitRow is Row { learner_id: Int, visit: Visit }
data TestRow is Row { learner_id: Int, taken: LevelTest }
data AbsenceRow is Row { learner_id: Int, first_day: Date, last_day: Date }

data Records { visits: List<Visit> = [], tests: List<LevelTest> = [], absences: List<Span> = [] }

// The rules count days from this one.
const day_zero: Sql = "date '1970-01-01'"

pub fn load_one(edit tx: Tx, learner_id: Int) -> History { load(edit tx, [learner_id]).remove(0) }

// Loads a few learners at a time, so that a city's attendance never has to fit in memory.
pub fn for_each(edit tx: Tx, learner_ids: [Int], visit: fn(History)) {
  for some_ids in learner_ids.chunks(200) {
    for learner in load(edit tx, some_ids) { visit(learner) }
  }
}

// The ids of the learners with a class or a test in this span, each once.
pub fn with_records_in(edit tx: Tx, span: Span) -> List<Int> {
  (first, last) = (Date.from_day_number(span.first), Date.from_day_number(span.last))
  tx.all<Int>("""
    select distinct link.learner_id from {access.citywide_links()} link
    where link.id in (
      select attendance.enrollment_id from {access.citywide_attendance()}
      where attendance.day between {first} and {last}
      union
      select level_test.enrollment_id from {access.citywide_tests()}
      where level_test.day between {first} and {last})
    order by link.learner_id
    """)
}

// The ids of the learners with a class or an approved absence on this day or later. It needn't be a
// day that a Date can hold.
pub fn seen_since(edit tx: Tx, day: Int) -> List<Int> {
  tx.all<Int>("""
    select distinct link.learner_id from {access.citywide_links()} link
    where {day} <= (
      select max(attendance.day) - {day_zero} from {access.citywide_attendance()}
      where attendance.enrollment_id = link.id)
    or link.id in (
      select absence.enrollment_id from {access.citywide_absences()}
      where absence.status = 'approved' and {day} <= absence.last_day - {day_zero})
    """)
}

fn load(edit tx: Tx, learner_ids: [Int]) -> List<History> {
  links = access.citywide_links().where("learner_id = any({learner_ids})")

  // Someone who was enrolled twice may be in a register twice, but only sat through the class once.
  visits = tx.all<VisitRow>("""
    select link.learner_id, link.site_id, day - {day_zero} as day, max(minutes) as minutes
    from {links} link join {access.citywide_attendance()} on attendance.enrollment_id = link.id
    group by link.learner_id, link.site_id, attendance.class_id, attendance.day
    """)
  tests = tx.all<TestRow>("""
    select link.learner_id, link.site_id, day - {day_zero} as day, level
    from {links} link join {access.citywide_tests()} on level_test.enrollment_id = link.id
    """)
  absences = tx.all<AbsenceRow>("""
    select link.learner_id, first_day, last_day
    from {links} link join {access.citywide_absences()} on absence.enrollment_id = link.id
    where absence.status = 'approved'
    """)

  var records = Map.of(learner_ids, id => (id, Records {}))
  for found in visits { records[found.learner_id].visits.push(found.visit) }
  for found in tests { records[found.learner_id].tests.push(found.taken) }
  for found in absences {
    span = Span { first: found.first_day.day_number(), last: found.last_day.day_number() }
    records[found.learner_id].absences.push(span)
  }

  records.map((id, own) => History(id, own.visits, own.tests, own.absences))
}
