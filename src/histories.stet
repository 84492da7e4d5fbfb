// Gathers learners' records from every site. Nothing that's read here has a name in it.
import sql { Row }
import time { Date }
import server/db { Tx }
import ./absences { Status }
import ./access
import ./rules/days { Span }
import ./rules/history { History, LevelTest, Visit }

data VisitRow is Row { learner_id: Int, visit: Visit }
data TestRow is Row { learner_id: Int, taken: LevelTest }
data AbsenceRow is Row { learner_id: Int, span: Span, status: Status }

data Records { visits: List<Visit> = [], tests: List<LevelTest> = [], absences: List<Span> = [] }

// The rules count days from this one.
const day_zero: Sql = "date '1970-01-01'"

pub fn load_one(edit tx: Tx, learner_id: Int) -> History {
  claim before load(_, ids) { ids == [learner_id] }

  var loaded = load(edit tx, [learner_id]) else panic("one learner is always loaded")
  loaded.remove(0)
}

// The ids of the learners with a class or a test in this span, each once.
pub fn with_records_in(edit tx: Tx, span: Span) -> List<Int> {
  (first, last) = (Date.from_day_number(span.first), Date.from_day_number(span.last))
  tx.all<Int>("""
    select distinct link.learner_id from {access.citywide_links()} link
    where link.id in (
      select attendance.enrollment_id from {access.citywide_attendance()}
      where attendance.day between {first} and {last}
      union
      select level_test.enrollment_id from {access.citywide_tests()}
      where level_test.day between {first} and {last})
    order by link.learner_id
    """)
}

// Those of `with_records_in` whose ids are in this range. It looks up each of their enrollments, so
// it's quick for a short range in a city of any size, and slow for a long one.
pub fn with_records_among(edit tx: Tx, span: Span, first_id: Int, last_id: Int) -> List<Int> {
  (first, last) = (Date.from_day_number(span.first), Date.from_day_number(span.last))
  tx.all<Int>("""
    select distinct link.learner_id from {access.citywide_links()} link
    where link.learner_id between {first_id} and {last_id} and {last} >= least(
      (select min(attendance.day) from {access.citywide_attendance()}
        where attendance.enrollment_id = link.id and attendance.day >= {first}),
      (select min(level_test.day) from {access.citywide_tests()}
        where level_test.enrollment_id = link.id and level_test.day >= {first}))
    """)
}

// The ids of the learners with a class or an approved absence on this day or later. It needn't be a
// day that a Date can hold.
pub fn seen_since(edit tx: Tx, day: Int) -> List<Int> {
  tx.all<Int>("""
    select distinct link.learner_id from {access.citywide_links()} link
    where {day} <= (
      select max(attendance.day) - {day_zero} from {access.citywide_attendance()}
      where attendance.enrollment_id = link.id)
    or link.id in (
      select absence.enrollment_id from {access.citywide_absences()}
      where absence.status = 'approved' and {day} <= absence.last_day - {day_zero})
    """)
}

const max_batch_size = 200
type BatchSize = Int where 1 <= it <= max_batch_size

// Fewer classes, tests and absences than this fit well within a request's memory and CPU time.
const row_limit = 50_000

// Loads learners a few at a time, so that a city's records never have to fit in memory.
pub type Batches { pub readonly ids_left: [Int], size: BatchSize = max_batch_size }

pub fn Batches.new(learner_ids: [Int]) -> Batches { Batches { ids_left: learner_ids } }

// A batch that has too many records is halved, and later ones grow back slowly. Counting the
// records first would slow down an ordinary city, where every batch fits.
pub fn Batches.load_next(edit self, edit tx: Tx) -> List<History> {
  claim if succeeds {
    every id in old @ids_left {
      @ids_left.has(id) or any learner in result { learner.learner_id == id }
    }
  }

  loop {
    ids = @ids_left.first_items(@size)
    if load(edit tx, ids) is some(learners) {
      @ids_left = @ids_left[ids.size..]
      @size = min(@size + 1, max_batch_size)
      return learners
    }

    @size = ids.size / 2
  }
}

// Returns none if these learners have too many records to load together.
fn load(edit tx: Tx, learner_ids: [Int]) -> List<History>? {
  claim if succeeds and learner_ids.size <= 1 { result is not none }
  claim if succeeds and result is some(learners) {
    every id in learner_ids {
      any learner in learners { learner.learner_id == id }
    }
  }

  // The result is all of the rows that the queries returned, as `gather` sorts them out.
  claim if succeeds and result is some(learners) {
    any gather(ids, visits, tests, absences) returned gathered {
      gathered == learners
        and ids == learner_ids
        and (any Tx.all<VisitRow>(_, _) returned rows { rows == visits })
        and (any Tx.all<TestRow>(_, _) returned rows { rows == tests })
        and any Tx.all<AbsenceRow>(_, _) returned rows { rows == absences }
    }
  }

  // However many records others have, only one learner's own can make a batch large.
  claim before gather(ids, visits, tests, absences) {
    ids.size <= 1
      or (visits.size < row_limit and tests.size < row_limit and absences.size < row_limit)
  }

  links = access.citywide_links().where("learner_id = any({learner_ids})")

  // A result that reaches the limit may have been cut short. One learner is never refused.
  limit = if learner_ids.size > 1 { row_limit } else { Int.max_value() }

  // Someone who was enrolled twice may be in a register twice, but only sat through the class once.
  visits = tx.all<VisitRow>("""
    select link.learner_id, link.site_id, day - {day_zero} as day, max(minutes) as minutes
    from {links} link join {access.citywide_attendance()} on attendance.enrollment_id = link.id
    group by link.learner_id, link.site_id, attendance.class_id, attendance.day
    limit {limit}
    """)
  if visits.size >= limit { return none }

  tests = tx.all<TestRow>("""
    select link.learner_id, link.site_id, day - {day_zero} as day, level
    from {links} link join {access.citywide_tests()} on level_test.enrollment_id = link.id
    limit {limit}
    """)
  if tests.size >= limit { return none }

  absences = tx.all<AbsenceRow>("""
    select link.learner_id, first_day - {day_zero} as first, last_day - {day_zero} as last, status
    from {links} link join {access.citywide_absences()} on absence.enrollment_id = link.id
    limit {limit}
    """)
  if absences.size >= limit { return none }

  gather(learner_ids, visits, tests, absences)
}

// Sorts the rows out by learner.
fn gather(
  learner_ids: [Int],
  visits: [VisitRow],
  tests: [TestRow],
  absences: [AbsenceRow],
) -> List<History> {
  claim every id in learner_ids {
    any learner in result { learner.learner_id == id }
  }

  claim every learner in result { learner_ids.has(learner.learner_id) }

  // Each has all of their own classes and tests, and nobody else's.
  claim every learner in result {
    is_permutation(learner.visits, visits_of(visits, learner.learner_id))
      and is_permutation(learner.tests, tests_of(tests, learner.learner_id))
  }

  // Of their absences, they have just those that were approved.
  claim every learner in result {
    is_permutation(learner.absences.spans, approved_spans_of(absences, learner.learner_id))
  }

  var records = Map.of(learner_ids, id => (id, Records {}))
  for at, found in visits {
    invariant every id: Int { records.has(id) == learner_ids.has(id) }
    invariant are_sorted_out(records, visits[..at], [], [])

    records[found.learner_id].visits.push(found.visit)
  }

  for at, found in tests {
    invariant every id: Int { records.has(id) == learner_ids.has(id) }
    invariant are_sorted_out(records, visits, tests[..at], [])

    records[found.learner_id].tests.push(found.taken)
  }

  for at, found in absences {
    invariant every id: Int { records.has(id) == learner_ids.has(id) }
    invariant are_sorted_out(records, visits, tests, absences[..at])

    if found.status is :approved { records[found.learner_id].absences.push(found.span) }
  }

  records.map((id, own) => History(id, own.visits, own.tests, own.absences))
}

spec fn visits_of(rows: [VisitRow], learner_id: Int) -> [Visit] {
  rows.filter(row => row.learner_id == learner_id).map(row => row.visit)
}

spec fn tests_of(rows: [TestRow], learner_id: Int) -> [LevelTest] {
  rows.filter(row => row.learner_id == learner_id).map(row => row.taken)
}

spec fn approved_spans_of(rows: [AbsenceRow], learner_id: Int) -> [Span] {
  rows.filter(row => row.learner_id == learner_id and row.status is :approved).map(row => row.span)
}

spec fn are_sorted_out(
  records: Map<Int, Records>,
  visits: [VisitRow],
  tests: [TestRow],
  absences: [AbsenceRow],
) -> Bool {
  every id, own in records {
    own.visits == visits_of(visits, id)
      and own.tests == tests_of(tests, id)
      and own.absences == approved_spans_of(absences, id)
  }
}
