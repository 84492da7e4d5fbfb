// Whose each enrollment was when a year was filed. Every one is kept, since a learner who had no
// share then may have one later.
import sql { Row }
import server/db { Tx }
import ./access { Coordinator }
import ./enrollments { Enrollment }
import ./filed_rows { FilingId, rows_at_once }

// Says which learner an enrollment belongs to.
pub data Ownership is Row { learner_id: Int, enrollment_id: Int }

data NewOwnership is Row { filing: FilingId, ownership: Ownership }

pub fn current(coordinator: Coordinator, edit tx: Tx) -> List<Ownership> {
  var all = List<Ownership>()
  loop {
    found = tx.all<Ownership>("""
      select learner_id, id as enrollment_id from {access.all_enrollments(coordinator)}
      where id > {all.last()?.enrollment_id else 0} order by id limit {rows_at_once}
      """)
    if found.is_empty() { return all }
    all.append(found)
  }
}

pub fn save(coordinator: Coordinator, edit tx: Tx, filing: FilingId, all: [Ownership]) {
  for chunk in all.chunks(rows_at_once) {
    rows = chunk.map(ownership => NewOwnership { filing, ownership })
    _ = tx.insert_all(access.filed_enrollments_to_add(coordinator), rows)
  }
}

// The owner had the enrollment at the filing, or has it now.
data OwnedEnrollment is Row { owner_id: Int, enrollment: Enrollment }

// The enrollments that each of these learners had at the filing or has now, as they stand, by id.
pub fn then_or_now(
  coordinator: Coordinator,
  edit tx: Tx,
  filing: FilingId,
  learner_ids: [Int],
) -> Map<Int, List<Enrollment>> {
  rows = access.all_enrollments(coordinator)

  // A filing has the whole city's enrollments, though Postgres may take it to have about one. The
  // `offset 0` makes it look up each learner, whatever it thinks.
  found = tx.all<OwnedEnrollment>("""
    select ownership.learner_id as owner_id, enrollment.* from (
      select filed.learner_id, filed.enrollment_id from unnest({learner_ids}::bigint[]) wanted (id)
      cross join lateral (
        select * from {access.filed_enrollments(coordinator)}
        where year = {filing.year} and number = {filing.number} and learner_id = wanted.id
        offset 0) filed
      union
      select learner_id, id from {rows} where learner_id = any({learner_ids})
    ) ownership join {rows} on enrollment.id = ownership.enrollment_id
    order by enrollment.id
    """)

  var by_learner = Map.of(learner_ids, id => (id, List<Enrollment>()))
  for row in found { by_learner[row.owner_id].push(row.enrollment) }
  by_learner
}
