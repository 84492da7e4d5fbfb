// An enrollment is one site's record of a person. Enrollments that share a `learner_id` are the
// same person, and that's how records are joined across sites.
import error
import json { Json }
import sql { Row }
import time { Date }
import server/db { Page, Tx }
import server/http { Created }
import server/row
import server/row_ids { Id }
import server/verbs { Verbs }
import ./access { Bearer, Educator, Enrollments }
import ./calendar { RecentDate }
import ./fields { Name, Paging }
import ./rules/names
import ./sites

pub fn add_routes(edit router: http.Router<Bearer>) {
  router.read("GET /enrollments", list_enrollments)
  router.change("POST /sites/:site_id/enrollments", enroll)
}

pub data Enrollment is Json, Row {
  id: Id<Enrollments>,
  site_id: Int,
  learner_id: Int,
  name: Text,
  born_on: Date,
}

// Fails with 404 unless the enrollment is at one of the caller's sites.
pub fn find(educator: Educator, edit tx: Tx, id: Int) -> Enrollment {
  error.found(tx.find<Enrollment>(access.enrollments(educator), id))
}

// The learner's enrollments at the caller's sites.
pub fn of_learner(educator: Educator, edit tx: Tx, learner_id: Int) -> List<Enrollment> {
  tx.all<Enrollment>(
    "select * from {access.enrollments(educator)} where learner_id = {learner_id} order by id"
  )
}

// `day` is that of one of the enrollment's classes or tests.
pub fn Enrollment.refuse_before_birth(self, day: Date) {
  claim fails == (day < @born_on)

  if day < @born_on {
    fail error.bad_request(
      "Enrollment {@id.value} can't have a class or a test before its date of birth.",
      code: "before_birth",
    )
  }
}

// An empty key would match every other such name, and a search for it would find everyone.
pub type LearnerName = Name
  where not names.key(it).is_empty(),
    "must have more than spaces, hyphens, apostrophes and full stops"

data Filter is http.Query {
  site_id: Int? = none,
  learner_id: Int? = none,
  name: LearnerName? = none,
  born_on: RecentDate? = none,
}

fn list_enrollments(educator: Educator, filter: Filter, paging: Paging) -> Page<Enrollment> {
  var rows = access.enrollments(educator)
  if filter.site_id is some(id) { rows = rows.where("site_id = {id}") }
  if filter.learner_id is some(id) { rows = rows.where("learner_id = {id}") }
  if filter.name is some(part) { rows = rows.where("strpos(name_key, {names.key(part)}) > 0") }
  if filter.born_on is some(date) { rows = rows.where("born_on = {date}") }
  db.page<Enrollment>(rows, "id", paging.page())
}

// `is_namesake` says that this isn't the person who already has this name and date of birth.
data NewEnrollment is Json { name: LearnerName, born_on: RecentDate, is_namesake: Bool = false }

fn enroll(
  educator: Educator,
  edit tx: Tx,
  site_id: Int,
  new: NewEnrollment,
) -> Created<Enrollment> {
  sites.check_reach(educator, edit tx, site_id)
  calendar.refuse_future(new.born_on)

  key = names.key(new.name)
  known = if new.is_namesake {
    none
  } else {
    recognize(educator, edit tx, site_id, key, new.born_on)
  }

  learner_id = known else add_learner(edit tx)
  Created(row.required(tx.execute_one<Enrollment>("""
    insert into {access.enrollments_to_add(educator)} (site_id, learner_id, name, name_key, born_on)
    values ({site_id}, {learner_id}, {new.name}, {key}, {new.born_on})
    returning *
    """)))
}

// Returns the learner whom another site knows by this name and date of birth.
fn recognize(educator: Educator, edit tx: Tx, site_id: Int, key: Str, born_on: Date) -> Int? {
  matches = access.citywide_matches(educator, edit tx, key, born_on)
  first = try matches.first()
  if matches.any(found => found.site_id == site_id) {
    fail error.conflict(
      "This site has a learner with that name and date of birth. If this is someone else, send is_namesake.",
      code: "already_enrolled",
    )
  }

  if matches.any(found => found.learner_id != first.learner_id) {
    fail error.conflict(
      "Several learners have that name and date of birth. Send is_namesake, and ask a coordinator to join the records.",
      code: "several_matches",
    )
  }

  first.learner_id
}

pub fn add_learner(edit tx: Tx) -> Int {
  row.required(tx.execute_one<Int>("""
    insert into {access.learners()} (created_at) values (now()) returning id
    """))
}

// ## Saved keys

data SavedKey is Row { id: Int, name: Text, name_key: Text }

// Keys are stored, and `names.key` may have changed since, if only by an upgrade of Stet. So the
// server runs this before it serves.
pub fn remake_keys() {
  var after = 0
  loop {
    after = db.transaction(tx => remake_batch(edit tx, after)) else return
  }
}

// Returns the last id that it looked at, or none if there were no more.
fn remake_batch(edit tx: Tx, after: Int) -> Int? {
  rows = access.enrollments_to_rekey()
  batch = tx.all<SavedKey>(
    "select id, name, name_key from {rows} where id > {after} order by id limit 1000"
  )
  for saved in batch {
    key = names.key(saved.name)
    if key != saved.name_key {
      tx.execute("update {rows} set name_key = {key} where id = {saved.id}")
    }
  }

  batch.last()?.id
}
