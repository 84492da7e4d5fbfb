// A coordinator mends what matching by name got wrong. Attendance, tests and absences stay with
// their enrollment, so a join or a split loses nothing.
import error
import format
import json { Json }
import sql
import server/db { Tx }
import server/http
import server/verbs { Verbs }
import ./access { Bearer, Coordinator, Enrollments }
import ./calendar { RecentDate }
import ./enrollments { Enrollment, LearnerName }
import ./rules/names

pub fn add_routes(edit router: http.Router<Bearer>) {
  router.change("PUT /enrollments/:id", correct_details)
  router.change("POST /enrollments/:id/join", join)
  router.change("POST /enrollments/:id/split", split)
}

data Details is Json { name: LearnerName, born_on: RecentDate }

data Corrected is Json { enrollment: format.Flat<Enrollment>, matching_learner_ids: List<Int> }

// The enrollment stays with the same learner, since those whom it now matches may be namesakes.
fn correct_details(coordinator: Coordinator, edit tx: Tx, id: Int, new: Details) -> Corrected {
  calendar.refuse_future(new.born_on)
  rows = access.enrollments_to_correct(coordinator)
  saved = error.found(tx.find<Enrollment>(rows, id))
  corrected = Enrollment { ..saved, name: new.name, born_on: new.born_on }

  // An older build may have saved a class before the birth, which mustn't hold up a change of name.
  if new.born_on != saved.born_on
      and access.first_record_day(coordinator, edit tx, id) is some(day) {
    corrected.refuse_before_birth(day)
  }

  key = names.key(new.name)
  tx.must_change("""
    update {rows} set name = {new.name}, name_key = {key}, born_on = {new.born_on} where id = {id}
    """)

  others = access.all_matches(coordinator, edit tx, key, new.born_on)
    .map(found => found.learner_id)
    .filter(learner_id => learner_id != saved.learner_id)
  Corrected {
    enrollment: format.Flat(corrected),
    matching_learner_ids: Set.of(others).keys().sorted(),
  }
}

data Target is Json { learner_id: Int }

// Moves every enrollment of this one's learner.
fn join(coordinator: Coordinator, edit tx: Tx, id: Int, target: Target) -> Enrollment {
  rows = access.enrollments_to_correct(coordinator)
  if tx.one<Int>("select id from {rows} where learner_id = {target.learner_id} limit 1") is none {
    fail error.bad_request("No enrollment has that learner_id.", code: "unknown_learner")
  }

  named = error.found(tx.find<Enrollment>(rows, id))
  move_to(edit tx, rows.where("learner_id = {named.learner_id}"), target.learner_id)
  Enrollment { ..named, learner_id: target.learner_id }
}

// Moves only this enrollment.
fn split(coordinator: Coordinator, edit tx: Tx, id: Int) -> Enrollment {
  rows = access.enrollments_to_correct(coordinator)
  named = error.found(tx.find<Enrollment>(rows, id))
  learner_id = enrollments.add_learner(edit tx)
  move_to(edit tx, rows.where("id = {id}"), learner_id)
  Enrollment { ..named, learner_id }
}

// The database refuses a change of learner that isn't counted in `times_moved`.
fn move_to(edit tx: Tx, rows: sql.Writable<Enrollments, sql.Everyone>, learner_id: Int) {
  tx.execute("""
    update {rows} set learner_id = {learner_id}, times_moved = times_moved + 1
    where learner_id <> {learner_id}
    """)
}
