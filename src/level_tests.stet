// The results of level tests. An enrollment has one a day, so sending it again corrects it.
import json { Json }
import sql { Row }
import time { Date }
import server/db { Page, Tx }
import server/http
import server/verbs { Verbs }
import ./access { Bearer, Educator }
import ./calendar { RecentDate }
import ./enrollments
import ./fields { Paging }
import ./rules/history { Level }

pub fn add_routes(edit router: http.Router<Bearer>) {
  router.query("GET /enrollments/:id/tests", list_results)
  router.change("PUT /enrollments/:id/tests/:day", record_result)
  router.change("DELETE /enrollments/:id/tests/:day", remove_result)
}

data TestResult is Json, Row { day: Date, level: Level }
data NewResult is Json { level: Level }

fn list_results(educator: Educator, edit tx: Tx, id: Int, paging: Paging) -> Page<TestResult> {
  _ = enrollments.find(educator, edit tx, id)
  rows = access.level_tests(educator).where("enrollment_id = {id}")
  tx.page<TestResult>(rows, "day", paging.page())
}

fn record_result(educator: Educator, edit tx: Tx, id: Int, day: RecentDate, new: NewResult) {
  enrollment = enrollments.find(educator, edit tx, id)
  calendar.refuse_future(day)
  enrollment.refuse_before_birth(day)

  rows = access.level_tests(educator)
  tx.execute("delete from {rows} where enrollment_id = {id} and day = {day}")
  tx.execute("insert into {rows} (enrollment_id, day, level) values ({id}, {day}, {new.level})")
}

fn remove_result(educator: Educator, edit tx: Tx, id: Int, day: RecentDate) {
  tx.must_change(
    "delete from {access.level_tests(educator)} where enrollment_id = {id} and day = {day}"
  )
}
