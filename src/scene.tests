// Steps for tests that run the real server beside an empty database, on a simulated clock that
// starts on 2027-03-01.
import json
import keys { FakeKeys }
import server/db { Schema }
import server/scenarios { Reply, TestClient, as_user }
import server/test_db
import ./database
import ./main

const admin_token: Str = "the admin's token for tests"

// The test database accepts any client, so its password is empty.
pub fn fake_keys() -> FakeKeys {
  FakeKeys.with_keys([("DATABASE_URL", "".bytes), ("ADMIN_TOKEN", admin_token.bytes)])
}

pub fn with_server(scene: fn()) { test_db.run(main.main, database.Migrations.steps, scene) }

pub fn with_token(name: Str, token: Str) -> TestClient {
  as_user(name).with_header("authorization", "Bearer {token}")
}

pub fn admin() -> TestClient { with_token("admin", admin_token) }

pub fn named(name: Str) -> Text { json.object().put("name", name).finish() }

// Returns the account's id, and a client with its token.
pub fn add_account(name: Str, role: Str) -> (Int, TestClient) {
  body = json.object().put("name", name).put("role", role).finish()
  id = admin().post("/accounts", body).int_at("id")
  (id, with_token(name, admin().post("/accounts/{id}/token", "").text_at("token")))
}

pub fn add_teacher(name: Str, site_ids: [Int]) -> (Int, TestClient) {
  (id, teacher) = add_account(name, "teacher")
  for site_id in site_ids {
    expect admin().put("/sites/{site_id}/teachers/{id}", "").status() == 204
  }

  (id, teacher)
}

// A site with one teacher and one class.
pub data School { id: Int, teacher_id: Int, teacher: TestClient, class_id: Int }

pub fn add_school(name: Str) -> School {
  id = admin().post("/sites", named(name)).int_at("id")
  (teacher_id, teacher) = add_teacher("{name} teacher", [id])
  class_id = teacher.post("/sites/{id}/classes", named("{name} evening class")).int_at("id")
  School { id, teacher_id, teacher, class_id }
}

// School 1, School 2 and so on.
pub fn add_schools(count: Size) -> List<School> {
  List.filled_by(count, at => add_school("School {at + 1}"))
}

pub data Enrolled is json.Json { id: Int, learner_id: Int }

// By default everyone has the same date of birth, so a name is one learner at every school.
const usual_birth: Str = "1990-05-17"

// The body of an enrollment or a correction.
pub fn details(name: Str, born_on: Str = usual_birth) -> json.Writer {
  json.object().put("name", name).put("born_on", born_on)
}

pub fn School.enroll(self, name: Str, born_on: Str = usual_birth) -> Enrolled {
  reply = @send_enrollment(name, born_on)
  Enrolled { id: reply.int_at("id"), learner_id: reply.int_at("learner_id") }
}

pub fn School.send_enrollment(self, name: Str, born_on: Str = usual_birth) -> Reply {
  @teacher.post("/sites/{@id}/enrollments", details(name, born_on).finish())
}

pub fn School.send_namesake(self, name: Str) -> Reply {
  @teacher.post("/sites/{@id}/enrollments", details(name).put("is_namesake", true).finish())
}

pub fn correct(enrollment_id: Int, name: Str, born_on: Str = usual_birth) -> Reply {
  admin().put("/enrollments/{enrollment_id}", details(name, born_on).finish())
}

pub fn join(enrollment_id: Int, learner_id: Int) -> Reply {
  body = json.object().put("learner_id", learner_id).finish()
  admin().post("/enrollments/{enrollment_id}/join", body)
}

pub fn split(enrollment_id: Int) -> Reply { admin().post("/enrollments/{enrollment_id}/split", "") }

// The first page of enrollments, by id.
pub fn all_enrolled() -> List<Enrolled> {
  json.decode<List<Enrolled>>(admin().get("/enrollments").json_at("items"))
}

pub fn learner_ids() -> List<Int> { all_enrolled().map(enrolled => enrolled.learner_id) }

pub fn School.send_register(self, day: Str, enrollment_ids: [Int], minutes: Int = 90) -> Reply {
  entries = enrollment_ids.map(
    id => json.object().put("enrollment_id", id).put("minutes", minutes).finish()
  )
  @teacher.put("/classes/{@class_id}/registers/{day}", "\{\"present\":[{entries.join(",")}]}")
}

pub fn School.send_test(self, learner: Enrolled, day: Str, level: Int) -> Reply {
  @teacher.put("/enrollments/{learner.id}/tests/{day}", json.object().put("level", level).finish())
}

pub fn School.plan_absence(self, learner: Enrolled, first_day: Str, last_day: Str) -> Reply {
  body = json.object().put("first_day", first_day).put("last_day", last_day).put("reason", "work")
  @teacher.post("/enrollments/{learner.id}/absences", body.finish())
}

pub fn set_status(absence_id: Int, status: Str) -> Reply {
  admin().put("/absences/{absence_id}/status", json.object().put("status", status).finish())
}

pub fn set_policy(exit_after_days: Int, warn_after_days: Int, month: Int = 7) -> Reply {
  body = json.object()
    .put("exit_after_days", exit_after_days)
    .put("warn_after_days", warn_after_days)
    .put("year_starts_in_month", month)
  admin().put("/policy", body.finish())
}

// The learner is alone in class on each of these days, for an hour and a half.
pub fn School.teach(self, learner: Enrolled, days: [Str]) {
  for day in days { expect @send_register(day, [learner.id]).status() == 204 }
}

pub fn read_report(year: Int) -> Reply { admin().get("/reports/{year}") }

// The figures that have these names. `of` is the city, or one site's place, such as "sites.0".
pub fn figures(report: Reply, names: [Str], of: Str = "city") -> List<Int> {
  names.map(name => report.int_at("{of}.{name}"))
}

pub fn expect_refused(reply: Reply, status: Int, code: Str) {
  expect (reply.status(), reply.text_at("code")) == (status, code)
}

pub fn file_year(year: Int, by: TestClient = admin()) -> Reply {
  by.post("/reports/{year}/filings", "\{}")
}

pub fn amend(year: Int, reason: Str, by: TestClient = admin()) -> Reply {
  by.post("/reports/{year}/filings", json.object().put("reason", reason).finish())
}

// The `filed_by` of a filing that was made with ADMIN_TOKEN.
pub const by_admin: Str = `{"account_id":null,"name":"Administrator"}`

// Each item of a list, as JSON.
pub fn read_pages(path: Str, limit: Int) -> List<Text> {
  var items = List<Text>(), after = ""
  loop {
    page = json.parse(admin().get("{path}?limit={limit}&after={after}").body)
    found = page.at("items").items().map(item => "{item.json()}")
    expect items.is_empty() or not found.is_empty()
    items.extend(found)
    after = page.at("next").opt_text() else return items
    expect found.size == limit
  }
}

// A statement takes none of a test's time, so this makes reports slow by locking a table they read.
pub fn while_reports_are_slow(scene: concurrent fn()) {
  var connection = test_db.of_scene()
  connection.idle_transaction_timeout = 10m
  with db.Pool = db.new_pool(), db.Db = connection {
    db.transaction_no_retry(tx => {
      _ = tx.execute_and_count("lock table level_test")
      scene()
    })
  }
}

// As if other years' learners had taken the ids before it.
pub fn set_next_learner_id(id: Int) {
  with db.Pool = db.new_pool(), db.Db = test_db.of_scene() {
    _ = db.execute_one<Int>("select setval('learner_id_seq', {id}, false)")
  }
}
