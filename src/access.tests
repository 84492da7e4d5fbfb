import keys
import server/access_test { Customer }
import server/request_search
import server/scenarios
import server/test_db
import ./scene { admin, with_server }

with scenarios
with Keys, KeyChecks = scene.fake_keys()

// A school with two learners who are close to dropping out, a funder, and a teacher who will leave.
fn set_up_school(name: Str) -> Customer {
  school = scene.add_school(name)
  learners = ["Ana {name} Lima", "Bo {name} Chen"].map(person => school.enroll(person))
  for learner in learners {
    school.teach(learner, ["2026-12-10"])
    for day in ["2026-12-09", "2026-12-10"] { _ = school.send_test(learner, day, 2) }
    results = "/enrollments/{learner.id}/tests"
    _ = school.teacher.get(
      "{results}?after={school.teacher.get("{results}?limit=1").text_at("next")}"
    )
    _ = school.plan_absence(learner, "2027-04-01", "2027-04-30")
    decided = school.plan_absence(learner, "2027-05-01", "2027-05-30").int_at("id")
    _ = scene.set_status(decided, "approved")
  }

  (_, funder) = scene.add_account("{name} funder", "funder")
  _ = funder.get("/reports/2026")
  _ = scene.set_policy(90, 60)
  year = 2026 - school.id  // Each set-up needs a year that's over, and isn't filed.
  school.teach(learners[0], ["{year}-09-08"])

  // The test only takes a client for staff if it has the same name in each school's set-up.
  (_, filer) = scene.add_account("Rosa Diaz", "coordinator")
  _ = filer.post("/reports/{year}/filings", "\{}")

  school.teach(learners[1], ["{year}-09-09"])
  for path in ["filings/1/learners", "draft", "changes"] {
    _ = admin().get("/reports/{year}/{path}")
  }

  for path in ["filings", "filings/1"] { _ = funder.get("/reports/{year}/{path}") }
  _ = school.teacher.post("/sites/{school.id}/classes", scene.named("{name} morning class"))
  for list in ["/absences", "/enrollments", "/sites/{school.id}/classes"] {
    _ = school.teacher.get("{list}?after={school.teacher.get("{list}?limit=1").text_at("next")}")
  }

  (leaver_id, leaver) = scene.add_account("{name} leaver", "teacher")
  teaching = "/sites/{school.id}/teachers/{leaver_id}"
  _ = admin().put(teaching, "")

  filings = "/reports/:year/filings /reports/:year/filings/:number"
  Customer {
    people: [school.teacher, funder],
    staff: [admin(), filer],
    staff_only: [
      "/accounts/*",
      "/sites/:site_id/teachers/*",
      "POST /sites",
      "PUT /policy",
      "POST /reports/:year/filings",
      "GET /reports/:year/filings/:number/learners",
      "GET /reports/:year/draft",
      "GET /reports/:year/changes",
      "PUT /absences/:id/status",
      "PUT /enrollments/:id",
      "POST /enrollments/:id/join",
      "POST /enrollments/:id/split",
    ],
    refused: [(funder, "/* except /sites /policy /reports/:year {filings} /healthz")],
    never_sees: [([funder], "select name from enrollment union select name from account")],
    never_changes: [([school.teacher], "select * from absence where status <> 'pending'")],
    leavers: [(leaver, admin().new_request("DELETE", teaching, ""))],
  }
}

// This finds each route by itself, including any that's added later.
test "no route shows a funder a name, or a teacher another school's learners" {
  set_time_limit(5m)
  access_test.run(
    with_server,
    set_up_school,
    [
      :shared_reply("GET /sites"),
      :shared_reply("GET /reports/:year"),
      :shared_reply("GET /reports/:year/filings"),
      :shared_reply("GET /reports/:year/filings/:number"),

      // A date isn't any one school's.
      :shared_input("/reports/:year/filings/*", "year"),
      :shared_input("/classes/:class_id/registers/:day", "day"),
      :shared_input("/enrollments/:id/tests/:day", "day"),
    ],
    read_rows: test_db.rows,
  )
}

// This also finds any route that's added later.
test "no route but a join or a split moves an enrollment, even for a coordinator" {
  set_time_limit(5m)
  access_test.run(
    with_server,
    name => {
      people = [admin(), set_up_school(name).people[0]]
      first_school: Sql = "select id, learner_id from enrollment where id <= 2"
      Customer { people, never_changes: [(people, first_school)] }
    },
    [
      :shared("/*"),
      :untested("POST /enrollments/:id/join"),
      :untested("POST /enrollments/:id/split"),
    ],
    read_rows: test_db.rows,
  )
}

test "no sequence of requests makes the server fail" (seed: request_search.Seed) {
  set_time_limit(5m)
  request_search.run(with_server, seed, set_up_school)
}
