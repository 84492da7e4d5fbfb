// Each test plays one scene twice, with a secret that differs, and then tries every route. It fails
// if an outsider is sent one different byte, even in a count, an order or a refusal.
import json
import keys
import server/scenarios { Reply, TestClient }
import server/two_worlds
import ./scene { Enrolled, School, admin, correct, with_server }

with scenarios
with Keys, KeyChecks = scene.fake_keys()

// The learner gains a level, and is close to dropping out.
fn School.add_story(self, learner: Enrolled) {
  for (day, level) in [("2026-12-01", 1), ("2026-12-10", 2)] {
    @teach(learner, [day])
    expect @send_test(learner, day, level).status() == 204
  }
}

// Names decide which records are one person, so the worlds agree on that.
test "nothing that a funder is sent depends on anyone's name or date of birth" {
  set_time_limit(5m)
  two_worlds.run(with_server, worlds => {
    (north, south) = (scene.add_school("North"), scene.add_school("South"))
    (_, funder) = scene.add_account("Fund", "funder")

    // The second world's names sort the other way, have other lengths, and end up alike.
    _ = worlds.secretly_either(
      owner: admin(),
      outsiders: [funder],
      () => fill_city(north, south, ["Ana Lima", "Bo Chen", "Cy Diaz"], "1990-05-17"),
      () => fill_city(north, south, ["Zoë O’Neil-Smith", "Yu", "Zoë O’Neil-Smith"], "1961-01-01"),
    )
    policy = `{"exit_after_days":30,"warn_after_days":20,"year_starts_in_month":7}`
    expect funder.put("/policy", policy).status() == 403
    worlds.also_get([
      "/reports/2025",
      "/reports/2026",
      "/reports/2025/filings",
      "/reports/2025/filings/1",
      "/sites?limit=1",
    ])
  })
}

// The first learner changes schools, and the second's record is corrected to the third name.
fn fill_city(north: School, south: School, names: [Str], born_on: Str) -> Reply {
  (teacher_id, _) = scene.add_account("Teacher {names[1]}", "teacher")
  _ = admin().put("/sites/{north.id}/teachers/{teacher_id}", "")

  north.add_story(north.enroll(names[0]))
  south.teach(south.enroll(names[0]), ["2027-01-15"])
  second = south.enroll(names[1])
  south.add_story(second)
  south.teach(second, ["2025-09-08"])
  (_, coordinator) = scene.add_account("Coordinator {names[0]}", "coordinator")
  expect coordinator.post("/reports/2025/filings", "\{}").status() == 201
  correct(second.id, names[2], born_on)
}

// Reports are for everyone, so both worlds have the same totals. Enrolling by a name and a date of
// birth is meant to find that learner at any school, so North doesn't try the secret ones.
test "nothing that a teacher is sent depends on the records of another school's learner" {
  set_time_limit(5m)
  two_worlds.run(with_server, except: ["POST /sites/:site_id/enrollments"], worlds => {
    (north, south) = (scene.add_school("North"), scene.add_school("South"))
    north.add_story(north.enroll("Ana Lima"))
    bo = south.enroll("Bo Chen")

    _ = worlds.secretly_either(
      owner: south.teacher,
      outsiders: [north.teacher],
      () => {
        south.teach(bo, ["2026-12-10"])
        _ = south.send_test(bo, "2026-12-10", 2)
        _ = scene.set_status(
          south.plan_absence(bo, "2027-04-01", "2027-04-30").int_at("id"),
          "approved",
        )
        correct(bo.id, "Ana Lima")
      },
      () => {
        south.teach(bo, ["2027-02-20"])
        _ = south.send_test(bo, "2027-02-20", 7)
        _ = scene.set_status(
          south.plan_absence(bo, "2027-05-01", "2027-05-02").int_at("id"),
          "pending",
        )
        correct(bo.id, "Zed", "1961-01-01")
      },
    )
    worlds.also_get([
      "/enrollments?limit=1",
      "/enrollments?name=ana",
      "/enrollments?born_on=1961-01-01",
      "/absences?status=approved",
      "/at-risk?site_id={south.id}",
    ])
  })
}

test "a teacher who shares a learner isn't told the other school's name for them, or why they're away" {
  set_time_limit(5m)
  two_worlds.run(with_server, except: ["POST /sites/:site_id/enrollments"], worlds => {
    (north, south) = (scene.add_school("North"), scene.add_school("South"))
    north.add_story(north.enroll("Ana Lima"))
    ana = south.enroll("Ana Lima")

    _ = worlds.secretly_either(
      owner: south.teacher,
      outsiders: [north.teacher],
      () => add_private_details(south.teacher, ana, "Ana Lima", "work", "pending"),
      () => add_private_details(south.teacher, ana, "Ana Souza", "health", "declined"),
    )
    worlds.also_get(["/enrollments?name=souza", "/absences?status=declined"])
  })
}

// One absence is approved, and the other has this status.
fn add_private_details(
  teacher: TestClient,
  learner: Enrolled,
  name: Str,
  reason: Str,
  status: Str,
) -> Reply {
  for (day, decision) in [("2027-01-05", "approved"), ("2027-01-20", status)] {
    body = json.object().put("first_day", day).put("last_day", day).put("reason", reason)
    id = teacher.post("/enrollments/{learner.id}/absences", body.finish()).int_at("id")
    _ = scene.set_status(id, decision)
  }

  correct(learner.id, name)
}
