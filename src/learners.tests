import keys
import server/scenarios { day, kill, start, wait }
import ./scene { Enrolled, admin, set_policy, set_status, with_server }

with scenarios
with Keys, KeyChecks = scene.fake_keys()

fn story(learner: Enrolled, part: Str) -> Text {
  admin().get("/learners/{learner.learner_id}").json_at(part)
}

test "a learner who changes schools stays in one period, and their gain counts" {
  with_server(() => {
    (north, south) = (scene.add_school("North"), scene.add_school("South"))
    (before, after) = (north.enroll("Ana"), south.enroll("Ana"))
    north.teach(before, ["2026-09-01", "2026-10-15"])
    south.teach(after, ["2026-12-20", "2027-02-25"])
    _ = north.send_test(before, "2026-08-31", 0)
    _ = north.send_test(before, "2026-09-01", 1)
    _ = south.send_test(after, "2027-02-25", 3)

    expect story(before, "periods")
      == `[{"first_class":"2026-09-01","last_class":"2027-02-25","exited_on":null,"hours":6.00}]`
    expect story(before, "events.0") == `{"day":"2026-12-20","site_id":2,"kind":"transfer"}`
    expect story(before, "events.1") == `{"day":"2027-02-25","site_id":2,"kind":"gain","levels":2}`
    expect story(before, "tests.0.is_within_period") == "false"
    expect story(before, "tests.1.is_within_period") == "true"
  })
}

test "only an approved absence bridges a silence, whichever school recorded it" {
  with_server(() => {
    (north, south) = (scene.add_school("North"), scene.add_school("South"))
    (before, after) = (north.enroll("Ana"), south.enroll("Ana"))
    south.teach(after, ["2026-09-01", "2027-01-01"])  // 121 days lie between.
    id = north.plan_absence(before, "2026-10-01", "2026-11-01").int_at("id")  // 32 days

    for (status, periods) in [("pending", 2), ("approved", 1), ("declined", 2)] {
      expect set_status(id, status).status() == 200
      expect admin().get("/learners/{after.learner_id}").int_at("periods.size") == periods
    }

    _ = set_status(id, "approved")
    _ = set_policy(89, 60)
    expect story(after, "events.0") == `{"day":"2026-09-01","site_id":2,"kind":"exit"}`
    expect story(after, "events.1") == `{"day":"2027-01-01","site_id":2,"kind":"return"}`
  })
}

test "an exit appears as time passes, and a late register takes it back" {
  with_server(() => {
    north = scene.add_school("North")
    ana = north.enroll("Ana")
    _ = set_policy(10, 5)
    north.teach(ana, ["2027-02-19"])  // Today is March 1, so nine silent days are over.
    expect story(ana, "periods.0.exited_on") == "null"

    kill()
    wait(day)
    start([])
    expect story(ana, "periods.0.exited_on") == `"2027-02-19"`

    north.teach(ana, ["2027-02-22"])
    expect story(ana, "periods.0.exited_on") == "null"
  })
}

test "a teacher sees a learner's story only once they're enrolled at the teacher's site" {
  with_server(() => {
    (north, south) = (scene.add_school("North"), scene.add_school("South"))
    ana = north.enroll("Ana")
    north.teach(ana, ["2027-02-01"])
    expect south.teacher.get("/learners/{ana.learner_id}").status() == 404

    _ = south.enroll("Ana")
    seen = south.teacher.get("/learners/{ana.learner_id}")
    expect seen.int_at("periods.size") == 1 and seen.int_at("enrollments.size") == 1
  })
}

// 89 silent days follow the approved absence if the last class is on March 31.
test "a story has the dates of another school's approved absence, and a pending one pauses nothing" {
  with_server(() => {
    schools = scene.add_schools(3)
    (ana, elsewhere) = (schools[0].enroll("Ana Lima"), schools[1].enroll("Ana Lima"))
    last_class: Str = each("2026-03-31", "2026-04-01")
    for attended in ["2025-09-08", "2025-10-06", last_class] {
      _ = schools[0].send_register(attended, [ana.id], 120)
    }

    absence = schools[1].plan_absence(elsewhere, "2025-09-09", "2025-12-31")
    _ = set_status(absence.int_at("id"), "approved")
    _ = schools[1].plan_absence(elsewhere, "2026-01-05", "2026-01-09")

    seen = schools[0].teacher.get("/learners/{ana.learner_id}")
    expect seen.int_at("enrollments.size") == 1 and seen.int_at("enrollments.0.id") == ana.id
    expect seen.json_at("approved_absences")
      == `[{"first_day":"2025-09-09","last_day":"2025-12-31"}]`
    if last_class == "2026-03-31" {
      expect seen.int_at("periods.size") == 1 and seen.json_at("periods.0.hours") == "6.00"
    } else {
      expect seen.int_at("periods.size") == 2
        and seen.text_at("periods.0.exited_on") == "2025-10-06"
    }
  })
}
