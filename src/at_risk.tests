import keys
import server/scenarios { TestClient }
import ./scene { admin, set_policy, set_status, with_server }

with scenarios
with Keys, KeyChecks = scene.fake_keys()

// Each learner's name and days left.
fn listed(client: TestClient, query: Str = "") -> List<Text> {
  reply = client.get("/at-risk{query}")
  List.filled_by(Size(reply.int_at("items.size")), at => {
    "{reply.text_at("items.{at}.enrollment.name")} {reply.int_at("items.{at}.days_left")}"
  })
}

// Today is March 1, so a last class on February 23 leaves five silent days.
test "a learner is listed from the warning until the exit, the most urgent first" {
  with_server(() => {
    north = scene.add_school("North")
    _ = set_policy(10, 5)
    _ = north.enroll("Never came")
    for day in [24, 23, 19, 18] { north.teach(north.enroll("Feb{day}"), ["2027-02-{day}"]) }
    expect listed(north.teacher) == ["Feb19 1", "Feb23 5"]

    _ = set_policy(Int.max_value(), 0)
    expect listed(north.teacher).size == 4
  })
}

test "a learner who moved is only the concern of their new school" {
  with_server(() => {
    (north, south) = (scene.add_school("North"), scene.add_school("South"))
    _ = set_policy(10, 5)
    for (name, before, after) in [("Ana", "02-20", "02-28"), ("Bo", "02-19", "02-21")] {
      north.teach(north.enroll(name), ["2027-{before}"])
      south.teach(south.enroll(name), ["2027-{after}"])
    }

    expect listed(north.teacher) == [] and listed(north.teacher, "?site_id={south.id}") == []
    expect listed(south.teacher) == ["Bo 3"] and listed(admin()) == ["Bo 3"]
    expect listed(admin(), "?site_id={north.id}") == []
  })
}

// The last class was 71 days ago, and the others 78 and 100.
test "each school that a learner attended on their last day is warned, by its own enrollment" {
  with_server(() => {
    schools = scene.add_schools(3)
    ana = schools.map(school => school.enroll("Ana"))
    schools[2].teach(ana[2], ["2026-11-21"])
    schools[0].teach(ana[0], ["2026-12-13", "2026-12-20"])
    schools[1].teach(ana[1], ["2026-12-20"])

    for (client, query, shown) in [
      (schools[0].teacher, "", ana[0]),
      (admin(), "?site_id=1", ana[0]),
      (teacher_of([1, 3]), "", ana[0]),
      (schools[1].teacher, "", ana[1]),
      (teacher_of([1, 2]), "", ana[1]),
      (admin(), "", ana[1]),
    ] {
      expect listed(client, query) == ["Ana 20"]
      reply = client.get("/at-risk{query}")
      expect reply.int_at("items.0.enrollment.id") == shown.id
      expect reply.int_at("items.0.silent_days") == 70
    }

    expect listed(schools[2].teacher) == [] and listed(schools[0].teacher, "?site_id=2") == []
    expect listed(admin(), "?site_id=99") == []
  })
}

fn teacher_of(site_ids: [Int]) -> TestClient { scene.add_teacher("Roving teacher", site_ids).1 }

test "a learner who has two enrollments at a school is shown by the first" {
  with_server(() => {
    school = scene.add_schools(3)[0]
    (ana, anna) = (school.enroll("Ana Lima"), school.enroll("Anna Lima"))
    _ = school.send_register("2026-12-20", [anna.id], 120)  // That's 71 days ago.
    expect scene.join(ana.id, anna.learner_id).status() == 200

    for client in [admin(), school.teacher] {
      expect listed(client) == ["Ana Lima 20"]
      expect client.get("/at-risk").int_at("items.0.silent_days") == 70
    }
  })
}

test "an approved absence holds a learner's place, however long ago their last class was" {
  with_server(() => {
    north = scene.add_school("North")
    _ = set_policy(10, 5)
    for (name, class, away_from, away_until) in [
      ("Paused", "2026-01-01", "2026-01-10", "9999-12-31"),
      ("Overdue", "2026-01-02", "2026-01-03", "2027-02-23"),
      ("Last day", "2026-01-03", "2026-01-04", "2027-02-19"),
      ("Away", "2026-01-04", "2026-01-05", "2027-03-31"),
    ] {
      learner = north.enroll(name)
      north.teach(learner, [class])
      _ = set_status(north.plan_absence(learner, away_from, away_until).int_at("id"), "approved")
    }

    expect listed(north.teacher) == ["Last day 1", "Overdue 5", "Paused 2"]
    expect north.teacher.get("/at-risk").json_at("items.2.is_paused") == "true"
  })
}
