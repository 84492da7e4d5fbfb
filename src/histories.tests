// No proof sees what a query returns. So these check, through the real server, which learners a
// report and the at-risk list look at, and which of their records are loaded.
import json
import keys
import server/db
import server/scenarios
import server/test_db
import ./older_data
import ./scene { read_report, with_server }

with scenarios
with Keys, KeyChecks = scene.fake_keys()

test "a year's report finds a learner by one class or one test, on its first or last day" {
  with_server(() => {
    north = scene.add_school("North")
    _ = scene.set_policy(1000, 60)
    for day in ["2025-06-30", "2025-07-01", "2026-06-30", "2026-07-01"] {
      north.teach(north.enroll("Came on {day}"), [day])
    }

    expect read_report(2025).int_at("city.learners") == 2

    // These have classes only in the years on either side.
    tested = ["2025-06-30", "2025-07-01", "2026-06-30", "2026-07-01"].map(
      day => (north.enroll("Tested on {day}"), day)
    )
    for day in ["2025-06-01", "2026-08-01"] {
      expect north.send_register(day, tested.map(((learner, _)) => learner.id)).status() == 204
    }

    for (learner, day) in tested {
      _ = north.send_test(learner, "2025-06-01", 1)
      _ = north.send_test(learner, day, 2)
    }

    expect read_report(2025).int_at("city.learners_with_gain") == 2
  })
}

test "an absence at one school keeps a learner on the at-risk list of another" {
  with_server(() => {
    (north, south) = (scene.add_school("North"), scene.add_school("South"))
    _ = scene.set_policy(10, 5)
    north.teach(north.enroll("Ana"), ["2026-01-01"])
    id = south.plan_absence(south.enroll("Ana"), "2026-01-02", "2027-02-19").int_at("id")
    for (status, listed) in [("pending", 0), ("approved", 1), ("declined", 0)] {
      _ = scene.set_status(id, status)
      expect north.teacher.get("/at-risk").int_at("items.size") == listed
    }
  })
}

test "a report is for the year that was asked for, and a long at-risk list has everyone" {
  with_server(() => {
    north = scene.add_school("North")
    ids = List.filled_by(600, number => north.enroll("Learner {number}").id)
    expect north.send_register("2026-12-21", ids, 120).status() == 204  // That's 70 days ago.

    listed = json.parse(north.teacher.get("/at-risk").body)
    expect listed.at("items").items().map(item => item.at("enrollment").at("id").int()).sorted()
      == ids

    for (year, learners, hours) in [(2026, 600, "1200.00"), (2025, 0, "0.00")] {
      report = read_report(year)
      expect report.int_at("year") == year and report.int_at("city.learners") == learners
      expect report.json_at("city.hours") == hours
    }
  })
}

// Each learner's classes, tests and approved absences. The first batch is cut short in each kind of
// record in turn, and some learners reach the limit alone.
const record_counts = [
  (1, 1, 1),
  (1, 0, row_limit + 1),
  (1, row_limit + 1, 0),
  (2, 1, 1),
  (row_limit + 1, 0, 0),
  (0, 0, 0),
  (row_limit - 1, 0, 0),
  (2, 2, 2),
]

fn inserts_for(id: Int, classes: Int, tests: Int, absences: Int) -> List<Sql> {
  [
    "insert into learner values ({id}, now())",
    """
      insert into enrollment (id, site_id, learner_id, name, name_key, born_on)
      values ({id}, 1, {id}, 'Ana', 'ana', '1900-01-01')
      """,
    """
      insert into attendance
      select 1, date '1900-01-01' + n, {id}, 60 from generate_series(1, {classes}::int) n
      """,
    """
      insert into level_test
      select {id}, date '1900-01-01' + n, 1 from generate_series(1, {tests}::int) n
      """,
    """
      insert into absence (enrollment_id, first_day, last_day, reason, status)
      select {id}, '2000-01-01', '2000-01-01', 'work', 'approved' from generate_series(1, {absences})
      """,
  ]
}

test "batches have each learner once, with every record, however they have to be divided" {
  set_time_limit(120s)
  var inserts: List<Sql> = [
    "insert into site (name) values ('North')",
    "insert into class (site_id, name) values (1, 'Evening')",
  ]
  for id, (classes, tests, absences) in record_counts {
    inserts.append(inserts_for(id, classes, tests, absences))
  }

  // Checking each row against its birth would be slow.
  older_data.with_rows(:before_birth_checks, inserts, () => {
    with db.Pool = db.new_pool(), db.Db = test_db.of_scene() {
      expect db.snapshot(tx => count_in_batches(edit tx)) == record_counts
    }
  })
}

fn count_in_batches(edit tx: Tx) -> List<(Int, Int, Int)> {
  ids = List.filled_by(record_counts.size, id => Int(id))
  var batches = Batches(ids), counts = List<(Int, Int, Int)>()
  while not batches.ids_left.is_empty() {
    for learner in batches.load_next(edit tx) {
      counts.push((learner.visits.size, learner.tests.size, learner.absences.spans.size))
    }
  }

  counts
}
