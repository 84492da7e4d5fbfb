// No class or test may be dated before its enrollment's date of birth.
import keys
import sql { Sql }
import tasks
import server/db
import server/scenarios { Reply }
import server/test_db
import ./older_data
import ./scene {
  Enrolled, School, admin, correct, expect_refused, figures, join, read_report, split, with_server,
}

with scenarios
with Keys, KeyChecks = scene.fake_keys()

fn expect_before_birth(reply: Reply, learner: Enrolled) {
  expect_refused(reply, 400, "before_birth")
  expect reply.text_at("error").contains("Enrollment {learner.id} ")
}

test "a class or a test before birth is refused, and so is a birth that's moved past one" {
  with_server(() => {
    north = scene.add_school("North")
    (di, cy) = (north.enroll("Di Paz", born_on: "1920-01-01"), north.enroll("Cy Vo"))
    _ = north.send_register("2024-09-09", [cy.id], 120)
    expect north.send_register("1924-09-16", [di.id], 120).status() == 204
    expect_before_birth(north.send_register("1924-09-16", [di.id, cy.id], 120), cy)
    expect north.teacher.get("/classes/{north.class_id}/registers/1924-09-16").body
      == `{"present":[{"enrollment_id":1,"minutes":120}]}`
    expect figures(read_report(2024), ["returns"]) == [0]
    expect_before_birth(north.send_test(cy, "1990-05-16", 2), cy)
    expect north.send_test(cy, "1990-05-17", 2).status() == 204

    listed = admin().get("/enrollments").body
    expect_before_birth(correct(cy.id, "Cy Voh", "1990-05-18"), cy)
    expect north.teacher.delete("/enrollments/{cy.id}/tests/1990-05-17").status() == 204
    expect_before_birth(correct(cy.id, "Cy Voh", "2024-09-10"), cy)
    expect admin().get("/enrollments").body == listed
    expect correct(cy.id, "Cy Vo", "2024-09-09").status() == 200

    expect north.plan_absence(cy, "1924-09-16", "1924-09-30").status() == 201
  })
}

test "a register that has several learners who weren't born yet names the lowest id" {
  with_server(() => {
    school = scene.add_schools(3)[0]
    (bo, cy) = (school.enroll("Bo Vo"), school.enroll("Cy Paz"))
    expect_before_birth(school.send_register("1985-09-09", [cy.id, bo.id], 120), bo)
    expect school.teacher.get("/classes/1/registers/1985-09-09").body == `{"present":[]}`
  })
}

// Starts the server on a database in which an earlier release saved a class and a test for Cy in
// 1924, and a class in 2024.
fn with_records_before_birth(play: fn(School, Enrolled)) {
  inserts: List<Sql> = [
    "insert into site (name) values ('North')",
    "insert into class (site_id, name) values (1, 'Evening')",
    "insert into learner (created_at) values (now())",
    """
      insert into enrollment (site_id, learner_id, name, name_key, born_on)
      values (1, 1, 'Cy Vo', 'cyvo', '1990-05-17')
      """,
    "insert into attendance values (1, '1924-09-16', 1, 120), (1, '2024-09-09', 1, 120)",
    "insert into level_test values (1, '1924-09-16', 2)",
  ]
  older_data.with_rows(:before_birth_checks, inserts, () => {
    play(older_data.open_school(1), Enrolled { id: 1, learner_id: 1 })
  })
}

test "records that were saved before a birth still count, and can be removed" {
  with_records_before_birth((north, cy) => {
    expect figures(read_report(2024), ["returns"]) == [1]
    expect correct(cy.id, "Cy Voh", "1990-05-17").status() == 200
    expect north.send_register("1924-09-16", []).status() == 204
    expect figures(read_report(2024), ["returns"]) == [0]
    expect admin().delete("/enrollments/{cy.id}/tests/1924-09-16").status() == 204
  })
}

test "such records can be joined and split, but not sent again or left before a new birth" {
  with_records_before_birth((north, cy) => {
    expect join(cy.id, north.enroll("Si Vo").learner_id).status() == 200
    expect split(cy.id).status() == 200

    expect_before_birth(north.send_register("1924-09-16", [cy.id], 120), cy)
    expect_before_birth(north.send_test(cy, "1924-09-16", 2), cy)
    expect_before_birth(correct(cy.id, "Cy Vo", "1989-01-01"), cy)
    expect correct(cy.id, "Cy Vo", "1924-09-16").status() == 200
    expect figures(read_report(2024), ["returns"]) == [1]
  })
}

// The days of May 1990 around the usual date of birth.
type Day = Int where 15 <= it <= 19
type Who = Int where 0 <= it <= 1
type Step = register(Day, Set<Who>) | take_test(Day, Who) | move_birth(Day, Who)
type Steps = List<Step> where it.size <= 10

// An enrollment's dates, as they should be.
data Dates { birth: Day = 17, classes: Set<Day> = Set(), tests: Set<Day> = Set() }

fn date_of(day: Day) -> Text { "1990-05-{day}" }

fn as_rows(days: [Day]) -> List<List<Text?>> { days.sorted().map(day => [some(date_of(day))]) }

test "a request is refused just if it would leave a record before a birth, and then saves nothing" (
  steps: Steps,
) {
  with_server(() => {
    north = scene.add_school("North")
    enrolled = [north.enroll("Ana"), north.enroll("Anna")]

    // They're one learner, but each enrollment goes by its own date of birth.
    _ = join(enrolled[1].id, enrolled[0].learner_id)

    var saved = [Dates {}, Dates {}]
    for step in steps {
      var asked = copy saved
      reply = match step {
        :register(day, present) => {
          for edit dates in asked { _ = dates.classes.swap_remove(day) }
          for who in present { asked[who].classes.add(day) }
          north.send_register(date_of(day), present.map(who => enrolled[who].id))
        }
        :take_test(day, who) => {
          asked[who].tests.add(day)
          north.send_test(enrolled[who], date_of(day), 2)
        }
        :move_birth(day, who) => {
          asked[who].birth = day
          correct(enrolled[who].id, "Ana", date_of(day))
        }
      }

      if asked.any(dates => dates.classes.union(dates.tests).any(day => day < dates.birth)) {
        expect_refused(reply, 400, "before_birth")
      } else {
        expect reply.status() == if step is :move_birth(_, _) { 200 } else { 204 }
        saved = asked
      }

      for who, dates in saved { expect_saved(enrolled[who].id, dates) }
    }
  })
}

fn expect_saved(id: Int, dates: Dates) {
  expect test_db.rows("select born_on from enrollment where id = {id}") == as_rows([dates.birth])
  expect test_db.rows("select day from attendance where enrollment_id = {id} order by day")
    == as_rows(dates.classes.keys())
  expect test_db.rows("select day from level_test where enrollment_id = {id} order by day")
    == as_rows(dates.tests.keys())
}

test "of a record and a later birth that are sent at once, just one is saved" {
  with_server(() => {
    north = scene.add_school("North")
    cy = north.enroll("Cy Vo")
    (is_class, first) = (each(true, false), each(0, 1))
    replies = tasks.map_index(2, i => {
      if i == first { return correct(cy.id, "Cy Vo", "2000-01-02") }
      if is_class {
        north.send_register("2000-01-01", [cy.id])
      } else {
        north.send_test(cy, "2000-01-01", 2)
      }
    })

    refusals = replies.filter(reply => reply.status() >= 300)
    expect refusals.size == 1
    expect_before_birth(refusals[0], cy)
  })
}

test "the database refuses any statement that would put a record before a birth" {
  with_server(() => {
    north = scene.add_school("North")
    (ana, bo) = (north.enroll("Ana"), north.enroll("Bo"))
    north.teach(ana, ["2000-01-01"])
    _ = north.send_test(bo, "2000-01-01", 2)
    with db.Pool = db.new_pool(), db.Db = test_db.of_scene() {
      expect db.execute("insert into attendance values (1, '1990-05-16', 1, 60)") fails _
      expect db.execute("insert into level_test values (2, '1990-05-16', 2)") fails _
      expect db.execute("update attendance set day = '1990-05-16'") fails _
      expect db.execute("update level_test set day = '1990-05-16'") fails _
      for id in [ana.id, bo.id] {
        expect db.execute("update enrollment set born_on = '2000-01-02' where id = {id}") fails _
        expect db.execute("update enrollment set born_on = '2000-01-01' where id = {id}") succeeds
      }
    }
  })
}
