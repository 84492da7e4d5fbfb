import json
import keys
import random
import tasks
import server/db
import server/scenarios
import server/test_db
import ./older_data
import ./rules/made_up_names { Person, typed }
import ./scene {
  Enrolled, admin, all_enrolled, correct, expect_refused, figures, learner_ids, read_report,
  with_server,
}

with scenarios
with Keys, KeyChecks = scene.fake_keys()

test "joining a misspelled record turns a false exit into a transfer, and a split undoes that" {
  with_server(() => {
    (north, south) = (scene.add_school("North"), scene.add_school("South"))
    (ana, misspelled) = (north.enroll("Ana Lima"), south.enroll("Anna Lima"))
    north.teach(ana, ["2026-11-01"])
    south.teach(misspelled, ["2027-01-15"])
    expect figures(read_report(2026), ["learners", "exits", "transfers"]) == [2, 1, 0]

    expect scene.join(misspelled.id, ana.learner_id).int_at("learner_id") == ana.learner_id
    expect figures(read_report(2026), ["learners", "exits", "transfers"]) == [1, 0, 1]
    expect admin().get("/learners/{misspelled.learner_id}").status() == 404
    expect scene.join(ana.id, misspelled.learner_id).text_at("code") == "unknown_learner"

    expect south.teacher.post("/enrollments/{misspelled.id}/split", "").status() == 403
    expect scene.split(misspelled.id).status() == 200
    expect figures(read_report(2026), ["learners", "exits", "transfers"]) == [2, 1, 0]
  })
}

test "someone who was in a register twice gets its hours once, and those of another class too" {
  with_server(() => {
    north = scene.add_school("North")
    (ana, twin) = (north.enroll("Ana Lima"), north.enroll("Anna Lima"))
    _ = north.send_register("2027-02-01", [ana.id, twin.id], 60)
    _ = scene.join(twin.id, ana.learner_id)
    expect figures(read_report(2026), ["minutes"]) == [60]

    class_id = north.teacher.post("/sites/{north.id}/classes", scene.named("Morning")).int_at("id")
    _ = scene.School { ..north, class_id }.send_register("2027-02-01", [ana.id], 60)
    expect figures(read_report(2026), ["minutes", "learners"]) == [120, 1]
  })
}

test "two records in one register count for the longer time once they're joined" {
  with_server(() => {
    school = scene.add_schools(3)[0]
    (ana, anna) = (school.enroll("Ana Lima"), school.enroll("Anna Lima"))
    register = `{"present":[{"enrollment_id":1,"minutes":45},{"enrollment_id":2,"minutes":100}]}`
    expect school.teacher.put("/classes/1/registers/2025-09-08", register).status() == 204
    apart = read_report(2025)
    expect figures(apart, ["learners", "minutes"]) == [2, 145]
    expect apart.json_at("city.hours") == "2.42"

    expect scene.join(anna.id, ana.learner_id).status() == 200
    joined = read_report(2025)
    expect figures(joined, ["learners", "minutes"]) == [1, 100]
    expect joined.json_at("city.hours") == "1.67"
  })
}

test "a corrected name is the one that the next school matches" {
  with_server(() => {
    (north, south) = (scene.add_school("North"), scene.add_school("South"))
    ana = north.enroll("Anna Lima")
    body = scene.details("Ana Lima").finish()
    expect north.teacher.put("/enrollments/{ana.id}", body).status() == 403
    expect correct(99, "Ana Lima").status() == 404
    expect correct(ana.id, "Ana Lima").text_at("name") == "Ana Lima"
    expect south.enroll("Ana Lima").learner_id == ana.learner_id
  })
}

test "a join moves all of one learner's enrollments, and a split only the one that it names" {
  with_server(() => {
    (north, south) = (scene.add_school("North"), scene.add_school("South"))
    (ana, ana_south, bo) = (north.enroll("Ana"), south.enroll("Ana"), north.enroll("Bo"))
    expect learner_ids() == [1, 1, 2]
    expect scene.join(ana_south.id, bo.learner_id).status() == 200 and learner_ids() == [2, 2, 2]
    expect scene.split(bo.id).status() == 200
    expect learner_ids() == [2, 2, 3]

    expect scene.join(99, bo.learner_id).status() == 404
    expect scene.join(99, ana.learner_id).text_at("code") == "unknown_learner"
  })
}

test "a join brings a learner's records from every school, and a split takes one school's away" {
  with_server(() => {
    schools = scene.add_schools(3)
    ana = schools[0].enroll("Ana Lima")
    (second, third) = (schools[1].enroll("Anna Lima"), schools[2].enroll("Anna Lima"))
    _ = schools[0].send_register("2025-09-08", [ana.id], 120)
    _ = schools[0].send_test(ana, "2025-09-08", 2)
    _ = schools[1].send_register("2025-11-03", [second.id], 120)
    for day in ["2026-01-12", "2026-03-02"] { _ = schools[2].send_register(day, [third.id], 120) }
    _ = schools[2].send_test(third, "2026-03-02", 3)

    joined = scene.join(second.id, ana.learner_id)
    expect joined.status() == 200
    expect joined.body
      == `{"id":2,"site_id":2,"learner_id":1,"name":"Anna Lima","born_on":"1990-05-17"}`
    expect figures(read_report(2025), [
      "learners", "transfers", "exits", "returns", "levels_gained",
    ]) == [1, 2, 1, 0, 1]
    expect read_report(2025).json_at("city.hours") == "8.00"
    expect learner_ids() == [1, 1, 1]
    expect admin().get("/learners/{second.learner_id}").status() == 404

    expect scene.join(third.id, ana.learner_id).status() == 200
    expect_refused(scene.join(third.id, second.learner_id), 400, "unknown_learner")
    expect learner_ids() == [1, 1, 1]

    expect scene.split(third.id).status() == 200
    expect figures(read_report(2025), ["learners", "transfers", "exits", "levels_gained"])
      == [2, 1, 2, 0]
    bo = schools[0].enroll("Bo Vo")
    expect scene.join(third.id, bo.learner_id).status() == 200
    expect learner_ids() == [ana.learner_id, ana.learner_id, bo.learner_id, bo.learner_id]
  })
}

// Three learners, who are at three schools, two and one.
fn six_enrollments() -> List<Enrolled> {
  schools = ["North", "South", "West"].map(name => scene.add_school(name))
  [(0, "Ana"), (0, "Bo"), (1, "Ana"), (1, "Cy"), (2, "Ana"), (2, "Bo")].map(
    ((at, name)) => schools[at].enroll(name)
  )
}

type Pick = Int where 0 <= it < 6
type Move = join(Pick, Pick) | split(Pick)
type Moves = List<Move> where it.size <= 6

test "after any join, all that two learners had is one's, and nobody else has moved" (
  moves: Moves,
) {
  with_server(() => {
    enrolled = six_enrollments()
    for move in moves {
      (before, rows) = (learner_ids(), test_db.rows("select * from enrollment order by id"))
      match move {
        :join(named, other) => {
          (from, to) = (before[named], before[other])
          reply = scene.join(enrolled[named].id, to)
          expect reply.int_at("id") == enrolled[named].id and reply.int_at("learner_id") == to
          expect learner_ids() == before.map(id => if id == from { to } else { id })
          if from == to {
            expect test_db.rows("select * from enrollment order by id") == rows
          }
        }
        :split(named) => {
          reply = scene.split(enrolled[named].id)
          var expected = copy before
          expected[named] = reply.int_at("learner_id")
          expect learner_ids() == expected and not before.has(expected[named])
        }
      }
    }
  })
}

test "joins and an enrollment that are sent at once leave no learner in two halves" {
  with_server(() => {
    (enrolled, east) = (six_enrollments(), scene.add_school("East"))
    (ana, bo, cy) = (enrolled[0], enrolled[1], enrolled[3])
    onward = each(ana, cy)
    _ = tasks.map_index(3, i => match i {
      0 => scene.join(ana.id, bo.learner_id).status()
      1 => scene.join(bo.id, onward.learner_id).status()
      else => east.enroll("Ana").id
    })

    expect test_db.rows("select distinct name, learner_id from enrollment").size == 3
    expect Set.of(learner_ids()).size < 3
  })
}

test "the database refuses any other statement that would move an enrollment" {
  with_server(() => {
    north = scene.add_school("North")
    _ = ["Ana", "Bo"].map(name => north.enroll(name))
    with db.Pool = db.new_pool(), db.Db = test_db.of_scene() {
      expect db.execute("update enrollment set born_on = '1991-01-01'") succeeds
      expect db.execute("update enrollment set learner_id = 1") fails _
      expect db.execute("""
        insert into enrollment (id, site_id, learner_id, name, name_key, born_on)
        values (2, 1, 1, 'Ana', 'ana', '1991-01-01')
        on conflict (id) do update set learner_id = excluded.learner_id
        """) fails _
    }

    expect learner_ids() == [1, 2]
  })
}

test "a corrected date of birth names the learner whom it now matches, until they're joined" {
  with_server(() => {
    schools = scene.add_schools(2)
    (eva, mistyped) = (schools[0].enroll("Eva Ruiz"), schools[1].enroll("Eva Ruiz", "1990-05-07"))
    _ = schools[0].send_register("2025-09-08", [eva.id], 120)
    _ = schools[1].send_register("2025-09-15", [mistyped.id], 120)

    corrected = correct(mistyped.id, "Eva Ruiz")
    expect corrected.status() == 200
    expect corrected.body
      == `{"id":2,"site_id":2,"learner_id":2,"name":"Eva Ruiz","born_on":"1990-05-17",`
        + `"matching_learner_ids":[1]}`
    expect figures(read_report(2025), ["learners", "transfers", "exits"]) == [2, 0, 2]

    expect not scene.join(mistyped.id, eva.learner_id).contains("matching_learner_ids")
    expect figures(read_report(2025), ["learners", "transfers", "exits"]) == [1, 1, 1]
    expect correct(mistyped.id, "Eva Ruiz").json_at("matching_learner_ids") == "[]"
  })
}

test "a corrected name lists each other learner who has it once, including a namesake" {
  with_server(() => {
    schools = scene.add_schools(3)
    _ = (schools[0].enroll("Bo Chen"), schools[1].enroll("Bo Chen"))
    expect not schools[0].send_namesake("BO CHEN").contains("matching_learner_ids")
    cheng = schools[2].enroll("Bo Cheng")

    expect correct(cheng.id, "Bo-Chen").json_at("matching_learner_ids") == "[1,2]"
    expect correct(cheng.id, "Bo Chan").json_at("matching_learner_ids") == "[]"
    expect learner_ids() == [1, 1, 2, 3]
  })
}

test "of two records that are corrected to one name at once, the later is told of the earlier" {
  with_server(() => {
    north = scene.add_school("North")
    enrolled = ["Anna Lima", "Ana Lime"].map(name => north.enroll(name))
    told =
      tasks.map_index(2, i => correct(enrolled[i].id, "Ana Lima").json_at("matching_learner_ids"))
    expect told == ["[]", "[1]"] or told == ["[2]", "[]"]
  })
}

test "a correction that's repeated with its key gets the same matches" {
  with_server(() => {
    north = scene.add_school("North")
    (ana, anna) = (north.enroll("Ana Lima"), north.enroll("Anna Lima"))
    client = admin().with_header("idempotency-key", "correct-anna-to-ana")
    for _ in 0..2 {
      reply = client.put("/enrollments/{anna.id}", scene.details("Ana Lima").finish())
      expect reply.json_at("matching_learner_ids") == "[{ana.learner_id}]"
      _ = scene.join(anna.id, ana.learner_id)
    }
  })
}

// Schools enroll people as namesakes, and a coordinator joins and corrects some. Whatever
// came before, a correction mustn't leave a person as two learners without saying so.
test "a correction lists just the other learners who have that person's name and birth" (
  seed: Int,
) {
  older_data.with_first_release_names([], () => {
    var rng = random.new(seed), people = Map<Int, (Person, Text)>()
    for _ in 0..12 {
      (person, born_on) = (Person.all[rng.below(2)], "1990-05-1{rng.below(2)}")
      name = typed(person.letters, rng.below(1000))
      if people.size < 3 or rng.below(3) == 0 {
        path = "/sites/{1 + rng.below(3)}/enrollments"
        body = scene.details(name, born_on).put("is_namesake", true).finish()
        id = admin().post(path, body).int_at("id")
        people[id] = (person, born_on)
        continue
      }

      if rng.below(3) == 0 {
        target = all_enrolled()[rng.below(people.size)].learner_id
        expect scene.join(1 + rng.below(people.size), target).status() == 200
      }

      before = all_enrolled()
      named = before[rng.below(before.size)]
      reply = correct(named.id, name, born_on)
      people[named.id] = (person, born_on)
      others = before.filter(
        other => people[other.id] == people[named.id] and other.learner_id != named.learner_id
      )
      expect json.decode<List<Int>>(reply.json_at("matching_learner_ids"))
        == Set.of(others.map(other => other.learner_id)).keys().sorted()
      expect all_enrolled() == before
    }
  })
}
