import keys
import tasks
import server/db { Schema }
import server/scenarios
import server/test_db
import ./database
import ./main
import ./scene { School, with_server }

with scenarios
with Keys, KeyChecks = scene.fake_keys()

fn register_of(school: School) -> Text {
  school.teacher.get("/classes/{school.class_id}/registers/2027-02-01").body
}

test "a register replaces the last one for its class and day" {
  with_server(() => {
    north = scene.add_school("North")
    (ana, bo) = (north.enroll("Ana"), north.enroll("Bo"))
    expect north.send_register("2027-02-01", [ana.id, bo.id]).status() == 204
    expect north.send_register("2027-02-01", [bo.id], 45).status() == 204
    expect north.send_register("2027-02-02", [ana.id]).status() == 204
    expect register_of(north) == `{"present":[{"enrollment_id":2,"minutes":45}]}`
    expect north.send_register("2027-02-01", []).status() == 204
    expect register_of(north) == `{"present":[]}`
  })
}

test "a bad register is refused whole" {
  with_server(() => {
    (north, south) = (scene.add_school("North"), scene.add_school("South"))
    (ana, bo) = (north.enroll("Ana"), south.enroll("Bo"))
    expect north.send_register("2027-02-01", [ana.id], 60).status() == 204

    expect north.send_register("2027-02-01", [ana.id, ana.id]).text_at("code") == "listed_twice"
    expect north.send_register("2027-02-01", [ana.id, bo.id]).text_at("code") == "not_enrolled"
    expect north.send_register("2027-03-02", [ana.id]).text_at("code") == "in_the_future"
    for minutes in [0, 1441] {
      expect north.send_register("2027-02-01", [ana.id], minutes).status() == 400
    }

    intruder = School { ..south, class_id: north.class_id }
    expect intruder.send_register("2027-02-01", []).status() == 404
    expect register_of(north) == `{"present":[{"enrollment_id":1,"minutes":60}]}`
  })
}

// The clock starts at 09:00 UTC on March 1, when it's still February in Honolulu.
test "the city's time zone says what today is" {
  test_db.run(
    main.main,
    database.Migrations.steps,
    settings: ["TIME_ZONE=Pacific/Honolulu"],
    () => {
      north = scene.add_school("North")
      expect north.send_register("2027-02-28", []).status() == 204
      expect north.send_register("2027-03-01", []).text_at("code") == "in_the_future"
    },
  )
}

test "of two registers that are sent at once, one is kept whole" {
  with_server(() => {
    north = scene.add_school("North")
    ids = [north.enroll("Ana").id, north.enroll("Bo").id]
    statuses = tasks.map_index(2, i => north.send_register("2027-02-01", [ids[i]]).status())
    expect statuses == [204, 204]
    expect test_db.rows("select * from attendance").size == 1
  })
}

test "a register that's sent again after a failure adds no hours" {
  with_server(() => {
    north = scene.add_school("North")
    ana = north.enroll("Ana")
    _ = simulate(only: [:lost_reply], () => north.send_register("2027-02-01", [ana.id], 60))
    expect north.send_register("2027-02-01", [ana.id], 60).status() == 204
    expect register_of(north) == `{"present":[{"enrollment_id":1,"minutes":60}]}`
  })
}
