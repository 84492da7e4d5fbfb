import keys
import tasks
import server/scenarios
import ./scene { School, admin, with_server }

with scenarios
with Keys, KeyChecks = scene.fake_keys()

test "the same name and date of birth at another site is the same learner" {
  with_server(() => {
    (north, south) = (scene.add_school("North"), scene.add_school("South"))
    id = north.send_enrollment("José Núñez").int_at("learner_id")
    expect south.send_enrollment(" jose  NUNEZ").int_at("learner_id") == id
    expect south.send_enrollment("José Núñez", "1990-05-18").int_at("learner_id") != id
    expect south.send_enrollment("José Núñez Paz").int_at("learner_id") != id
    expect north.send_enrollment("Jose Nunez").text_at("code") == "already_enrolled"
  })
}

test "namesakes are kept apart, and the service doesn't guess between them" {
  with_server(() => {
    (north, south) = (scene.add_school("North"), scene.add_school("South"))
    id = north.send_enrollment("Amina Ali").int_at("learner_id")
    expect north.send_namesake("Amina Ali").int_at("learner_id") != id
    expect south.send_enrollment("Amina Ali").text_at("code") == "several_matches"
    expect south.send_namesake("Amina Ali").status() == 201
  })
}

test "when several sites enroll one person at once, there's one learner" {
  with_server(() => {
    schools = ["North", "South", "East"].map(name => scene.add_school(name))
    ids = tasks.map_index(3, i => schools[i].send_enrollment("Ana Lima").int_at("learner_id"))
    expect ids[0] == ids[1] and ids[1] == ids[2]
  })
}

test "a teacher finds only their own site's enrollments" {
  with_server(() => {
    (north, south) = (scene.add_school("North"), scene.add_school("South"))
    for name in ["Ana Lima", "Bo Chen"] { _ = north.send_enrollment(name) }
    _ = south.send_enrollment("Ana Limón", "1980-01-01")

    expect north.teacher.get("/enrollments").int_at("items.size") == 2
    expect north.teacher.get("/enrollments?site_id={south.id}").int_at("items.size") == 0
    expect admin().get("/enrollments?name=LIM").int_at("items.size") == 2
    expect admin().get("/enrollments?born_on=1980-01-01").text_at("items.0.name") == "Ana Limón"
    expect admin().get("/enrollments?learner_id=2").text_at("items.0.name") == "Bo Chen"
    expect School { ..north, id: south.id }.send_enrollment("Cy Diaz").status() == 404
  })
}

test "an impossible name or date of birth is refused" {
  with_server(() => {
    north = scene.add_school("North")
    for born_on in ["2027-03-02", "0000-01-01", "1990-02-30"] {
      expect north.send_enrollment("Ana Lima", born_on).status() == 400
    }

    for name in ["", "Ana\0"] { expect north.send_enrollment(name).status() == 400 }
    expect admin().get("/enrollments?name=Ana%00").status() == 400
  })
}
