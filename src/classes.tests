import keys
import server/scenarios
import ./scene { admin, named, with_server }

with scenarios
with Keys, KeyChecks = scene.fake_keys()

test "a teacher reaches the classes of their own sites, for as long as they teach there" {
  with_server(() => {
    (north, south) = (scene.add_school("North"), scene.add_school("South"))
    path = "/sites/{north.id}/classes"
    expect north.teacher.post(path, named("Morning")).status() == 201
    expect north.teacher.post(path, named("Morning")).text_at("code") == "name_taken"
    expect admin().get(path).int_at("items.size") == 2
    expect south.teacher.get(path).status() == 404
    expect south.teacher.post(path, named("Noon")).status() == 404

    teaching = "/sites/{north.id}/teachers/{south.teacher_id}"
    expect south.teacher.put(teaching, "").status() == 403
    expect admin().put(teaching, "").status() == 204 and admin().put(teaching, "").status() == 204
    expect admin().get("/sites/{north.id}/teachers").int_at("items.size") == 2
    expect south.teacher.get(path).int_at("items.size") == 2
    expect admin().delete(teaching).status() == 204
    expect south.teacher.get(path).status() == 404
  })
}

test "a funder can't be made a site's teacher" {
  with_server(() => {
    north = scene.add_school("North")
    (id, funder) = scene.add_account("Fund", "funder")
    expect admin().put("/sites/{north.id}/teachers/{id}", "").text_at("code") == "not_a_teacher"
    expect admin().put("/sites/{north.id}/teachers/99", "").status() == 404
    expect admin().put("/sites/99/teachers/{north.teacher_id}", "").status() == 404
    expect funder.get("/sites/{north.id}/classes").status() == 403
  })
}
