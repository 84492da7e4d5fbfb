import keys
import server/scenarios
import ./scene { with_server }

with scenarios
with Keys, KeyChecks = scene.fake_keys()

test "a teacher records, corrects and removes their own learners' results" {
  with_server(() => {
    (north, south) = (scene.add_school("North"), scene.add_school("South"))
    ana = north.enroll("Ana")
    path = "/enrollments/{ana.id}/tests"
    for level in [5, 2] {
      expect north.send_test(ana, "2027-02-01", level).status() == 204
    }

    expect north.send_test(ana, "2027-03-02", 3).text_at("code") == "in_the_future"
    expect north.send_test(ana, "2027-02-01", -1).status() == 400
    expect south.send_test(ana, "2027-02-01", 3).status() == 404
    expect south.teacher.get(path).status() == 404
    expect south.teacher.delete("{path}/2027-02-01").status() == 404
    expect north.teacher.get(path).json_at("items") == `[{"day":"2027-02-01","level":2}]`

    expect north.teacher.delete("{path}/2027-02-01").status() == 204
    expect north.teacher.get(path).json_at("items") == "[]"
  })
}
