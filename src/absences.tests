import keys
import tasks
import server/scenarios
import ./scene { admin, set_status, with_server }

with scenarios
with Keys, KeyChecks = scene.fake_keys()

test "an absence waits for a coordinator, whose decision a teacher can't undo" {
  with_server(() => {
    north = scene.add_school("North")
    id = north.plan_absence(north.enroll("Ana"), "2027-04-01", "2027-04-30").int_at("id")
    expect admin().get("/absences?status=pending").int_at("items.0.id") == id

    expect north.teacher.put("/absences/{id}/status", `{"status":"approved"}`).status() == 403
    expect set_status(id, "approved").text_at("status") == "approved"
    expect admin().get("/absences?status=pending").int_at("items.size") == 0
    expect north.teacher.delete("/absences/{id}").text_at("code") == "already_decided"

    expect set_status(id, "pending").status() == 200
    expect north.teacher.delete("/absences/{id}").status() == 204
    expect set_status(id, "approved").status() == 404
  })
}

test "an absence has to end after it begins, and belongs to its own site" {
  with_server(() => {
    (north, south) = (scene.add_school("North"), scene.add_school("South"))
    ana = north.enroll("Ana")
    expect north.plan_absence(ana, "2027-04-02", "2027-04-01").text_at("code")
      == "ends_before_start"
    expect south.plan_absence(ana, "2027-04-01", "2027-04-01").status() == 404

    id = north.plan_absence(ana, "2027-04-01", "2027-04-01").int_at("id")
    expect north.teacher.get("/absences?enrollment_id={ana.id}").int_at("items.size") == 1
    expect south.teacher.get("/absences").int_at("items.size") == 0
    expect south.teacher.delete("/absences/{id}").status() == 404
  })
}

test "an absence that's approved as it's withdrawn ends up as one or the other" {
  with_server(() => {
    north = scene.add_school("North")
    id = north.plan_absence(north.enroll("Ana"), "2027-04-01", "2027-04-30").int_at("id")
    statuses = tasks.map_index(2, i => {
      if i == 0 {
        set_status(id, "approved").status()
      } else {
        north.teacher.delete("/absences/{id}").status()
      }
    })

    left = admin().get("/absences").int_at("items.size")
    expect (statuses == [200, 409] and left == 1) or (statuses == [404, 204] and left == 0)
  })
}
