import keys
import server/scenarios
import ./scene { admin, set_policy, with_server }

with scenarios
with Keys, KeyChecks = scene.fake_keys()

test "only a coordinator sets the policy, and it has to make sense" {
  with_server(() => {
    (_, teacher) = scene.add_account("Tess", "teacher")
    usual = `{"exit_after_days":90,"warn_after_days":60,"year_starts_in_month":7}`
    expect teacher.get("/policy").body == usual

    expect set_policy(30, 20, 1).status() == 200
    expect teacher.put("/policy", usual).status() == 403
    expect set_policy(30, 30).text_at("code") == "warns_too_late"
    expect set_policy(0, 0).status() == 400 and set_policy(30, -1).status() == 400
    expect set_policy(30, 20, 13).status() == 400
    expect admin().get("/policy").body
      == `{"exit_after_days":30,"warn_after_days":20,"year_starts_in_month":1}`
  })
}
