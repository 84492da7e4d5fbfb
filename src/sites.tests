import keys
import server/scenarios { anonymous }
import ./scene { admin, named, with_server }

with scenarios
with Keys, keys.KeyChecks = scene.fake_keys()

test "a coordinator adds sites, each under a name of its own" {
  with_server(() => {
    expect anonymous().post("/sites", named("North")).status() == 401
    expect admin().post("/sites", named("North")).body == `{"id":1,"name":"North"}`
    expect admin().post("/sites", named("North")).text_at("code") == "name_taken"
    expect admin().post("/sites", named(" ")).status() == 400
  })
}
