import keys
import tasks
import server/scenarios { anonymous, wait }
import ./scene { admin, named, with_server }

with scenarios
with Keys, KeyChecks = scene.fake_keys()

test "only a coordinator manages accounts and sites" {
  with_server(() => {
    for role in ["teacher", "funder"] {
      (id, client) = scene.add_account(role, role)
      expect client.get("/sites").status() == 200
      expect client.get("/accounts").status() == 403
      expect client.post("/accounts", `{"name":"Me","role":"coordinator"}`).status() == 403
      expect client.post("/accounts/{id}/token", "").status() == 403
      expect client.post("/sites", named("North")).status() == 403
    }

    (_, cora) = scene.add_account("Cora", "coordinator")
    expect cora.get("/accounts").json_at("items.2") == `{"id":3,"name":"Cora","role":"coordinator"}`
    expect anonymous().get("/sites").status() == 401
  })
}

test "a token stops working when it's replaced or revoked" {
  with_server(() => {
    (id, first) = scene.add_account("Tess", "teacher")
    second = scene.with_token("Tess", admin().post("/accounts/{id}/token", "").text_at("token"))
    expect first.get("/sites").status() == 401 and second.get("/sites").status() == 200
    expect admin().delete("/accounts/{id}/token").status() == 204
    expect second.get("/sites").status() == 401
    expect admin().post("/accounts/99/token", "").status() == 404
  })
}

test "a token that a coordinator handed out outlasts their own" {
  with_server(() => {
    (cora_id, cora) = scene.add_account("Cora", "coordinator")
    id = cora.post("/accounts", `{"name":"Tess","role":"teacher"}`).int_at("id")
    tess = scene.with_token("Tess", cora.post("/accounts/{id}/token", "").text_at("token"))
    expect admin().delete("/accounts/{cora_id}/token").status() == 204
    expect cora.get("/sites").status() == 401 and tess.get("/sites").status() == 200
  })
}

test "a coordinator can't outlast their token by asking slowly for another" {
  with_server(() => {
    (id, cora) = scene.add_account("Cora", "coordinator")
    statuses = tasks.map_index(2, i => {
      if i == 0 {
        return cora.with_slow_body(1500ms).post("/accounts/{id}/token", "\{      }").status()
      }

      wait(500ms)
      admin().delete("/accounts/{id}/token").status()
    })

    expect statuses == [401, 204]
  })
}

// This finds each route by itself, including any that's added later.
test "no route accepts a write whose token stopped working before it had all arrived" {
  set_time_limit(120s)
  with_server(() => {
    (id, _) = scene.add_account("Cora", "coordinator")
    writes = scenarios.served_routes().filter(((method, _)) => method != "GET" and method != "HEAD")
    expect writes.size > 10
    ending = each("DELETE", "POST")  // The token is revoked, or replaced.
    for (method, pattern) in writes {
      token = admin().post("/accounts/{id}/token", "").text_at("token")
      cora = scene.with_token("Cora", token).with_slow_body(1500ms)
      path = scenarios.fill_in_path(pattern.replace(":day", "2027-02-01"), ["1"])[0]
      statuses = tasks.map_index(2, i => {
        if i == 0 { return cora.call(method, path, "\{      }").status() }
        wait(500ms)
        admin().call(ending, "/accounts/{id}/token", "").status()
      })

      expect (method, path, statuses[0]) == (method, path, 401)
    }
  })
}
