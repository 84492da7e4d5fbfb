import keys
import tasks
import server/scenarios { Reply, anonymous, move_clock, wait }
import server/test_db
import ./scene { Enrolled, School, admin, file_year, set_policy, with_server }

with scenarios
with Keys, KeyChecks = scene.fake_keys()

fn expect_refused(reply: Reply, code: Str) {
  expect (reply.status(), reply.text_at("code")) == (409, code)
}

fn dates_at(path: Str) -> Text {
  report = admin().get(path)
  "{report.text_at("first_day")} to {report.text_at("last_day")}"
}

// The city's learners, minutes, levels gained, transfers, exits and returns.
fn figures(report: Reply) -> List<Int> {
  ["learners", "minutes", "levels_gained", "transfers", "exits", "returns"].map(
    name => report.int_at("city.{name}")
  )
}

data City { second: School, ana: Enrolled, anna: Enrolled, bo: Enrolled }

// The records of the ticket's case 1.
fn add_city() -> City {
  (first, second) = (scene.add_school("School 1"), scene.add_school("School 2"))
  (ana, anna, bo) = (first.enroll("Ana Lima"), second.enroll("Anna Lima"), second.enroll("Bo Vo"))
  for (day, level) in [("2025-09-08", 2), ("2025-11-24", 3)] {
    _ = first.send_register(day, [ana.id], 120)
    _ = first.send_test(ana, day, level)
  }

  _ = second.send_register("2026-01-12", [anna.id], 120)
  _ = second.send_register("2026-06-15", [bo.id], 120)
  _ = scene.set_status(second.plan_absence(bo, "2026-06-16", "2030-12-31").int_at("id"), "approved")
  City { second, ana, anna, bo }
}

// The corrections of case 3.
fn City.correct(self) {
  target = json.object().put("learner_id", @ana.learner_id).finish()
  expect admin().post("/enrollments/{@anna.id}/join", target).status() == 200
  expect @second.send_register("2026-06-08", [@bo.id], 120).status() == 204
}

test "everyone gets the report that was filed, whatever happens afterward" {
  with_server(() => {
    city = add_city()
    (_, funder) = scene.add_account("Fund", "funder")
    unfiled = funder.get("/reports/2025").body
    expect funder.get("/reports/2025/filings").int_at("items.size") == 0

    filed = file_year(2025)
    expect filed.status() == 201 and filed.body.replace(`"filing":1,`, "") == unfiled
    expect filed.int_at("filing") == 1 and filed.text_at("as_of") == "2027-03-01"
    expect figures(filed) == [3, 480, 1, 0, 2, 0] and filed.json_at("city.hours") == "8.00"
    expect filed.int_at("open_periods") == 1
    expect_refused(file_year(2025), "already_filed")

    city.correct()
    _ = set_policy(60, 30, month: 10)
    _ = scene.add_school("School 3")
    move_clock(48h)
    for path in ["/reports/2025", "/reports/2025/filings/1"] {
      expect funder.get(path).body == filed.body and anonymous().get(path).status() == 401
    }

    expect funder.get("/reports/2025/filings").json_at("items") == "[{filed.body}]"
    for path in ["2025/filings/2", "2025/filings/0", "2024/filings/1"] {
      expect funder.get("/reports/{path}").status() == 404
    }
  })
}

test "a year can be filed from the day after its last" {
  with_server(() => {
    _ = set_policy(90, 60, month: 4)
    move_clock(24h * 30)
    expect admin().get("/reports/2026").text_at("as_of") == "2027-03-31"
    expect_refused(file_year(2026), "year_not_over")
    move_clock(24h)
    expect file_year(2026).status() == 201
  })
}

test "a filed year keeps its dates, and its neighbors are short or long" {
  with_server(() => {
    _ = add_city()
    _ = file_year(2025)
    _ = set_policy(60, 30, month: 10)
    expect dates_at("/reports/2025") == "2025-07-01 to 2026-06-30"
    expect dates_at("/reports/2024") == "2024-10-01 to 2025-06-30"
    expect dates_at("/reports/2026") == "2026-07-01 to 2027-09-30"
    expect admin().get("/reports/2026").int_at("exit_after_days") == 60

    _ = set_policy(60, 30, month: 1)
    expect dates_at("/reports/2026") == "2026-07-01 to 2026-12-31"
    expect admin().get("/reports/2026").json_at("city.hours") == "0.00"
    filed = file_year(2026)
    expect filed.status() == 201 and filed.int_at("filing") == 1

    _ = set_policy(60, 30, month: 7)
    expect dates_at("/reports/2027") == "2027-01-01 to 2028-06-30"
  })
}

test "a filing that's repeated with the same key is made once" {
  with_server(() => {
    _ = add_city()
    keyed = admin().with_header("idempotency-key", "filing-2025-first-try")
    replies = tasks.map_index(2, _ => keyed.post("/reports/2025/filings", "\{}"))
      + [keyed.post("/reports/2025/filings", "\{}")]
    filed = admin().get("/reports/2025/filings/1").body
    expect replies.all(reply => reply.status() == 201 and reply.body == filed)
    expect_refused(keyed.post("/reports/2024/filings", "\{}"), "key_reused")
  })
}

// Holds a filing up after its long read has begun, until `meanwhile` has run.
fn file_slowly(client: scenarios.TestClient, year: Int, meanwhile: concurrent fn()) -> Reply {
  replies = tasks.map_index(2, i => {
    if i == 0 {
      wait(1s)
      return some(client.post("/reports/{year}/filings", "\{}"))
    }

    scene.while_reports_are_slow(() => {
      wait(2s)
      meanwhile()
    })

    none
  })

  replies[0] else panic("the first task files")
}

test "a filing has one moment's records, and holds up no teacher" {
  with_server(() => {
    city = add_city()
    filed = file_slowly(admin(), 2025, () => {
      expect city.second.send_register("2026-06-08", [city.bo.id], 120).status() == 204
    })

    expect figures(filed) == [3, 480, 1, 0, 2, 0]
  })
}

test "a filing begins again if the policy changes before it's saved" {
  with_server(() => {
    _ = add_city()
    filed = file_slowly(admin(), 2025, () => { _ = set_policy(60, 30, month: 10) })
    expect filed.text_at("first_day") == "2025-10-01" and filed.int_at("exit_after_days") == 60
    expect figures(filed) == [3, 360, 0, 0, 2, 1]
  })
}

test "a filing isn't saved if its token is revoked while it's worked out" {
  with_server(() => {
    _ = add_city()
    (id, cora) = scene.add_account("Cora", "coordinator")
    refused = file_slowly(cora, 2025, () => { _ = admin().delete("/accounts/{id}/token") })
    expect refused.status() == 401 and admin().get("/reports/2025/filings/1").status() == 404
  })
}

test "a filed year's report doesn't wait for those that are being worked out" {
  with_server(() => {
    _ = add_city()
    _ = file_year(2024)
    _ = file_slowly(admin(), 2025, () => { expect admin().get("/reports/2024").status() == 200 })
  })
}

fn copy_filing(year: Int, number: Int, first_day: Str, last_day: Str) -> Int {
  db.execute("""
    insert into filing
      (year, number, first_day, last_day, as_of, exit_after_days, open_periods, city, sites)
    select {year}, {number}, {first_day}::text::date, {last_day}::text::date, as_of, 90, 0, city, sites
    from filing limit 1
    """)
}

test "the database refuses to change a filing, or to add one whose dates don't fit" {
  with_server(() => {
    _ = add_city()
    _ = file_year(2024)
    with db.Pool = db.new_pool(), db.Db = test_db.of_scene() {
      expect db.execute("update filing set open_periods = 7") fails _
      expect db.execute("delete from filing") fails _

      expect copy_filing(2023, 1, "2023-07-01", each("2024-06-29", "2024-07-01")) fails _
      expect copy_filing(2025, 1, each("2025-06-30", "2025-07-02"), "2026-06-30") fails _
      expect copy_filing(2024, 2, "2024-07-01", "2025-07-31") fails _
      expect copy_filing(2025, 1, "2025-07-01", "2026-01-31") succeeds
    }
  })
}
