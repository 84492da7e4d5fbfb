// Each filing says who made it.
import json
import keys
import sql { Sql }
import tasks
import server/scenarios { Reply, TestClient, kill, start }
import ./older_data
import ./sample_city { add_city }
import ./scene {
  School, admin, amend, by_admin, expect_refused, file_year, read_pages, with_server,
}

with scenarios
with Keys, KeyChecks = scene.fake_keys()

// A coordinator, and the `filed_by` that their filings should have.
data Person { id: Int, client: TestClient, filed_by: Text }

fn add_coordinator(name: Str) -> Person {
  (id, client) = scene.add_account(name, "coordinator")
  Person { id, client, filed_by: json.object().put("account_id", id).put("name", name).finish() }
}

data Filed { rosa: Person, omar: Person, school: School, first: Reply }

// Rosa files 2025, in which School 1's only learner has one class.
fn file_as_rosa() -> Filed {
  (rosa, omar) = (add_coordinator("Rosa Diaz"), add_coordinator("Omar Haddad"))
  school = scene.add_school("School 1")
  _ = school.send_register("2025-09-08", [school.enroll("Ana Lima").id], 120)
  Filed { rosa, omar, school, first: file_year(2025, by: rosa.client) }
}

// Omar amends that filing, for a second class that's entered late.
fn Filed.amend_as_omar(self) -> Reply {
  _ = @school.send_register("2025-09-15", [1], 120)
  amend(2025, "late_records", by: @omar.client)
}

test "a filing says who made it, and another coordinator isn't a change" {
  with_server(() => {
    Filed { rosa, omar, first, .. } = file_as_rosa()
    expect first.status() == 201 and first.int_at("filing") == 1
    expect first.int_at("city.learners") == 1 and first.json_at("city.hours") == "2.00"
    expect first.json_at("filed_by") == rosa.filed_by
    for path in ["/reports/2025", "/reports/2025/filings/1"] {
      expect omar.client.get(path).body == first.body
    }

    expect_refused(amend(2025, "correction", by: omar.client), 409, "nothing_changed")
    expect read_pages("/reports/2025/filings", 1) == [first.body]
  })
}

test "an amendment has its own filer, and a teacher sees both" {
  with_server(() => {
    filed = file_as_rosa()
    (first, second) = (filed.first, filed.amend_as_omar())
    expect second.int_at("filing") == 2 and second.json_at("city.hours") == "4.00"
    expect second.json_at("filed_by") == filed.omar.filed_by

    teacher = filed.school.teacher
    expect teacher.get("/reports/2025").body == second.body
    expect teacher.get("/reports/2025/filings/1").body == first.body
    page = teacher.get("/reports/2025/filings?limit=1")
    expect page.json_at("items") == "[{first.body}]"
    next_page = teacher.get("/reports/2025/filings?limit=1&after={page.text_at("next")}")
    expect next_page.json_at("items") == "[{second.body}]"
    expect teacher.get("/accounts").status() == 403
  })
}

test "only a filing has a filer, and a request can't choose one" {
  with_server(() => {
    filed = file_as_rosa()
    _ = filed.amend_as_omar()
    rosa = filed.rosa.client
    draft = rosa.get("/reports/2025/draft")
    expect draft.json_at("city.hours") == "4.00" and not draft.contains("filed_by")
    unfiled = rosa.get("/reports/2024")
    expect unfiled.status() == 200 and not unfiled.contains("filed_by")

    for filer in [filed.omar.filed_by, "null"] {
      expect rosa.post("/reports/2024/filings", "\{\"filed_by\":{filer}}").status() == 400
    }

    expect read_pages("/reports/2024/filings", 1) == []
  })
}

test "ADMIN_TOKEN's filing has no account, and a namesake's has their own" {
  with_server(() => {
    rosa = file_as_rosa().rosa
    expect file_year(2024).json_at("filed_by") == by_admin
    namesake = add_coordinator("Rosa Diaz")
    expect namesake.id != rosa.id
      and file_year(2023, by: namesake.client).json_at("filed_by") == namesake.filed_by
  })
}

test "a filing keeps its filer after their token is revoked or replaced, and after a restart" {
  with_server(() => {
    filed = file_as_rosa()
    filings = [
      filed.first,
      filed.amend_as_omar(),
      file_year(2024),
      file_year(2023, by: add_coordinator("Rosa Diaz").client),
    ]

    expect admin().delete("/accounts/{filed.rosa.id}/token").status() == 204
    token = admin().post("/accounts/{filed.omar.id}/token", "").text_at("token")
    kill()
    start([])
    for made in filings {
      path = "/reports/{made.int_at("year")}/filings/{made.int_at("filing")}"
      expect scene.with_token("Omar", token).get(path).body == made.body
    }
  })
}

test "a filer's name is kept as it was typed, and a funder gets all of the filing but that" {
  with_server(() => {
    _ = add_city()
    name: Str = each("Rosa Diaz", " zoë  \"Z\" O’Neil\\李 ", "Administrator")
    body = json.object().put("name", name).put("role", "coordinator").finish()
    id = admin().post("/accounts", body).int_at("id")
    filer = scene.with_token("filer", admin().post("/accounts/{id}/token", "").text_at("token"))
    (_, funder) = scene.add_account("Fund", "funder")

    filed = file_year(2025, by: filer)
    expect filed.text_at("filed_by.name") == name
    nameless = filed.body.replace(filed.json_at("filed_by"), "\{\"account_id\":{id},\"name\":null}")
    for path in ["/reports/2025", "/reports/2025/filings/1"] {
      expect funder.get(path).body == nameless
    }

    expect funder.get("/reports/2025/filings").json_at("items") == "[{nameless}]"
  })
}

fn Person.with_key(self, key: Str) -> Person {
  Person { ..self, client: @client.with_header("idempotency-key", key) }
}

// A key is its sender's own, so it makes no difference if they choose the same.
test "of two coordinators who file at once, the filing is by the one who got it" {
  with_server(() => {
    people = [
      add_coordinator("Rosa Diaz").with_key("filing-2025-first-try"),
      add_coordinator("Omar Haddad").with_key(each("filing-2025-first-try", "filing-2025-by-omar")),
    ]
    replies = tasks.map_index(2, i => file_year(2025, by: people[i].client))
    (won, lost) = if replies[0].status() == 201 { (0, 1) } else { (1, 0) }
    filed = replies[won]

    expect filed.status() == 201 and filed.json_at("filed_by") == people[won].filed_by
    expect_refused(replies[lost], 409, "already_filed")
    expect file_year(2025, by: people[won].client).body == filed.body
    expect_refused(file_year(2025, by: people[lost].client), 409, "already_filed")
    expect read_pages("/reports/2025/filings", 1) == [filed.body]
  })
}

test "filings of different years that arrive at once are each by their own caller" {
  with_server(() => {
    _ = add_city()
    people = ["Rosa Diaz", "Omar Haddad", "Rosa Diaz"].map(name => add_coordinator(name))
      + [Person { id: 0, client: admin(), filed_by: by_admin }]
    replies = tasks.map_index(4, i => file_year(2022 + i, by: people[i].client))
    for i, person in people {
      expect replies[i].json_at("filed_by") == person.filed_by
      expect read_pages("/reports/{2022 + i}/filings", 1) == [replies[i].body]
    }
  })
}

// These are the rows that the build before `filed_by` saved.
test "a filing from before filers were saved has none, and can be amended" {
  added = `"learners":1,"minutes":120,"learners_with_gain":0,"levels_gained":0,"transfers":0,`
    + `"exits":1,"returns":0,"learners_who_returned":0`
  as_filed = `{"year":2025,"filing":1,"first_day":"2025-07-01","last_day":"2026-06-30",`
    + `"as_of":"2027-01-07","exit_after_days":90,"open_periods":0,`
    + "\"city\":\{\"hours\":2.00,{added}},"
    + "\"sites\":[\{\"site\":\{\"id\":1,\"name\":\"School 1\"},\"hours\":2.00,{added}}]}"
  share = "\{\"city\":\{{added}},\"sites\":[\{\"site_id\":1,{added}}]}"
  inserts: List<Sql> = [
    """
      insert into site (name) values ('School 1');
      insert into class (site_id, name) values (1, 'Evening');
      insert into learner (created_at) values (now());
      insert into enrollment (site_id, learner_id, name, name_key, born_on)
      values (1, 1, 'Ana Lima', 'analima', '1990-05-17');
      insert into attendance values (1, '2025-09-08', 1, 120)
      """,
    """
      insert into filing values (2025, 1, '2025-07-01', '2026-06-30', '2027-01-07', 90, 0,
        {as_filed}::text::jsonb -> 'city', {as_filed}::text::jsonb -> 'sites')
      """,
    "insert into filed_share values (2025, 1, 1, {share}::text::jsonb)",
    "insert into filed_enrollment values (2025, 1, 1, 1)",
  ]
  older_data.with_rows(:before_filers, inserts, () => {
    (rosa, omar) = (add_coordinator("Rosa Diaz"), add_coordinator("Omar Haddad"))
    (_, funder) = scene.add_account("Fund", "funder")
    for client in [rosa.client, funder] { expect client.get("/reports/2025").body == as_filed }
    expect_refused(amend(2025, "correction", by: omar.client), 409, "nothing_changed")

    school = older_data.open_school(1)
    _ = school.send_register("2025-09-15", [1], 120)
    second = amend(2025, "late_records", by: omar.client)
    expect second.int_at("filing") == 2 and second.json_at("filed_by") == omar.filed_by
    expect rosa.client.get("/reports/2025/filings/1").body == as_filed
    expect read_pages("/reports/2025/filings", 1) == [as_filed, second.body]
  })
}
