import keys
import tasks
import server/scenarios { Reply, TestClient, anonymous, kill, move_clock, start, wait }
import server/test_db
import ./rules/shares { LearnerShare }
import ./sample_city { add_city, first_shares }
import ./scene {
  admin, amend, by_admin, expect_refused, figures, file_year, read_pages, read_report, set_policy,
  with_server,
}

with scenarios
with Keys, KeyChecks = scene.fake_keys()

const headline: [Str] = ["learners", "minutes", "levels_gained", "transfers", "exits", "returns"]

test "everyone gets the report that was filed, whatever happens afterward" {
  with_server(() => {
    city = add_city()
    (_, funder) = scene.add_account("Fund", "funder")
    unfiled = funder.get("/reports/2025").body
    expect funder.get("/reports/2025/filings").int_at("items.size") == 0

    filed = file_year(2025)
    expect filed.status() == 201
    expect filed.body.replace("\"filing\":1,\"filed_by\":{by_admin},", "") == unfiled
    expect filed.int_at("filing") == 1 and filed.text_at("as_of") == "2027-03-01"
    expect figures(filed, headline) == [3, 480, 1, 0, 2, 0]
      and filed.json_at("city.hours") == "8.00"
    expect filed.int_at("open_periods") == 1
    expect_refused(file_year(2025), 409, "already_filed")

    city.mend_records()
    _ = set_policy(60, 30, month: 10)
    _ = scene.add_school("School 3")
    move_clock(48h)
    for path in ["/reports/2025", "/reports/2025/filings/1"] {
      expect funder.get(path).body == filed.body and anonymous().get(path).status() == 401
    }

    expect funder.get("/reports/2025/filings").json_at("items") == "[{filed.body}]"
    for path in ["2025/filings/2", "2025/filings/0", "2024/filings/1"] {
      expect funder.get("/reports/{path}").status() == 404
    }
  })
}

test "a filing's learners stay as they were, while the draft follows the records" {
  with_server(() => {
    city = add_city()
    expect admin().get("/reports/2025/draft").body == read_report(2025).body
    _ = file_year(2025)

    listed = admin().get("/reports/2025/filings/1/learners")
    expect json.decode<List<LearnerShare>>(listed.json_at("items"))
        .map(item => (item.learner_id, item.share.value))
      == List.filled_by(3, at => (at + 1, first_shares()[at]))
    bo = `"learners":1,"minutes":120,"learners_with_gain":0,"levels_gained":0,"transfers":0,`
      + `"exits":0,"returns":0,"learners_who_returned":0`
    expect listed.json_at("items.2.share")
      == "\{\"city\":\{{bo}},\"sites\":[\{\"site_id\":2,{bo}}]}"
    expect admin().get("/reports/2025/filings/2/learners").status() == 404

    city.mend_records()
    _ = set_policy(60, 30, month: 10)
    expect admin().get("/reports/2025/filings/1/learners").body == listed.body
    expect admin().get("/learners/{city.ana.learner_id}").int_at("periods.size") == 2

    draft = admin().get("/reports/2025/draft")
    expect figures(draft, headline) == [2, 600, 1, 1, 1, 0]
      and draft.int_at("exit_after_days") == 90
    expect draft.text_at("first_day") == "2025-07-01" and draft.text_at("last_day") == "2026-06-30"
    expect not draft.contains("filing")
  })
}

test "an amendment needs a year that's over and filed, a known reason and a change" {
  with_server(() => {
    _ = add_city()
    _ = file_year(2025)
    expect_refused(amend(2025, "correction"), 409, "nothing_changed")
    expect amend(2025, "oops").status() == 400
    expect_refused(amend(2026, "correction"), 409, "year_not_over")
    expect_refused(amend(2024, "correction"), 409, "not_filed")

    // None of these is a change of a share, or of the year's own limit.
    third = scene.add_school("School 3")
    third.teach(third.enroll("Bo Vo"), ["2027-02-01"])
    _ = set_policy(60, 30, month: 1)
    expect admin().get("/reports/2025/draft").int_at("open_periods") == 0
    expect_refused(amend(2025, "late_records"), 409, "nothing_changed")
  })
}

test "an amendment keeps the year's limit unless it's for a new one, and earlier filings stay" {
  with_server(() => {
    city = add_city()
    (_, funder) = scene.add_account("Fund", "funder")
    first = file_year(2025)
    city.mend_records()
    _ = set_policy(60, 30)

    second = amend(2025, "late_records")
    expect second.status() == 201 and second.int_at("filing") == 2
    expect second.text_at("reason") == "late_records" and second.int_at("exit_after_days") == 90
    expect figures(second, headline) == [2, 600, 1, 1, 1, 0]
    expect funder.get("/reports/2025").body == second.body
    expect funder.get("/reports/2025/filings/1").body == first.body
    expect admin().get("/reports/2025/changes").int_at("items.size") == 0

    third = amend(2025, "new_limit")
    expect third.int_at("filing") == 3 and third.int_at("exit_after_days") == 60
    expect figures(third, headline) == [2, 600, 0, 1, 2, 1]
    expect_refused(amend(2025, "new_limit"), 409, "nothing_changed")

    _ = set_policy(90, 60)
    expect admin().get("/reports/2025/draft").int_at("exit_after_days") == 60

    kill()
    start([])
    made = [first, second, third].map(reply => reply.body)
    expect funder.get("/reports/2025/filings").json_at("items") == "[{made.join(",")}]"
    expect read_pages("/reports/2025/filings", 2) == made
  })
}

test "a new limit is a change by itself, and so is a share that's gone" {
  with_server(() => {
    city = add_city()
    _ = file_year(2025)
    _ = set_policy(91, 60)
    expect amend(2025, "new_limit").json_at("city")
      == admin().get("/reports/2025/filings/1").json_at("city")

    _ = city.second.send_register("2026-06-15", [])
    expect amend(2025, "correction").int_at("city.learners") == 2
  })
}

// 100 silent days lie between the two classes.
test "years that were filed under different limits disagree about a silence, until one is amended" {
  with_server(() => {
    school = scene.add_schools(3)[0]
    ana = school.enroll("Ana Lima")
    for day in ["2025-05-30", "2025-09-08"] { _ = school.send_register(day, [ana.id], 120) }
    _ = file_year(2024)
    _ = set_policy(120, 60)
    _ = file_year(2025)
    expect figures(read_report(2024), ["exits"]) == [1]
    expect figures(read_report(2025), ["returns", "exits"]) == [0, 1]

    expect amend(2024, "new_limit").status() == 201
    expect figures(read_report(2024), ["exits"]) == [0]
    expect figures(admin().get("/reports/2024/filings/1"), ["exits"]) == [1]
  })
}

test "of two amendments that are sent at once, the second finds nothing changed" {
  with_server(() => {
    city = add_city()
    _ = file_year(2025)
    city.mend_records()
    replies = tasks.map_index(2, _ => amend(2025, "correction")).sorted_by(reply => reply.status())
    expect replies[0].int_at("filing") == 2
    expect_refused(replies[1], 409, "nothing_changed")
  })
}

test "only a coordinator files, or sees who is behind the figures" {
  with_server(() => {
    _ = add_city()
    _ = file_year(2025)
    (_, client) = scene.add_account("Other", each("teacher", "funder"))
    expect file_year(2024, by: client).status() == 403
    for path in ["filings/1/learners", "draft", "changes"] {
      expect client.get("/reports/2025/{path}").status() == 403
    }
  })
}

fn learner_ids(items: [Text]) -> List<Int> {
  items.map(item => json.parse(item).at("learner_id").int())
}

test "of two coordinators who file at once, one succeeds, and the pages list each learner once" {
  with_server(() => {
    north = scene.add_school("North")
    ids = List.filled_by(600, number => north.enroll("Learner {number}").id)
    _ = north.send_register("2025-09-08", ids, 120)
    coordinators = ["Cora", "Carl"].map(name => scene.add_account(name, "coordinator").1)

    replies = tasks
      .map_index(2, i => file_year(2025, by: coordinators[i]))
      .sorted_by(reply => reply.status())
    expect replies[0].status() == 201 and replies[0].int_at("city.learners") == 600
    expect replies[0].json_at("city.hours") == "1200.00"
    expect_refused(replies[1], 409, "already_filed")
    expect read_pages("/reports/2025/filings", 1) == [replies[0].body]
    expect learner_ids(read_pages("/reports/2025/filings/1/learners", 200)) == ids

    // Every third learner's class is corrected to 90 minutes.
    present = ids.map(
      id => json.object()
        .put("enrollment_id", id)
        .put("minutes", if id % 3 == 0 { 90 } else { 120 })
        .finish()
    )
    register = "\{\"present\":[{present.join(",")}]}"
    expect north.teacher.put("/classes/{north.class_id}/registers/2025-09-08", register).status()
      == 204
    expect read_report(2025).json_at("city.hours") == "1200.00"
    expect admin().get("/reports/2025/draft").json_at("city.hours") == "1100.00"
    for limit in [30, 66, 200] {
      expect learner_ids(read_pages("/reports/2025/changes", limit))
        == ids.filter(id => id % 3 == 0)
    }
  })
}

test "a filing that's repeated with the same key is made once" {
  with_server(() => {
    _ = add_city()
    keyed = admin().with_header("idempotency-key", "filing-2025-first-try")
    replies = tasks.map_index(2, _ => file_year(2025, by: keyed)) + [file_year(2025, by: keyed)]
    filed = admin().get("/reports/2025/filings/1").body
    expect replies.all(reply => reply.status() == 201 and reply.body == filed)
    expect_refused(file_year(2024, by: keyed), 409, "key_reused")
  })
}

fn count_filed_rows() -> List<Text> {
  test_db.rows("""
    select (select count(*) from filing), (select count(*) from filed_share),
      (select count(*) from filed_enrollment)
    """)[0]
    .map(cell => cell else panic("a count isn't null"))
}

test "whatever fails, a filing is saved whole or not at all, and a retry makes just one" {
  set_time_limit(120s)
  with_server(() => {
    _ = add_city()
    keyed = admin().with_header("idempotency-key", "filing-2025-first-try")
    reply = simulate(() => file_year(2025, by: keyed))
    saved = count_filed_rows()
    expect saved == ["1", "3", "3"] or (saved == ["0", "0", "0"] and reply.end is not :status(201))

    expect file_year(2025, by: keyed).int_at("filing") == 1
    expect count_filed_rows() == ["1", "3", "3"]
    expect read_report(2025).json_at("filed_by") == by_admin
  })
}

// Holds a filing up after its long read has begun, until `meanwhile` has run.
fn file_slowly(client: TestClient, year: Int, meanwhile: concurrent fn()) -> Reply {
  replies = tasks.map_index(2, i => {
    if i == 0 {
      wait(1s)
      return some(file_year(year, by: client))
    }

    scene.while_reports_are_slow(() => {
      wait(2s)
      meanwhile()
    })

    none
  })

  replies[0] else panic("the first task files")
}

test "a filing has one moment's records, and holds up no teacher" {
  with_server(() => {
    city = add_city()
    filed = file_slowly(admin(), 2025, () => {
      expect city.second.send_register("2026-06-08", [city.bo.id], 120).status() == 204
    })

    expect figures(filed, headline) == [3, 480, 1, 0, 2, 0]
  })
}

test "a filing begins again if the policy changes before it's saved" {
  with_server(() => {
    _ = add_city()
    filed = file_slowly(admin(), 2025, () => { _ = set_policy(60, 30, month: 10) })
    expect filed.text_at("first_day") == "2025-10-01" and filed.int_at("exit_after_days") == 60
    expect figures(filed, headline) == [3, 360, 0, 0, 2, 1]
  })
}

test "a filing isn't saved if its token is revoked while it's worked out" {
  with_server(() => {
    _ = add_city()
    (id, cora) = scene.add_account("Cora", "coordinator")
    refused = file_slowly(cora, 2025, () => { _ = admin().delete("/accounts/{id}/token") })
    expect refused.status() == 401 and admin().get("/reports/2025/filings/1").status() == 404
  })
}

test "a filed year's report doesn't wait for those that are being worked out" {
  with_server(() => {
    _ = add_city()
    _ = file_year(2024)
    _ = file_slowly(admin(), 2025, () => { expect read_report(2024).status() == 200 })
  })
}

fn copy_filing(year: Int, number: Int, first_day: Str, last_day: Str) -> Int {
  db.execute("""
    insert into filing
      (year, number, first_day, last_day, as_of, exit_after_days, open_periods, city, sites, reason)
    select {year}, {number}, {first_day}::text::date, {last_day}::text::date, as_of, 90, 0, city, sites,
      case when {number} > 1 then 'correction' end
    from filing limit 1
    """)
}

test "the database refuses to change a filing, or to add one whose dates don't fit" {
  with_server(() => {
    _ = add_city()
    _ = scene.set_policy(90, 60, month: 12)
    _ = file_year(2024)
    with db.Pool = db.new_pool(), db.Db = test_db.of_scene() {
      expect db.execute("update filing set open_periods = 7") fails _
      expect db.execute("update filing set filed_by = null") fails _
      expect db.execute("update filed_share set share = '\{}'") fails _
      expect db.execute("delete from filed_share") fails _
      expect db.execute("update filed_enrollment set learner_id = 1") fails _
      expect db.execute("delete from filed_enrollment") fails _

      expect copy_filing(2023, 1, "2023-12-01", each("2024-11-29", "2024-12-01")) fails _
      expect copy_filing(2025, 1, each("2025-11-30", "2025-12-02"), "2026-06-30") fails _
      expect copy_filing(2024, 2, "2024-12-01", "2025-07-31") fails _

      // This one has no shares to keep it from being deleted.
      expect copy_filing(2025, 1, "2025-12-01", "2026-01-31") succeeds
      expect db.execute("delete from filing where year = 2025") fails _
    }
  })
}
