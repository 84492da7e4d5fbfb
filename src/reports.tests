import keys
import tasks
import server/scenarios { anonymous, wait }
import ./scene { admin, figures, read_report, set_policy, while_reports_are_slow, with_server }

with scenarios
with Keys, KeyChecks = scene.fake_keys()

test "a funder gets each year's hours, gains and returns, with no names" {
  with_server(() => {
    (north, south) = (scene.add_school("North"), scene.add_school("South"))
    (_, funder) = scene.add_account("Fund", "funder")

    // Ana leaves North in June, and returns at South in the next year. Her tests span the exit.
    (ana_north, ana_south) = (north.enroll("Ana Lima"), south.enroll("Ana Lima"))
    north.teach(ana_north, ["2026-06-30"])
    south.teach(ana_south, ["2027-02-01"])
    _ = north.send_test(ana_north, "2026-06-30", 1)
    _ = south.send_test(ana_south, "2027-02-01", 2)

    // Bo moves from North to South without a break, and gains two levels.
    (bo_north, bo_south) = (north.enroll("Bo Chen"), south.enroll("Bo Chen"))
    north.teach(bo_north, ["2026-07-01"])
    south.teach(bo_south, ["2026-09-01"])
    _ = north.send_test(bo_north, "2026-07-01", 3)
    _ = south.send_test(bo_south, "2026-09-01", 5)

    names = ["learners", "minutes", "levels_gained", "transfers", "exits", "returns"]
    expect figures(funder.get("/reports/2025"), names) == [1, 90, 0, 0, 1, 0]

    report = funder.get("/reports/2026")
    expect figures(report, names) == [2, 270, 2, 1, 1, 1]
    expect figures(report, names, of: "sites.0") == [1, 90, 0, 0, 0, 0]
    expect figures(report, names, of: "sites.1") == [2, 180, 2, 1, 1, 1]
    expect report.json_at("city.hours") == "4.50" and report.text_at("last_day") == "2027-06-30"
    expect not report.contains("Lima") and not report.contains("Chen")

    expect funder.get("/learners/{ana_north.learner_id}").status() == 403
    expect funder.get("/enrollments").status() == 403
    expect anonymous().get("/reports/2026").status() == 401

    _ = set_policy(90, 60, month: 1)
    expect figures(funder.get("/reports/2026"), names) == [2, 270, 2, 1, 2, 0]
  })
}

test "a learner whose next school spaces her name differently has transferred" {
  with_server(() => {
    (north, south) = (scene.add_school("North"), scene.add_school("South"))
    _ = scene.add_school("East")
    (ana_north, ana_south) = (north.enroll("Ana De La Cruz"), south.enroll("Ana Delacruz"))
    _ = north.send_register("2025-09-08", [ana_north.id], 120)
    _ = south.send_register("2025-10-06", [ana_south.id], 120)
    _ = north.send_test(ana_north, "2025-09-08", 2)
    _ = south.send_test(ana_south, "2025-10-06", 3)

    report = read_report(2025)
    names = ["learners", "transfers", "levels_gained", "exits", "returns"]
    expect figures(report, names) == [1, 1, 1, 1, 0]
    expect report.json_at("city.hours") == "4.00"
    expect report.int_at("sites.0.exits") == 0 and report.int_at("sites.1.exits") == 1
    expect ana_north.learner_id == ana_south.learner_id
  })
}

test "a gain is reported in a year with no class, if an absence keeps the period going" {
  with_server(() => {
    north = scene.add_school("North")
    ana = north.enroll("Ana")
    north.teach(ana, ["2025-06-30", "2026-07-01"])
    _ = scene.set_status(
      north.plan_absence(ana, "2025-07-01", "2026-06-30").int_at("id"),
      "approved",
    )
    _ = north.send_test(ana, "2025-06-30", 1)
    _ = north.send_test(ana, "2026-06-30", 2)
    expect figures(read_report(2025), ["learners", "levels_gained"]) == [0, 1]
  })
}

test "a new silence limit changes a past year's report, which says what limit it used" {
  with_server(() => {
    north = scene.add_school("North")
    north.teach(north.enroll("Ana"), ["2025-09-01", "2025-11-01"])
    for (limit, returns) in [(90, 0), (30, 1)] {
      _ = set_policy(limit, 20)
      report = read_report(2025)
      expect report.int_at("exit_after_days") == limit and report.int_at("city.returns") == returns
    }
  })
}

test "an open period counts in the year of the learner's latest class, until they exit" {
  with_server(() => {
    north = scene.add_school("North")
    (ana, bo) = (north.enroll("Ana"), north.enroll("Bo"))
    north.teach(ana, ["2026-06-30"])
    north.teach(bo, ["2026-06-29", "2027-02-01"])
    absence = north.plan_absence(ana, "2026-07-01", "2030-12-31").int_at("id")
    for (status, open) in [("approved", [1, 1]), ("declined", [0, 1])] {
      _ = scene.set_status(absence, status)
      expect [2025, 2026].map(year => read_report(year).int_at("open_periods")) == open
    }
  })
}

test "a year with no records has zeros, and an impossible one isn't found" {
  with_server(() => {
    _ = scene.add_school("North")
    for year in [1900, 9998] { expect read_report(year).int_at("sites.0.learners") == 0 }

    for year in ["1899", "9999", "soon"] { expect admin().get("/reports/{year}").status() == 404 }
  })
}

// Each funder asks for this many reports at once, and gets them all after `meanwhile` has run.
fn with_reports_waiting(funder_count: Size, each_asks: Size, meanwhile: concurrent fn()) {
  funders = List.filled_by(funder_count, i => scene.add_account("Fund {i}", "funder").1)
  count = funder_count * each_asks
  _ = tasks.map_index(count + 1, max_tasks: count + 1, i => {
    if i < count {
      wait(1s)
      expect funders[i % funder_count].get("/reports/2026").status() == 200
    } else {
      while_reports_are_slow(() => {
        wait(2s)
        meanwhile()
      })
    }
  })
}

test "a teacher can save a register while funders wait for many reports" {
  with_server(() => {
    north = scene.add_school("North")
    ana = north.enroll("Ana")
    (funder_count, each_asks) = each((1, 20), (10, 2))
    with_reports_waiting(Size(funder_count), Size(each_asks), () => {
      expect north.send_register("2027-02-01", [ana.id]).status() == 204
    })
  })
}

test "one funder's reports leave a turn for a teacher's at-risk list" {
  with_server(() => {
    north = scene.add_school("North")
    with_reports_waiting(1, 20, () => { expect north.teacher.get("/at-risk").status() == 200 })
  })
}

test "a report that has waited four minutes for its turn is refused" {
  with_server(() => {
    funder = scene.add_account("Fund", "funder").1.with_timeout(10m)
    statuses = tasks.map_index(4, i => {
      if i == 0 {
        while_reports_are_slow(() => wait(250s))
        return none
      }

      wait(1s * i)
      some(funder.get("/reports/2026").status())
    })

    expect statuses == [none, some(200), some(200), some(429)]
  })
}
