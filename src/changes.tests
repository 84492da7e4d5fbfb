import keys
import server/scenarios
import ./rules/tally { Figures }
import ./sample_city { add_city, first_shares, one_class, share_at }
import ./scene { admin, amend, expect_refused, file_year, read_pages, with_server }

with scenarios
with Keys, KeyChecks = scene.fake_keys()

// ## What a change shows

// A change, as a client reads it.
data Listed is Json { learner_id: Int, filed: Share?, now: Share?, enrollments: List<Named> }
data Named is Json { id: Int, learner_id: Int, name: Text }

fn changes_in(year: Int) -> List<Listed> {
  read_pages("/reports/{year}/changes", 2).map(item => json.decode<Listed>(item))
}

test "the changes show who explains a difference, with the enrollments that they had or have" {
  with_server(() => {
    city = add_city()
    expect_refused(admin().get("/reports/2025/changes"), 409, "not_filed")
    _ = file_year(2025)
    expect changes_in(2025) == []

    city.mend_records()
    [ana_filed, anna_filed, bo_filed] = first_shares() else panic("there are three")
    ana = Named { id: 1, learner_id: 1, name: "Ana Lima" }
    anna = Named { id: 2, learner_id: 1, name: "Anna Lima" }
    at_second = Figures { ..one_class, transfers: 1, exits: 1 }
    ana_now = Share {
      city: Figures { ..ana_filed.city, minutes: 360, transfers: 1 },
      sites: share_at(1, Figures { ..ana_filed.city, exits: 0 }).sites
        + share_at(2, at_second).sites,
    }

    expect changes_in(2025) == [
      Listed { learner_id: 1, filed: ana_filed, now: ana_now, enrollments: [ana, anna] },
      Listed { learner_id: 2, filed: anna_filed, now: none, enrollments: [anna] },
      Listed {
        learner_id: 3,
        filed: bo_filed,
        now: share_at(2, Figures { learners: 1, minutes: 240 }),
        enrollments: [Named { id: 3, learner_id: 3, name: "Bo Vo" }],
      },
    ]
    expect admin().get("/reports/2025/changes").json_at("items.1.now") == "null"
    expect admin().get("/reports/2025/changes?after=nonsense").status() == 400
  })
}

test "a class that moves to another site is a change, though the city's figures are the same" {
  with_server(() => {
    (north, south) = (scene.add_school("North"), scene.add_school("South"))
    north.teach(north.enroll("Ana"), ["2025-09-08"])
    _ = file_year(2025)
    _ = north.send_register("2025-09-08", [])
    south.teach(south.enroll("Ana"), ["2025-09-08"])

    added = Figures { learners: 1, minutes: 90, exits: 1 }
    expect changes_in(2025).map(change => (change.filed, change.now))
      == [(some(share_at(1, added)), some(share_at(2, added)))]
    expect amend(2025, "correction").status() == 201
  })
}

test "a learner who had no share at the filing is shown with the enrollments that they had then" {
  with_server(() => {
    (north, south) = (scene.add_school("North"), scene.add_school("South"))
    (ana_north, ana_south) = (north.enroll("Ana"), south.enroll("Ana"))
    _ = file_year(2025)
    _ = scene.split(ana_south.id)
    north.teach(ana_north, ["2025-09-08"])

    expect changes_in(2025)
        .map(change => change.enrollments.map(named => (named.id, named.learner_id)))
      == [[(1, 1), (2, 2)]]
    expect admin().get("/reports/2025/changes").json_at("items.0.filed") == "null"
  })
}

test "the changes have those who were joined, lost their only class or came back the next year" {
  with_server(() => {
    schools = scene.add_schools(3)
    for (at, name, day) in [
      (0, "Ana Lima", "2025-09-08"),
      (1, "Anna Lima", "2025-09-15"),
      (2, "Bo Vo", "2025-09-08"),
      (0, "Eva Ruiz", "2026-06-01"),
    ] {
      _ = schools[at].send_register(day, [schools[at].enroll(name).id], 120)
    }

    _ = file_year(2025)
    _ = scene.join(2, 1)
    _ = schools[2].send_register("2025-09-08", [])
    _ = schools[0].send_register("2026-07-06", [4], 120)

    left = Figures { ..one_class, exits: 1 }
    expected: List<(Int, Figures?, Figures?)> = [
      (1, left, Figures { ..left, minutes: 240, transfers: 1 }),
      (2, left, none),
      (3, left, none),
      (4, left, one_class),
    ]
    expect changes_in(2025).map(change => (change.learner_id, change.filed?.city, change.now?.city))
      == expected
  })
}

test "splitting a learner's only enrollment is a change, from their old id to their new one" {
  with_server(() => {
    school = scene.add_schools(3)[0]
    ana = school.enroll("Ana Lima")
    _ = school.send_register("2025-09-08", [ana.id], 120)
    first = file_year(2025)
    new_id = scene.split(ana.id).int_at("learner_id")

    share = share_at(1, Figures { ..one_class, exits: 1 })
    named = Named { id: ana.id, learner_id: new_id, name: "Ana Lima" }
    expect changes_in(2025) == [
      Listed { learner_id: ana.learner_id, filed: share, now: none, enrollments: [named] },
      Listed { learner_id: new_id, filed: none, now: share, enrollments: [named] },
    ]
    page = admin().get("/reports/2025/changes")
    expect page.json_at("items.0.now") == "null" and page.json_at("items.1.filed") == "null"

    second = amend(2025, "correction")
    expect second.int_at("filing") == 2 and second.json_at("city") == first.json_at("city")
  })
}

// ## How a page finds its learners

// The first id, those on both sides of the end of each range, and one that's far beyond.
fn ids_at_edges() -> List<Int> {
  var ids: List<Int> = [1], end = 0
  for size in range_sizes + [1_000_000] {
    end += size
    ids.extend([end, end + 1])
  }

  ids
}

type Cause = class_on_first_day | class_on_last_day | class_removed | gain_without_a_class

test "each changed learner is listed once and in order, however far apart their ids are" {
  with_server(() => {
    north = scene.add_school("North")
    _ = scene.set_policy(1000, 60)
    learners = ids_at_edges().map(id => {
      scene.set_next_learner_id(id)
      north.enroll("Learner {id}")
    })

    (cause, present) = (each(Cause.all), learners.map(learner => learner.id))
    for day in ["2025-06-30", "2026-07-01"] { _ = north.send_register(day, present) }
    if cause is :class_removed { _ = north.send_register("2025-09-08", present) }
    _ = file_year(2025)
    expect read_pages("/reports/2025/changes", 1) == []

    match cause {
      :class_on_first_day => _ = north.send_register("2025-07-01", present)
      :class_on_last_day => _ = north.send_register("2026-06-30", present)
      :class_removed => _ = north.send_register("2025-09-08", [])
      :gain_without_a_class => for learner in learners {
        _ = north.send_test(learner, "2025-06-30", 1)
        _ = north.send_test(learner, "2025-07-01", 2)
      }
    }

    for limit in [1, 3, 200] {
      listed = read_pages("/reports/2025/changes", limit)
      expect listed.map(item => json.parse(item).at("learner_id").int()) == ids_at_edges()
    }
  })
}

test "a city with no learners has no changes" {
  with_server(() => {
    _ = file_year(2025)
    expect read_pages("/reports/2025/changes", 1) == []
  })
}
