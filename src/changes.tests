// How a page finds its learners. filings.tests and histories.tests check what a change shows.
import keys
import server/scenarios
import ./scene { with_server }

with scenarios
with Keys, KeyChecks = scene.fake_keys()

// The first id, those on both sides of the end of each range, and one that's far beyond.
fn ids_at_edges() -> List<Int> {
  var ids: List<Int> = [1], end = 0
  for size in range_sizes {
    end += size else 1_000_000
    ids.extend([end, end + 1])
  }

  ids
}

type Cause = class_on_first_day | class_on_last_day | class_removed | gain_without_a_class

test "each changed learner is listed once and in order, however far apart their ids are" {
  with_server(() => {
    north = scene.add_school("North")
    _ = scene.set_policy(1000, 60)
    learners = ids_at_edges().map(id => {
      scene.set_next_learner_id(id)
      north.enroll("Learner {id}")
    })

    (cause, present) = (each(Cause.all), learners.map(learner => learner.id))
    for day in ["2025-06-30", "2026-07-01"] { _ = north.send_register(day, present) }
    if cause is :class_removed { _ = north.send_register("2025-09-08", present) }
    _ = scene.file_year(2025)
    expect scene.read_pages("/reports/2025/changes", 1) == []

    match cause {
      :class_on_first_day => _ = north.send_register("2025-07-01", present)
      :class_on_last_day => _ = north.send_register("2026-06-30", present)
      :class_removed => _ = north.send_register("2025-09-08", [])
      :gain_without_a_class => for learner in learners {
        _ = north.send_test(learner, "2025-06-30", 1)
        _ = north.send_test(learner, "2025-07-01", 2)
      }
    }

    for limit in [1, 3, 200] {
      listed = scene.read_pages("/reports/2025/changes", limit)
      expect listed.map(item => json.parse(item).at("learner_id").int()) == ids_at_edges()
    }
  })
}

test "a city with no learners has no changes" {
  with_server(() => {
    _ = scene.file_year(2025)
    expect scene.read_pages("/reports/2025/changes", 1) == []
  })
}
