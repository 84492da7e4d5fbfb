// The small city that the tests of filings and their changes begin with.
import format
import ./rules/shares { Share, SiteShare }
import ./rules/tally { Figures }
import ./scene { Enrolled, School }

pub data City { second: School, ana: Enrolled, anna: Enrolled, bo: Enrolled }

// In 2025, Ana gains a level at School 1, and moves to School 2, which misspells her as Anna. Bo
// attends School 2 once, and an approved absence then keeps his period open.
pub fn add_city() -> City {
  (first, second) = (scene.add_school("School 1"), scene.add_school("School 2"))
  (ana, anna, bo) = (first.enroll("Ana Lima"), second.enroll("Anna Lima"), second.enroll("Bo Vo"))
  for (day, level) in [("2025-09-08", 2), ("2025-11-24", 3)] {
    _ = first.send_register(day, [ana.id], 120)
    _ = first.send_test(ana, day, level)
  }

  _ = second.send_register("2026-01-12", [anna.id], 120)
  _ = second.send_register("2026-06-15", [bo.id], 120)
  _ = scene.set_status(second.plan_absence(bo, "2026-06-16", "2030-12-31").int_at("id"), "approved")
  City { second, ana, anna, bo }
}

// Joins Anna to Ana, and enters a late class of Bo's.
pub fn City.mend_records(self) {
  expect scene.join(@anna.id, @ana.learner_id).status() == 200
  expect @second.send_register("2026-06-08", [@bo.id], 120).status() == 204
}

// A share that's all at one site.
pub fn share_at(site_id: Int, added: Figures) -> Share {
  Share { city: added, sites: [SiteShare { site_id, figures: format.Flat(added) }] }
}

pub const one_class = Figures { learners: 1, minutes: 120 }

// Ana's, Anna's and Bo's shares of 2025, before the records are mended.
pub fn first_shares() -> List<Share> {
  [
    share_at(1, Figures {
      learners: 1,
      minutes: 240,
      learners_with_gain: 1,
      levels_gained: 1,
      exits: 1,
    }),
    share_at(2, Figures { ..one_class, exits: 1 }),
    share_at(2, one_class),
  ]
}
