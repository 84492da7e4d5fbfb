import ./history { LevelTest }

fn attending(learner_id: Int, classes: [(Day, Int)], tests: [LevelTest] = []) -> History {
  History(
    learner_id,
    classes.map(((day, site_id)) => Visit { day, site_id, minutes: 90 }),
    tests,
    [],
  )
}

// As of day 300, when ten silent days end a period.
fn tally_of(year: Span, learners: [History]) -> Tally {
  var tally = Tally(year)
  for learner in learners { tally.add(learner, 10, 300) }
  tally
}

const first_year = Span { first: 0, last: 99 }
const second_year = Span { first: 100, last: 199 }

test "a learner counts at each of their sites, and once in the city" {
  ana = attending(1, [(10, 1), (15, 2), (50, 1), (80, 2)])
  tally = tally_of(first_year, [ana, attending(2, [(99, 2)]), attending(3, [(100, 2)])])
  expect tally.city == Figures {
    learners: 2,
    minutes: 450,
    transfers: 1,
    exits: 4,
    returns: 2,
    learners_who_returned: 1,
  }

  expect tally.sites.map((site_id, figures) => (site_id, figures.learners)) == [(1, 1), (2, 2)]
}

test "a period runs on into the next year, which gets its gain and its exit" {
  tests = [
    LevelTest { day: 95, site_id: 1, level: 2 },
    LevelTest { day: 100, site_id: 1, level: 4 },
  ]
  ana = attending(1, [(95, 1), (100, 1)], tests)
  expect tally_of(first_year, [ana]).city == Figures { learners: 1, minutes: 90 }
  expect tally_of(second_year, [ana]).city
    == Figures { learners: 1, minutes: 90, learners_with_gain: 1, levels_gained: 2, exits: 1 }
}

test "an exit is in the year of the last class, though the silence ran out in the next" {
  ana = attending(1, [(99, 1), (199, 1), (205, 1)])
  expect tally_of(first_year, [ana]).city == Figures { learners: 1, minutes: 90, exits: 1 }
  expect tally_of(second_year, [ana]).city
    == Figures { learners: 1, minutes: 90, returns: 1, learners_who_returned: 1 }
}
