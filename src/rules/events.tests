import ./history { LevelTest, Visit }

const north = 1
const south = 2

// As of day 30, when five silent days end a period.
fn story(classes: [(Day, Int)], tests: [LevelTest] = []) -> List<(Int, Int, Kind)> {
  visits = classes.map(((day, site_id)) => Visit { day, site_id, minutes: 60 })
  learner = History(1, visits, tests, [])
  derive(learner, 5, 30).map(event => (Int(event.day), event.site_id, event.kind))
}

test "changing schools is a transfer, and never an exit" {
  expect story([(20, north), (25, south), (28, north), (29, south)]) == [(25, south, :transferred)]
}

test "starting at two schools on one day is no transfer" {
  expect story([(28, north), (28, south), (29, south)]) == []
}

test "an exit belongs to the school that was left, and a return to the one that was joined" {
  expect story([(10, north), (28, south)]) == [(10, north, :exited), (28, south, :returned)]
}

test "a gain may span a transfer, but not an exit" {
  tests = [
    LevelTest { day: 20, site_id: north, level: 1 },
    LevelTest { day: 28, site_id: south, level: 3 },
  ]
  expect story([(20, north), (24, north), (28, south)], tests)
    == [(28, south, :transferred), (28, south, :gained(2))]
  expect story([(20, north), (28, south)], tests) == [(20, north, :exited), (28, south, :returned)]
}
