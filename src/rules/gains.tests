import ./days { Day }
import ./history { Level }

// The levels before and after each gain, in a period from day 10 to day 20.
fn gains_of(tests: [(Day, Level)]) -> List<(Int, Int)> {
  taken = tests.map(((day, level)) => LevelTest { day, site_id: 1, level })
  within(History(1, [], taken, []), Span { first: 10, last: 20 })
    .map(gain => (Int(gain.from.level), Int(gain.to.level)))
}

test "a gain needs two tests within the period" {
  expect gains_of([]) == [] and gains_of([(15, 3)]) == []
  expect gains_of([(10, 1), (20, 3)]) == [(1, 3)]
  expect gains_of([(9, 1), (20, 3)]) == []
  expect gains_of([(10, 1), (21, 3)]) == []
}

test "a higher level from before the period doesn't hide a gain" {
  expect gains_of([(5, 6), (10, 1), (12, 2)]) == [(1, 2)]
}

test "a level that's lost and regained counts once" {
  expect gains_of([(10, 3), (11, 2), (12, 3)]) == []
  expect gains_of([(14, 4), (13, 3), (12, 2), (11, 3), (10, 2)]) == [(2, 3), (3, 4)]
}

test "of two tests on one day, only the better counts" {
  expect gains_of([(10, 1), (10, 2)]) == []
  expect gains_of([(10, 1), (12, 2), (12, 3), (12, 3)]) == [(1, 3)]
}
