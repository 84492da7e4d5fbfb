// Finds level gains. A gain is a test that beats the best earlier one in the same period.
import ./days { Span }
import ./history { History, LevelTest }

pub data Gain { from: LevelTest, to: LevelTest }

pub fn Gain.levels(self) -> Int { @to.level - @from.level }

// The gains within one period, earliest first.
pub fn within(history: History, period: Span) -> List<Gain> {
  claim every gain in result { is_gain(history.tests, period, gain) }
  claim every gain in result { is_from_best(history.tests, period, gain) }
  claim every gain in result { is_best_of_day(history.tests, gain.to) }
  claim is_rising(result)
  claim every taken in history.tests { is_counted(history.tests, period, taken, result) }

  var gains = List<Gain>(), best: LevelTest? = none
  for at, taken in history.tests {
    // `best` is the best of the period's tests so far.
    invariant if best is some(top) {
      history.tests[..at].has(top) and period.has(top.day)
    } else {
      gains.is_empty()
    }

    invariant every done in history.tests[..at] {
      if period.has(done.day) { best is some(top) and done.level <= top.level }
    }

    if not period.has(taken.day) { continue }
    if best is some(from) {
      if taken.level <= from.level { continue }
      gains.push(Gain { from, to: taken })
    }

    best = taken
  }

  gains
}

// A gain needs two of the learner's tests, on different days of one period.
pub spec fn is_gain(tests: [LevelTest], period: Span, gain: Gain) -> Bool {
  tests.has(gain.from)
    and tests.has(gain.to)
    and period.first <= gain.from.day < gain.to.day <= period.last
    and gain.from.level < gain.to.level
}

// It's measured from the best earlier test, so falling back and recovering is no gain.
pub spec fn is_from_best(tests: [LevelTest], period: Span, gain: Gain) -> Bool {
  every earlier in tests {
    if period.first <= earlier.day < gain.to.day { earlier.level <= gain.from.level }
  }
}

// Of a day's tests only the best counts, and a tie goes to the site with the lowest id.
pub spec fn is_best_of_day(tests: [LevelTest], taken: LevelTest) -> Bool {
  every other in tests {
    if other.day == taken.day {
      other.level < taken.level or (other.level == taken.level and taken.site_id <= other.site_id)
    }
  }
}

// No level is counted twice.
spec fn is_rising(gains: [Gain]) -> Bool {
  every i in 0..gains.size, j in i + 1..gains.size { gains[i].to.level <= gains[j].from.level }
}

// No gain is missed: a test that beats all of the period's earlier ones has a gain on its day.
spec fn is_counted(tests: [LevelTest], period: Span, taken: LevelTest, gains: [Gain]) -> Bool {
  if period.has(taken.day) and beats_all_earlier(tests, period, taken) {
    any gain in gains { gain.to.day == taken.day and gain.to.level >= taken.level }
  }
}

spec fn beats_all_earlier(tests: [LevelTest], period: Span, taken: LevelTest) -> Bool {
  (any earlier in tests { period.first <= earlier.day < taken.day }) and every earlier in tests {
    if period.first <= earlier.day < taken.day { earlier.level < taken.level }
  }
}
