// All that's been recorded about one learner, at every site. It has no name in it.
import sql { Row }
import ./days { Day, Span }
import ./silence { Absences }

pub type Minutes = Int where 1 <= it <= 24 * 60

// One class that the learner attended.
pub data Visit is Row { day: Day, site_id: Int, minutes: Minutes }

// On the city's own scale, where a higher level is better.
pub type Level = Int where 0 <= it <= 1000

pub data LevelTest is Row { day: Day, site_id: Int, level: Level }

pub type History {
  pub readonly learner_id: Int,
  pub readonly visits: List<Visit>,
  pub readonly tests: List<LevelTest>,
  pub readonly absences: Absences,
}
  claim every i in 0..@visits.size, j in i..@visits.size { @visits[i].day <= @visits[j].day }

  // Records that tie are in the order of their sites.
  claim every i in 0..@visits.size, j in i..@visits.size {
    if @visits[i].day == @visits[j].day { @visits[i].site_id <= @visits[j].site_id }
  }

  claim every i in 0..@tests.size, j in i..@tests.size {
    if @tests[i].day == @tests[j].day and @tests[i].level == @tests[j].level {
      @tests[i].site_id <= @tests[j].site_id
    }
  }

  // Of a day's tests, the best comes first.
  claim every i in 0..@tests.size, j in i..@tests.size {
    @tests[i].day < @tests[j].day
      or (@tests[i].day == @tests[j].day and @tests[i].level >= @tests[j].level)
  }

// The records may come in any order. The absences are those that were approved.
pub fn History.new(
  learner_id: Int,
  visits: [Visit],
  tests: [LevelTest],
  absences: [Span],
) -> History {
  claim result.learner_id == learner_id
  claim is_permutation(result.visits, visits)
  claim is_permutation(result.tests, tests)
  claim is_permutation(result.absences.spans, absences)

  History {
    learner_id,
    visits: visits.sorted_by(visit => (visit.day, visit.site_id)),
    tests: tests.sorted_by(taken => (taken.day, -taken.level, taken.site_id)),
    absences: Absences(absences),
  }
}

pub fn History.visits_in(self, span: Span) -> [Visit] {
  claim result == @visits.filter(visit => span.has(visit.day))

  start = @visits.partition_point(visit => visit.day < span.first)
  end = @visits.partition_point(visit => visit.day <= span.last)
  @visits[start..end]
}
