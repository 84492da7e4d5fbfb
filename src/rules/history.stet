// All that's been recorded about one learner, at every site. It has no name in it.
import ./days { Day, Span }
import ./silence { Absences }

pub type Minutes = Int where 1 <= it <= 24 * 60

// One class that the learner attended.
pub data Visit { day: Day, site_id: Int, minutes: Minutes }

pub type History {
  pub readonly learner_id: Int,
  pub readonly visits: List<Visit>,
  pub readonly absences: Absences,
}
  claim every i in 0..@visits.size, j in i..@visits.size { @visits[i].day <= @visits[j].day }

// The records may come in any order. The absences are those that were approved.
pub fn History.new(learner_id: Int, visits: [Visit], absences: [Span]) -> History {
  claim result.learner_id == learner_id
  claim is_permutation(result.visits, visits)
  claim is_permutation(result.absences.spans, absences)

  History {
    learner_id,
    visits: visits.sorted_by(visit => (visit.day, visit.site_id)),
    absences: Absences(absences),
  }
}
