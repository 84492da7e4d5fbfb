// The turns in a learner's story that a report counts, each with its day and its site.
import ./days { Day }
import ./gains
import ./history { History }
import ./periods { Period }

// A transfer is a first class at another site, within a period.
pub type Kind = returned | transferred | exited | gained(Int)

pub data Event { day: Day, site_id: Int, kind: Kind }

// `periods` are those that were derived from this history.
pub fn in_periods(history: History, periods: [Period]) -> List<Event> {
  var events = List<Event>()
  for at, period in periods { events.append(in_period(history, period, is_return: at > 0)) }
  events
}

fn in_period(history: History, period: Period, is_return: Bool) -> List<Event> {
  visits = history.visits_in(period.span)
  first = visits.first() else panic("a period begins with a class")

  var events = List<Event>(), sites = Set<Int>()
  if is_return {
    events.push(Event { day: first.day, site_id: first.site_id, kind: :returned })
  }

  for visit in visits {
    is_new_site = sites.add(visit.site_id)
    if is_new_site and visit.day > first.day {
      events.push(Event { day: visit.day, site_id: visit.site_id, kind: :transferred })
    }
  }

  for gain in gains.within(history, period.span) {
    events.push(Event { day: gain.to.day, site_id: gain.to.site_id, kind: :gained(gain.levels()) })
  }

  if period.exited_on is some(day) {
    events.push(Event { day, site_id: visits[visits.size - 1].site_id, kind: :exited })
  }

  events
}
