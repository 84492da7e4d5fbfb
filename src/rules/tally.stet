// Adds up a funding year's figures, for the city and for each site, one learner at a time.
import json { Json }
import ./days { Day, Span }
import ./events { Event }
import ./history { History, Visit }
import ./periods { SilenceLimit }

pub data Figures is Json {
  learners: Int = 0,  // who attended a class
  minutes: Int = 0,
  learners_with_gain: Int = 0,
  levels_gained: Int = 0,
  transfers: Int = 0,
  exits: Int = 0,
  returns: Int = 0,
  learners_who_returned: Int = 0,
}

// Adds one learner's classes and events.
fn Figures.add(edit self, visits: [Visit], happened: [Event]) {
  levels = happened.sum(event => if event.kind is :gained(gained) { gained } else { 0 })
  returns = happened.count(event => event.kind is :returned)

  @learners += Int(not visits.is_empty())
  @minutes += visits.sum(visit => Int(visit.minutes))
  @learners_with_gain += Int(levels > 0)
  @levels_gained += levels
  @transfers += happened.count(event => event.kind is :transferred)
  @exits += happened.count(event => event.kind is :exited)
  @returns += returns
  @learners_who_returned += Int(returns > 0)
}

pub type Tally {
  pub readonly year: Span,
  pub readonly city: Figures = Figures {},
  pub readonly sites: Map<Int, Figures> = Map(),
  counted: Set<Int> = Set(),  // The ids of the learners in the city's total.
}
  // Each learner counts once.
  claim @city.learners == @counted.size

pub fn Tally.new(year: Span) -> Tally {
  claim result.year == year and result.counted.is_empty() and result.city.minutes == 0

  Tally { year }
}

pub fn Tally.add(edit self, history: History, limit: SilenceLimit, today: Day) {
  require not @counted.has(history.learner_id)

  // A learner counts just if they attended in the year, at however many sites and in however many
  // periods, and so do all of those minutes.
  claim every id: Int {
    @counted.has(id)
      == ((old @counted).has(id)
        or (id == history.learner_id and any visit in history.visits { @year.has(visit.day) }))
  }

  claim @city.minutes
    == old @city.minutes
      + history.visits.filter(visit => @year.has(visit.day)).sum(visit => Int(visit.minutes))
  claim @year == old @year

  year = @year
  visits = history.visits.filter(visit => year.has(visit.day))
  happened = events.derive(history, limit, today).filter(event => year.has(event.day))

  if not visits.is_empty() { @counted.add(history.learner_id) }
  @city.add(visits, happened)
  add_by_site(edit @sites, visits, happened)
}

fn add_by_site(edit sites: Map<Int, Figures>, visits: [Visit], happened: [Event]) {
  var site_ids = Set<Int>()
  for visit in visits { site_ids.add(visit.site_id) }
  for event in happened { site_ids.add(event.site_id) }

  for site_id in site_ids {
    sites.get_or_insert(site_id, Figures {}).add(
      visits.filter(visit => visit.site_id == site_id),
      happened.filter(event => event.site_id == site_id),
    )
  }
}
