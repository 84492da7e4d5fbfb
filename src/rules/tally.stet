// Adds up a funding year's figures, for the city and for each site, one learner at a time.
import json { Json }
import ./days { Day, Span }
import ./events { Event }
import ./history { History, Visit }
import ./periods { SilenceLimit }

pub data Figures is Json {
  learners: Int = 0,  // who attended a class
  minutes: Int = 0,
  learners_with_gain: Int = 0,
  levels_gained: Int = 0,
  transfers: Int = 0,
  exits: Int = 0,
  returns: Int = 0,
  learners_who_returned: Int = 0,
}

// What each figure means: how much one learner's classes and events add to it.
pub spec fn grew_by(before: Figures, after: Figures, visits: [Visit], happened: [Event]) -> Bool {
  after.learners == before.learners + Int(visits.size > 0)
    and after.minutes == before.minutes + visits.sum(visit => Int(visit.minutes))
    and after.learners_with_gain
      == before.learners_with_gain + Int(happened.any(event => event.kind is :gained(_)))
    and after.levels_gained
      == before.levels_gained
        + happened.sum(event => if event.kind is :gained(levels) { levels } else { 0 })
    and after.transfers == before.transfers + happened.count(event => event.kind is :transferred)
    and after.exits == before.exits + happened.count(event => event.kind is :exited)
    and after.returns == before.returns + happened.count(event => event.kind is :returned)
    and after.learners_who_returned
      == before.learners_who_returned + Int(happened.any(event => event.kind is :returned))
}

spec fn gains_are_positive(happened: [Event]) -> Bool {
  every event in happened {
    if event.kind is :gained(levels) { levels > 0 }
  }
}

// Adds one learner's classes and events.
fn Figures.add(edit self, visits: [Visit], happened: [Event]) {
  proved require gains_are_positive(happened)
  claim grew_by(old self, self, visits, happened)

  levels = happened.sum(event => if event.kind is :gained(gained) { gained } else { 0 })
  returns = happened.count(event => event.kind is :returned)

  @learners += Int(not visits.is_empty())
  @minutes += visits.sum(visit => Int(visit.minutes))
  @learners_with_gain += Int(levels > 0)
  @levels_gained += levels
  @transfers += happened.count(event => event.kind is :transferred)
  @exits += happened.count(event => event.kind is :exited)
  @returns += returns
  @learners_who_returned += Int(returns > 0)
}

pub type Tally {
  pub readonly year: Span,
  pub readonly city: Figures = Figures {},
  pub readonly sites: Map<Int, Figures> = Map(),
  pub readonly open_periods: Int = 0,
  pub readonly added: Set<Int> = Set(),  // The ids of all the learners who've been looked at.
  counted: Set<Int> = Set(),             // The ids of the learners in the city's total.
}
  // Each learner counts once.
  claim @city.learners == @counted.size
  claim every id in @counted { @added.has(id) }

pub fn Tally.new(year: Span) -> Tally {
  claim result.year == year and result.added.is_empty() and result.counted.is_empty()
  claim result.city == Figures {} and result.sites.is_empty() and result.open_periods == 0

  Tally { year }
}

pub fn Tally.at_site(self, site_id: Int) -> Figures {
  claim result == figures_at(@sites, site_id)

  @sites.get(site_id) else Figures {}
}

pub spec fn figures_at(sites: Map<Int, Figures>, site_id: Int) -> Figures {
  sites.get(site_id) else Figures {}
}

pub fn Tally.add(edit self, history: History, limit: SilenceLimit, today: Day) {
  require not @added.has(history.learner_id)
  claim every id: Int {
    @added.has(id) == ((old @added).has(id) or id == history.learner_id)
  }

  // A learner counts just if they attended in the year, at however many sites and in however many
  // periods.
  claim every id: Int {
    @counted.has(id)
      == ((old @counted).has(id)
        or (id == history.learner_id and any visit in history.visits { @year.has(visit.day) }))
  }

  claim @year == old @year
  claim @open_periods == old @open_periods + Int(periods.is_open_in(history, @year, limit, today))

  // The city gets all of the learner's classes and events in the year, and each site its own.
  spec classes = history.visits.filter(visit => (old @year).has(visit.day))
  spec turns = events.derive(history, limit, today).filter(event => (old @year).has(event.day))
  claim grew_by(old @city, @city, classes, turns)
  claim every site_id: Int {
    grew_by(
      figures_at(old @sites, site_id),
      figures_at(@sites, site_id),
      classes.filter(visit => visit.site_id == site_id),
      turns.filter(event => event.site_id == site_id),
    )
  }

  // So a learner with no class and no test in the year needn't be looked at.
  claim if not has_records_in(history, @year) {
    @city == old @city
      and @open_periods == old @open_periods
      and every id: Int { figures_at(@sites, id) == figures_at(old @sites, id) }
  }

  // Changing schools is never reported as an exit or a return, and no gain spans an exit.
  claim is_fair_to(history, limit, today, old @city, @city)
  claim every id: Int {
    is_fair_to(history, limit, today, figures_at(old @sites, id), figures_at(@sites, id))
  }

  prove not @counted.has(history.learner_id)
  year = @year
  visits = history.visits.filter(visit => year.has(visit.day))
  happened = events.derive(history, limit, today).filter(event => year.has(event.day))

  prove if not has_records_in(history, year) { visits.size == 0 and happened.size == 0 }

  @added.add(history.learner_id)
  @open_periods += Int(periods.is_open_in(history, year, limit, today))
  if not visits.is_empty() { @counted.add(history.learner_id) }
  @city.add(visits, happened)
  prove @city.learners == @counted.size
  add_by_site(edit @sites, visits, happened)

  proof growth_is_fair(history, limit, today, old @city, @city, visits, happened)
  prove every id: Int {
    is_fair_to(history, limit, today, figures_at(old @sites, id), figures_at(@sites, id))
  } by {
    growth_is_fair(
      history,
      limit,
      today,
      figures_at(old @sites, id),
      figures_at(@sites, id),
      visits.filter(visit => visit.site_id == id),
      happened.filter(event => event.site_id == id),
    )
  }
}

spec fn has_records_in(history: History, year: Span) -> Bool {
  (any visit in history.visits { year.has(visit.day) })
    or any taken in history.tests { year.has(taken.day) }
}

fn add_by_site(edit sites: Map<Int, Figures>, visits: [Visit], happened: [Event]) {
  proved require gains_are_positive(happened)
  claim every id: Int {
    grew_by(
      figures_at(old sites, id),
      figures_at(sites, id),
      visits.filter(visit => visit.site_id == id),
      happened.filter(event => event.site_id == id),
    )
  }

  var site_ids = Set<Int>()
  for visit in visits { site_ids.add(visit.site_id) }
  for event in happened { site_ids.add(event.site_id) }
  prove every visit in visits { site_ids.has(visit.site_id) }
  prove every event in happened { site_ids.has(event.site_id) }
  prove every id: Int {
    if not site_ids.has(id) {
      visits.filter(visit => visit.site_id == id) == []
        and happened.filter(event => event.site_id == id) == []
    }
  } by {
    filter_none(visits, visit => visit.site_id == id)
    filter_none(happened, event => event.site_id == id)
  }

  for site_id in site_ids {
    invariant every id: Int {
      if site_ids.has(id) and not _rest.has(id) {
        grew_by(
          figures_at(old sites, id),
          figures_at(sites, id),
          visits.filter(visit => visit.site_id == id),
          happened.filter(event => event.site_id == id),
        )
      } else {
        figures_at(sites, id) == figures_at(old sites, id)
      }
    }

    sites.get_or_insert(site_id, Figures {}).add(
      visits.filter(visit => visit.site_id == site_id),
      happened.filter(event => event.site_id == site_id),
    )
  }
}

// This is worded from the learner's side, and says nothing of periods or events. An exit or a
// return needs a long silence from every school, and a gain two tests with no such silence between
// them.
pub spec fn is_fair_to(
  history: History,
  limit: Int,
  today: Int,
  before: Figures,
  after: Figures,
) -> Bool {
  opaque

  (after.exits == before.exits
      or any visit in history.visits { events.stayed_away_after(history, limit, today, visit.day) })
    and (after.returns == before.returns
      or any visit in history.visits { events.stayed_away_before(history, limit, visit.day) })
    and (after.levels_gained == before.levels_gained
      or any from in history.tests, to in history.tests {
        from.day < to.day
          and from.level < to.level
          and events.kept_coming(history, limit, from.day, to.day)
      })
}

proof fn growth_is_fair(
  history: History,
  limit: SilenceLimit,
  today: Day,
  before: Figures,
  after: Figures,
  visits: [Visit],
  happened: [Event],
) {
  require every event in happened { events.is_fair(history, limit, today, event) }
  require grew_by(before, after, visits, happened)
  claim is_fair_to(history, limit, today, before, after)

  prove after.exits == before.exits or any event in happened { event.kind is :exited }
}
