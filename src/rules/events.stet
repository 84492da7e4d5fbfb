// The turns in a learner's story that a report counts, each with its day and its site.
import ./days { Day, Span }
import ./gains { Gain }
import ./history { History, LevelTest, Visit }
import ./periods { Period, SilenceLimit }
import ./silence

// A transfer is a first class at another site, within a period.
pub type Kind = returned | transferred | exited | gained(Int)

pub data Event { day: Day, site_id: Int, kind: Kind }

pub fn derive(history: History, limit: SilenceLimit, today: Day) -> List<Event> {
  // The list has all that happened in the learner's periods, once each, and nothing else.
  claim every event: Event {
    result.has(event) == any at, period in periods.derive(history, limit, today) {
      happened(history, period, at > 0, event)
    }
  }

  claim has_no_repeats(result)

  // Each is on the day of a class or a test.
  claim every event in result {
    is_at_class(history.visits, event) or any taken in history.tests { taken.day == event.day }
  }

  claim every event in result { is_fair(history, limit, today, event) } by { cases event.kind }

  derived = periods.derive(history, limit, today)
  spec spans = history.absences.spans

  // The silence between two periods is part of that between any class before it and any after.
  prove every i in 1..derived.size, visit in history.visits {
    if visit.day > derived[i - 1].span.last {
      periods.is_long_silence(history, limit, derived[i - 1].span.last, visit.day)
    }
  } by {
    prove derived[i].span.first <= visit.day
    prove periods.is_long_silence(history, limit, derived[i - 1].span.last, derived[i].span.first)
    silence.grows_with_stretch(
      spans,
      derived[i - 1].span.last + 1,
      derived[i - 1].span.last + 1,
      derived[i].span.first,
      visit.day,
    )
  }

  prove every i in 1..derived.size, visit in history.visits {
    if visit.day < derived[i].span.first {
      periods.is_long_silence(history, limit, visit.day, derived[i].span.first)
    }
  } by {
    prove visit.day <= derived[i - 1].span.last
    prove periods.is_long_silence(history, limit, derived[i - 1].span.last, derived[i].span.first)
    silence.grows_with_stretch(
      spans,
      visit.day + 1,
      derived[i - 1].span.last + 1,
      derived[i].span.first,
      derived[i].span.first,
    )
  }

  in_periods(history, derived)
}

// This is worded from the learner's side, and doesn't depend on how periods are drawn. Changing
// schools is never an exit or a return, which need a long silence from every school. A gain is the
// difference between two of their tests, with no such silence in between.
pub spec fn is_fair(history: History, limit: Int, today: Int, event: Event) -> Bool {
  match event.kind {
    :transferred => true
    :exited =>
      is_at_class(history.visits, event) and stayed_away_after(history, limit, today, event.day)
    :returned =>
      is_at_class(history.visits, event) and stayed_away_before(history, limit, event.day)
    :gained(levels) => levels > 0 and any from in history.tests, to in history.tests {
      from.day < to.day
        and to.day == event.day
        and levels == to.level - from.level
        and kept_coming(history, limit, from.day, to.day)
    }
  }
}

pub spec fn stayed_away_after(history: History, limit: Int, today: Int, day: Int) -> Bool {
  ((any visit in history.visits { visit.day > day })
      or periods.is_long_silence(history, limit, day, today))
    and every visit in history.visits {
      if visit.day > day { periods.is_long_silence(history, limit, day, visit.day) }
    }
}

pub spec fn stayed_away_before(history: History, limit: Int, day: Int) -> Bool {
  (any visit in history.visits { visit.day < day }) and every visit in history.visits {
    if visit.day < day { periods.is_long_silence(history, limit, visit.day, day) }
  }
}

// They had begun by the first day and hadn't finished before the last, and no long silence between
// two classes reaches into those days.
pub spec fn kept_coming(history: History, limit: Int, first: Int, last: Int) -> Bool {
  visits = history.visits
  (any visit in visits { visit.day <= first })
    and (any visit in visits { last <= visit.day })
    and every i in 1..visits.size {
      if first < visits[i].day and visits[i - 1].day < last {
        not periods.is_long_silence(history, limit, visits[i - 1].day, visits[i].day)
      }
    }
}

// What each kind of event means. If a day has several sites, a return goes to the one with the
// lowest id, and an exit to the highest.
pub spec fn happened(history: History, period: Period, is_return: Bool, event: Event) -> Bool {
  match event.kind {
    :returned =>
      is_return and event.day == period.span.first and is_at_lowest_site(history.visits, event)
    :transferred => is_transfer(history.visits, period.span, event)
    :exited => period.exited_on == event.day and is_at_highest_site(history.visits, event)
    :gained(_) => is_gain(history.tests, period.span, event)
  }
}

pub spec fn is_at_class(visits: [Visit], event: Event) -> Bool {
  any visit in visits { visit.day == event.day and visit.site_id == event.site_id }
}

spec fn is_at_lowest_site(visits: [Visit], event: Event) -> Bool {
  is_at_class(visits, event) and every visit in visits {
    if visit.day == event.day { event.site_id <= visit.site_id }
  }
}

spec fn is_at_highest_site(visits: [Visit], event: Event) -> Bool {
  is_at_class(visits, event) and every visit in visits {
    if visit.day == event.day { event.site_id >= visit.site_id }
  }
}

spec fn is_transfer(visits: [Visit], period: Span, event: Event) -> Bool {
  event.kind is :transferred
    and period.first < event.day <= period.last
    and is_at_class(visits, event)
    and every visit in visits {
      if period.first <= visit.day < event.day { visit.site_id != event.site_id }
    }
}

spec fn is_gain(tests: [LevelTest], period: Span, event: Event) -> Bool {
  event.kind is :gained(levels) and any from in tests, to in tests {
    gains.is_gain(tests, period, Gain { from, to })
      and gains.is_from_best(tests, period, Gain { from, to })
      and gains.is_best_of_day(tests, to)
      and to.day == event.day
      and to.site_id == event.site_id
      and levels == to.level - from.level
  }
}

pub spec fn has_no_repeats(events: [Event]) -> Bool {
  every i in 0..events.size, j in i + 1..events.size { events[i] != events[j] }
}

spec fn is_well_formed(history: History, period: Period) -> Bool {
  periods.attended_on(history, period.span.first)
    and periods.attended_on(history, period.span.last)
    and (period.exited_on is none or period.exited_on == period.span.last)
}

fn in_periods(history: History, derived: [Period]) -> List<Event> {
  proved require every period in derived { is_well_formed(history, period) }
  proved require every i in 0..derived.size, j in i + 1..derived.size {
    derived[i].span.last < derived[j].span.first
  }

  claim every event: Event {
    result.has(event) == any at, period in derived { happened(history, period, at > 0, event) }
  }

  claim has_no_repeats(result)

  var events = List<Event>()
  for at, period in derived { events.append(in_period(history, period, is_return: at > 0)) }

  events
}

fn in_period(history: History, period: Period, is_return: Bool) -> List<Event> {
  proved require is_well_formed(history, period)
  claim every event: Event {
    result.has(event) == happened(history, period, is_return, event)
  }

  claim every event in result { period.span.has(event.day) }
  claim has_no_repeats(result)

  visits = history.visits_in(period.span)
  first = visits.first() else panic("a period begins with a class")

  var events = List<Event>()
  if is_return {
    events.push(Event { day: first.day, site_id: first.site_id, kind: :returned })
  }

  events.append(transfers_in(history, period.span))
  events.append(gains_in(history, period.span))
  if period.exited_on is some(day) {
    events.push(Event { day, site_id: visits[visits.size - 1].site_id, kind: :exited })
  }

  events
}

fn transfers_in(history: History, period: Span) -> List<Event> {
  claim every event: Event {
    result.has(event) == is_transfer(history.visits, period, event)
  }

  claim has_no_repeats(result)

  visits = history.visits_in(period)
  var events = List<Event>(), sites = Set<Int>()
  for at, visit in visits {
    invariant every site_id: Int {
      sites.has(site_id) == any i in 0..at { visits[i].site_id == site_id }
    }

    invariant every event in events {
      sites.has(event.site_id) and is_transfer(history.visits, period, event)
    }

    invariant every event: Event {
      if sites.has(event.site_id) and is_transfer(history.visits, period, event) {
        events.has(event)
      }
    }

    is_new_site = sites.add(visit.site_id)
    if is_new_site and visit.day > period.first {
      events.push(Event { day: visit.day, site_id: visit.site_id, kind: :transferred })
    }
  }

  events
}

fn gains_in(history: History, period: Span) -> List<Event> {
  claim every event: Event { result.has(event) == is_gain(history.tests, period, event) }
  claim has_no_repeats(result)

  gains.within(history, period)
    .map(gain => Event { day: gain.to.day, site_id: gain.to.site_id, kind: :gained(gain.levels()) })
}
