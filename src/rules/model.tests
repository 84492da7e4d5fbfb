// Compares the figures with a slow model that lives through the calendar a day at a time. The model
// is written from the spec's words, and calls none of the rules.
import format
import ./days { Span }
import ./history { History, LevelTest, Visit }
import ./shares { Ledger, Share, SiteShare }
import ./tally { Figures, Tally }

// Few values, so that records often meet on a day, at a site or at the limit.
pub type SmallDay = Int where 0 <= it <= 24
pub type SmallSite = Int where 1 <= it <= 3
pub type SmallLevel = Int where 1 <= it <= 4
pub type SmallLimit = Int where 1 <= it <= 6
pub type Length = Int where 0 <= it <= 5

pub data Records {
  classes: List<(SmallDay, SmallSite)>,
  tests: List<(SmallDay, SmallSite, SmallLevel)>,
  absences: List<(SmallDay, Length)>,
}

pub const today = 24

// The first and last class of each period, and whether it has ended.
fn model_periods(records: Records, limit: Int) -> List<(Int, Int, Bool)> {
  var found = List<(Int, Int, Bool)>(), is_participating = false, silent = 0
  for day in 0..=today {
    if records.classes.any(class => class.0 == day) {
      if not is_participating { found.push((day, day, false)) }
      found[found.size - 1].1 = day
      is_participating = true
      silent = 0
    } else if is_participating and day < today {
      if not records.absences.any(((first, length)) => first <= day <= first + length) {
        silent += 1
      }

      if silent == limit {
        found[found.size - 1].2 = true
        is_participating = false
      }
    }
  }

  found
}

// One learner's figures, at one site or else in the whole city.
pub fn model_figures(records: Records, limit: Int, year: Span, site: Int?) -> Figures {
  var figures = Figures {}
  for (day, at) in records.classes {
    if counts(day, at, year, site) { figures.minutes += 30 + day }
  }

  for number, (first, last, has_ended) in model_periods(records, limit) {
    inside = records.classes.filter(class => first <= class.0 <= last).sorted()
    if number > 0 and counts(first, inside[0].1, year, site) { figures.returns += 1 }
    if has_ended and counts(last, inside[inside.size - 1].1, year, site) { figures.exits += 1 }

    for at in 1..=3 {
      arrival = inside.first_where(class => class.1 == at) else continue
      if arrival.0 > first and counts(arrival.0, at, year, site) { figures.transfers += 1 }
    }

    for day in first..=last {
      before = records.tests.filter(t => first <= t.0 < day).map(t => Int(t.2)).max() else continue
      best = records.tests.filter(t => t.0 == day).min_by(t => (-t.2, t.1)) else continue
      if best.2 > before and counts(day, best.1, year, site) {
        figures.levels_gained += best.2 - before
      }
    }
  }

  figures.learners = Int(figures.minutes > 0)
  figures.learners_with_gain = Int(figures.levels_gained > 0)
  figures.learners_who_returned = Int(figures.returns > 0)
  figures
}

pub fn model_share(records: Records, limit: Int, year: Span) -> Share? {
  var share = Share { city: model_figures(records, limit, year, none), sites: [] }
  for site_id in 1..=3 {
    figures = model_figures(records, limit, year, site_id)
    if figures != Figures {} {
      share.sites.push(SiteShare { site_id, figures: format.Flat(figures) })
    }
  }

  if share.city == Figures {} { none } else { share }
}

pub fn model_is_open(records: Records, limit: Int, year: Span) -> Bool {
  (_, last, has_ended) = model_periods(records, limit).last() else return false
  year.first <= last <= year.last and not has_ended
}

// The day of the learner's last class and their silent days since, unless they've left.
pub fn model_silence(records: Records, limit: Int) -> (Int, Int)? {
  (last, _) = try records.classes.max()
  var silent = 0
  for day in last + 1..today {
    if not records.absences.any(((first, length)) => first <= day <= first + length) { silent += 1 }
  }

  if silent < limit { (last, silent) } else { none }
}

fn counts(day: Int, at: Int, year: Span, site: Int?) -> Bool {
  year.first <= day <= year.last and (site is none or site == at)
}

fn Records.history(self) -> History {
  History(
    1,
    @classes.map(((day, site_id)) => Visit { day, site_id, minutes: 30 + day }),
    @tests.map(((day, site_id, level)) => LevelTest { day, site_id, level }),
    @absences.map(((first, length)) => Span { first, last: first + length }),
  )
}

test "a learner's figures agree with the model" (records: Records, limit: SmallLimit) {
  year = Span { first: 6, last: 18 }
  var figures = Tally(year)
  figures.add(records.history(), limit, today)

  expect figures.city == model_figures(records, limit, year, none)
  expect figures.open_periods == Int(model_is_open(records, limit, year))
  for site in 1..=3 {
    expect (figures.sites.get(site) else Figures {}) == model_figures(records, limit, year, site)
  }
}

test "a learner's share agrees with the model" (records: Records, limit: SmallLimit) {
  year = Span { first: 6, last: 18 }
  var ledger = Ledger(year, keeps_shares: true)
  ledger.add(records.history(), limit, today)
  expect ledger.shares.first()?.share.value == model_share(records, limit, year)
}
