// A learner's share is what they add to a year's report.
import format
import json { Json }
import sql { Row }
import ./days { Day, Span }
import ./events
import ./history { History }
import ./periods { SilenceLimit }
import ./tally { Figures, Tally }

pub data Share is Json { city: Figures, sites: List<SiteShare> }
pub data SiteShare is Json { site_id: Int, figures: format.Flat<Figures> }

spec fn in_city(share: Share?) -> Figures { share?.city else Figures {} }

spec fn at_site(share: Share?, site_id: Int) -> Figures {
  found = share else return Figures {}
  listed_at(found.sites, site_id)
}

spec fn listed_at(sites: [SiteShare], site_id: Int) -> Figures {
  site = sites.first_where(site => site.site_id == site_id) else return Figures {}
  site.figures.value
}

// Each site is there once, by id, and only if any of its figures isn't zero.
spec fn are_tidy(sites: [SiteShare]) -> Bool {
  (every i in 0..sites.size, j in i + 1..sites.size { sites[i].site_id < sites[j].site_id })
    and every site in sites { site.figures.value != Figures {} }
}

pub fn share_of(history: History, year: Span, limit: SilenceLimit, today: Day) -> Share? {
  // It's all of the learner's classes and events in the year, and each site has its own.
  spec classes = history.visits.filter(visit => year.has(visit.day))
  spec turns = events.derive(history, limit, today).filter(event => year.has(event.day))
  claim tally.grew_by(Figures {}, in_city(result), classes, turns)
  claim every site_id: Int {
    tally.grew_by(
      Figures {},
      at_site(result, site_id),
      classes.filter(visit => visit.site_id == site_id),
      turns.filter(event => event.site_id == site_id),
    )
  }

  // Someone who adds nothing has no share.
  claim if result is some(share) {
    are_tidy(share.sites) and (share.city != Figures {} or share.sites.size > 0)
  }

  var alone = Tally(year)
  alone.add(history, limit, today)
  sites = list_sites(alone.sites)
  if alone.city == Figures {} and sites.is_empty() { return none }
  Share { city: alone.city, sites }
}

fn list_sites(sites: Map<Int, Figures>) -> List<SiteShare> {
  claim are_tidy(result)
  claim every site_id: Int {
    listed_at(result, site_id) == tally.figures_at(sites, site_id)
  }

  sites.keys()
    .filter(site_id => sites[site_id] != Figures {})
    .sorted()
    .map(site_id => SiteShare { site_id, figures: format.Flat(sites[site_id]) })
}

pub data LearnerShare is Json, Row { learner_id: Int, share: json.AsText<Share> }

// A year's figures, and who is behind them. Only a filing needs the shares, so an ordinary report
// doesn't spend time on them.
pub type Ledger {
  pub readonly tally: Tally,
  pub readonly keeps_shares: Bool,
  pub readonly shares: List<LearnerShare> = [],
}
  // The shares add up to every figure, for the city and for each site.
  claim if @keeps_shares { add_up_in_city(@shares, @tally.city) }
  claim if @keeps_shares {
    every site_id: Int {
      add_up_at(@shares, site_id, tally.figures_at(@tally.sites, site_id))
    }
  }

pub fn Ledger.new(year: Span, keeps_shares: Bool) -> Ledger {
  Ledger { tally: Tally(year), keeps_shares }
}

pub fn Ledger.add(edit self, history: History, limit: SilenceLimit, today: Day) {
  // A share is kept under its own learner's id.
  claim if @keeps_shares and share_of(history, @tally.year, limit, today) is some(share) {
    @shares
      == old @shares + [LearnerShare { learner_id: history.learner_id, share: json.AsText(share) }]
  } else {
    @shares == old @shares
  }

  @tally.add(history, limit, today)
  if @keeps_shares and share_of(history, @tally.year, limit, today) is some(share) {
    @shares.push(LearnerShare { learner_id: history.learner_id, share: json.AsText(share) })
  }
}

pub spec fn add_up_in_city(shares: [LearnerShare], total: Figures) -> Bool {
  every figure: Figure {
    amount(total, figure) == shares.sum(each => amount(each.share.value.city, figure))
  }
}

pub spec fn add_up_at(shares: [LearnerShare], site_id: Int, total: Figures) -> Bool {
  every figure: Figure {
    amount(total, figure)
      == shares.sum(each => amount(listed_at(each.share.value.sites, site_id), figure))
  }
}

spec type Figure =
  | learners
  | minutes
  | learners_with_gain
  | levels_gained
  | transfers
  | exits
  | returns
  | learners_who_returned

spec fn amount(figures: Figures, figure: Figure) -> Int {
  match figure {
    :learners => figures.learners
    :minutes => figures.minutes
    :learners_with_gain => figures.learners_with_gain
    :levels_gained => figures.levels_gained
    :transfers => figures.transfers
    :exits => figures.exits
    :returns => figures.returns
    :learners_who_returned => figures.learners_who_returned
  }
}
