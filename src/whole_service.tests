// No proof sees what a query returns. So these send drawn records through the real server, and
// compare its answers with those of the day-by-day model in rules/model.tests.
import json
import keys
import random
import time { Date }
import server/scenarios { Reply, TestClient, move_clock }
import ./absences { Status }
import ./rules/days { Span }
import ./rules/model { Length, SmallDay, SmallLevel, SmallSite, today }
import ./rules/shares { LearnerShare, Share }
import ./rules/tally { Figures }
import ./scene { Enrolled, School, admin, join, read_report, split, with_server }

with scenarios
with Keys, KeyChecks = scene.fake_keys()

// The model's day 12 is March 1, when the scene begins and so does a funding year.
fn date_of(day: Int) -> Text {
  "{Date.from_day_number(Date { year: 2027, month: 3, day: 1 }.day_number() + day - 12)}"
}

const years = [(2026, Span { first: 0, last: 11 }), (2027, Span { first: 12, last: today })]

// ## Drawing records

// An enrollment and its records, as they should be.
data Entry {
  enrolled: Enrolled,
  site: SmallSite,
  classes: Set<SmallDay> = Set(),
  tests: Map<SmallDay, SmallLevel> = Map(),
  approved: List<(SmallDay, Length)> = [],
}

// Enrolls this person at this school, with a few classes, tests and absences of any status.
fn add_entry(school: School, name: Str, edit rng: random.Rng) -> Entry {
  var entry = Entry { enrolled: school.enroll(name), site: SmallSite(school.id) }
  for _ in 0..rng.below(5) {
    day = SmallDay(rng.below(today + 1))
    entry.classes.add(day)
    if rng.below(3) == 0 { continue }

    // Most tests are on the day of a class, and the rest on the day before.
    (taken_on, level) = (SmallDay(max(day - rng.below(3) / 2, 0)), SmallLevel(1 + rng.below(4)))
    expect school.send_test(entry.enrolled, date_of(taken_on), level).status() == 204
    entry.tests[taken_on] = level
  }

  for _ in 0..rng.below(3) {
    (first, length) = (SmallDay(rng.below(today + 1)), Length(rng.below(6)))
    id = school.plan_absence(entry.enrolled, date_of(first), date_of(first + length)).int_at("id")
    status = Status.all[rng.below(Status.all.size)]
    expect scene.set_status(id, status.name).status() == 200
    if status is :approved { entry.approved.push((first, length)) }
  }

  entry
}

fn send_registers(school: School, entries: [Entry]) {
  for day in 0..=today {
    present = entries.filter(entry => entry.site == school.id and entry.classes.has(SmallDay(day)))
    if present.is_empty() { continue }
    ids = present.map(entry => entry.enrolled.id)
    expect school.send_register(date_of(day), ids, minutes: 30 + day).status() == 204
  }
}

// Joins the learners of two enrollments, or splits one off if they're one learner already.
fn move_one(edit entries: List<Entry>, edit rng: random.Rng) {
  target = entries[rng.below(entries.size)].enrolled.learner_id
  at = rng.below(entries.size)
  named = entries[at].enrolled
  if named.learner_id == target {
    reply = split(named.id)
    entries[at].enrolled.learner_id = reply.int_at("learner_id")
    return
  }

  expect join(named.id, target).status() == 200
  for edit entry in entries {
    if entry.enrolled.learner_id == named.learner_id { entry.enrolled.learner_id = target }
  }
}

// Each learner's records. One who's in a register twice was in that class once.
fn by_learner(entries: [Entry]) -> List<(Int, model.Records)> {
  entries
    .group_by(entry => entry.enrolled.learner_id)
    .map(
      (id, own) => (
        id,
        model.Records {
          classes: Set.of(own.flat_map(entry => entry.classes.keys().map(day => (day, entry.site))))
            .keys(),
          tests: own.flat_map(entry => entry.tests.map((day, level) => (day, entry.site, level))),
          absences: own.flat_map(entry => entry.approved),
        },
      )
    )
}

// ## Reports and at-risk lists

fn expect_figures(report: Reply, of: Str, each_learner: [Figures]) {
  for member in json.parse(json.encode(Figures {})).root().entries() {
    name = member.name
    total = each_learner.sum(figures => json.parse(json.encode(figures)).at(name).int())
    expect (of, name, report.int_at("{of}.{name}")) == (of, name, total)
  }
}

fn expect_reports(entries: [Entry], limit: Int) {
  learners = by_learner(entries)
  for (year, span) in years {
    report = read_report(year)
    expect report.int_at("open_periods")
      == learners.count(((_, records)) => model.model_is_open(records, limit, span))
    for (of, site) in [("city", none), ("sites.0", some(1)), ("sites.1", some(2))] {
      expect_figures(
        report,
        of,
        learners.map(((_, records)) => model.model_figures(records, limit, span, site)),
      )
    }
  }
}

// The client's list covers these sites.
fn expect_warnings(
  client: TestClient,
  sites: [Int],
  entries: [Entry],
  limit: Int,
  warn_after: Int,
) {
  var expected = List<(Int, Int, Int)>()
  for (id, records) in by_learner(entries) {
    (last, silent) = model.model_silence(records, limit) else continue
    (_, site) =
      records.classes.filter(((day, at)) => day == last and sites.has(at)).max() else continue
    shown = entries.filter(entry => entry.enrolled.learner_id == id and entry.site == site)[0]
    if silent >= warn_after { expected.push((id, shown.enrolled.id, silent)) }
  }

  listed = json.parse(client.get("/at-risk").body).at("items").items().map(item => {
    enrolled = item.at("enrollment").decode<Enrolled>()
    (enrolled.learner_id, enrolled.id, item.at("silent_days").int())
  })

  expect listed.sorted() == expected.sorted()
}

test "reports and each school's at-risk list agree with the model, under every limit" (seed: Int) {
  set_time_limit(120s)
  with_server(() => {
    move_clock(24h * 12)
    var rng = random.new(seed), entries = List<Entry>()
    schools = [scene.add_school("North"), scene.add_school("South")]
    for school in schools {
      for name in ["Ana", "Bo", "Cy", "Di"] { entries.push(add_entry(school, name, edit rng)) }
      send_registers(school, entries)
    }

    for limit in 1..=8 {
      warn_after = rng.below(limit)
      expect scene.set_policy(limit, warn_after, month: 3).status() == 200
      expect_reports(entries, limit)
      for school in schools {
        expect_warnings(school.teacher, [school.id], entries, limit, warn_after)
      }

      expect_warnings(admin(), [1, 2], entries, limit, warn_after)
      move_one(edit entries, edit rng)
    }
  })
}

// ## Filings and their changes

// What a filing of 2026 should keep.
data Filed { report: Text, limit: Int, shares: Map<Int, Share>, enrolled: List<Enrolled> }

fn model_shares(entries: [Entry], limit: Int) -> Map<Int, Share> {
  Map.of_pairs(by_learner(entries).filter_map(((id, records)) => {
    some((id, try model.model_share(records, limit, years[0].1)))
  }))
}

fn figures_of(share: Share?, site_id: Int?) -> Figures {
  found = share else return Figures {}
  if site_id is none { return found.city }
  found.sites.first_where(site => site_id == site.site_id)?.figures.value else Figures {}
}

fn expect_to_add_up(report: Reply, each_learner: [Share]) {
  for (of, site) in [("city", none), ("sites.0", some(1)), ("sites.1", some(2))] {
    expect_figures(report, of, each_learner.map(share => figures_of(share, site)))
  }
}

fn expect_filing(number: Int, filed: Filed) {
  report = admin().get("/reports/2026/filings/{number}")
  expect report.body == filed.report and report.int_at("exit_after_days") == filed.limit

  listed = scene.read_pages("/reports/2026/filings/{number}/learners", 3)
    .map(item => json.decode<LearnerShare>(item))
  expect listed.map(item => (item.learner_id, item.share.value))
    == filed.shares.keys().sorted().map(id => (id, filed.shares[id]))
  expect_to_add_up(report, listed.map(item => item.share.value))
}

data Change is json.Json {
  learner_id: Int,
  filed: Share?,
  now: Share?,
  enrollments: List<Enrolled>,
}

fn expect_changes(entries: [Entry], latest: Filed) {
  now = model_shares(entries, latest.limit)
  expected = Set.of(latest.shares.keys() + now.keys())
    .keys()
    .sorted()
    .filter(id => latest.shares.get(id) != now.get(id))
    .map(id => Change {
      learner_id: id,
      filed: latest.shares.get(id),
      now: now.get(id),
      enrollments: entries.map(entry => entry.enrolled).filter(enrolled => {
        enrolled.learner_id == id
          or latest.enrolled.has(Enrolled { id: enrolled.id, learner_id: id })
      }),
    })

  expect scene.read_pages("/reports/2026/changes", 2).map(item => json.decode<Change>(item))
    == expected

  // So the filing's shares, with those changes made, add up to the draft.
  expect_to_add_up(admin().get("/reports/2026/draft"), now.values())
}

test "filings, their shares and the changes agree with the model, as records and limits change" (
  seed: Int,
) {
  set_time_limit(120s)
  with_server(() => {
    move_clock(24h * 12)
    var rng = random.new(seed), entries = List<Entry>(), filings = List<Filed>()
    schools = [scene.add_school("North"), scene.add_school("South")]
    id_gap = [3, 1_000, 30_000][rng.below(3)]
    for round in 0..6 {
      scene.set_next_learner_id(1 + round * id_gap)
      school = schools[rng.below(2)]
      entries.push(add_entry(school, "Learner {round}", edit rng))
      send_registers(school, entries)

      for _ in 0..2 {
        if rng.below(3) > 0 { move_one(edit entries, edit rng) }
        policy_limit = 2 + rng.below(3)
        expect scene.set_policy(policy_limit, 0, month: 3).status() == 200

        latest = filings.last()
        if latest is some(filed) { expect_changes(entries, filed) }
        if rng.below(2) == 0 { continue }

        reason = if rng.below(2) == 0 { "correction" } else { "new_limit" }
        reply = if latest is none { scene.file_year(2026) } else { scene.amend(2026, reason) }
        limit = if reason == "new_limit" { policy_limit } else { latest?.limit else policy_limit }
        now = model_shares(entries, limit)
        if latest is some(filed) and filed.limit == limit and filed.shares == now {
          expect reply.text_at("code") == "nothing_changed"
        } else {
          filings.push(Filed {
            report: reply.body,
            limit,
            shares: now,
            enrolled: entries.map(entry => entry.enrolled),
          })
        }
      }
    }

    for at, filed in filings { expect_filing(at + 1, filed) }
  })
}
