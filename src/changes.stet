// The learners who explain the difference between a year's draft and its latest filing.
import json { Json }
import sql { Row }
import server/db { Page, PageRequest, Tx }
import server/http
import server/verbs { Verbs }
import ./access { Bearer, Coordinator }
import ./enrollments { Enrollment }
import ./fields { Paging }
import ./filed_enrollments
import ./filed_rows { FilingId }
import ./filed_shares
import ./histories
import ./long_reads
import ./rules/days { FundingYear }
import ./rules/shares { Share }
import ./terms { Terms }

pub fn add_routes(edit router: http.Router<Bearer>) {
  router.read("GET /reports/:year/changes", list_changes)
}

data Change { learner_id: Int, filed: Share?, now: Share?, enrollments: List<Enrollment> = [] }
Change is Json { writes_null = true }

data Learner is Row { id: Int }

fn list_changes(coordinator: Coordinator, year: FundingYear, paging: Paging) -> Page<Change> {
  long_reads.run(tx => find_page(coordinator, edit tx, year, paging.page()))
}

fn find_page(
  coordinator: Coordinator,
  edit tx: Tx,
  year: FundingYear,
  wanted: PageRequest,
) -> Page<Change> {
  year_terms = terms.current(edit tx, year)
  filing = FilingId { year, number: year_terms.require_filing() }

  // A learner's row stays when a join takes their enrollments, so this finds those who are gone.
  everyone = access.learners().read_only()
  start = tx.page<Learner>(everyone, "id", PageRequest { after: wanted.after, limit: 1 })
  first = start.items.first() else return Page { items: [], next: none }
  var found = find_from(coordinator, edit tx, year_terms, filing, first.id, wanted.limit)

  // Only the library can make a cursor, so it's given these learners to page.
  changed = everyone.where("id = any({found.map(change => change.learner_id)})")
  next = tx.page<Learner>(changed, "id", wanted).next

  found.sort_by(change => change.learner_id)
  found.truncate(wanted.limit)
  held = filed_enrollments.then_or_now(
    coordinator,
    edit tx,
    filing,
    found.map(change => change.learner_id),
  )
  Page {
    items: found.map(change => Change { ..change, enrollments: held[change.learner_id] }),
    next,
  }
}

// A page that soon fills shouldn't search the whole city, so it first tries the next ids, in ranges
// of these sizes. Most ids may be of other years' learners, so after that it searches as a draft
// does.
const range_sizes: List<Int?> = [500, 2_000, 8_000, 32_000, none]

// Goes through the learners in order, and stops once it has more than `limit` changes. It only
// compares those with a filed share, or a class or a test in the year, as nobody else has a share.
fn find_from(
  coordinator: Coordinator,
  edit tx: Tx,
  year_terms: Terms,
  filing: FilingId,
  first_id: Int,
  limit: Int,
) -> List<Change> {
  var found = List<Change>(), last = first_id - 1
  for range_size in range_sizes {
    first = last + 1
    last = if range_size is some(size) { last + size } else { Int.max_value() }
    var ids = if range_size is none {
      histories.with_records_in(edit tx, year_terms.span).filter(id => id >= first)
    } else {
      histories.with_records_among(edit tx, year_terms.span, first, last)
    }

    ids.append(filed_shares.learners_among(coordinator, edit tx, filing, first, last))
    ids.sort()
    ids.dedup()
    for chunk in ids.chunks(200) {
      filed = filed_shares.of_learners(coordinator, edit tx, filing, chunk)
      found.append(compare(edit tx, year_terms, chunk, filed))
      if found.size > limit { return found }
    }
  }

  found
}

// Returns a change for each of these learners whose share isn't the one that was filed.
fn compare(
  edit tx: Tx,
  year_terms: Terms,
  learner_ids: [Int],
  filed: Map<Int, Share>,
) -> List<Change> {
  claim if succeeds {
    every change in result {
      change.filed == filed.get(change.learner_id) and change.filed != change.now
    }
  }

  claim if succeeds {
    every id in learner_ids { is_accounted_for(id, result, year_terms, filed) }
  }

  claim before shares.share_of(learner, _, _, _) {
    any histories.load(_, _) returned some(loaded) { loaded.has(learner) }
  }

  var found = List<Change>(), batches = histories.Batches(learner_ids)
  while not batches.ids_left.is_empty() {
    // However the batches are cut, each learner is in one of them.
    invariant every id in learner_ids {
      is_accounted_for(id, found, year_terms, filed) or batches.ids_left.has(id)
    }

    spec left_before = batches.ids_left
    learners = batches.load_next(edit tx)
    for at, learner in learners {
      invariant every id in learner_ids {
        is_accounted_for(id, found, year_terms, filed) or left_before.has(id)
      }

      invariant every done in learners[..at] {
        is_accounted_for(done.learner_id, found, year_terms, filed)
      }

      change = Change {
        learner_id: learner.learner_id,
        filed: filed.get(learner.learner_id),
        now: shares.share_of(
          learner,
          year_terms.span,
          year_terms.limit,
          year_terms.today.day_number(),
        ),
      }

      if change.filed != change.now { found.push(change) }
    }
  }

  found
}

// The share that the learner's loaded records give is the one that was filed, or else it's listed.
spec fn is_accounted_for(
  id: Int,
  changes: [Change],
  year_terms: Terms,
  filed: Map<Int, Share>,
) -> Bool {
  any shares.share_of(learner, span, limit, today) returned now {
    learner.learner_id == id
      and (span, limit, today) == (year_terms.span, year_terms.limit, year_terms.today.day_number())
      and (now == filed.get(id)
        or any change in changes { change.learner_id == id and change.now == now })
  }
}
