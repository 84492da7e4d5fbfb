// The learners who explain the difference between a year's draft and its latest filing.
import format
import json { Json }
import sql { Row }
import server/db { Page, PageRequest, Tx }
import server/http
import server/verbs { Verbs }
import ./access { Bearer, Coordinator }
import ./enrollments { Enrollment }
import ./fields { Paging }
import ./filed_enrollments
import ./filed_rows { FilingId }
import ./filed_shares
import ./histories
import ./long_reads
import ./rules/days { FundingYear }
import ./rules/shares { Share }
import ./terms { Terms }

pub fn add_routes(edit router: http.Router<Bearer>) {
  router.read("GET /reports/:year/changes", list_changes)
}

// A learner's share as it was filed and as it is now. Someone who adds nothing has none.
data Difference { learner_id: Int, filed: Share?, now: Share? }
Difference is Json { writes_null = true }

data Change is Json { difference: format.Flat<Difference>, enrollments: List<Enrollment> }

fn list_changes(coordinator: Coordinator, year: FundingYear, paging: Paging) -> Page<Change> {
  long_reads.run(tx => find_page(coordinator, edit tx, year, paging.page()))
}

fn find_page(
  coordinator: Coordinator,
  edit tx: Tx,
  year: FundingYear,
  wanted: PageRequest,
) -> Page<Change> {
  year_terms = terms.current(edit tx, year)
  filing = FilingId { year, number: year_terms.require_filing() }
  first_id = first_id_after(edit tx, wanted.after) else return Page { items: [], next: none }

  var search = Search { year_terms, filing, page_size: wanted.limit }
  search.run_from(coordinator, edit tx, first_id)

  page = cut_page(edit tx, search.found, wanted)
  Page { items: with_enrollments(coordinator, edit tx, filing, page.items), next: page.next }
}

fn with_enrollments(
  coordinator: Coordinator,
  edit tx: Tx,
  filing: FilingId,
  differences: [Difference],
) -> List<Change> {
  ids = differences.map(difference => difference.learner_id)
  owned = filed_enrollments.then_or_now(coordinator, edit tx, filing, ids)
  differences.map(difference => Change {
    difference: format.Flat(difference),
    enrollments: owned[difference.learner_id],
  })
}

// ## Cursors
// Only the library can read or make a cursor, and only as it pages a table. So these page the table
// of learners. A row stays there when a join takes its enrollments, so it has those who are gone.

data Learner is Row { id: Int }

// Asks for a page of one learner, just to learn where the cursor points.
fn first_id_after(edit tx: Tx, cursor: Text?) -> Int? {
  everyone = access.learners().read_only()
  tx.page<Learner>(everyone, "id", PageRequest { after: cursor, limit: 1 }).items.first()?.id
}

// Keeps the lowest ids that fit on the page, with a cursor if any are left over.
fn cut_page(edit tx: Tx, take found: List<Difference>, wanted: PageRequest) -> Page<Difference> {
  ids = found.map(difference => difference.learner_id)
  changed = access.learners().read_only().where("id = any({ids})")
  next = tx.page<Learner>(changed, "id", wanted).next

  found.sort_by(difference => difference.learner_id)
  found.truncate(wanted.limit)
  Page { items: found, next }
}

// ## Searching

// Goes through the learners in order of their ids, until it has found more than a page.
type Search { year_terms: Terms, filing: FilingId, page_size: Int, found: List<Difference> = [] }

fn Search.has_enough(self) -> Bool { @found.size > @page_size }

// A page that soon fills shouldn't search the whole city, so it first tries the next ids, in ranges
// of these sizes.
const range_sizes: List<Int> = [500, 2_000, 8_000, 32_000]

fn Search.run_from(edit self, coordinator: Coordinator, edit tx: Tx, first_id: Int) {
  var first = first_id
  for size in range_sizes {
    last = first + size - 1
    with_records = histories.with_records_among(edit tx, @year_terms.span, first, last)
    @compare_range(coordinator, edit tx, first, last, with_records)
    if @has_enough() { return }
    first = last + 1
  }

  // Most ids may be of other years' learners, so it finds the rest as a draft does.
  rest = histories.with_records_in(edit tx, @year_terms.span).filter(id => id >= first)
  @compare_range(coordinator, edit tx, first, Int.max_value(), rest)
}

// `with_records` are those in the range who have a class or a test in the year. It compares them
// and those with a filed share, as nobody else has a share.
fn Search.compare_range(
  edit self,
  coordinator: Coordinator,
  edit tx: Tx,
  first_id: Int,
  last_id: Int,
  with_records: [Int],
) {
  var ids = filed_shares.learners_among(coordinator, edit tx, @filing, first_id, last_id)
  ids.extend(with_records)
  ids.sort()
  ids.dedup()
  for chunk in ids.chunks(200) {
    filed = filed_shares.of_learners(coordinator, edit tx, @filing, chunk)
    @found.append(compare(edit tx, @year_terms, chunk, filed))
    if @has_enough() { return }
  }
}

// Returns a difference for each of these learners whose share isn't the one that was filed.
fn compare(
  edit tx: Tx,
  year_terms: Terms,
  learner_ids: [Int],
  filed: Map<Int, Share>,
) -> List<Difference> {
  claim if succeeds {
    every difference in result {
      difference.filed == filed.get(difference.learner_id) and difference.filed != difference.now
    }
  }

  claim if succeeds {
    every id in learner_ids { is_accounted_for(id, result, year_terms, filed) }
  }

  claim before shares.share_of(learner, _, _, _) {
    any histories.load(_, _) returned some(loaded) { loaded.has(learner) }
  }

  var found = List<Difference>(), batches = histories.Batches(learner_ids)
  while not batches.ids_left.is_empty() {
    // However the batches are cut, each learner is in one of them.
    invariant every id in learner_ids {
      is_accounted_for(id, found, year_terms, filed) or batches.ids_left.has(id)
    }

    spec left_before = batches.ids_left
    learners = batches.load_next(edit tx)
    for at, learner in learners {
      invariant every id in learner_ids {
        is_accounted_for(id, found, year_terms, filed) or left_before.has(id)
      }

      invariant every done in learners[..at] {
        is_accounted_for(done.learner_id, found, year_terms, filed)
      }

      difference = Difference {
        learner_id: learner.learner_id,
        filed: filed.get(learner.learner_id),
        now: shares.share_of(
          learner,
          year_terms.span,
          year_terms.limit,
          year_terms.today.day_number(),
        ),
      }

      if difference.filed != difference.now { found.push(difference) }
    }
  }

  found
}

// The share that the learner's loaded records give is the one that was filed, or else it's listed.
spec fn is_accounted_for(
  id: Int,
  differences: [Difference],
  year_terms: Terms,
  filed: Map<Int, Share>,
) -> Bool {
  any shares.share_of(learner, span, limit, today) returned now {
    learner.learner_id == id
      and (span, limit, today) == (year_terms.span, year_terms.limit, year_terms.today.day_number())
      and (now == filed.get(id)
        or any difference in differences { difference.learner_id == id and difference.now == now })
  }
}
