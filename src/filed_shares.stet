// Who was behind a filing's figures, for an audit.
import error
import sql { Row }
import server/db { Page, Tx }
import server/http
import server/verbs { Verbs }
import ./access { Bearer, Coordinator }
import ./fields { Paging }
import ./filed_rows { FilingId, rows_at_once }
import ./reports
import ./rules/days { FundingYear }
import ./rules/shares { LearnerShare, Share }

pub fn add_routes(edit router: http.Router<Bearer>) {
  router.query("GET /reports/:year/filings/:number/learners", list_shares)
}

data NewShare is Row { filing: FilingId, filed: LearnerShare }

pub fn save(coordinator: Coordinator, edit tx: Tx, filing: FilingId, shares: [LearnerShare]) {
  for chunk in shares.chunks(rows_at_once) {
    rows = chunk.map(filed => NewShare { filing, filed })
    _ = tx.insert_all(access.filed_shares_to_add(coordinator), rows)
  }
}

// Whether the filing has these shares and no others. They're of different learners.
pub fn are_exactly(
  coordinator: Coordinator,
  edit tx: Tx,
  filing: FilingId,
  shares: [LearnerShare],
) -> Bool {
  if tx.one<Int>("select count(*) from {rows_of(coordinator, filing)}") != shares.size {
    return false
  }

  shares.chunks(rows_at_once).all(chunk => {
    filed = of_learners(coordinator, edit tx, filing, chunk.map(each => each.learner_id))
    chunk.all(each => filed.get(each.learner_id) == each.share.value)
  })
}

pub fn of_learners(
  coordinator: Coordinator,
  edit tx: Tx,
  filing: FilingId,
  learner_ids: [Int],
) -> Map<Int, Share> {
  // Until its statistics catch up, Postgres takes a new filing to have about one row. Without the
  // range, it would then read all of that filing's shares to find these few.
  found = tx.all<LearnerShare>("""
    select learner_id, share from {rows_of(coordinator, filing)}
    where learner_id between {learner_ids.min()} and {learner_ids.max()}
      and learner_id = any({learner_ids})
    """)
  Map.of(found, each => (each.learner_id, each.share.value))
}

// The ids in this range of the learners who have a share.
pub fn learners_among(
  coordinator: Coordinator,
  edit tx: Tx,
  filing: FilingId,
  first_id: Int,
  last_id: Int,
) -> List<Int> {
  tx.all<Int>("""
    select learner_id from {rows_of(coordinator, filing)}
    where learner_id between {first_id} and {last_id}
    """)
}

fn rows_of(coordinator: Coordinator, filing: FilingId) -> sql.Rows<access.FiledShares> {
  access.filed_shares(coordinator).where("year = {filing.year} and number = {filing.number}")
}

fn list_shares(
  coordinator: Coordinator,
  edit tx: Tx,
  year: FundingYear,
  number: Int,
  paging: Paging,
) -> Page<LearnerShare> {
  _ = error.found(reports.find_filing(edit tx, year, number))
  tx.page<LearnerShare>(
    rows_of(coordinator, FilingId { year, number }),
    "learner_id",
    paging.page(),
  )
}
