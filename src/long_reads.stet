// A report or an at-risk list holds a database connection for seconds, so they take turns.
import error
import server/db { Tx }
import server/http
import server/slots

// For their routes. The time limit includes the wait for a turn.
pub const options = http.Options { time_limit: 5m }

const max_wait = 4m
const max_at_once = 4
const max_per_caller = 2

// Runs `work` on one snapshot of the database. It holds no connection while it waits.
pub fn run<R: Owned>(work: fn(edit Tx) -> R fails error.Error) -> R {
  var nothing = ()
  slots.run_when_free(
    "long reads",
    () => max_at_once,
    max_wait,
    max_per_tenant: max_per_caller,
    () => { db.long_snapshot(edit nothing, (tx, _) => work(edit tx)) },
  ) else fail error.new(429, code: "busy")
}

// A filing that waited for another's lock would hold a connection, and might have to be prepared
// again. This only spares it that, so it needn't cover other copies.
pub fn one_filing_at_a_time<R, E>(file: fn() -> R fails E | error.Error) -> R {
  slots.run_when_free("filings", () => 1, max_wait, file) else fail error.new(429, code: "busy")
}
