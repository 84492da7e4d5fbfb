// Derives periods of participation from attendance across a city's adult English classes. Any
// number of copies can share the database. NOTES.md lists the rules that must always hold.

import cores
import keys
import settings
import system
import server/config
import server/db { Db }
import server/http
import server/slots { SlotTable, Slots }
import ./absences
import ./access { Bearer }
import ./accounts
import ./at_risk
import ./attendance
import ./calendar
import ./changes
import ./classes
import ./corrections
import ./database
import ./enrollments
import ./filed_shares
import ./filings
import ./histories
import ./learners
import ./level_tests
import ./long_reads
import ./policy
import ./reports
import ./sites

// Records from every site are only loaded for a report, which has totals, for a coordinator's
// filing, draft and changes, for the at-risk list, and for a learner whom the same request has
// found at one of the caller's own sites.
claim never uses histories.load except [
  reports.show_report,
  filings.file,
  filings.show_draft,
  changes.list_changes,
  at_risk.list_at_risk,
  histories.load_one,
]

claim before histories.load_one(_, learner_id) inside http.run_route {
  any enrollments.of_learner(_, _, id) returned own { id == learner_id and not own.is_empty() }
}

// A search of the whole city's attendance is always part of a long read. Those only get a quarter
// of the database's connections, which leaves the rest for teachers' work.
claim before histories.with_records_in(_, _) inside db.long_snapshot { true }
claim before histories.seen_since(_, _) inside db.long_snapshot { true }

// Only a join or a split moves an enrollment to another learner.
claim never uses corrections.move_to except [corrections.join, corrections.split]

// No other handler writes to the table of enrollments, even to delete one and add it again.
claim never uses access.enrollments_to_add except [enrollments.enroll]

claim never uses access.enrollments_to_correct except [
  corrections.correct_details,
  corrections.join,
  corrections.split,
]

// Only filing writes to the filings.
claim never uses access.filings_to_add except [filings.file]
claim never uses access.filed_shares_to_add except [filings.file]
claim never uses access.filed_enrollments_to_add except [filings.file]

fn add_routes(edit router: http.Router<Bearer>) {
  claim never uses access.enrollments_to_rekey

  sites.add_routes(edit router)
  accounts.add_routes(edit router)
  classes.add_routes(edit router)
  enrollments.add_routes(edit router)
  attendance.add_routes(edit router)
  level_tests.add_routes(edit router)
  absences.add_routes(edit router)
  policy.add_routes(edit router)
  learners.add_routes(edit router)
  corrections.add_routes(edit router)
  filed_shares.add_routes(edit router)

  // These go through a whole city's attendance, which can take more than a usual request's limits.
  router.with(long_reads.options, group => {
    reports.add_routes(edit group)
    filings.add_routes(edit group)
    changes.add_routes(edit group)
    at_risk.add_routes(edit group)
  })

  router.health("/healthz", () => true)
}

// HOSTS lists the names that the server answers to, and DATABASE_URL names the database.
fn main() {
  system.private_file_modes()  // so that this machine's other users can't read what it saves
  host = settings.host("HOST") else "127.0.0.1"
  port = settings.port("PORT") else 8080
  admin_token = Keys.get("ADMIN_TOKEN") else fail config.invalid("ADMIN_TOKEN", "it isn't set")
  if not keys.has_min_size(admin_token, 16) {
    fail config.invalid("ADMIN_TOKEN", "it's under 16 bytes, so it could be guessed")
  }

  time_zone = calendar.zone_from_settings()
  http_config = http.Config { max_body: 65_536 }

  // Check the settings first, since a migration can't be undone.
  http_config.validate(host)

  // Transactions behave as if they ran one at a time, across all copies of the server. So what a
  // handler has checked is still true when it commits. Only a filing relies on a lock instead.
  var opened = db.open_from_settings(db.all_serializable())
  opened.migrate<database.Migrations>()
  with Db = opened { enrollments.remake_keys() }

  // All cores share the connections, so they share the turns for long reads too.
  with Slots = SlotTable.new() {
    cores.each(config.core_count(port), _ => {
      with Db = opened, settings.Given = settings.give(time_zone) {
        http.serve(
          host,
          port,
          http_config,
          request => access.sign_in(request, admin_token),
          http.json_errors,
          add_routes,
        )
      }
    })
  }
}
