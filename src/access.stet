// Who is calling, and which rows they may reach. A statement can only take a table from one of
// these functions, so a handler can't forget the rule.

import error
import json { Json }
import keys
import sql { Row }
import time { Date }
import server/auth
import server/db { Tx }
import server/http
import server/repeats
import server/row
import server/row_ids
import server/tables
import server/verbs

// ## Callers

// In order of rank, since the library knows a role by its number.
pub type Role = funder | teacher | coordinator
pub Role is Json
pub Role is Row

// Whoever holds ADMIN_TOKEN is a coordinator. Every other token is stored, as its hash.
pub type Bearer = admin | account(id: Int, token_hash: [u8; 32])

fn Bearer.account_id(self) -> Text {
  match self {
    :admin => "admin"
    :account(id, _) => "{id}"
  }
}

data TokenOwner is Row { id: Int, role: Role }

pub fn sign_in(request: http.SignInRequest, admin_token: keys.Key) -> auth.SignIn<Bearer> {
  proof = auth.verify_key("ADMIN_TOKEN", request.bearer(), admin_token) catch e {
    return auth.key_unavailable(e)
  }

  if proof is not none {
    return auth.by_proof_lookup_with_id(
      proof,
      _ => :found(Bearer.admin, Int(Role.coordinator)),
      bearer => bearer.account_id(),
    )
  }

  auth.by_hash_with_id(
    request.bearer(),
    hash => {
      owner = Accounts.whole().find_by_token<TokenOwner>("token_hash", hash) else return :unknown
      :found(Bearer.account(owner.id, hash), Int(owner.role))
    },
    bearer => bearer.account_id(),
  )
}

// A caller signs in before their request's body arrives, and the token may be revoked in between.
// So this looks again, in the handler's own transaction.
fn check_token(edit tx: Tx, bearer: Bearer) {
  :account(id, hash) = bearer else return
  if tx.one<Int>("select id from {Accounts.rows()} where id = {id} and token_hash = {hash}")
      is none {
    fail error.new(401, code: "token_revoked")
  }
}

pub check Coordinator { bearer: Bearer }

pub Coordinator is verbs.Caller<Bearer> {
  checks = ["coordinator", "token"]
  role = Int(Role.coordinator)

  fn admit(take by: http.SignedIn<Bearer>, _given: (), edit tx: Tx) -> Coordinator {
    check_token(edit tx, by.id)
    Coordinator { bearer: by.id }
  }
}

// These two are for a handler that begins its own transaction.
pub fn Coordinator.check_again(self, edit tx: Tx) { check_token(edit tx, @bearer) }

pub fn Coordinator.repeat_key<T: Json>(self, request: http.Request, body: T) -> repeats.Key? {
  sent = try request.header("idempotency-key")
  repeats.require_key(request)  // It refuses a malformed one.
  repeats.key(request, whose: @bearer.account_id(), text: sent, compared: body)
}

// A teacher or a coordinator, and never a funder.
pub check Educator { caller: http.SignedIn<Bearer> }

pub Educator is verbs.Caller<Bearer> {
  checks = ["educator", "token"]
  role = Int(Role.teacher)

  fn admit(take by: http.SignedIn<Bearer>, _given: (), edit tx: Tx) -> Educator {
    check_token(edit tx, by.id)
    Educator { caller: by }
  }
}

fn is_coordinator(educator: Educator) -> Bool { educator.caller.role == Int(Role.coordinator) }

// ## Accounts

pub type Accounts {}
Accounts is tables.Shared { name = "account" }

pub Accounts is row_ids.Table {
  Key = Int
  fn column() -> row_ids.Column { Accounts.whole().ids_in("id") }
}

pub fn accounts(_: Coordinator) -> sql.Writable<Accounts, sql.Everyone> { Accounts.rows() }

// ## The policy

pub type Policies {}
Policies is tables.Shared { name = "policy" }

pub fn policy() -> sql.Rows<Policies> { Policies.rows().read_only() }

pub fn policy_to_set(_: Coordinator) -> sql.Writable<Policies, sql.Everyone> { Policies.rows() }

// ## Sites

pub type Sites {}
Sites is tables.Shared { name = "site" }

pub Sites is row_ids.Table {
  Key = Int
  fn column() -> row_ids.Column { Sites.whole().ids_in("id") }
}

pub fn all_sites() -> sql.Rows<Sites> { Sites.rows().read_only() }

pub fn sites_to_manage(_: Coordinator) -> sql.Writable<Sites, sql.Everyone> { Sites.rows() }

// Which teacher works at which site.
pub type Teaching {}
Teaching is tables.Shared { name = "teaching" }

pub fn teaching(_: Coordinator) -> sql.Writable<Teaching, sql.Everyone> { Teaching.rows() }

// A coordinator reaches every site, and a teacher those where they teach. All that an educator can
// reach below follows from this.
pub fn own_sites(educator: Educator) -> sql.Rows<Sites> {
  if is_coordinator(educator) { return all_sites() }
  :account(account_id, _) = educator.caller.id else panic("the admin is a coordinator")
  all_sites().where("""
    id in (select teaching.site_id from {Teaching.rows()} where teaching.account_id = {account_id})
    """)
}

// ## Classes

pub type Classes {}

Classes is tables.Shared {
  name = "class"
  fixed = ["site_id"]
}

pub Classes is row_ids.Table {
  Key = Int
  fn column() -> row_ids.Column { Classes.whole().ids_in("id") }
}

pub fn classes(educator: Educator) -> sql.Writable<Classes, sql.Everyone> {
  Classes.rows().restrict_to("site_id in (select site.id from {own_sites(educator)})")
}

// ## Learners

// A row is just an id, which a person's enrollments share.
pub type Learners {}
Learners is tables.Shared { name = "learner" }

pub fn learners() -> sql.Writable<Learners, sql.Everyone> { Learners.rows() }

// The only table with learners' names. Every function that gives them out to a handler needs an
// Educator or a Coordinator.
pub type Enrollments {}

Enrollments is tables.Shared {
  name = "enrollment"
  fixed = ["site_id"]
}

pub Enrollments is row_ids.Table {
  Key = Int
  fn column() -> row_ids.Column { Enrollments.whole().ids_in("id") }
}

pub fn enrollments(educator: Educator) -> sql.Rows<Enrollments> {
  own_enrollments(educator).read_only()
}

pub fn enrollments_to_add(educator: Educator) -> sql.Writable<Enrollments, sql.Everyone> {
  own_enrollments(educator)
}

fn own_enrollments(educator: Educator) -> sql.Writable<Enrollments, sql.Everyone> {
  Enrollments.rows().restrict_to("site_id in (select site.id from {own_sites(educator)})")
}

pub fn all_enrollments(_: Coordinator) -> sql.Rows<Enrollments> { Enrollments.rows().read_only() }

pub fn enrollments_to_correct(_: Coordinator) -> sql.Writable<Enrollments, sql.Everyone> {
  Enrollments.rows()
}

// This is for startup, when there's no caller. A claim in main.stet keeps it from the handlers.
pub fn enrollments_to_rekey() -> sql.Writable<Enrollments, sql.Everyone> { Enrollments.rows() }

pub data Match is Row { learner_id: Int, site_id: Int }

// This looks at every site, but only for someone who knows both the name and the date of birth.
pub fn citywide_matches(_: Educator, edit tx: Tx, name_key: Str, born_on: Date) -> List<Match> {
  find_matches(edit tx, name_key, born_on)
}

pub fn all_matches(_: Coordinator, edit tx: Tx, name_key: Str, born_on: Date) -> List<Match> {
  find_matches(edit tx, name_key, born_on)
}

fn find_matches(edit tx: Tx, name_key: Str, born_on: Date) -> List<Match> {
  tx.all<Match>("""
    select learner_id, site_id from {Enrollments.rows()}
    where name_key = {name_key} and born_on = {born_on}
    """)
}

// ## What teachers record

pub type Attendance {}
Attendance is tables.Shared { name = "attendance" }

pub fn attendance(educator: Educator) -> sql.Writable<Attendance, sql.Everyone> {
  Attendance.rows().restrict_to("class_id in (select class.id from {classes(educator)})")
}

pub type LevelTests {}
LevelTests is tables.Shared { name = "level_test" }

pub fn level_tests(educator: Educator) -> sql.Writable<LevelTests, sql.Everyone> {
  LevelTests.rows()
    .restrict_to("enrollment_id in (select enrollment.id from {enrollments(educator)})")
}

// The day of the enrollment's earliest class or test.
pub fn first_record_day(_: Coordinator, edit tx: Tx, enrollment_id: Int) -> Date? {
  tx.one<Date>("""
    select day from {Attendance.rows()} where enrollment_id = {enrollment_id}
    union all select day from {LevelTests.rows()} where enrollment_id = {enrollment_id}
    order by day limit 1
    """)
}

pub type Absences {}

Absences is tables.Shared {
  name = "absence"
  fixed = ["enrollment_id"]
}

fn own_absences(educator: Educator) -> sql.Writable<Absences, sql.Everyone> {
  Absences.rows()
    .restrict_to("enrollment_id in (select enrollment.id from {enrollments(educator)})")
}

pub fn absences(educator: Educator) -> sql.Rows<Absences> { own_absences(educator).read_only() }

// Only a coordinator can give an absence any other status, or change one that has it.
pub fn absences_to_plan(educator: Educator) -> sql.Writable<Absences, sql.Everyone> {
  own_absences(educator).restrict_to("status = 'pending'")
}

pub fn absences_to_decide(_: Coordinator) -> sql.Writable<Absences, sql.Everyone> {
  Absences.rows()
}

// ## Filings

// Who made a filing. ADMIN_TOKEN has no account, and `name` is only none if it's been withheld.
pub data Filer { account_id: Int?, name: Text? }
pub Filer is Json { writes_null = true }

pub fn Coordinator.as_filer(self, edit tx: Tx) -> Filer {
  claim if succeeds {
    match @bearer {
      :admin => result == Filer { account_id: none, name: "Administrator" }
      :account(own_id, _) => result.account_id == own_id and result.name is not none
    }
  }

  :account(id, _) = @bearer else return Filer { account_id: none, name: "Administrator" }
  name = row.required(tx.one<Text>("select name from {Accounts.rows()} where id = {id}"))
  Filer { account_id: id, name }
}

// Funders see no person's name.
pub fn Filer.shown_to(self, caller: http.SignedIn<Bearer>) -> Filer {
  claim result.account_id == @account_id
  claim if caller.role == Int(Role.teacher) or caller.role == Int(Role.coordinator) {
    result == self
  }

  if caller.role >= Int(Role.teacher) or @account_id is none { return self }
  Filer { ..self, name: none }
}

pub spec fn is_funder(caller: http.SignedIn<Bearer>) -> Bool { caller.role == Int(Role.funder) }

// A row has its filer's name, so a funder's reply has to go through `Filer.shown_to`.
pub type Filings {}
Filings is tables.Shared { name = "filing" }

pub fn filings() -> sql.Rows<Filings> { Filings.rows().read_only() }

pub fn filings_to_add(_: Coordinator) -> sql.Writable<Filings, sql.Everyone> { Filings.rows() }

pub type FiledShares {}
FiledShares is tables.Shared { name = "filed_share" }

pub fn filed_shares(_: Coordinator) -> sql.Rows<FiledShares> { FiledShares.rows().read_only() }

pub fn filed_shares_to_add(_: Coordinator) -> sql.Writable<FiledShares, sql.Everyone> {
  FiledShares.rows()
}

pub type FiledEnrollments {}
FiledEnrollments is tables.Shared { name = "filed_enrollment" }

pub fn filed_enrollments(_: Coordinator) -> sql.Rows<FiledEnrollments> {
  FiledEnrollments.rows().read_only()
}

pub fn filed_enrollments_to_add(_: Coordinator) -> sql.Writable<FiledEnrollments, sql.Everyone> {
  FiledEnrollments.rows()
}

// ## The whole city, without names
// Periods are derived from every site's records, whoever asks. package.stet lets only
// histories.stet call these.

pub data Link is Row { id: Int, site_id: Int, learner_id: Int }

// Enrollments, without their names or dates of birth.
pub fn citywide_links() -> sql.Rows<Link> {
  "select id, site_id, learner_id from {Enrollments.rows()}"
}

pub fn citywide_attendance() -> sql.Rows<Attendance> { Attendance.rows().read_only() }
pub fn citywide_tests() -> sql.Rows<LevelTests> { LevelTests.rows().read_only() }
pub fn citywide_absences() -> sql.Rows<Absences> { Absences.rows().read_only() }
