// Who is calling, and which rows they may reach. A statement can only take a table from one of
// these functions, so a handler can't forget the rule.

import json { Json }
import keys
import sql { Row }
import server/auth
import server/http
import server/row_ids
import server/tables

// ## Callers

// In order of rank, since the library knows a role by its number.
pub type Role = funder | teacher | coordinator
pub Role is Json
pub Role is Row

pub type Coordinator = http.Staff<Text>

// The id of whoever holds ADMIN_TOKEN, who is a coordinator.
const admin_id: Str = "admin"

data TokenOwner is Row { id: Int, role: Role }

// Every token but the admin's is stored, as its hash.
pub fn sign_in(request: http.SignInRequest, admin_token: keys.Key) -> auth.SignIn<Text> {
  proof = auth.verify_key("ADMIN_TOKEN", request.bearer(), admin_token) catch e {
    return auth.key_unavailable(e)
  }

  if proof is not none {
    return auth.by_proof_lookup(proof, _ => :found(copy admin_id, Int(Role.coordinator)))
  }

  auth.by_hash(request.bearer(), hash => {
    owner = Accounts.whole().find_by_token<TokenOwner>("token_hash", hash) else return :unknown
    :found("{owner.id}", Int(owner.role))
  })
}

// ## Accounts

pub type Accounts {}
Accounts is tables.Shared { name = "account" }

pub Accounts is row_ids.Table {
  Key = Int
  fn column() -> row_ids.Column { Accounts.whole().ids_in("id") }
}

pub fn accounts(_: Coordinator) -> sql.Writable<Accounts, sql.Everyone> { Accounts.rows() }

// ## Sites

pub type Sites {}
Sites is tables.Shared { name = "site" }

pub Sites is row_ids.Table {
  Key = Int
  fn column() -> row_ids.Column { Sites.whole().ids_in("id") }
}

pub fn all_sites() -> sql.Rows<Sites> { Sites.rows().read_only() }

pub fn sites_to_manage(_: Coordinator) -> sql.Writable<Sites, sql.Everyone> { Sites.rows() }
