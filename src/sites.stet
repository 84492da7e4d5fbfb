// The city's schools, and who teaches at each.
import error
import json { Json }
import sql { Row }
import server/db { Page, Tx }
import server/http { Created, SignedIn }
import server/row_ids { Id }
import server/verbs { Verbs }
import ./access { Bearer, Coordinator, Educator, Sites }
import ./accounts { Account }
import ./fields { Name, Paging }

pub fn add_routes(edit router: http.Router<Bearer>) {
  router.read("GET /sites", list_sites)
  router.change("POST /sites", add_site)
  router.query("GET /sites/:site_id/teachers", list_teachers)
  router.change("PUT /sites/:site_id/teachers/:account_id", add_teacher)
  router.change("DELETE /sites/:site_id/teachers/:account_id", remove_teacher)
}

pub data Site is Json, Row { id: Id<Sites>, name: Text }
data NewSite is Json { name: Name }

fn list_sites(_: SignedIn<Bearer>, paging: Paging) -> Page<Site> {
  claim never uses sql.any_owned except [access.all_sites]

  db.page<Site>(access.all_sites(), "id", paging.page())
}

fn add_site(coordinator: Coordinator, edit tx: Tx, new: NewSite) -> Created<Site> {
  site = tx.execute_one<Site>("""
    insert into {access.sites_to_manage(coordinator)} (name) values ({new.name})
    on conflict (name) do nothing returning *
    """)
    else fail error.conflict("A site already has that name.", code: "name_taken")
  Created(site)
}

// Fails with 404 unless the caller may work at this site.
pub fn check_reach(educator: Educator, edit tx: Tx, site_id: Int) {
  _ = error.found(tx.find<Site>(access.own_sites(educator), site_id))
}

fn list_teachers(
  coordinator: Coordinator,
  edit tx: Tx,
  site_id: Int,
  paging: Paging,
) -> Page<Account> {
  _ = error.found(tx.find<Site>(access.all_sites(), site_id))
  teachers = access.accounts(coordinator).where("""
    id in (
      select teaching.account_id from {access.teaching(coordinator)} where teaching.site_id = {site_id})
    """)
  tx.page<Account>(teachers, "id", paging.page())
}

fn add_teacher(coordinator: Coordinator, edit tx: Tx, site_id: Int, account_id: Int) {
  _ = error.found(tx.find<Site>(access.all_sites(), site_id))
  account = error.found(tx.find<Account>(access.accounts(coordinator), account_id))
  if account.role != :teacher {
    fail error.conflict("That account isn't a teacher's.", code: "not_a_teacher")
  }

  tx.execute("""
    insert into {access.teaching(coordinator)} (account_id, site_id) values ({account_id}, {site_id})
    on conflict (account_id, site_id) do nothing
    """)
}

fn remove_teacher(coordinator: Coordinator, edit tx: Tx, site_id: Int, account_id: Int) {
  tx.must_change("""
    delete from {access.teaching(coordinator)} where account_id = {account_id} and site_id = {site_id}
    """)
}
