// The city's schools.
import error
import json { Json }
import sql { Row }
import server/db { Page, Tx }
import server/http { Created, SignedIn }
import server/row_ids { Id }
import server/verbs { Verbs }
import ./access { Coordinator, Sites }
import ./fields { Name, Paging }

pub fn add_routes(edit router: http.Router<Text>) {
  router.read("GET /sites", list_sites)
  router.change("POST /sites", add_site)
}

data Site is Json, Row { id: Id<Sites>, name: Text }
data NewSite is Json { name: Name }

fn list_sites(_: SignedIn<Text>, paging: Paging) -> Page<Site> {
  db.page<Site>(access.all_sites(), "id", paging.page())
}

fn add_site(coordinator: Coordinator, edit tx: Tx, new: NewSite) -> Created<Site> {
  site = tx.execute_one<Site>("""
    insert into {access.sites_to_manage(coordinator)} (name) values ({new.name})
    on conflict (name) do nothing returning *
    """)
    else fail error.conflict("A site already has that name.", code: "name_taken")
  Created(site)
}
