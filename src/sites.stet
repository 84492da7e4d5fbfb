// The city's schools.
import error
import json { Json }
import sql { Row }
import server/db { Tx }
import server/http { Created }
import server/row_ids { Id }
import server/verbs { Verbs }
import ./access { Coordinator, Sites }
import ./fields { Name }

pub fn add_routes(edit router: http.Router<Text>) { router.change("POST /sites", add_site) }

data Site is Json, Row { id: Id<Sites>, name: Text }
data NewSite is Json { name: Name }

fn add_site(coordinator: Coordinator, edit tx: Tx, new: NewSite) -> Created<Site> {
  site = tx.execute_one<Site>("""
    insert into {access.sites_to_manage(coordinator)} (name) values ({new.name})
    on conflict (name) do nothing returning *
    """)
    else fail error.conflict("A site already has that name.", code: "name_taken")
  Created(site)
}
