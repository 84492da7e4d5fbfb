// The classes that a site runs. Each has a register of its own, so a learner can attend two in a
// day.
import error
import json { Json }
import sql { Row }
import server/db { Page, Tx }
import server/http { Created }
import server/row_ids { Id }
import server/verbs { Verbs }
import ./access { Bearer, Classes, Educator }
import ./fields { Name, Paging }
import ./sites

pub fn add_routes(edit router: http.Router<Bearer>) {
  router.query("GET /sites/:site_id/classes", list_classes)
  router.change("POST /sites/:site_id/classes", add_class)
}

pub data Class is Json, Row { id: Id<Classes>, site_id: Int, name: Text }
data NewClass is Json { name: Name }

fn list_classes(educator: Educator, edit tx: Tx, site_id: Int, paging: Paging) -> Page<Class> {
  sites.check_reach(educator, edit tx, site_id)
  tx.page<Class>(access.classes(educator).where("site_id = {site_id}"), "id", paging.page())
}

fn add_class(educator: Educator, edit tx: Tx, site_id: Int, new: NewClass) -> Created<Class> {
  sites.check_reach(educator, edit tx, site_id)
  class = tx.execute_one<Class>("""
    insert into {access.classes(educator)} (site_id, name) values ({site_id}, {new.name})
    on conflict (site_id, name) do nothing returning *
    """)
    else fail error.conflict("This site has a class of that name.", code: "name_taken")
  Created(class)
}
