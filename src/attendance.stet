// A register lists who attended one class on one day. Sending it again replaces it, so a retry adds
// no hours, and that's also how to correct one.
import error
import json { Json }
import sql { Row }
import time { Date }
import server/db { Tx }
import server/http
import server/verbs { Verbs }
import ./access { Bearer, Educator }
import ./calendar { RecentDate }
import ./classes { Class }
import ./enrollments { Enrollment }
import ./rules/history { Minutes }

pub fn add_routes(edit router: http.Router<Bearer>) {
  router.query("GET /classes/:class_id/registers/:day", show_register)
  router.change("PUT /classes/:class_id/registers/:day", replace_register)
}

data Entry is Json, Row { enrollment_id: Int, minutes: Minutes }
data Register is Json { present: List<Entry> }
data Attended is Row { class_id: Int, day: Date, entry: Entry }

fn show_register(educator: Educator, edit tx: Tx, class_id: Int, day: RecentDate) -> Register {
  _ = error.found(tx.find<Class>(access.classes(educator), class_id))
  Register {
    present: tx.all<Entry>("""
      select enrollment_id, minutes from {access.attendance(educator)}
      where class_id = {class_id} and day = {day} order by enrollment_id
      """),
  }
}

fn replace_register(
  educator: Educator,
  edit tx: Tx,
  class_id: Int,
  day: RecentDate,
  register: Register,
) {
  class = error.found(tx.find<Class>(access.classes(educator), class_id))
  calendar.refuse_future(day)

  ids = register.present.map(entry => entry.enrollment_id)
  if Set.of(ids).size < ids.size {
    fail error.bad_request("The register lists someone twice.", code: "listed_twice")
  }

  enrolled = tx.all<Enrollment>("""
    select * from {access.enrollments(educator)}
    where id = any({ids}) and site_id = {class.site_id} order by id
    """)
  enrolled_ids = Set.of(enrolled.map(enrollment => enrollment.id.value))
  if ids.first_where(id => not enrolled_ids.has(id)) is some(id) {
    fail error.bad_request("Enrollment {id} isn't at this class's site.", code: "not_enrolled")
  }

  for enrollment in enrolled { enrollment.refuse_before_birth(day) }

  rows = access.attendance(educator)
  tx.execute("delete from {rows} where class_id = {class_id} and day = {day}")
  _ = tx.insert_all(rows, register.present.map(entry => Attended { class_id, day, entry }))
}
