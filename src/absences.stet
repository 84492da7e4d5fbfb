// Teachers record planned absences, and a coordinator approves or declines them.
import error
import json { Json }
import sql { Row }
import time { Date }
import server/db { Page, Tx }
import server/http { Created }
import server/row
import server/verbs { Verbs }
import ./access { Bearer, Coordinator, Educator }
import ./calendar { RecentDate }
import ./enrollments
import ./fields { Paging }

pub fn add_routes(edit router: http.Router<Bearer>) {
  router.read("GET /absences", list_absences)
  router.change("POST /enrollments/:id/absences", plan_absence)
  router.change("PUT /absences/:id/status", decide)
  router.change("DELETE /absences/:id", withdraw)
}

pub type Status = pending | approved | declined
Status is Json
pub Status is Row

// Cases and not free text, so that no private details are kept.
type Reason = work | health | family | travel | other
Reason is Json
Reason is Row

data Absence is Json, Row {
  id: Int,
  enrollment_id: Int,
  first_day: Date,
  last_day: Date,
  reason: Reason,
  status: Status,
}

data Filter is http.Query { enrollment_id: Int? = none, status: Status? = none }

fn list_absences(educator: Educator, filter: Filter, paging: Paging) -> Page<Absence> {
  var rows = access.absences(educator)
  if filter.enrollment_id is some(id) { rows = rows.where("enrollment_id = {id}") }
  if filter.status is some(status) { rows = rows.where("status = {status}") }
  db.page<Absence>(rows, "id", paging.page())
}

data NewAbsence is Json { first_day: RecentDate, last_day: RecentDate, reason: Reason }

fn plan_absence(educator: Educator, edit tx: Tx, id: Int, new: NewAbsence) -> Created<Absence> {
  _ = enrollments.find(educator, edit tx, id)
  if new.last_day < new.first_day {
    fail error.bad_request("The absence ends before it begins.", code: "ends_before_start")
  }

  Created(row.required(tx.execute_one<Absence>("""
    insert into {access.absences_to_plan(educator)} (enrollment_id, first_day, last_day, reason, status)
    values ({id}, {new.first_day}, {new.last_day}, {new.reason}, 'pending')
    returning *
    """)))
}

data Decision is Json { status: Status }

fn decide(coordinator: Coordinator, edit tx: Tx, id: Int, decision: Decision) -> Absence {
  error.found(tx.execute_one<Absence>("""
    update {access.absences_to_decide(coordinator)} set status = {decision.status} where id = {id}
    returning *
    """))
}

fn withdraw(educator: Educator, edit tx: Tx, id: Int) {
  absence = error.found(tx.find<Absence>(access.absences(educator), id))
  if absence.status != :pending {
    fail error.conflict("Only a pending absence can be withdrawn.", code: "already_decided")
  }

  tx.delete(access.absences_to_plan(educator), absence)
}
