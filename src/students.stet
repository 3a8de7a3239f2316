// Officers keep each student's record. A student can read theirs, but can't change what decides
// their aid.
import error
import json { Json }
import sql { Row }
import server/db { Page, Tx }
import server/http { Created }
import server/row_ids { Id }
import ./access { Officer, Students, User }
import ./accounts
import ./inputs { Name, Paging }
import ./money { Amount, Usd }
import ./restrictions { Gpa, Label, stored_label }
import ./routes { Routes }

pub fn add_routes(edit router: any Routes of access.Bearer) {
  router.read("GET /students", list_students)
  router.query("GET /students/:id", find_student)
  router.change("POST /students", add_student)
  router.change("PATCH /students/:id", change_student)
}

data Details is Json, Row {
  name: Name,
  major: Label,
  county: Label,
  gpa: Gpa? = none,
  cost_of_attendance: Amount,
  other_aid: Amount,
  withdrawn: Bool = false,
}

fn Details.as_stored(self) -> Details {
  Details { ..self, major: stored_label(@major), county: stored_label(@county) }
}

data Record is Json, Row {
  id: Id<Students>,
  name: Text,
  major: Text,
  county: Text,
  gpa: Gpa?,
  cost_of_attendance: Usd,
  other_aid: Usd,
  need_cap: Usd,
  withdrawn: Bool,
}

fn list_students(user: User, paging: Paging) -> Page<Record> {
  db.page<Record>(access.students_seen_by(user), "id", paging.page())
}

fn find_student(user: User, edit tx: Tx, id: Int) -> Record {
  error.found(tx.find<Record>(access.students_seen_by(user), id))
}

data StoredDetails is Row { id: Int, details: Details }

// A student has the same id as their account.
fn add_student(officer: Officer, edit tx: Tx, details: Details) -> Created<Record> {
  id = accounts.add(edit tx, officer, details.name, :student)
  tx.insert(access.students(officer), StoredDetails { id, details: details.as_stored() })
  Created(error.found(tx.find<Record>(access.students(officer), id)))
}

fn change_student(officer: Officer, edit tx: Tx, id: Int, patch: http.Patch<Details>) -> Record {
  before = error.found(tx.find_for_update<StoredDetails>(access.students(officer), id))
  details = patch.applied_to(before.details).as_stored()
  tx.save(access.students(officer), before, StoredDetails { id, details })
  tx.execute("update {access.accounts(officer)} set name = {details.name} where id = {id}")
  error.found(tx.find<Record>(access.students(officer), id))
}
