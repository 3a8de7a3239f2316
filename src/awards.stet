// A student accepts or declines each offer. An officer can revoke an award that stands.
import error
import json { Json }
import sql { Row }
import server/db { Db, Page, Tx }
import server/http
import ./access { Awards, Officer, Student, Table, User }
import ./inputs { Paging }
import ./money { Usd }
import ./routes { Routes }
import ./turns

pub fn add_routes(edit router: any Routes of access.Bearer) {
  router.read("GET /awards", list_awards)
  turns.change(edit router, :answer, "POST /awards/:id/accept", accept)
  turns.change(edit router, :answer, "POST /awards/:id/decline", decline)
  turns.change(edit router, :answer, "POST /awards/:id/revoke", revoke)
}

type Status = offered | accepted | declined | revoked
Status is Json
Status is Row

data Award is Json, Row { id: Int, student_id: Int, fund_id: Int, amount: Usd, status: Status }

data Listed is Json, Row {
  id: Int,
  student_id: Int,
  fund_id: Int,
  fund_name: Text,
  amount: Usd,
  status: Status,
}

// An empty value is refused, since the whole list could be taken for a narrowed one.
data Filter { student_id: Int? = none, fund_id: Int? = none }
Filter is http.Query { null_is_none = false }

fn list_awards(user: User, filter: Filter, paging: Paging) -> Page<Listed> {
  var rows: sql.Rows<Listed> = """
    select award.id, award.student_id, award.fund_id, fund.name as fund_name, award.amount,
      award.status
    from {access.awards_seen_by(user)} join {access.fund_names()} fund on fund.id = award.fund_id
    """
  if filter.student_id is some(id) { rows = rows.where("student_id = {id}") }
  if filter.fund_id is some(id) { rows = rows.where("fund_id = {id}") }
  db.page<Listed>(rows, "id", paging.page())
}

fn accept(student: Student, edit tx: Tx, id: Int) -> Award {
  set_status(edit tx, access.own_awards(student), id, :accepted)
}

fn decline(student: Student, edit tx: Tx, id: Int) -> Award {
  set_status(edit tx, access.own_awards(student), id, :declined)
}

fn revoke(officer: Officer, edit tx: Tx, id: Int) -> Award {
  set_status(edit tx, access.awards(officer), id, :revoked)
}

table may_become(from: Status, to: Status) -> Bool {
  :offered  | :accepted or :declined or :revoked => true
  :accepted | :revoked                           => true
  _         | _                                  => false
}

// Money that has gone back to its fund may already be someone else's, so it's never taken again.
claim every to: Status {
  not may_become(:declined, to) and not may_become(:revoked, to)
}

// Asking again for the status that an award already has changes nothing, so a retry is safe.
fn set_status(edit tx: Tx, awards: Table<Awards>, id: Int, status: Status) -> Award {
  // What's saved is the award that was just locked, with the new status and nothing else changed.
  claim before db.Tx.save<Awards, sql.Everyone, Award>(_, _, was, now) {
    last lock_award(_, _, id) returned locked and was == locked and now == Award { ..was, status }
  }

  // Only an offer is answered, and money that has gone back is never taken again.
  claim before db.Tx.save<Awards, sql.Everyone, Award>(_, _, was, now) {
    (was.status is :offered and now.status is not :offered)
      or (was.status is :accepted and now.status is :revoked)
  }

  // A reply is true to what's stored, and a repeat saves nothing.
  claim if succeeds {
    last lock_award(_, _, id) returned locked
      and result == Award { ..locked, status }
      and (db.Tx.save<Awards, sql.Everyone, Award> called) == (locked.status != status)
  }

  // An offer can always be answered or revoked, and an accepted award revoked.
  claim if last lock_award(_, _, id) returned locked {
    if locked.status is :offered or (locked.status is :accepted and status is :revoked) { succeeds }
  }

  // It writes in no other way, so the claims above leave nothing out.
  claim never uses Db.write except [db.Tx.save]
  claim db.Tx.save.calls.size <= 1

  award = lock_award(edit tx, awards, id)
  if award.status == status { return award }
  if not may_become(award.status, status) {
    fail error.conflict("That award is already {award.status}.", code: "already_{award.status}")
  }

  changed = Award { ..award, status }
  tx.save(awards, award, changed)
  changed
}

fn lock_award(edit tx: Tx, awards: Table<Awards>, id: Int) -> Award {
  error.found(tx.find_for_update<Award>(awards, id))
}
