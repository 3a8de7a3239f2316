// A student applies once, and is then considered for every fund.
import error
import json { Json }
import sql { Row }
import server/db { Page, Tx }
import server/http { Created }
import server/row_ids { Id }
import ./access { Applications, Student, User }
import ./inputs { Paging }
import ./ledger
import ./money { Usd }
import ./routes { Routes }

pub fn add_routes(edit router: any Routes of access.Bearer) {
  router.read("GET /applications", list_applications)
  router.change("POST /applications", apply)
}

// What anyone who sees an application is shown.
data Summary is Row { id: Int, student_id: Int, name: Text, major: Text, statement: Text }

// The two amounts are left out for a caller who doesn't see finances.
data Listed is Json, Row {
  id: Int,
  student_id: Int,
  name: Text,
  major: Text,
  statement: Text,
  awarded: Usd?,
  unmet_need: Usd?,
}

// A Bool in a query would also take such words as "1" and "off".
type TrueOrFalse = Text where it == "true" or it == "false", "has to be true or false"

// An empty value is refused, since the whole list could be taken for a narrowed one.
data Filter { has_award: TrueOrFalse? = none }
Filter is http.Query { null_is_none = false }

fn list_applications(user: User, filter: Filter, paging: Paging) -> Page<Listed> {
  rows = match filter.has_award {
    // The committee gets 403, since a narrowed list would tell them who has an award.
    some(has_award) => with_totals(user).where("(awarded > 0) = {has_award == "true"}")
    none => if access.sees_finances(user) { with_totals(user) } else { without_totals(user) }
  }

  db.page<Listed>(rows, "id", paging.page())
}

fn summaries(user: User) -> sql.Rows<Summary> {
  """
    select application.id, application.student_id, applicant.name, applicant.major,
      application.statement
    from {access.applications_seen_by(user)}
    join {access.applicant_names()} applicant on applicant.id = application.student_id
    """
}

fn with_totals(user: User) -> sql.Rows<Listed> {
  """
    select summary.*, holding.awarded, holding.unmet_need from {summaries(user)} summary
    join {ledger.holdings_seen_by(user)} holding on holding.id = summary.student_id
    """
}

// This is a statement of its own, so that the committee's list never reads anyone's finances.
fn without_totals(user: User) -> sql.Rows<Listed> {
  """
    select summary.*, null::numeric as awarded, null::numeric as unmet_need
    from {summaries(user)} summary
    """
}

type Statement = Text where it.char_count() <= 10_000

data NewApplication is Json { statement: Statement = "" }
data Application is Json, Row { id: Id<Applications>, student_id: Int, statement: Text }

fn apply(student: Student, edit tx: Tx, new: NewApplication) -> Created<Application> {
  added = tx.execute_one<Application>("""
    insert into {access.own_application(student)} (student_id, statement)
    values ({student.id}, {new.statement})
    on conflict (student_id) do nothing returning *
    """)
  Created(added else fail error.conflict("You have already applied.", code: "already_applied"))
}
