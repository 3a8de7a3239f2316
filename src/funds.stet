// Officers record each donated fund, and its donor's restrictions and limits.
import error
import json { Json }
import sql { Row }
import server/db { Page, Tx }
import server/http { Created }
import server/row
import ./access { Officer }
import ./inputs { Name, Paging }
import ./ledger { Fund }
import ./limits { Headcount }
import ./money { Amount, PositiveAmount }
import ./restrictions
import ./routes { Routes }

pub fn add_routes(edit router: any Routes of access.Bearer) {
  router.read("GET /funds", list_funds)
  router.query("GET /funds/:id", find_fund)
  router.change("POST /funds", add_fund)
  router.change("PATCH /funds/:id", change_fund)
}

fn list_funds(officer: Officer, paging: Paging) -> Page<Fund> {
  db.page<Fund>(ledger.funds(officer), "id", paging.page())
}

fn find_fund(officer: Officer, edit tx: Tx, id: Int) -> Fund {
  error.found(tx.find<Fund>(ledger.funds(officer), id))
}

// `restrictions` has no default, so that a fund is never opened to everyone by an omission.
data Terms is Json, Row {
  name: Name,
  donated: Amount,
  max_award: PositiveAmount? = none,
  min_award: PositiveAmount? = none,
  max_recipients: Headcount? = none,
  restrictions: restrictions.Typed,
} where are_in_order(min_award, max_award), "min_award can't be above max_award"

fn are_in_order(min_award: PositiveAmount?, max_award: PositiveAmount?) -> Bool {
  (min_award else return true) <= (max_award else return true)
}

fn add_fund(officer: Officer, edit tx: Tx, terms: Terms) -> Created<Fund> {
  asked = terms.restrictions.as_stored()
  id = row.required(tx.execute_one<Int>("""
    insert into {access.funds(officer)}
      (name, donated, max_award, min_award, max_recipients, majors, counties, min_gpa)
    values ({terms.name}, {terms.donated}, {terms.max_award}, {terms.min_award},
      {terms.max_recipients}, {asked.majors}::text[], {asked.counties}::text[], {asked.min_gpa})
    returning id
    """))
  Created(find_fund(officer, edit tx, id))
}

data StoredTerms is Row { id: Int, terms: Terms }

fn change_fund(officer: Officer, edit tx: Tx, id: Int, patch: http.Patch<Terms>) -> Fund {
  before = error.found(tx.find_for_update<StoredTerms>(access.funds(officer), id))
  terms = patch.applied_to(before.terms)
  asked = terms.restrictions.as_stored()
  tx.must_change("""
    update {access.funds(officer)} set name = {terms.name}, donated = {terms.donated},
      max_award = {terms.max_award}, min_award = {terms.min_award},
      max_recipients = {terms.max_recipients},
      majors = {asked.majors}::text[], counties = {asked.counties}::text[], min_gpa = {asked.min_gpa}
    where id = {id}
    """)
  find_fund(officer, edit tx, id)
}
