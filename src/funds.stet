// Officers record each donated fund, and its donor's restrictions and limits.
import error
import json { Json }
import sql { Row }
import server/db { Page, Tx }
import server/http { Created }
import server/row
import ./access { Officer }
import ./inputs { Name, Paging }
import ./ledger { FundSummary }
import ./limits { Headcount, Limits }
import ./money { Amount, PositiveAmount }
import ./restrictions { RestrictionsInput }
import ./routes { Routes }

pub fn add_routes(edit router: any Routes of access.Bearer) {
  router.read("GET /funds", list_funds)
  router.query("GET /funds/:id", find_fund)
  router.change("POST /funds", add_fund)
  router.change("PATCH /funds/:id", change_fund)
}

fn list_funds(officer: Officer, paging: Paging) -> Page<FundSummary> {
  db.page<FundSummary>(ledger.funds(officer), "id", paging.page())
}

fn find_fund(officer: Officer, edit tx: Tx, id: Int) -> FundSummary {
  error.found(tx.find<FundSummary>(ledger.funds(officer), id))
}

// `restrictions` has no default, so that a fund is never opened to everyone by an omission. The
// limits are listed, since a `Flat<Limits>` is read last, and so would change which fault is named
// for a body that has several.
data Terms is Json, Row {
  name: Name,
  donated: Amount,
  max_award: PositiveAmount? = none,
  min_award: PositiveAmount? = none,
  max_recipients: Headcount? = none,
  restrictions: RestrictionsInput,
}
  where Limits { max_award, min_award, max_recipients }.are_in_order(),
    "min_award can't be above max_award"

fn Terms.as_stored(self) -> Terms { Terms { ..self, restrictions: @restrictions.as_stored() } }

fn add_fund(officer: Officer, edit tx: Tx, terms: Terms) -> Created<FundSummary> {
  tx.insert(access.funds(officer), terms.as_stored())

  // `insert` returns nothing, so this asks for the id that it gave the row.
  id = row.required(tx.one<Int>("select currval('fund_id_seq')"))
  Created(find_fund(officer, edit tx, id))
}

data StoredTerms is Row { id: Int, terms: Terms }

fn change_fund(officer: Officer, edit tx: Tx, id: Int, patch: http.Patch<Terms>) -> FundSummary {
  before = error.found(tx.find_for_update<StoredTerms>(access.funds(officer), id))
  terms = patch.applied_to(before.terms).as_stored()
  tx.save(access.funds(officer), before, StoredTerms { id, terms })
  find_fund(officer, edit tx, id)
}
