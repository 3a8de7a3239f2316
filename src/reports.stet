// Which funds have money left, and which eligible students still need it.
import error
import json { Json }
import sql { Row }
import server/db { Page, Tx }
import ./access { Officer }
import ./inputs { Paging }
import ./ledger
import ./limits { Limits }
import ./money { Usd }
import ./restrictions { Restrictions }
import ./routes { Routes }

pub fn add_routes(edit router: any Routes of access.Bearer) {
  router.read("GET /unspent-funds", list_unspent_funds)
  router.query("GET /funds/:id/eligible-students", list_eligible_students)
}

fn list_unspent_funds(officer: Officer, paging: Paging) -> Page<ledger.FundSummary> {
  db.page<ledger.FundSummary>(ledger.funds(officer).where("balance > 0"), "id", paging.page())
}

// `ready` if matching can offer a student this fund's money, and otherwise why it can't.
type Stage =
  | ready
  | not_applied
  | not_scored
  | declined
  | at_max_award
  | fund_full
  | below_min_award
  | fund_empty

Stage is Json
Stage is Row

data Eligible is Json, Row { student_id: Int, name: Text, unmet_need: Usd, stage: Stage }

data Offering is Row {
  id: Int,
  balance: Usd,
  restrictions: Restrictions,
  limits: Limits,
  is_full: Bool,
}

// Each page reads this, so a fund's recipients are only counted if it has a limit on them.
fn offerings(officer: Officer) -> sql.Rows<Offering> {
  """
    select fund.*,
      case when max_recipients is null then false else recipients >= max_recipients end as is_full
    from {ledger.funds(officer)} fund
    """
}

// Those who haven't applied are listed too, since they're who an officer with unspent money is
// looking for.
fn list_eligible_students(
  officer: Officer,
  edit tx: Tx,
  id: Int,
  paging: Paging,
) -> Page<Eligible> {
  fund = error.found(tx.find<Offering>(offerings(officer), id))
  asked = fund.restrictions

  // Each student's rows have to be found by their id. For an `exists`, Postgres would read
  // everyone's for each page, and without the `+ 0` it may read all of the fund's awards for each
  // student. A student has one share at most, and `max` gives a row even if they have none.
  rows: sql.Rows<Eligible> = """
    select need.id as student_id, need.name, need.unmet_need,
      case
        when {id} = any(need.declined_fund_ids) then 'declined'
        when (select true from {access.tallies(officer)} where tally.student_id = need.id)
          then (select {stage_once_scored(fund)}
            from (select coalesce(max(share.amount), 0) as share from {ledger.shares(officer)} share
              where share.student_id = need.id and share.fund_id + 0 = {id}) held)
        when (select true from {access.applications(officer)}
          where application.student_id = need.id) then 'not_scored'
        else 'not_applied'
      end as stage
    from {ledger.needs(officer)} need
    where need.unmet_need > 0
      and ({asked.majors.is_empty()} or need.major = any({asked.majors}::text[]))
      and ({asked.counties.is_empty()} or need.county = any({asked.counties}::text[]))
      and ({asked.min_gpa is none} or need.gpa >= {asked.min_gpa})
    """
  tx.page<Eligible>(rows, "student_id", paging.page())
}

// The first thing that keeps the fund from a student with this `need` and `held.share`. A limit
// that it doesn't have is null, so no comparison with it holds, and `least` leaves it out.
fn stage_once_scored(fund: Offering) -> sql.Fragment<Stage> {
  Limits { max_award, min_award, .. } = fund.limits
  """
    case
      when held.share >= {max_award}::numeric then 'at_max_award'
      when held.share = 0 and {fund.is_full} then 'fund_full'
      when least(need.unmet_need, {fund.balance}::numeric, {max_award}::numeric - held.share)
        < {min_award}::numeric then 'below_min_award'
      when {fund.balance == 0} then 'fund_empty'
      else 'ready'
    end
    """
}
