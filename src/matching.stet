// An officer runs matching, which offers the money that's left to those who still need it.
import json { Json }
import sql { Row }
import server/db { Db, Tx }
import server/row
import ./access { Awards, Officer }
import ./allocation { Applicant, Fund }
import ./award_ids { Numbered }
import ./ledger
import ./money { Usd }
import ./plan
import ./routes { Routes }
import ./scores
import ./turns

pub fn add_routes(edit router: any Routes of access.Bearer) {
  turns.change(edit router, :run, "POST /matching", run_matching)
}

// `unscored` is how many applicants in the round were left out for having no score that counts.
data Outcome is Json { offers: Int, total: Usd, unscored: Int }

// The transaction is serializable, so the balances, shares and needs that it reads still hold when
// it commits. Answers and other runs wait their turn, and if a correction gets in first, it starts
// again.
fn run_matching(officer: Officer, edit tx: Tx) -> Outcome {
  // What's saved is the plan for the rows that were read, all of it and once.
  claim before plan.awards_for(applicants, funds, _) {
    last read_applicants returned applicants_read
      and applicants == applicants_read
      and last read_funds returned funds_read
      and funds == funds_read
  }

  claim before db.Tx.insert_all<Awards, sql.Everyone, Numbered>(_, _, saved, _) {
    last plan.awards_for returned planned and saved.map(each => each.award) == planned
  }

  // The ids follow on from those that were read, and no row is skipped for having a used one.
  claim before award_ids.numbered(_, last_ids) {
    last award_ids.read_last_ids returned ids_read and last_ids == ids_read
  }

  claim before db.Tx.insert_all<Awards, sql.Everyone, Numbered>(_, _, saved, on_conflict) {
    last award_ids.numbered returned rows and saved == rows and on_conflict is none
  }

  // Nothing is saved without asking whether a conflict has been declared meanwhile.
  claim before db.Tx.insert_all<Awards, sql.Everyone, Numbered>(_, _, _, _) {
    confirm_scores_still_count returned _
  }

  claim if succeeds { db.Tx.insert_all<Awards, sql.Everyone, Numbered> returned _ }
  claim db.Tx.insert_all.calls.size <= 1
  claim never uses Db.write except [db.Tx.insert_all]

  funds = read_funds(edit tx, officer)
  applicants = read_applicants(edit tx, officer)
  unscored = row.required(tx.one<Int>("""
    select count(*) from {access.applications(officer)}
    join {access.students_in_round(officer)} on student.id = application.student_id
    where not exists (select 1 from {access.tallies(officer)}
      where tally.student_id = application.student_id)
    """))

  var paused_at = Clock.monotonic()
  awards = plan.awards_for(applicants, funds, () => pause_if_due(edit tx, edit paused_at))
  last_ids = award_ids.read_last_ids(edit tx, officer)
  confirm_scores_still_count(edit tx, officer)
  _ = tx.insert_all(access.awards(officer), award_ids.numbered(awards, last_ids))
  Outcome { offers: awards.size, total: awards.sum(award => award.amount), unscored }
}

fn read_funds(edit tx: Tx, officer: Officer) -> List<Fund> {
  tx.all<Fund>("""
    select fund.*,
      (select coalesce(json_agg(json_build_array(share.student_id, share.amount)), '[]')
        from {ledger.shares(officer)} share where share.fund_id = fund.id) as shares
    from {ledger.funds(officer)} fund where fund.balance > 0
    """)
}

fn read_applicants(edit tx: Tx, officer: Officer) -> List<Applicant> {
  tx.all<Applicant>("""
    select need.*, standing.place from {ledger.needs(officer)} need
    join {scores.standings(officer)} standing on standing.student_id = need.id
    where need.unmet_need > 0
    """)
}

data Recusals is Row { id: Int, total: Int }

// A run sees the scores as they were when it began. Postgres won't lock a row that has changed
// since then, so if a conflict has stopped one from counting, the run starts again. A conflict
// that's declared from here on waits until the run has committed.
fn confirm_scores_still_count(edit tx: Tx, officer: Officer) {
  _ = row.required(tx.find_for_update<Recusals>(access.recusals(officer), 1))
}

// A transaction can't hand its work to another thread, and only waits when it sends a statement. So
// a long run sends one now and then. That lets the core's other requests in, and keeps the database
// from ending a transaction that's been silent for 3 s.
fn pause_if_due(edit tx: Tx, edit paused_at: MonotonicTime) {
  if Clock.monotonic() - paused_at < 50ms { return }

  // If this fails, so does the transaction's next statement, and nothing is saved.
  _ = tx.one<Int>("select 1") catch _ {}
  paused_at = Clock.monotonic()
}
