// What's left in each fund, and what each student still needs. Neither is stored. Both are worked
// out from the awards that stand, so an award that ends gives back exactly its amount, once.
import format { Flat }
import json { Json }
import sql { Row }
import server/row_ids { Id }
import ./access { Awards, Funds, Officer, Students, User }
import ./limits { Limits }
import ./money { Usd }
import ./restrictions { Profile, Restrictions }

// A fund as an officer is shown it.
pub data FundSummary {
  id: Id<Funds>,
  name: Text,
  donated: Usd,
  limits: Flat<Limits>,
  balance: Usd,
  recipients: Int,
  restrictions: Restrictions,
}

pub FundSummary is Json
pub FundSummary is Row
pub FundSummary is row_ids.Searchable { skip restrictions }

pub fn funds(officer: Officer) -> sql.Rows<FundSummary> {
  """
    select id, name, donated, max_award, min_award, max_recipients, majors, counties, min_gpa,
      donated - (select coalesce(sum(award.amount), 0) from {access.standing_awards(officer)}
        where award.fund_id = fund.id) as balance,
      (select count(distinct award.student_id) from {access.standing_awards(officer)}
        where award.fund_id = fund.id) as recipients
    from {access.funds(officer)}
    """
}

pub data Share { fund_id: Int, student_id: Int, amount: Usd }
pub Share is Row

// Has a row for each recipient of each fund, even one who has withdrawn.
pub fn shares(officer: Officer) -> sql.Rows<Share> {
  """
    select award.fund_id, award.student_id, sum(award.amount) as amount
    from {access.standing_awards(officer)} group by award.fund_id, award.student_id
    """
}

pub data Holding { id: Int, name: Text, profile: Profile, awarded: Usd, unmet_need: Usd }
pub Holding is Row

// What each of `students` holds from all funds, and how far that is below their cap.
fn holdings(students: sql.Rows<Students>, standing: sql.Rows<Awards>) -> sql.Rows<Holding> {
  """
    select student.id, student.name, student.major, student.county, student.gpa, held.awarded,
      student.need_cap - held.awarded as unmet_need
    from {students}
    cross join lateral (select coalesce(sum(award.amount), 0) as awarded from {standing}
      where award.student_id = student.id) held
    """
}

// Has a row for each student whose finances the caller sees, even one who has withdrawn. It fails
// with 403 for the committee.
pub fn holdings_seen_by(user: User) -> sql.Rows<Holding> {
  holdings(access.students_seen_by(user), access.standing_awards_seen_by(user))
}

pub data Need { holding: Holding, declined_fund_ids: List<Int> }
pub Need is Row

// Has a row for each student who's still in the round.
pub fn needs(officer: Officer) -> sql.Rows<Need> {
  """
    select holding.*,
      array(select award.fund_id from {access.awards(officer)}
        where award.student_id = holding.id and award.status = 'declined') as declined_fund_ids
    from {holdings(access.students_in_round(officer), access.standing_awards(officer))} holding
    """
}
