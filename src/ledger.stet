// What's left in each fund, and what each student still needs. Neither is stored. Both are worked
// out from the awards that stand, so an award that ends gives back exactly its amount, once.
import json { Json }
import sql { Row }
import server/row_ids { Id }
import ./access { Funds, Officer, User }
import ./money { Usd }
import ./restrictions { Profile, Restrictions }

pub data Fund {
  id: Id<Funds>,
  name: Text,
  donated: Usd,
  max_award: Usd?,
  min_award: Usd?,
  max_recipients: Int?,
  balance: Usd,
  recipients: Int,
  restrictions: Restrictions,
}

pub Fund is Json
pub Fund is Row
pub Fund is row_ids.Searchable { skip restrictions }

pub fn funds(officer: Officer) -> sql.Rows<Fund> {
  """
    select id, name, donated, max_award, min_award, max_recipients, majors, counties, min_gpa,
      donated - (select coalesce(sum(award.amount), 0) from {access.standing_awards(officer)}
        where award.fund_id = fund.id) as balance,
      (select count(distinct award.student_id) from {access.standing_awards(officer)}
        where award.fund_id = fund.id) as recipients
    from {access.funds(officer)}
    """
}

pub data Share { fund_id: Int, student_id: Int, amount: Usd }
pub Share is Row

// Has a row for each recipient of each fund, even one who has withdrawn.
pub fn shares(officer: Officer) -> sql.Rows<Share> {
  """
    select award.fund_id, award.student_id, sum(award.amount) as amount
    from {access.standing_awards(officer)} group by award.fund_id, award.student_id
    """
}

pub data Need {
  id: Int,
  name: Text,
  profile: Profile,
  unmet_need: Usd,
  declined_fund_ids: List<Int>,
}

pub Need is Row

// Has a row for each student who's still in the round.
pub fn needs(officer: Officer) -> sql.Rows<Need> {
  """
    select id, name, major, county, gpa,
      need_cap - (select coalesce(sum(award.amount), 0) from {access.standing_awards(officer)}
        where award.student_id = student.id) as unmet_need,
      array(select award.fund_id from {access.awards(officer)}
        where award.student_id = student.id and award.status = 'declined') as declined_fund_ids
    from {access.students_in_round(officer)}
    """
}

pub data Total { student_id: Int, awarded: Usd, unmet_need: Usd }
pub Total is Row

// Has a row for each student whose finances the caller sees, even one who has withdrawn. It fails
// with 403 for the committee.
pub fn totals(user: User) -> sql.Rows<Total> {
  """
    select student.id as student_id, held.awarded, student.need_cap - held.awarded as unmet_need
    from {access.students_seen_by(user)}
    cross join lateral (select coalesce(sum(award.amount), 0) as awarded
      from {access.awards_seen_by(user)} where award.student_id = student.id and award.stands) held
    """
}
