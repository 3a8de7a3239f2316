// Takes a matching run from the rows that it read, in any order, to the awards that it will save.
// The claims here speak of ids and places, so they cover the steps on both sides of `allocate`.
import sql { Row }
import ./allocation { Applicant, Fund, Offer, cents_from, cents_to, is_spent_before, may_have }
import ./money { Usd }

pub data NewAward { student_id: Int, fund_id: Int, amount: Usd }
pub NewAward is Row

// The database's keys see to this.
spec fn have_distinct_ids(applicants: [Applicant], funds: [Fund]) -> Bool {
  (every a in 0..applicants.size {
    every b in 0..a { applicants[a].id != applicants[b].id }
  })
    and (every f in 0..funds.size {
      every g in 0..f { funds[f].id != funds[g].id }
    })
}

spec fn cents_spent(awards: [NewAward], fund: Fund) -> Int {
  awards.sum(award => if award.fund_id == fund.id { award.amount.units } else { 0 })
}

spec fn cents_won(awards: [NewAward], applicant: Applicant) -> Int {
  awards.sum(award => if award.student_id == applicant.id { award.amount.units } else { 0 })
}

spec fn draws_on(awards: [NewAward], applicant: Applicant, fund: Fund) -> Bool {
  any award in awards {
    award.student_id == applicant.id and award.fund_id == fund.id
  }
}

// Whether all of a fund's money went to those in `place` or above.
spec fn is_gone_by(awards: [NewAward], applicants: [Applicant], fund: Fund, place: Int) -> Bool {
  cents_spent(awards, fund) == fund.balance.units
    and every other in applicants { other.place <= place or not draws_on(awards, other, fund) }
}

// `pause` is called between applicants, so that a long run can let other work in.
pub fn awards_for(applicants: [Applicant], funds: [Fund], pause: fn()) -> List<NewAward> {
  // Each award is for something, and is between an applicant and a fund that they may have.
  claim every award in result {
    award.amount > 0 and any applicant in applicants {
      applicant.id == award.student_id
        and any fund in funds { fund.id == award.fund_id and may_have(applicant, fund) }
    }
  }

  // No fund is overdrawn, and nobody gets more than they need.
  claim if have_distinct_ids(applicants, funds) {
    (every fund in funds { cents_spent(result, fund) <= fund.balance.units })
      and every applicant in applicants {
        cents_won(result, applicant) <= applicant.unmet_need.units
      }
  }

  // If someone is left short, each fund that they may have is used up, and not by a lower place.
  claim if have_distinct_ids(applicants, funds) {
    every applicant in applicants {
      every fund in funds {
        if cents_won(result, applicant) < applicant.unmet_need.units and may_have(applicant, fund) {
          is_gone_by(result, applicants, fund, applicant.place)
        }
      }
    }
  }

  // Nobody draws on a fund while one that they may have, and that's spent first, has money left.
  claim if have_distinct_ids(applicants, funds) {
    every applicant in applicants {
      every first in funds {
        every second in funds {
          if draws_on(result, applicant, second)
              and is_spent_before(first, second)
              and may_have(applicant, first) {
            is_gone_by(result, applicants, first, applicant.place)
          }
        }
      }
    }
  }

  ranked = applicants.sorted_by(applicant => applicant.place)
  ordered = allocation.in_spending_order(funds)
  prove if have_distinct_ids(applicants, funds) { have_distinct_ids(ranked, ordered) }
  by_id(allocation.allocate(ranked, ordered, pause), ranked, ordered)
}

fn by_id(offers: [Offer], ranked: [Applicant], ordered: [Fund]) -> List<NewAward> {
  proved require every offer in offers {
    offer.applicant < ranked.size and offer.fund < ordered.size
  }

  // What's true of a position is true of the id that's there.
  claim if have_distinct_ids(ranked, ordered) {
    (every f in 0..ordered.size { cents_spent(result, ordered[f]) == cents_from(offers, f) })
      and every a in 0..ranked.size { cents_won(result, ranked[a]) == cents_to(offers, a) }
  }

  claim if have_distinct_ids(ranked, ordered) {
    every a in 0..ranked.size {
      every f in 0..ordered.size {
        if draws_on(result, ranked[a], ordered[f]) {
          any offer in offers { offer.applicant == a and offer.fund == f }
        }
      }
    }
  }

  offers.map(offer => NewAward {
    student_id: ranked[offer.applicant].id,
    fund_id: ordered[offer.fund].id,
    amount: offer.amount,
  })
}
