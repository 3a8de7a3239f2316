// Takes a matching run from the rows that it read, in any order, to the awards that it will save.
// The claims here speak of ids and places, so they cover the steps on both sides of `allocate`.
import sql { Row }
import ./allocation {
  Applicant, Fund, Offer, cents_between, cents_from, cents_held, cents_to, is_spent_before,
  may_have, recipients_after,
}
import ./limits { Limits, allows_recipients, allows_share, least_cents }
import ./money { Usd }

pub data NewAward { student_id: Int, fund_id: Int, amount: Usd }
pub NewAward is Row

// The database's keys see to this.
spec fn have_distinct_ids(applicants: [Applicant], funds: [Fund]) -> Bool {
  (every a in 0..applicants.size {
    every b in 0..a { applicants[a].id != applicants[b].id }
  })
    and (every f in 0..funds.size {
      every g in 0..f { funds[f].id != funds[g].id }
    })
}

spec fn cents_spent(awards: [NewAward], fund: Fund) -> Int {
  awards.sum(award => if award.fund_id == fund.id { award.amount.units } else { 0 })
}

spec fn cents_won(awards: [NewAward], applicant: Applicant) -> Int {
  awards.sum(award => if award.student_id == applicant.id { award.amount.units } else { 0 })
}

spec fn draws_on(awards: [NewAward], applicant: Applicant, fund: Fund) -> Bool {
  any award in awards {
    award.student_id == applicant.id and award.fund_id == fund.id
  }
}

spec fn draws_at_least(awards: [NewAward], applicant: Applicant, fund: Fund, cents: Int) -> Bool {
  any award in awards {
    award.student_id == applicant.id and award.fund_id == fund.id and award.amount.units >= cents
  }
}

// An applicant's share of a fund, in cents, once the awards are saved.
spec fn share_with(awards: [NewAward], applicant: Applicant, fund: Fund) -> Int {
  cents_held(fund, applicant.id)
    + awards.sum(award => if award.student_id == applicant.id and award.fund_id == fund.id {
      award.amount.units
    } else {
      0
    })
}

// No student has two of the awards from one fund, so counting those counts students.
spec fn recipients_with(awards: [NewAward], fund: Fund) -> Int {
  fund.shares.value.size
    + awards.count(award => award.fund_id == fund.id and cents_held(fund, award.student_id) == 0)
}

// Whether a fund has too little left for an offer, and only gave to those in `place` or above.
spec fn is_gone_by(awards: [NewAward], applicants: [Applicant], fund: Fund, place: Int) -> Bool {
  fund.balance.units - cents_spent(awards, fund) < least_cents(fund.limits)
    and every other in applicants { other.place <= place or not draws_on(awards, other, fund) }
}

// Whether a fund can have no more recipients, and its new ones are all in `place` or above.
spec fn is_full_by(awards: [NewAward], applicants: [Applicant], fund: Fund, place: Int) -> Bool {
  not allows_recipients(fund.limits, recipients_with(awards, fund) + 1)
    and every other in applicants {
      other.place <= place or cents_held(fund, other.id) > 0 or not draws_on(awards, other, fund)
    }
}

// Whether a fund could offer an applicant no more, even if it had given nothing to a lower place.
spec fn has_no_more_for(
  awards: [NewAward],
  applicants: [Applicant],
  fund: Fund,
  applicant: Applicant,
) -> Bool {
  share = share_with(awards, applicant, fund)
  is_gone_by(awards, applicants, fund, applicant.place)
    or not allows_share(fund.limits, share + least_cents(fund.limits))
    or (share == 0 and is_full_by(awards, applicants, fund, applicant.place))
}

// `pause` is called between applicants, so that a long run can let other work in.
pub fn awards_for(applicants: [Applicant], funds: [Fund], pause: fn()) -> List<NewAward> {
  // Each award is for something, and is between an applicant and a fund that they may have.
  claim every award in result {
    award.amount > 0 and any applicant in applicants {
      applicant.id == award.student_id
        and any fund in funds { fund.id == award.fund_id and may_have(applicant, fund) }
    }
  }

  // No fund is overdrawn, and nobody gets more than they need.
  claim if have_distinct_ids(applicants, funds) {
    (every fund in funds { cents_spent(result, fund) <= fund.balance.units })
      and every applicant in applicants {
        cents_won(result, applicant) <= applicant.unmet_need.units
      }
  }

  // No award is below its fund's minimum, or takes a share or the recipients past their limit.
  claim if have_distinct_ids(applicants, funds) {
    every fund in funds {
      (every award in result {
        award.fund_id != fund.id or award.amount.units >= least_cents(fund.limits)
      })
        and (recipients_with(result, fund) == fund.shares.value.size
          or allows_recipients(fund.limits, recipients_with(result, fund)))
        and every applicant in applicants {
          if draws_on(result, applicant, fund) {
            allows_share(fund.limits, share_with(result, applicant, fund))
          }
        }
    }
  }

  // A fund makes an applicant one award at most.
  claim if have_distinct_ids(applicants, funds) {
    every i in 0..result.size {
      every j in 0..i {
        result[i].student_id != result[j].student_id or result[i].fund_id != result[j].fund_id
      }
    }
  }

  // If someone is left short by as much as a fund's smallest offer, it has no more for them.
  claim if have_distinct_ids(applicants, funds) {
    every applicant in applicants {
      every fund in funds {
        if applicant.unmet_need.units - cents_won(result, applicant) >= least_cents(fund.limits)
            and may_have(applicant, fund) {
          has_no_more_for(result, applicants, fund, applicant)
        }
      }
    }
  }

  // Whatever limits the others have, a fund with none keeps no cent from someone who's left short.
  claim if have_distinct_ids(applicants, funds) {
    every applicant in applicants {
      every fund in funds {
        if cents_won(result, applicant) < applicant.unmet_need.units
            and may_have(applicant, fund)
            and fund.limits == Limits {} {
          cents_spent(result, fund) == fund.balance.units
            and is_gone_by(result, applicants, fund, applicant.place)
        }
      }
    }
  }

  // Nobody draws on a fund while one that's spent first, and whose minimum that award would meet,
  // has more for them.
  claim if have_distinct_ids(applicants, funds) {
    every applicant in applicants {
      every first in funds {
        every second in funds {
          if draws_at_least(result, applicant, second, least_cents(first.limits))
              and is_spent_before(first, second)
              and may_have(applicant, first) {
            has_no_more_for(result, applicants, first, applicant)
          }
        }
      }
    }
  }

  ranked = applicants.sorted_by(applicant => applicant.place)
  ordered = allocation.in_spending_order(funds)
  prove if have_distinct_ids(applicants, funds) { have_distinct_ids(ranked, ordered) }
  by_id(allocation.allocate(ranked, ordered, pause), ranked, ordered)
}

fn by_id(offers: [Offer], ranked: [Applicant], ordered: [Fund]) -> List<NewAward> {
  proved require every offer in offers {
    offer.applicant < ranked.size and offer.fund < ordered.size
  }

  // What's true of a position is true of the id that's there.
  claim if have_distinct_ids(ranked, ordered) {
    (every f in 0..ordered.size { cents_spent(result, ordered[f]) == cents_from(offers, f) })
      and every a in 0..ranked.size { cents_won(result, ranked[a]) == cents_to(offers, a) }
  }

  claim if have_distinct_ids(ranked, ordered) {
    every f in 0..ordered.size {
      recipients_with(result, ordered[f]) == recipients_after(offers, ranked, ordered[f], f)
        and every a in 0..ranked.size {
          share_with(result, ranked[a], ordered[f])
            == cents_held(ordered[f], ranked[a].id) + cents_between(offers, a, f)
        }
    }
  }

  claim if have_distinct_ids(ranked, ordered) {
    every a in 0..ranked.size {
      every f in 0..ordered.size {
        if draws_on(result, ranked[a], ordered[f]) {
          any offer in offers { offer.applicant == a and offer.fund == f }
        }
      }
    }
  }

  offers.map(offer => NewAward {
    student_id: ranked[offer.applicant].id,
    fund_id: ordered[offer.fund].id,
    amount: offer.amount,
  })
}
