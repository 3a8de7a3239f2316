// Decides who is offered how much, and from which fund. It reads and saves nothing.
import json
import sql { Row }
import ./limits { Limits, allows_recipients, allows_share, least_cents }
import ./money { Amount, PositiveAmount, Usd }
import ./restrictions { Profile, Restrictions, kinds_of, meets }

// `shares` has what each recipient held from the fund before this run, by their id.
pub data Fund {
  id: Int,
  balance: Amount,
  restrictions: Restrictions,
  limits: Limits = Limits {},
  shares: json.AsText<Map<Int, PositiveAmount>> = json.AsText(Map<Int, PositiveAmount>()),
}

pub Fund is Row

fn Fund.share_of(self, student_id: Int) -> Usd { @shares.value.get(student_id) else 0 }

// `place` is their place in the ranking, where 1 is the best.
pub data Applicant {
  id: Int,
  place: Int,
  profile: Profile,
  unmet_need: Amount,
  declined_fund_ids: List<Int>,
}

pub Applicant is Row

// `applicant` and `fund` are positions in the lists that `allocate` was given.
pub data Offer { applicant: Size, fund: Size, amount: Usd }

// A fund's id says how old it is.
pub spec fn is_spent_before(first: Fund, second: Fund) -> Bool {
  kinds_of(first.restrictions) > kinds_of(second.restrictions)
    or (kinds_of(first.restrictions) == kinds_of(second.restrictions) and first.id < second.id)
}

// Restricted money is the hardest to place, so it's spent first. That leaves the open funds for
// students who qualify for nothing else.
pub fn in_spending_order(funds: [Fund]) -> List<Fund> {
  claim is_permutation(result, funds)
  claim every f in 0..result.size {
    every g in 0..result.size {
      if is_spent_before(result[f], result[g]) { f < g }
    }
  }

  funds.sorted_by(fund => (-fund.restrictions.count(), fund.id))
}

pub spec fn may_have(applicant: Applicant, fund: Fund) -> Bool {
  meets(applicant.profile, fund.restrictions) and not applicant.declined_fund_ids.has(fund.id)
}

pub spec fn cents_from(offers: [Offer], fund: Int) -> Int {
  offers.sum(offer => if offer.fund == fund { offer.amount.units } else { 0 })
}

pub spec fn cents_to(offers: [Offer], applicant: Int) -> Int {
  offers.sum(offer => if offer.applicant == applicant { offer.amount.units } else { 0 })
}

pub spec fn cents_between(offers: [Offer], applicant: Int, fund: Int) -> Int {
  offers.sum(offer => if offer.applicant == applicant and offer.fund == fund {
    offer.amount.units
  } else {
    0
  })
}

// A student's share before the run.
pub spec fn cents_held(fund: Fund, student_id: Int) -> Int {
  match fund.shares.value.get(student_id) {
    some(share) => share.units
    none => 0
  }
}

// Whether an offer is from the fund at `f`, and to someone who had no share of it.
spec fn takes_place(offer: Offer, ranked: [Applicant], fund: Fund, f: Int) -> Bool {
  offer.fund == f
    and offer.applicant < ranked.size
    and cents_held(fund, ranked[offer.applicant].id) == 0
}

pub spec fn recipients_after(offers: [Offer], ranked: [Applicant], fund: Fund, f: Int) -> Int {
  fund.shares.value.size + offers.count(offer => takes_place(offer, ranked, fund, f))
}

// Whether a fund has too little left for an offer, and gave nothing to anyone after `last`.
spec fn is_used_up_by(offers: [Offer], fund: Fund, f: Int, last: Int) -> Bool {
  fund.balance.units - cents_from(offers, f) < least_cents(fund.limits)
    and every offer in offers { offer.fund != f or offer.applicant <= last }
}

// Whether a fund has no place left, and gave none to anyone after `last`.
spec fn is_filled_by(offers: [Offer], ranked: [Applicant], fund: Fund, f: Int, last: Int) -> Bool {
  not allows_recipients(fund.limits, recipients_after(offers, ranked, fund, f) + 1)
    and every offer in offers {
      not takes_place(offer, ranked, fund, f) or offer.applicant <= last
    }
}

// Whether the fund at `f` could offer the applicant at `a` no more, even if it had given nothing to
// anyone after them.
spec fn is_closed_to(offers: [Offer], ranked: [Applicant], fund: Fund, f: Int, a: Int) -> Bool {
  if not (0 <= a < ranked.size) { return false }
  share = cents_held(fund, ranked[a].id) + cents_between(offers, a, f)
  is_used_up_by(offers, fund, f, a)
    or not allows_share(fund.limits, share + least_cents(fund.limits))
    or (share == 0 and is_filled_by(offers, ranked, fund, f, a))
}

// Whether the first `count` applicants each got all that the funds could offer them.
spec fn are_served(offers: [Offer], ranked: [Applicant], funds: [Fund], count: Int) -> Bool {
  every a in 0..min(count, ranked.size) {
    every f in 0..funds.size {
      if ranked[a].unmet_need.units - cents_to(offers, a) >= least_cents(funds[f].limits)
          and may_have(ranked[a], funds[f]) {
        is_closed_to(offers, ranked, funds[f], f, a)
      }
    }
  }
}

// Whether each offer came after all the earlier funds that could have made it were closed to its
// applicant.
spec fn are_drawn_in_order(offers: [Offer], ranked: [Applicant], funds: [Fund]) -> Bool {
  every offer in offers {
    every f in 0..min(offer.fund, funds.size) {
      if offer.applicant < ranked.size
          and may_have(ranked[offer.applicant], funds[f])
          and offer.amount.units >= least_cents(funds[f].limits) {
        is_closed_to(offers, ranked, funds[f], f, offer.applicant)
      }
    }
  }
}

// A fund that's already past a limit gives nothing that adds to it.
spec fn are_within_limits(offers: [Offer], ranked: [Applicant], funds: [Fund]) -> Bool {
  every f in 0..funds.size {
    recipients = recipients_after(offers, ranked, funds[f], f)
    (recipients == funds[f].shares.value.size or allows_recipients(funds[f].limits, recipients))
      and every a in 0..ranked.size {
        given = cents_between(offers, a, f)
        given == 0 or allows_share(funds[f].limits, cents_held(funds[f], ranked[a].id) + given)
      }
  }
}

spec fn are_one_to_a_pair(offers: [Offer]) -> Bool {
  every i in 0..offers.size {
    every j in 0..i {
      offers[i].applicant != offers[j].applicant or offers[i].fund != offers[j].fund
    }
  }
}

spec fn is_within_need(offers: [Offer], ranked: [Applicant]) -> Bool {
  every a in 0..ranked.size { cents_to(offers, a) <= ranked[a].unmet_need.units }
}

spec fn are_left(balances: [Usd], offers: [Offer], funds: [Fund]) -> Bool {
  balances.size == funds.size and every f in 0..funds.size {
    balances[f] >= 0 and balances[f].units + cents_from(offers, f) == funds[f].balance.units
  }
}

spec fn are_counted(
  recipients: [Int],
  offers: [Offer],
  ranked: [Applicant],
  funds: [Fund],
) -> Bool {
  recipients.size == funds.size and every f in 0..funds.size {
    recipients[f] == recipients_after(offers, ranked, funds[f], f)
  }
}

// `ranked` has the best-scored applicant first. Each in turn draws on the funds, in their order,
// until their need is met or none has more to offer them. `pause` is called before each.
pub fn allocate(ranked: [Applicant], funds: [Fund], pause: fn()) -> List<Offer> {
  // No offer is too small, breaks a restriction or comes from a fund that the student declined.
  claim every offer in result {
    offer.applicant < ranked.size
      and offer.fund < funds.size
      and offer.amount.units >= least_cents(funds[offer.fund].limits)
      and may_have(ranked[offer.applicant], funds[offer.fund])
  }

  // No fund is overdrawn.
  claim every f in 0..funds.size { cents_from(result, f) <= funds[f].balance.units }

  // Nobody gets more than they need.
  claim is_within_need(result, ranked)

  // No share or number of recipients is taken past its limit.
  claim are_within_limits(result, ranked, funds) and are_one_to_a_pair(result)

  // Nobody is left short while money that could be offered them stays unspent or goes to a lower
  // place.
  claim are_served(result, ranked, funds, ranked.size)

  // Nobody draws on a fund while an earlier one could have made them that offer.
  claim are_drawn_in_order(result, ranked, funds)

  var offers = List<Offer>()
  var balances: List<Usd> = funds.map(fund => fund.balance)
  var recipients: List<Int> = funds.map(fund => fund.shares.value.size)
  for a, applicant in ranked {
    invariant are_left(balances, offers, funds) and are_counted(recipients, offers, ranked, funds)
    invariant is_within_need(offers, ranked) and are_served(offers, ranked, funds, a)
    invariant are_drawn_in_order(offers, ranked, funds)
    invariant are_within_limits(offers, ranked, funds) and are_one_to_a_pair(offers)
    invariant every offer in offers { offer.applicant < a }

    pause()
    var need: Usd = applicant.unmet_need
    for f, fund in funds {
      invariant are_left(balances, offers, funds) and are_counted(recipients, offers, ranked, funds)
      invariant is_within_need(offers, ranked) and are_served(offers, ranked, funds, a)
      invariant are_drawn_in_order(offers, ranked, funds)
      invariant are_within_limits(offers, ranked, funds) and are_one_to_a_pair(offers)
      invariant every offer in offers {
        offer.applicant < a or (offer.applicant == a and offer.fund < f)
      }

      invariant need >= 0 and need.units + cents_to(offers, a) == applicant.unmet_need.units
      invariant every g in 0..f {
        if need.units >= least_cents(funds[g].limits) and may_have(applicant, funds[g]) {
          is_closed_to(offers, ranked, funds[g], g, a)
        }
      }

      if need == 0 { break }
      if balances[f] == 0 or not applicant.may_draw_on(fund) { continue }

      // An applicant comes to each fund once, so their share is still as it was before the run.
      share = fund.share_of(applicant.id)
      amount = fund.limits.offer(need, balances[f], share, recipients[f]) else continue
      offers.push(Offer { applicant: a, fund: f, amount })
      balances[f] -= amount
      need -= amount
      if share == 0 { recipients[f] += 1 }
    }
  }

  offers
}

fn Applicant.may_draw_on(self, fund: Fund) -> Bool {
  fund.restrictions.admit(@profile) and not @declined_fund_ids.has(fund.id)
}
