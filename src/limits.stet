// What a donor allows of the size and the number of a fund's awards.
import json { Json }
import sql { Row }
import ./money { PositiveAmount, Usd }

pub type Headcount = Int where 1 <= it <= 1_000_000

pub data Limits {
  max_award: PositiveAmount? = none,
  min_award: PositiveAmount? = none,
  max_recipients: Headcount? = none,
}

pub Limits is Json
pub Limits is Row

// An officer can only set limits that pass this. It isn't a rule of the type, so that what's proved
// of matching holds for any limits.
pub fn Limits.are_in_order(self) -> Bool {
  (@min_award else return true) <= (@max_award else return true)
}

// The smallest offer that a fund can make, which is a cent unless it has a minimum.
pub spec fn least_cents(limits: Limits) -> Int {
  match limits.min_award {
    some(least) => least.units
    none => 1
  }
}

pub spec fn allows_share(limits: Limits, cents: Int) -> Bool {
  match limits.max_award {
    some(most) => cents <= most.units
    none => true
  }
}

pub spec fn allows_recipients(limits: Limits, count: Int) -> Bool {
  match limits.max_recipients {
    some(most) => count <= most
    none => true
  }
}

// What a fund offers an applicant, if anything. Their `share` is zero unless they're one of its
// `recipients`.
pub fn Limits.offer(self, need: Usd, balance: Usd, share: Usd, recipients: Int) -> Usd? {
  if share == 0 and @max_recipients is some(most) and recipients >= most { return none }

  var amount = min(need, balance)
  if @max_award is some(most) { amount = min(amount, most - share) }
  if amount <= 0 or (@min_award is some(least) and amount < least) { return none }
  amount
}
