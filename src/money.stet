// Money is exact, in dollars and cents.
pub type Usd = Decimal(2)

// What a request may give as a fund's size, a cost or other aid.
pub type Amount = Usd where 0 <= it <= 10_000_000_000

pub type PositiveAmount = Usd where 0 < it <= 10_000_000_000
