// Converts exactly between money and whole shares.
pub module

pub type Shares = Int where it >= 0

pub type Amount = Decimal(2)
pub type Money = Amount where it >= 0, "can't be negative"
pub type SomeMoney = Amount where it > 0, "must be more than 0"

// A price per share usually has more places than a check does.
pub type UnitAmount = Decimal(6)
pub type Price = UnitAmount where it > 0, "must be more than 0"

internal const price_units_per_cent = 10_000

// Compares before any rounding, in millionths.
pub spec fn costs_at_most(shares: Int, price: Price, cents: Int) -> Bool {
  shares * price.units <= cents * 10_000
}

pub spec fn costs_at_least(shares: Int, price: Price, cents: Int) -> Bool {
  shares * price.units >= cents * 10_000
}

// The bill covers the shares, and a cent less wouldn't.
pub spec fn is_bill_for(cents: Int, shares: Int, price: Price) -> Bool {
  costs_at_most(shares, price, cents) and not costs_at_most(shares, price, cents - 1)
}

// Returns the most shares that `budget` buys, or none if that's too many for an Int.
internal fn shares_within(budget: Money, price: Price) -> Shares? {
  claim (result is none) == costs_at_most(1 << 63, price, budget.units)
  claim if result is some(shares) {
    costs_at_most(shares, price, budget.units)
      and not costs_at_most(shares + 1, price, budget.units)
  }

  try budget.units.mul_div(price_units_per_cent, price.units, :floor)
}

// Returns the fewest shares that are worth `minimum`, or none if that's too many for an Int.
internal fn shares_worth(minimum: Money, price: Price) -> Shares? {
  claim (result is not none) == costs_at_least(Int.max_value(), price, minimum.units)
  claim if result is some(shares) {
    costs_at_least(shares, price, minimum.units)
      and not costs_at_least(shares - 1, price, minimum.units)
  }

  try minimum.units.mul_div(price_units_per_cent, price.units, :ceiling)
}

// Rounds up to a cent, so that every share is fully paid. Returns none if Money can't hold it.
internal fn bill(shares: Shares, price: Price) -> Money? {
  claim (result is not none) == costs_at_most(shares, price, Int.max_value())
  claim if result is some(due) { is_bill_for(due.units, shares, price) }

  Amount.units(try shares.mul_div(price.units, price_units_per_cent, :ceiling))
}
