// Turns SAFEs and notes into shares.
pub module

import ./money { Money, Price, Shares, price_units_per_cent }
import ./round {
  Convertible, FundingRound, InvalidRound, Name, SomeShares, hundred_percent, reject_too_large,
}

// The capitalization is at most this many times the outstanding shares.
const most_growth = 10

pub data Conversion { name: Name, amount: Money, shares: Shares, by: Term }

// Which of a convertible's terms gave it its shares.
pub type Term = price | discount | cap

// Returns the largest capitalization that is just the outstanding shares plus those converted at
// it.
internal fn capitalization(round: FundingRound) -> SomeShares {
  if round.convertibles.is_empty() { return round.shares_outstanding }

  limit = i128(round.shares_outstanding) * most_growth
  reject_too_large(round.convertibles.sum(convertible => i128(convertible.amount.units)))
  reject_too_large(limit + round.shares_offered)

  // A smaller capitalization never converts more shares, so no step down can skip one that fits.
  // Working up from the outstanding shares would find the smallest.
  var guess: SomeShares = Int(limit)
  loop {
    next = shares_after_converting(round, guess) else fail InvalidRound.convertibles_take_too_much
    if next == guess { return guess }
    guess = next
  }
}

// Returns the outstanding shares plus those converted, or none if that's over `capitalization`.
fn shares_after_converting(round: FundingRound, capitalization: SomeShares) -> SomeShares? {
  var total = round.shares_outstanding
  for convertible in round.convertibles {
    (shares, _) = best_terms(convertible, round, capitalization)
    if shares > capitalization - total { return none }
    total += Int(shares)
  }

  total
}

internal fn convert(round: FundingRound, capitalization: SomeShares) -> List<Conversion> {
  round.convertibles.map(convertible => {
    (shares, term) = best_terms(convertible, round, capitalization)
    Conversion { name: convertible.name, amount: convertible.amount, shares: Int(shares), by: term }
  })
}

fn best_terms(
  convertible: Convertible,
  round: FundingRound,
  capitalization: Shares,
) -> (i128, Term) {
  at_price = shares_at_price(convertible, round.price)
  cents = i128(convertible.amount.units)
  at_cap: i128 = match convertible.cap {
    some(:post_money(cap)) => cents * capitalization / cap.units
    some(:pre_money(cap)) => cents * round.shares_outstanding / cap.units
    none => 0
  }

  if at_cap > at_price { return (at_cap, :cap) }
  (at_price, if convertible.discount > 0 { :discount } else { :price })
}

// The discounted price is never rounded, since it may have more places than a price can.
fn shares_at_price(convertible: Convertible, price: Price) -> i128 {
  budget = i128(convertible.amount.units) * price_units_per_cent
  part_paid = hundred_percent.units - convertible.discount.units
  budget * hundred_percent.units / (i128(price.units) * part_paid)
}
