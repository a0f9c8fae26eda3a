// Turns SAFEs and notes into shares.
pub module

import ./cap_table { best_shares, converted_at }
import ./money { Money, Price, Shares, price_units_per_cent }
import ./round {
  Convertible, FundingRound, InvalidRound, Name, SomeShares, hundred_percent, reject_too_large,
}
import ./validity

// The capitalization is at most this many times the outstanding shares.
const most_growth = 10

pub data Conversion { name: Name, amount: Money, shares: Shares, by: Term }

// Which of a convertible's terms gave it its shares.
pub type Term = price | discount | cap

// Returns the largest capitalization that is just the outstanding shares plus those converted at
// it.
internal fn capitalization(round: FundingRound) -> SomeShares {
  claim never panics
  claim succeeds == validity.can_convert(round)
  claim if succeeds { cap_table.is_largest_fit(round, result) }

  if round.convertibles.is_empty() { return round.shares_outstanding }

  limit = i128(round.shares_outstanding) * most_growth
  reject_too_large(round.convertibles.sum(convertible => i128(convertible.amount.units)))
  reject_too_large(limit + round.shares_offered)

  // A smaller capitalization never converts more shares, so no step down can skip one that fits.
  // Working up from the outstanding shares would find the smallest.
  var guess: SomeShares = Int(limit)
  loop {
    decreases guess

    // Only the first guess can convert too many shares, and that's the test for 90%.
    invariant guess == limit
      or (round.shares_outstanding + converted_at(round, guess) <= guess
        and round.shares_outstanding + converted_at(round, limit) <= limit)

    // This is why the answer is the largest.
    invariant every larger in guess + 1..=limit { not cap_table.fits(round, larger) }

    next = shares_after_converting(round, guess) else fail InvalidRound.convertibles_take_too_much
    if next == guess { return guess }
    proof converts_no_more(round, next, guess)
    prove every between in next + 1..=guess { not cap_table.fits(round, between) } by {
      converts_no_more(round, between, guess)
    }

    guess = next
  }
}

// Returns the outstanding shares plus those converted, or none if that's over `capitalization`.
fn shares_after_converting(round: FundingRound, capitalization: SomeShares) -> SomeShares? {
  require round.shares_outstanding <= capitalization
  claim never panics
  spec after = round.shares_outstanding + converted_at(round, capitalization)
  claim if result is some(shares) {
    shares == after <= capitalization
  } else {
    after > capitalization
  }

  var total = round.shares_outstanding
  for at, convertible in round.convertibles {
    invariant round.shares_outstanding <= total <= capitalization
    invariant total
      == round.shares_outstanding
        + round.convertibles[..at].sum(each => best_shares(each, round, capitalization))

    (shares, _) = best_terms(convertible, round, capitalization)
    if shares > capitalization - total { return none }
    total += Int(shares)
  }

  total
}

internal fn convert(round: FundingRound, capitalization: SomeShares) -> List<Conversion> {
  proved require cap_table.fits(round, capitalization)
  claim never panics
  claim cap_table.are_conversions(result, round, capitalization)
  claim round.shares_outstanding + result.sum(conversion => conversion.shares) == capitalization
  claim every each in result {
    not money.costs_at_most(each.shares + 1, round.price, each.amount.units)
  }

  round.convertibles.map(convertible => {
    (shares, term) = best_terms(convertible, round, capitalization)
    Conversion { name: convertible.name, amount: convertible.amount, shares: Int(shares), by: term }
  })
}

fn best_terms(
  convertible: Convertible,
  round: FundingRound,
  capitalization: Shares,
) -> (i128, Term) {
  claim never panics
  claim result.0 == best_shares(convertible, round, capitalization) >= 0

  at_price = shares_at_price(convertible, round.price)
  cents = i128(convertible.amount.units)
  at_cap: i128 = match convertible.cap {
    some(:post_money(cap)) => cents * capitalization / cap.units
    some(:pre_money(cap)) => cents * round.shares_outstanding / cap.units
    none => 0
  }

  if at_cap > at_price { return (at_cap, :cap) }
  (at_price, if convertible.discount > 0 { :discount } else { :price })
}

// The discounted price is never rounded, since it may have more places than a price can.
fn shares_at_price(convertible: Convertible, price: Price) -> i128 {
  budget = i128(convertible.amount.units) * price_units_per_cent
  part_paid = hundred_percent.units - convertible.discount.units
  budget * hundred_percent.units / (i128(price.units) * part_paid)
}

proof fn converts_no_more(round: FundingRound, smaller: Int, larger: Int) {
  require 0 <= smaller <= larger
  claim converted_at(round, smaller) <= converted_at(round, larger)

  prove every convertible in round.convertibles {
    best_shares(convertible, round, smaller) <= best_shares(convertible, round, larger)
  }
}
