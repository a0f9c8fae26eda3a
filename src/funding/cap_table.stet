// The terms that the claims on conversions and ownership use. None of this runs, and like
// rules.stet, it calls none of the library's functions.
pub module

import ./conversion { Conversion }
import ./money { Price }
import ./round { Convertible, FundingRound }

// The whole shares that the amount buys at the price less its discount, which is in millionths.
pub spec fn discounted_shares(convertible: Convertible, price: Price) -> Int {
  convertible.amount.units * 10_000 * 1_000_000
    / (price.units * (1_000_000 - convertible.discount.units))
}

pub spec fn capped_shares(convertible: Convertible, outstanding: Int, capitalization: Int) -> Int {
  match convertible.cap {
    some(:post_money(cap)) => convertible.amount.units * capitalization / cap.units
    some(:pre_money(cap)) => convertible.amount.units * outstanding / cap.units
    none => 0
  }
}

pub spec fn best_shares(convertible: Convertible, round: FundingRound, capitalization: Int) -> Int {
  max(
    discounted_shares(convertible, round.price),
    capped_shares(convertible, round.shares_outstanding, capitalization),
  )
}

pub spec fn converted_at(round: FundingRound, capitalization: Int) -> Int {
  round.convertibles.sum(convertible => best_shares(convertible, round, capitalization))
}

pub spec fn fits(round: FundingRound, capitalization: Int) -> Bool {
  round.shares_outstanding + converted_at(round, capitalization) == capitalization
}

pub spec fn is_largest_fit(round: FundingRound, capitalization: Int) -> Bool {
  limit = 10 * round.shares_outstanding
  capitalization <= limit
    and fits(round, capitalization)
    and every larger in capitalization + 1..=limit { not fits(round, larger) }
}

pub spec fn are_conversions(
  conversions: [Conversion],
  round: FundingRound,
  capitalization: Int,
) -> Bool {
  conversions.size == round.convertibles.size and every at, convertible in round.convertibles {
    is_conversion_of(conversions[at], convertible, round, capitalization)
  }
}

pub spec fn is_conversion_of(
  conversion: Conversion,
  convertible: Convertible,
  round: FundingRound,
  capitalization: Int,
) -> Bool {
  is_by_cap = conversion.shares > discounted_shares(convertible, round.price)
  conversion.name == convertible.name
    and conversion.amount == convertible.amount
    and conversion.shares == best_shares(convertible, round, capitalization)
    and match conversion.by {
      :cap => is_by_cap
      :discount => not is_by_cap and convertible.discount > 0
      :price => not is_by_cap and convertible.discount == 0
    }
}
