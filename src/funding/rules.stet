// The terms that the claims use, worked out from the round as it was given. None of this runs.
// It calls none of the library's functions, so that a slip in one of them can't change a claim too.
pub module

import ./money { Money, Price, Shares }
import ./round { FundingRound, Investor, Right }
import ./validity { cents_of }

pub spec fn affordable(budget: Money, price: Price) -> Int { budget.units * 10_000 / price.units }

pub spec fn requested_by(investor: Investor, price: Price) -> Int {
  match investor.request {
    :amount(amount) => affordable(amount, price)
    :members(members) => members.sum(member => affordable(member.commitment, price))
  }
}

pub spec fn held_by(investor: Investor) -> Int {
  match investor.role {
    :existing(holding) => holding.shares
    :lead(lead) => if lead.holding is some(holding) { holding.shares } else { 0 }
    :newcomer(_) => 0
  }
}

pub spec fn has_right(investor: Investor, right: Right) -> Bool {
  (investor.role is :existing(holding) and holding.right == right)
    or (investor.role is :lead(lead) and lead.holding is some(own) and own.right == right)
}

// The same fraction of the round as they hold of the company, rounded down.
pub spec fn entitlement_of(investor: Investor, round: FundingRound) -> Int {
  if not has_right(investor, :pro_rata) and not has_right(investor, :over_allotment) { return 0 }
  round.shares_offered * held_by(investor) / round.shares_outstanding
}

// The terms for rights suppose that the lead asks for at least `lead_asks` shares. Pass this to
// describe the round as it was given.
pub const as_given = 0

pub spec fn asked_by(investor: Investor, round: FundingRound, lead_asks: Int) -> Int {
  requested = requested_by(investor, round.price)
  if investor.role is :lead(_) and lead_asks > requested { lead_asks } else { requested }
}

pub spec fn exercised_by(investor: Investor, round: FundingRound, lead_asks: Int) -> Int {
  min(asked_by(investor, round, lead_asks), entitlement_of(investor, round))
}

pub spec fn declined_by(investor: Investor, round: FundingRound, lead_asks: Int) -> Int {
  entitlement_of(investor, round) - exercised_by(investor, round, lead_asks)
}

// Declined shares go by holding, so a side letter on a convertible that got no share has no part.
pub spec fn would_take_up(investor: Investor, round: FundingRound, lead_asks: Int) -> Int {
  if not has_right(investor, :over_allotment) or held_by(investor) == 0 { return 0 }
  asked_by(investor, round, lead_asks) - exercised_by(investor, round, lead_asks)
}

pub spec fn declined_in(round: FundingRound, lead_asks: Int) -> Int {
  round.investors.sum(investor => declined_by(investor, round, lead_asks))
}

// What would be taken up in all, times `per`, if `shares` were offered for every `per` that are
// held.
pub spec fn take_up_at_rate(round: FundingRound, shares: Int, per: Int, lead_asks: Int) -> Int {
  round.investors.sum(investor => {
    min(would_take_up(investor, round, lead_asks) * per, shares * held_by(investor))
  })
}

// The holder's exact part of the declined shares, by holding, rounded up or down. There aren't
// enough to treat every holder as well as one share more would treat this one, and there would be
// some to spare at one share fewer. Nobody's role, stake or minimum comes into it.
pub spec fn is_part_of_declined(
  part: Int,
  investor: Investor,
  round: FundingRound,
  lead_asks: Int,
) -> Bool {
  held = held_by(investor)
  wanted = would_take_up(investor, round, lead_asks)
  declined = declined_in(round, lead_asks)
  part <= wanted
    and (part == wanted or take_up_at_rate(round, part + 1, held, lead_asks) > declined * held)
    and (part == 0 or take_up_at_rate(round, part - 1, held, lead_asks) < declined * held)
}

// Each investor has the pro rata right that they exercise and their part of the declined shares,
// which are all taken up if they're wanted.
pub spec fn are_taken_by_right(shares: [Shares], round: FundingRound, lead_asks: Int) -> Bool {
  investors = round.investors
  exercised = investors.sum(investor => exercised_by(investor, round, lead_asks))
  wanted = investors.sum(investor => would_take_up(investor, round, lead_asks))
  shares.size == investors.size
    and shares.sum() == exercised + min(declined_in(round, lead_asks), wanted)
    and every at, investor in investors {
      taken_up = shares[at] - exercised_by(investor, round, lead_asks)
      taken_up >= 0 and is_part_of_declined(taken_up, investor, round, lead_asks)
    }
}

// Only a lead can miss a stake. A stake's units are millionths of the company.
pub spec fn misses_stake(investor: Investor, new_shares: Int, company_shares: Int) -> Bool {
  investor.role is :lead(lead)
    and (held_by(investor) + new_shares) * 1_000_000 < lead.minimum_stake.units * company_shares
}

pub spec fn is_fewest_for_stake(investor: Investor, new_shares: Int, company_shares: Int) -> Bool {
  not misses_stake(investor, new_shares, company_shares)
    and (new_shares == 0 or misses_stake(investor, new_shares - 1, company_shares))
}

pub spec fn is_below_minimum(investor: Investor, shares: Int, price: Price) -> Bool {
  investor.role is :newcomer(newcomer)
    and shares * price.units < newcomer.minimum_check.units * 10_000
}

// In money, which for a group is the sum of the commitments.
pub spec fn asks_below_minimum(investor: Investor) -> Bool {
  investor.role is :newcomer(newcomer) and cents_of(investor.request) < newcomer.minimum_check.units
}

// The shares are worth the minimum, or they fill a request that reaches it in money.
pub spec fn meets_minimum(investor: Investor, shares: Int, price: Price) -> Bool {
  not is_below_minimum(investor, shares, price)
    or (not asks_below_minimum(investor) and shares >= requested_by(investor, price))
}

pub spec fn is_fewest_for_minimum(investor: Investor, shares: Int, price: Price) -> Bool {
  meets_minimum(investor, shares, price)
    and (shares == 0 or not meets_minimum(investor, shares - 1, price))
}

// As many of `shares` as the maximum allows this investor. The lead is exempt.
pub spec fn up_to_maximum(shares: Int, investor: Investor, round: FundingRound) -> Int {
  if investor.role is not :lead(_) and round.maximum_shares is some(most) and shares > most {
    most
  } else {
    shares
  }
}

pub spec fn needs_more_than_maximum(investor: Investor, round: FundingRound) -> Bool {
  round.maximum_shares is some(most) and not meets_minimum(investor, most, round.price)
}

// What counts in pass 5 for an investor who has `granted` shares from the earlier passes.
pub spec fn still_wanted_by(investor: Investor, round: FundingRound, granted: Int) -> Int {
  if not meets_minimum(investor, granted, round.price) { return 0 }
  max(up_to_maximum(requested_by(investor, round.price), investor, round) - granted, 0)
}
