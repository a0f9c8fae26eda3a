// The terms that say which rounds have to be accepted. None of this runs.
pub module

part proofs/validity

import ./cap_table
import ./money { Price, costs_at_most }
import ./round { FundingRound, Investor, Member, Request }
import ./rules
import ./spelling { are_distinct, is_same_name }

pub spec fn is_valid(round: FundingRound) -> Bool {
  is_consistent(round) and can_convert(round) and bids_are_countable(round)
}

pub spec fn can_convert(round: FundingRound) -> Bool {
  limit = 10 * round.shares_outstanding
  round.convertibles.size == 0
    or (is_countable(round.convertibles.sum(convertible => convertible.amount.units))
      and is_countable(limit + round.shares_offered)
      and 10 * cap_table.converted_at(round, limit) <= 9 * limit)
}

pub spec fn bids_are_countable(round: FundingRound) -> Bool {
  requests_are_countable(round) and every investor in round.investors {
    minimum_is_countable(investor, round.price) and minimum_is_billable(investor, round.price)
  }
}

// All that can be told without the price.
pub spec fn is_consistent(round: FundingRound) -> Bool {
  investors = round.investors
  are_distinct(investors.map(investor => investor.name))
    and every investor in investors { has_distinct_members(investor) }
    and every investor in investors { has_reason_for_holding(investor, round) }
    and investors.count(investor => investor.role is :lead(_)) <= 1
    and investors.sum(investor => rules.held_by(investor)) <= round.shares_outstanding
    and is_countable(round.shares_outstanding + round.shares_offered)
    and is_countable(investors.sum(investor => cents_of(investor.request)))
}

pub spec fn has_distinct_members(investor: Investor) -> Bool {
  :members(members) = investor.request else return true
  are_distinct(members.map(member => member.name))
}

// A holding of 0 is only for someone who has a convertible.
pub spec fn has_reason_for_holding(investor: Investor, round: FundingRound) -> Bool {
  has_holding =
    investor.role is :existing(_) or (investor.role is :lead(lead) and lead.holding is not none)
  not has_holding
    or rules.held_by(investor) > 0
    or any convertible in round.convertibles { is_same_name(convertible.name, investor.name) }
}

pub spec fn is_countable(total: Int) -> Bool { total < 1 << 63 }

pub spec fn cents_of(request: Request) -> Int {
  match request {
    :amount(amount) => amount.units
    :members(members) => members.sum(member => member.commitment.units)
  }
}

pub spec fn requests_are_countable(round: FundingRound) -> Bool {
  is_countable(round.investors.sum(investor => rules.requested_by(investor, round.price)))
}

pub spec fn minimum_is_countable(investor: Investor, price: Price) -> Bool {
  is_countable(minimum_shares(investor, price))
}

// The check for the shares that a newcomer's minimum is worth can be counted.
pub spec fn minimum_is_billable(investor: Investor, price: Price) -> Bool {
  is_countable((minimum_shares(investor, price) * price.units).ceil_div(10_000))
}

pub spec fn minimum_shares(investor: Investor, price: Price) -> Int {
  :newcomer(newcomer) = investor.role else return 0
  (newcomer.minimum_check.units * 10_000).ceil_div(price.units)
}
