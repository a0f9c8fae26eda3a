// Restates each investor's money, holding and percentage as the whole shares that the passes use.
part proofs/bids

import ./apportion { demand }
import ./money { Money, Price, Shares }
import ./passes { Bid }
import ./round { FundingRound, InvalidRound, Investor, hundred_percent, reject_too_large }
import ./rules { as_given }
import ./validity { is_countable, minimum_is_billable, minimum_is_countable }

// There's a bid for each investor, in order, supposing that the lead asks for at least `lead_asks`.
internal spec fn are_bids_of(bids: [Bid], round: FundingRound, lead_asks: Int) -> Bool {
  bids.size == round.investors.size
    and every at, investor in round.investors { is_bid_of(bids[at], investor, round, lead_asks) }
}

spec fn is_bid_of(bid: Bid, investor: Investor, round: FundingRound, lead_asks: Int) -> Bool {
  company_shares = round.shares_outstanding + round.shares_offered
  bid.requested == rules.asked_by(investor, round, lead_asks)
    and bid.entitlement == rules.entitlement_of(investor, round)
    and bid.over_allotment_weight
      == if rules.has_right(investor, :over_allotment) { rules.held_by(investor) } else { 0 }
    and rules.is_fewest_for_stake(investor, bid.needed_for_stake, company_shares)
    and rules.is_fewest_for_minimum(investor, bid.minimum, round.price)
    and passes.within_maximum_of(bid) == rules.up_to_maximum(bid.requested, investor, round)
}

// Returns a bid for each investor, or fails if their shares are too many to count.
internal fn bids_for(round: FundingRound) -> List<Bid> {
  proved require round.investors.sum(investor => rules.held_by(investor))
    <= round.shares_outstanding
  proved require is_countable(round.shares_outstanding + round.shares_offered)
  proved require is_countable(round.investors.sum(investor => validity.cents_of(investor.request)))
  claim never panics
  claim succeeds == validity.bids_are_countable(round)
  claim if succeeds { are_bids_of(result, round, as_given) }
  claim if succeeds {
    is_countable(result.sum(bid => bid.requested))
      and is_countable(result.sum(bid => bid.over_allotment_weight))
  }

  // Every pro rata right can be honored at once.
  claim if succeeds { result.sum(bid => bid.entitlement) <= round.shares_offered }

  proof validity.each_request_is_countable(round.investors)
  bids = round.investors.map(investor => bid_for(investor, round))
  prove bids.map(bid => bid.requested)
    == round.investors.map(investor => rules.requested_by(investor, round.price))
  reject_too_large(bids.sum(bid => i128(bid.requested)))

  prove bids.sum(bid => bid.over_allotment_weight)
    <= round.investors.sum(investor => rules.held_by(investor))
  proof entitlements_fit(round, round.investors)
  prove bids.map(bid => bid.entitlement)
    == round.investors.map(investor => rules.entitlement_of(investor, round))
  bids
}

fn bid_for(investor: Investor, round: FundingRound) -> Bid {
  proved require rules.held_by(investor) <= round.shares_outstanding
  proved require is_countable(round.shares_outstanding + round.shares_offered)
  proved require is_countable(validity.cents_of(investor.request))
  claim never panics
  claim succeeds
    == (is_countable(rules.requested_by(investor, round.price))
      and minimum_is_countable(investor, round.price)
      and minimum_is_billable(investor, round.price))
  claim if succeeds { is_bid_of(result, investor, round, as_given) }

  requested = shares_requested(investor, round.price)
  excess = excess_of(investor, requested, round)
  if investor.role is :newcomer(newcomer) {
    worth = shares_worth(newcomer.minimum_check, round.price)

    // A request that reaches the minimum in money meets it when it's filled in full.
    is_reached = investor.request.total() >= newcomer.minimum_check
    minimum = if is_reached { min(worth, requested) } else { worth }
    return Bid { requested, minimum, excess }
  }

  Bid {
    requested,
    entitlement: entitlement(investor, round),
    over_allotment_weight: if investor.right() is :over_allotment {
      investor.shares_held()
    } else {
      0
    },
    needed_for_stake: needed_for_stake(investor, round.shares_outstanding + round.shares_offered),
    excess,
  }
}

fn excess_of(investor: Investor, requested: Shares, round: FundingRound) -> Shares {
  maximum = round.maximum_shares else return 0
  if investor.role is :lead(_) { 0 } else { max(requested - maximum, 0) }
}

// Members hold whole shares too, so the change from one's commitment isn't pooled with another's.
fn shares_requested(investor: Investor, price: Price) -> Shares {
  claim succeeds == is_countable(rules.requested_by(investor, price))
  claim if succeeds { result == rules.requested_by(investor, price) }

  members = match investor.request {
    :amount(amount) => return shares_within(amount, price)
    :members(members) => members
  }

  var total = 0
  for member in members {
    total =
      total.checked_add(shares_within(member.commitment, price)) else fail InvalidRound.too_large
  }

  total
}

fn shares_within(budget: Money, price: Price) -> Shares {
  claim succeeds == is_countable(rules.affordable(budget, price))
  claim if succeeds { result == rules.affordable(budget, price) }

  money.shares_within(budget, price) else fail InvalidRound.too_large
}

// Fails if the shares, or the cents that they cost, are too many to count.
fn shares_worth(minimum: Money, price: Price) -> Shares {
  shares = money.shares_worth(minimum, price) else fail InvalidRound.too_large
  if money.bill(shares, price) is none { fail InvalidRound.too_large }
  shares
}

fn entitlement(investor: Investor, round: FundingRound) -> Shares {
  claim result == rules.entitlement_of(investor, round)

  if investor.right() is :no_right { return 0 }
  round.shares_offered.mul_div(investor.shares_held(), round.shares_outstanding, :floor)
    else panic("nobody holds more than the whole company")
}

// Returns the fewest new shares that give a lead their stake in a company of `company_shares`.
internal fn needed_for_stake(investor: Investor, company_shares: Shares) -> Shares {
  claim rules.is_fewest_for_stake(investor, result, company_shares)

  :lead(lead) = investor.role else return 0
  stake = company_shares.mul_div(lead.minimum_stake.units, hundred_percent.units, :ceiling)
    else panic("a stake is at most the whole company")
  max(stake - investor.shares_held(), 0)
}

proof fn entitlements_fit(round: FundingRound, investors: [Investor]) {
  claim investors.sum(investor => rules.entitlement_of(investor, round)) * round.shares_outstanding
    <= round.shares_offered * investors.sum(investor => rules.held_by(investor))

  if investors.size > 0 { entitlements_fit(round, investors[1..]) }
}
