// Carries what the passes claim about bids over to the investors who made them.
part of allocation

proof fn fair_take_up_is_part(round: FundingRound, bids: [Bid], at: Int, part: Int) {
  require bids.size == round.investors.size and 0 <= at < bids.size
  require every i, investor in round.investors { is_bid_of(bids[i], investor, round) }
  require bids.sum(bid => passes.declined_by(bid)) == rules.declined_in(round)
  require 0 <= part <= passes.would_take_up(bids[at])
    and passes.is_fair_take_up(part, bids[at], bids)
  claim rules.is_part_of_declined(part, round.investors[at], round)

  demand_is_take_up(round, bids, part + 1, bids[at].over_allotment_weight)
  if part > 0 {
    demand_is_take_up(round, bids, part - 1, bids[at].over_allotment_weight)
  }
}

proof fn demand_is_take_up(round: FundingRound, bids: [Bid], shares: Int, per: Int) {
  require bids.size == round.investors.size and shares >= 0
  require every at, investor in round.investors { is_bid_of(bids[at], investor, round) }

  spec takers = bids.map(bid => passes.taker_of(bid))
  claim demand(takers, shares, per) == rules.take_up_at_rate(round, shares, per)

  prove takers.map(taker => min(taker.wants * per, shares * taker.weight))
    == round.investors.map(investor => {
      min(rules.would_take_up(investor, round) * per, shares * rules.held_by(investor))
    })
}

proof fn acceptable_keeps_minimum(
  allocation: Allocation,
  bid: Bid,
  investor: Investor,
  round: FundingRound,
  unsold: Int,
) {
  require is_bid_of(bid, investor, round)
  require unsold >= 0 and passes.is_acceptable(bid, allocation.shares, unsold)
  claim respects_minimum(allocation, investor, round.price)
  claim not could_take_more(allocation, investor, round.price, unsold)
}

proof fn only_lead_is_topped_up(investors: [Investor], awards: [Award], lead_at: Int) {
  require awards.size == investors.size
  require every at, investor in investors {
    awards[at].minimum_stake == 0 or investor.role is :lead(_)
  }

  spec leads = investors.count(investor => investor.role is :lead(_))
  spec topped_up = awards.sum(award => award.minimum_stake)
  claim if leads == 0 { topped_up == 0 }
  claim if leads <= 1 and 0 <= lead_at < awards.size and investors[lead_at].role is :lead(_) {
    topped_up == awards[lead_at].minimum_stake
  }

  if awards.size > 0 {
    only_lead_is_topped_up(investors[1..], awards[1..], lead_at - 1)
  }
}
