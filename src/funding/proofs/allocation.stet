// Carries what the passes claim about bids over to the investors who made them.
part of allocation

proof fn awards_are_kept(allocations: [Allocation], awards: [Award]) {
  require allocations.size == awards.size
  require every at, allocation in allocations {
    allocation.by_pass == awards[at] and allocation.shares == total_of(awards[at])
  }

  claim allocations.map(allocation => allocation.by_pass) == awards
  claim allocations.sum(allocation => allocation.shares) == awards.sum(award => total_of(award))
  claim allocations.sum(allocation => allocation.by_pass.over_allotment)
    == awards.sum(award => award.over_allotment)
}

proof fn bills_are_within_requests(investors: [Investor], allocations: [Allocation]) {
  require allocations.size == investors.size
  require every at, investor in investors {
    allocations[at].amount_due.units <= validity.cents_of(investor.request)
  }

  claim allocations.sum(allocation => allocation.amount_due.units)
    <= investors.sum(investor => validity.cents_of(investor.request))
}

proof fn declined_shares_go_by_holding(round: FundingRound, bids: [Bid], awards: [Award]) {
  require bids.size == round.investors.size and awards.size == bids.size
  require every at, investor in round.investors { is_bid_of(bids[at], investor, round) }
  require every at, bid in bids {
    awards[at].over_allotment <= passes.would_take_up(bid)
      and passes.is_fair_take_up(awards[at].over_allotment, bid, bids)
  }

  claim bids.sum(bid => passes.declined_by(bid)) == rules.declined_in(round)
  claim bids.sum(bid => passes.would_take_up(bid))
    == round.investors.sum(investor => rules.would_take_up(investor, round))
  claim every at, investor in round.investors {
    rules.is_part_of_declined(awards[at].over_allotment, investor, round)
  } by {
    fair_take_up_is_part(round, bids, at, awards[at].over_allotment)
  }
}

proof fn fair_take_up_is_part(round: FundingRound, bids: [Bid], at: Int, part: Int) {
  require bids.size == round.investors.size and 0 <= at < bids.size
  require every i, investor in round.investors { is_bid_of(bids[i], investor, round) }
  require bids.sum(bid => passes.declined_by(bid)) == rules.declined_in(round)
  require 0 <= part <= passes.would_take_up(bids[at])
    and passes.is_fair_take_up(part, bids[at], bids)
  claim rules.is_part_of_declined(part, round.investors[at], round)

  demand_is_take_up(round, bids, part + 1, bids[at].over_allotment_weight)
  if part > 0 {
    demand_is_take_up(round, bids, part - 1, bids[at].over_allotment_weight)
  }
}

proof fn demand_is_take_up(round: FundingRound, bids: [Bid], shares: Int, per: Int) {
  require bids.size == round.investors.size and shares >= 0
  require every at, investor in round.investors { is_bid_of(bids[at], investor, round) }

  spec takers = bids.map(bid => passes.taker_of(bid))
  claim demand(takers, shares, per) == rules.take_up_at_rate(round, shares, per)
}

proof fn minimums_are_kept(
  round: FundingRound,
  bids: [Bid],
  allocations: [Allocation],
  awards: [Award],
) {
  spec unsold = round.shares_offered - awards.sum(award => total_of(award))

  require bids.size == round.investors.size and allocations.size == bids.size and unsold >= 0
  require every at, investor in round.investors { is_bid_of(bids[at], investor, round) }
  require every at, bid in bids { passes.is_acceptable(bid, allocations[at].shares, unsold) }

  claim every at, investor in round.investors {
    respects_minimum(allocations[at], investor, round.price)
      and not could_take_more(allocations[at], investor, round.price, unsold)
  }
}

proof fn short_lead_gets_the_rest(round: FundingRound, bids: [Bid], awards: [Award]) {
  require bids.size == round.investors.size and awards.size == bids.size
  require round.investors.count(investor => investor.role is :lead(_)) <= 1
  require every at, investor in round.investors { is_bid_of(bids[at], investor, round) }
  require every at, bid in bids { awards[at].minimum_stake <= bid.needed_for_stake }
  require every at, bid in bids {
    total_of(awards[at]) >= min(bid.needed_for_stake, bid.requested)
      or passes.ends_with_lead(awards, round.shares_offered)
  }

  claim every at, investor in round.investors {
    if is_denied_stake(investor, total_of(awards[at]), round) {
      passes.ends_with_lead(awards, round.shares_offered)
        and total_of(awards[at]) == explanations.left_by_rights(round, awards, awards[at])
    }
  }
}
