// Carries what the passes claim about rights and minimums over to the investors who made the bids.
part of bids

internal proof fn rights_are_the_investors(
  round: FundingRound,
  bids: [Bid],
  lead_asks: Int,
  rights: passes.Rights,
) {
  require are_bids_of(bids, round, lead_asks)
  require passes.are_rights_of(rights, bids)
  claim rules.are_taken_by_right(rights.total, round, lead_asks)

  prove bids.sum(bid => passes.declined_by(bid)) == rules.declined_in(round, lead_asks)
  prove rights.pro_rata.sum()
    == round.investors.sum(investor => rules.exercised_by(investor, round, lead_asks))
  prove bids.sum(bid => passes.would_take_up(bid))
    == round.investors.sum(investor => rules.would_take_up(investor, round, lead_asks))
  prove every at, investor in round.investors {
    rules.is_part_of_declined(rights.over_allotment[at], investor, round, lead_asks)
  } by {
    fair_take_up_is_part(round, bids, lead_asks, at, rights.over_allotment[at])
  }
}

internal proof fn fair_take_up_is_part(
  round: FundingRound,
  bids: [Bid],
  lead_asks: Int,
  at: Int,
  part: Int,
) {
  require are_bids_of(bids, round, lead_asks)
  require 0 <= at < bids.size
  require bids.sum(bid => passes.declined_by(bid)) == rules.declined_in(round, lead_asks)
  require part >= 0 and passes.is_fair_take_up(part, bids[at], bids)
  claim rules.is_part_of_declined(part, round.investors[at], round, lead_asks)

  // A fair part is judged at one share more, and at one share fewer.
  demand_is_take_up(round, bids, lead_asks, part + 1, bids[at].over_allotment_weight)
  if part > 0 {
    demand_is_take_up(round, bids, lead_asks, part - 1, bids[at].over_allotment_weight)
  }
}

proof fn demand_is_take_up(
  round: FundingRound,
  bids: [Bid],
  lead_asks: Int,
  shares: Int,
  per: Int,
) {
  require are_bids_of(bids, round, lead_asks)
  require shares >= 0

  spec takers = bids.map(bid => passes.taker_of(bid))
  claim demand(takers, shares, per) == rules.take_up_at_rate(round, shares, per, lead_asks)
}

internal proof fn bid_fits_if_minimum_is_met(
  bid: Bid,
  investor: Investor,
  round: FundingRound,
  left: Int,
) {
  require is_bid_of(bid, investor, round, as_given) and left >= 0
  claim (bid.minimum > bid.requested) == rules.asks_below_minimum(investor)
  claim (bid.minimum <= left) == rules.meets_minimum(investor, left, round.price)
  claim if bid.minimum <= bid.requested {
    (bid.minimum > passes.within_maximum_of(bid)) == rules.needs_more_than_maximum(investor, round)
  }

  validity.request_pays_for_its_shares(investor, round.price)
}
