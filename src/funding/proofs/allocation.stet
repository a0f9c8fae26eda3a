// Carries what the passes claim about bids over to the investors who made them.
part of allocation

proof fn requests_are_unchanged(
  round: FundingRound,
  conversions: [Conversion],
  converted: FundingRound,
) {
  require validity.is_countable(round.shares_outstanding + conversions.sum(each => each.shares))
  require every investor in round.investors {
    validity.is_countable(cap_table.held_after(investor, conversions))
  }

  require converted == cap_table.as_converted(round, conversions)

  claim validity.bids_are_countable(converted) == validity.bids_are_countable(round)
  claim converted.investors.sum(investor => validity.cents_of(investor.request))
    == round.investors.sum(investor => validity.cents_of(investor.request))
  claim converted.investors.count(investor => investor.role is :lead(_))
    == round.investors.count(investor => investor.role is :lead(_))
}

proof fn awards_are_kept(allocations: [Allocation], awards: [Award]) {
  require allocations.size == awards.size
  require every at, allocation in allocations {
    allocation.by_pass == awards[at] and allocation.shares == total_of(awards[at])
  }

  claim allocations.map(allocation => allocation.by_pass) == awards
  claim allocations.sum(allocation => allocation.shares) == awards.sum(award => total_of(award))
  claim allocations.sum(allocation => allocation.by_pass.over_allotment)
    == awards.sum(award => award.over_allotment)
}

proof fn bills_are_within_requests(investors: [Investor], allocations: [Allocation]) {
  require allocations.size == investors.size
  require every at, investor in investors {
    allocations[at].amount_due.units <= validity.cents_of(investor.request)
  }

  claim allocations.sum(allocation => allocation.amount_due.units)
    <= investors.sum(investor => validity.cents_of(investor.request))
}

proof fn declined_shares_go_by_holding(round: FundingRound, bids: [Bid], awards: [Award]) {
  require are_bids_of(bids, round, as_given)
  require awards.size == bids.size
  require every at, bid in bids { passes.is_fair_take_up(awards[at].over_allotment, bid, bids) }

  claim bids.sum(bid => passes.declined_by(bid)) == rules.declined_in(round, as_given)
  claim bids.sum(bid => passes.would_take_up(bid))
    == round.investors.sum(investor => rules.would_take_up(investor, round, as_given))
  claim every at, investor in round.investors {
    rules.is_part_of_declined(awards[at].over_allotment, investor, round, as_given)
  } by {
    fair_take_up_is_part(round, bids, as_given, at, awards[at].over_allotment)
  }
}

proof fn minimums_are_kept(
  round: FundingRound,
  bids: [Bid],
  allocations: [Allocation],
  awards: [Award],
) {
  spec unsold = round.shares_offered - awards.sum(award => total_of(award))

  require are_bids_of(bids, round, as_given)
  require allocations.size == bids.size and unsold >= 0
  require every at, bid in bids { passes.is_acceptable(bid, allocations[at].shares, unsold) }

  claim every at, investor in round.investors {
    guarantees.respects_minimum(allocations[at], investor, round.price)
      and not guarantees.could_take_more(allocations[at], investor, round, unsold)
  }
}

proof fn newcomers_have_their_turns(round: FundingRound, bids: [Bid], awards: [Award]) {
  require are_bids_of(bids, round, as_given)
  require awards.size == bids.size
  require every at, bid in bids {
    passes.is_turn(bid, awards[at], passes.left_at_turn(round.shares_offered, awards, at))
  }

  claim every at, investor in round.investors {
    left = passes.left_at_turn(round.shares_offered, awards, at)
    guarantees.had_their_turn(awards[at], investor, round, left)
  } by {
    bid_fits_if_minimum_is_met(
      bids[at],
      investor,
      round,
      passes.left_at_turn(round.shares_offered, awards, at),
    )
  }
}

proof fn remainder_goes_by_wants(round: FundingRound, bids: [Bid], awards: [Award]) {
  require are_bids_of(bids, round, as_given)
  require passes.are_remainders_of(awards, bids)
  claim guarantees.is_remainder_shared_evenly(awards, round)

  prove every at, investor in round.investors {
    granted = passes.before_remainder(awards[at])
    passes.still_wanted_by(bids[at], granted) == rules.still_wanted_by(investor, round, granted)
  }
}

proof fn short_lead_gets_the_rest(round: FundingRound, bids: [Bid], awards: [Award]) {
  require are_bids_of(bids, round, as_given)
  require awards.size == bids.size
  require round.investors.count(investor => investor.role is :lead(_)) <= 1
  require every at, bid in bids { awards[at].minimum_stake <= bid.needed_for_stake }
  require every at, bid in bids {
    total_of(awards[at]) >= min(bid.needed_for_stake, bid.requested)
      or passes.ends_with_lead(awards, round.shares_offered)
  }

  claim every at, investor in round.investors {
    if guarantees.is_denied_stake(investor, total_of(awards[at]), round) {
      passes.ends_with_lead(awards, round.shares_offered)
        and total_of(awards[at]) == explanations.left_by_rights(round, awards, awards[at])
    }
  }
}
