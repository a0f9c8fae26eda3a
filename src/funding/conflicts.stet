// Finds the promises that an allocation couldn't keep, and what stood in their way.
pub module

import ./bids { is_bid_of, needed_for_stake }
import ./explanations
import ./money { Money, Shares }
import ./passes { Award, Bid, by_right_of, total_of }
import ./round { FundingRound, InvalidRound, Name, Stake }
import ./rules
import ./validity { cents_of, is_countable, minimum_is_billable }

pub type Conflict = stake_not_met(StakeNotMet) | minimum_above_request(MinimumAboveRequest)

pub data StakeNotMet {
  lead: Name,
  minimum_stake: Stake,
  shares_needed: Shares,  // If the whole round is sold.
  shares_allocated: Shares,
  obstacles: List<Obstacle>,
}

pub type Obstacle = request_too_small | round_too_small | prior_rights(PriorRights)

// The holders would have to give up `shares_to_waive` between them.
pub data PriorRights { shares_to_waive: Shares, holders: List<ExercisedRight> }
pub data ExercisedRight { name: Name, shares: Shares }

// No whole number of shares is both worth the minimum and within the request.
pub data MinimumAboveRequest {
  newcomer: Name,
  shares_requested: Shares,
  shares_needed: Shares,
  amount_needed: Money,
}

pub spec fn reports_stake(conflict: Conflict, name: Name) -> Bool {
  conflict is :stake_not_met(unmet) and unmet.lead == name
}

internal fn find(
  round: FundingRound,
  bids: [Bid],
  awards: [Award],
  shares_sold: Shares,
) -> List<Conflict> {
  require bids.size == round.investors.size and awards.size == round.investors.size
  proved require every at, investor in round.investors { is_bid_of(bids[at], investor, round) }
  proved require every investor in round.investors { is_countable(cents_of(investor.request)) }
  proved require shares_sold == awards.sum(award => total_of(award)) <= round.shares_offered
  proved require is_countable(round.shares_outstanding + round.shares_offered)
  claim never panics
  spec company = round.shares_outstanding + shares_sold
  claim succeeds == every investor in round.investors { minimum_is_billable(investor, round.price) }
  claim if succeeds {
    reports_missed_stakes(result, round, awards, company, awards.size)
  }

  claim if succeeds {
    explanations.explains_up_to(result, round, awards, company, awards.size)
  }

  var conflicts = List<Conflict>()
  for at, investor in round.investors {
    invariant every i in 0..at { minimum_is_billable(round.investors[i], round.price) }
    invariant reports_missed_stakes(conflicts, round, awards, company, at)
    invariant explanations.explains_up_to(conflicts, round, awards, company, at)

    bid = bids[at]
    shares = awards[at].total()

    // Unsold shares are never issued, so they don't dilute the lead.
    if investor.role is :lead(lead)
        and shares < needed_for_stake(investor, round.shares_outstanding + shares_sold) {
      conflicts.push(:stake_not_met(StakeNotMet {
        lead: investor.name,
        minimum_stake: lead.minimum_stake,
        shares_needed: bid.needed_for_stake,
        shares_allocated: shares,
        obstacles: obstacles(bid, round.shares_offered, rights_of_others(round, awards, at)),
      }))
    }

    proof validity.minimum_is_billable_if_met(investor, bid.minimum, round.price)
    if bid.minimum > bid.requested {
      conflicts.push(:minimum_above_request(MinimumAboveRequest {
        newcomer: investor.name,
        shares_requested: bid.requested,
        shares_needed: bid.minimum,
        amount_needed: money.bill(bid.minimum, round.price) else fail InvalidRound.too_large,
      }))
    }
  }

  conflicts
}

internal spec fn reports_missed_stakes(
  conflicts: [Conflict],
  round: FundingRound,
  awards: [Award],
  company_shares: Int,
  end: Int,
) -> Bool {
  every at in 0..min(end, min(round.investors.size, awards.size)) {
    if rules.misses_stake(round.investors[at], total_of(awards[at]), company_shares) {
      conflicts.any(conflict => reports_stake(conflict, round.investors[at].name))
    }
  }
}

// Lists every obstacle at once, so that the founders don't remove one only to meet the next.
fn obstacles(lead: Bid, offered: Shares, take holders: List<ExercisedRight>) -> List<Obstacle> {
  spec left = offered - (old holders).sum(holder => holder.shares)
  claim explanations.are_obstacles(result, lead.needed_for_stake, lead.requested, offered, left)
  claim every obstacle in result {
    if obstacle is :prior_rights(rights) { rights.holders == old holders }
  }

  var found = List<Obstacle>()
  if lead.requested < lead.needed_for_stake { found.push(:request_too_small) }

  available = offered - holders.sum(holder => holder.shares)
  if lead.needed_for_stake > offered {
    found.push(:round_too_small)  // No waiver would be enough.
  } else if lead.needed_for_stake > available {
    shares_to_waive = lead.needed_for_stake - available
    found.push(:prior_rights(PriorRights { shares_to_waive, holders }))
  }

  found
}

fn rights_of_others(round: FundingRound, awards: [Award], lead_at: Size) -> List<ExercisedRight> {
  require awards.size == round.investors.size and lead_at < awards.size
  claim explanations.lists_holders(result, round, awards, lead_at, awards.size)
  claim result.sum(holder => holder.shares)
    == awards.sum(award => by_right_of(award)) - by_right_of(awards[lead_at])

  var holders = List<ExercisedRight>()
  for at, award in awards {
    invariant explanations.lists_holders(holders, round, awards, lead_at, at)
    invariant holders.sum(holder => holder.shares)
      == awards[..at].sum(each => by_right_of(each))
        - if lead_at < at { by_right_of(awards[lead_at]) } else { 0 }

    if at != lead_at and award.by_right() > 0 {
      holders.push(ExercisedRight { name: round.investors[at].name, shares: award.by_right() })
    }
  }

  holders
}
