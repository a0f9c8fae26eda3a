// Finds the promises that an allocation couldn't keep, and what stood in their way.
pub module

import ./bids { are_bids_of, needed_for_stake, rights_are_the_investors }
import ./explanations
import ./money { Money, Price, Shares }
import ./passes { Award, Bid, by_right_of, total_of }
import ./round { FundingRound, Investor, Name, Request, Stake }
import ./rules { as_given }
import ./validity { cents_of, is_countable }

pub type Conflict = stake_not_met(StakeNotMet) | minimum_above_request(MinimumAboveRequest)

pub data StakeNotMet {
  lead: Name,
  minimum_stake: Stake,
  shares_needed: Shares,  // If the whole round is sold.
  shares_allocated: Shares,
  obstacles: List<Obstacle>,

  // If the request is too small, adding this to it, or to any one of a group's commitments, covers
  // the needed shares. It's left out if they cost too much to count.
  top_up: Money? = none,
}

pub type Obstacle = request_too_small | round_too_small | prior_rights(PriorRights)

// The holders would have to give up `shares_to_waive` between them. If the lead's request is too
// small as well, these are the figures for once it covers the stake.
pub data PriorRights { shares_to_waive: Shares, holders: List<ExercisedRight> }

// The shares are 0 for a holder who takes none by right, but may take up what the others waive.
pub data ExercisedRight { name: Name, shares: Shares }

// The request is below the minimum in money.
pub data MinimumAboveRequest {
  newcomer: Name,
  amount_requested: Money,  // For a group, the sum of the commitments.
  minimum_check: Money,
  top_up: Money,  // The difference.

  // The whole shares that the minimum buys as one sum, if they're more than the round's maximum.
  shares_for_minimum: Shares? = none,
}

internal fn find(
  round: FundingRound,
  bids: [Bid],
  awards: [Award],
  shares_sold: Shares,
) -> List<Conflict> {
  proved require is_allocated(round, bids, awards, shares_sold)
  proved require every investor in round.investors { is_countable(cents_of(investor.request)) }
  claim never panics
  spec company = round.shares_outstanding + shares_sold
  claim explanations.explains_up_to(result, round, awards, company, awards.size)
  claim explanations.give_reasons(result)

  var conflicts = List<Conflict>()
  for at, investor in round.investors {
    invariant explanations.explains_up_to(conflicts, round, awards, company, at)
    invariant explanations.give_reasons(conflicts)

    if stake_not_met(round, bids, awards, shares_sold, at) is some(unmet) {
      conflicts.push(:stake_not_met(unmet))
    }

    if minimum_above_request(investor, round) is some(above) {
      conflicts.push(:minimum_above_request(above))
    }
  }

  conflicts
}

// What explaining a missed stake needs to know of a valid round, once the passes have run.
spec fn is_allocated(round: FundingRound, bids: [Bid], awards: [Award], shares_sold: Int) -> Bool {
  are_bids_of(bids, round, as_given)
    and awards.size == bids.size
    and shares_sold == awards.sum(award => total_of(award)) <= round.shares_offered
    and is_countable(round.shares_outstanding + round.shares_offered)
    and round.investors.count(investor => investor.role is :lead(_)) <= 1
    and bids.sum(bid => bid.entitlement) <= round.shares_offered
    and is_countable(bids.sum(bid => bid.over_allotment_weight))
    and every at, bid in bids {
      total_of(awards[at]) >= min(bid.needed_for_stake, bid.requested)
        or total_of(awards[at]) == explanations.left_by_rights(round, awards, awards[at])
    }
}

// Returns none unless the investor at that place is a lead who misses their stake.
fn stake_not_met(
  round: FundingRound,
  bids: [Bid],
  awards: [Award],
  shares_sold: Shares,
  at: Size,
) -> StakeNotMet? {
  proved require is_allocated(round, bids, awards, shares_sold) and at < bids.size
  claim never panics
  spec company = round.shares_outstanding + shares_sold
  claim (result is not none)
    == rules.misses_stake(round.investors[at], total_of(awards[at]), company)
  claim if result is some(unmet) {
    explanations.explains(:stake_not_met(unmet), round, awards, at) and unmet.obstacles.size > 0
  }

  investor = round.investors[at]
  :lead(lead) = investor.role else return none
  shares = awards[at].total()

  // Unsold shares are never issued, so they don't dilute the lead.
  if shares >= needed_for_stake(investor, round.shares_outstanding + shares_sold) { return none }

  bid = bids[at]
  by_right = rights_once_lead_asks(round, bids, awards, at)
  holders = holders_in_the_way(round, bids, by_right, at)
  prove if bid.requested >= bid.needed_for_stake {
    shares == round.shares_offered - holders.sum(holder => holder.shares) < bid.needed_for_stake
  }

  StakeNotMet {
    lead: investor.name,
    minimum_stake: lead.minimum_stake,
    shares_needed: bid.needed_for_stake,
    shares_allocated: shares,
    obstacles: obstacles(bid, round.shares_offered, holders),
    top_up: top_up_for_stake(investor.request, bid, round.price),
  }
}

fn top_up_for_stake(request: Request, lead: Bid, price: Price) -> Money? {
  if lead.requested >= lead.needed_for_stake { return none }
  cost = try money.bill(lead.needed_for_stake, price)
  match request {
    :amount(amount) => cost - amount

    // Members don't pool their change, so one of them has to pay for all that the group lacks.
    :members(_) => money.bill(lead.needed_for_stake - lead.requested, price)
  }
}

// Lists every obstacle at once, so that the founders don't remove one only to meet the next.
fn obstacles(lead: Bid, offered: Shares, take holders: List<ExercisedRight>) -> List<Obstacle> {
  spec left = offered - (old holders).sum(holder => holder.shares)
  claim explanations.are_obstacles(result, lead.needed_for_stake, lead.requested, offered, left)
  claim every obstacle in result {
    if obstacle is :prior_rights(rights) { rights.holders == old holders }
  }

  var found = List<Obstacle>()
  if lead.requested < lead.needed_for_stake { found.push(:request_too_small) }

  available = offered - holders.sum(holder => holder.shares)
  if lead.needed_for_stake > offered {
    found.push(:round_too_small)  // No waiver would be enough.
  } else if lead.needed_for_stake > available {
    shares_to_waive = lead.needed_for_stake - available
    found.push(:prior_rights(PriorRights { shares_to_waive, holders }))
  }

  found
}

// Returns what everyone takes by right once the lead asks for their whole stake. Until then, others
// may take up shares that the lead could have had, and nobody needs to waive those.
fn rights_once_lead_asks(
  round: FundingRound,
  bids: [Bid],
  awards: [Award],
  lead_at: Size,
) -> List<Shares> {
  proved require are_bids_of(bids, round, as_given)
  require awards.size == bids.size and lead_at < bids.size
  proved require every at, investor in round.investors {
    (investor.role is :lead(_)) == (at == lead_at)
  }

  proved require awards.sum(award => total_of(award)) <= round.shares_offered
  proved require bids.sum(bid => bid.entitlement) <= round.shares_offered
  proved require is_countable(bids.sum(bid => bid.over_allotment_weight))
  claim never panics
  claim result.sum() <= round.shares_offered
  claim explanations.are_rights_once_lead_asks(
    result,
    round,
    awards,
    lead_at,
    bids[lead_at].needed_for_stake,
  )

  lead = bids[lead_at]
  if lead.requested >= lead.needed_for_stake { return awards.map(award => award.by_right()) }

  var raised = copy bids
  raised[lead_at].requested = lead.needed_for_stake
  rights = passes.exercise_rights(raised)
  proof rights_are_the_investors(round, raised, lead.needed_for_stake, rights)
  rights.total
}

// Lists the other holders who take shares by right, or who may take up what those waive.
fn holders_in_the_way(
  round: FundingRound,
  bids: [Bid],
  by_right: [Shares],
  lead_at: Size,
) -> List<ExercisedRight> {
  proved require are_bids_of(bids, round, as_given)
  require by_right.size == bids.size and lead_at < bids.size
  claim explanations.lists_holders(result, round, by_right, lead_at, by_right.size)
  claim result.sum(holder => holder.shares) == by_right.sum() - by_right[lead_at]

  var holders = List<ExercisedRight>()
  for at, shares in by_right {
    invariant explanations.lists_holders(holders, round, by_right, lead_at, at)
    invariant holders.sum(holder => holder.shares)
      == by_right[..at].sum() - if lead_at < at { by_right[lead_at] } else { 0 }

    may_take_up = bids[at].over_allotment_weight > 0 and bids[at].requested > 0
    if at != lead_at and (shares > 0 or may_take_up) {
      holders.push(ExercisedRight { name: round.investors[at].name, shares })
    }
  }

  holders
}

// Returns none unless the investor is a newcomer who asks for less than their minimum.
fn minimum_above_request(investor: Investor, round: FundingRound) -> MinimumAboveRequest? {
  proved require is_countable(cents_of(investor.request))

  :newcomer(newcomer) = investor.role else return none
  amount_requested = investor.request.total()
  if amount_requested >= newcomer.minimum_check { return none }
  MinimumAboveRequest {
    newcomer: investor.name,
    amount_requested,
    minimum_check: newcomer.minimum_check,
    top_up: newcomer.minimum_check - amount_requested,
    shares_for_minimum: shares_for_minimum(newcomer.minimum_check, round),
  }
}

// Returns the shares that the minimum buys, if they're more than the maximum. This rounds down,
// since a request that's topped up to its minimum needs only the shares that it buys.
fn shares_for_minimum(minimum: Money, round: FundingRound) -> Shares? {
  most = try round.maximum_shares
  shares = money.shares_within(minimum, round.price)
    else panic("a round is refused if a minimum's shares can't be counted")
  if shares > most { shares } else { none }
}
