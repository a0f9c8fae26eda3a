// The terms that the claims on shortfalls use: who is told, and what each figure means. None of
// this runs, and like rules.stet, it calls none of the library's functions.
pub module

import ./conflicts {
  Conflict, ExercisedRight, MinimumAboveRequest, Obstacle, PriorRights, StakeNotMet,
}
import ./maximum { AboveMaximum, HeldBack }
import ./money { Price, Shares, costs_at_most, is_bill_for }
import ./newcomers { PassedOver }
import ./passes { by_right_of, left_at_turn, total_of }
import ./round { FundingRound, Investor }
import ./rules
import ./validity { cents_of }

pub type Award = passes.Award

// There's one conflict for each investor before `end` who was let down, in their order, and no
// other.
pub spec fn explains_up_to(
  conflicts: [Conflict],
  round: FundingRound,
  awards: [Award],
  company_shares: Int,
  end: Int,
) -> Bool {
  let_down = range_list(0, end).filter(at => is_let_down(round, awards, company_shares, at))
  conflicts.size == let_down.size
    and every nth, at in let_down { explains(conflicts[nth], round, awards, at) }
}

// A missed stake never goes without a reason.
pub spec fn give_reasons(conflicts: [Conflict]) -> Bool {
  every conflict in conflicts {
    if conflict is :stake_not_met(unmet) { unmet.obstacles.size > 0 }
  }
}

pub spec fn is_let_down(
  round: FundingRound,
  awards: [Award],
  company_shares: Int,
  at: Int,
) -> Bool {
  if not (0 <= at < min(round.investors.size, awards.size)) { return false }
  investor = round.investors[at]
  rules.misses_stake(investor, total_of(awards[at]), company_shares)
    or rules.asks_below_minimum(investor)
}

pub spec fn explains(conflict: Conflict, round: FundingRound, awards: [Award], at: Int) -> Bool {
  0 <= at < min(round.investors.size, awards.size) and match conflict {
    :stake_not_met(unmet) => explains_stake(unmet, round, awards, at)
    :minimum_above_request(above) => explains_minimum(above, round.investors[at], round)
  }
}

spec fn explains_minimum(
  above: MinimumAboveRequest,
  investor: Investor,
  round: FundingRound,
) -> Bool {
  investor.role is :newcomer(newcomer)
    and above.newcomer == investor.name
    and above.amount_requested.units == cents_of(investor.request)
    and above.minimum_check == newcomer.minimum_check
    and cents_of(investor.request) + above.top_up.units == newcomer.minimum_check.units
    and warns_of_maximum(above, round)
}

spec fn warns_of_maximum(above: MinimumAboveRequest, round: FundingRound) -> Bool {
  bought = rules.affordable(above.minimum_check, round.price)
  is_due = round.maximum_shares is some(most) and bought > most
  shares = above.shares_for_minimum else return not is_due
  is_due and shares == bought
}

spec fn explains_stake(unmet: StakeNotMet, round: FundingRound, awards: [Award], at: Int) -> Bool {
  require 0 <= at < min(round.investors.size, awards.size)

  investor = round.investors[at]
  company_shares = round.shares_outstanding + round.shares_offered
  investor.role is :lead(lead)
    and unmet.lead == investor.name
    and unmet.minimum_stake == lead.minimum_stake
    and unmet.shares_allocated == total_of(awards[at])
    and rules.is_fewest_for_stake(investor, unmet.shares_needed, company_shares)
    and explains_top_up(unmet, investor, round.price)
    and any by_right: List<Shares> {
      are_rights_once_lead_asks(by_right, round, awards, at, unmet.shares_needed)
        and explains_obstacles(unmet, round, by_right, at)
    }
}

// A lead who asks alone is told the least that would cover the needed shares. A group is told the
// cost of those that it lacks, and whichever member adds that can pay for them as well as their
// own.
spec fn explains_top_up(unmet: StakeNotMet, investor: Investor, price: Price) -> Bool {
  needed = unmet.shares_needed
  lacking = needed - rules.requested_by(investor, price)
  is_due = lacking > 0 and costs_at_most(needed, price, Int.max_value())
  top_up = unmet.top_up else return not is_due
  is_due and match investor.request {
    :amount(amount) => is_bill_for(amount.units + top_up.units, needed, price)
    :members(members) => is_bill_for(top_up.units, lacking, price) and every member in members {
      own = rules.affordable(member.commitment, price)
      costs_at_most(own + lacking, price, member.commitment.units + top_up.units)
    }
  }
}

// What everyone takes by right once the lead asks for the `needed` shares.
pub spec fn are_rights_once_lead_asks(
  by_right: [Shares],
  round: FundingRound,
  awards: [Award],
  lead_at: Int,
  needed: Int,
) -> Bool {
  0 <= lead_at < round.investors.size
    and by_right.size == round.investors.size
    and if rules.requested_by(round.investors[lead_at], round.price) >= needed {
      by_right == awards.map(award => by_right_of(award))
    } else {
      rules.are_taken_by_right(by_right, round, needed)
    }
}

pub spec fn explains_obstacles(
  unmet: StakeNotMet,
  round: FundingRound,
  by_right: [Shares],
  lead_at: Int,
) -> Bool {
  if not (0 <= lead_at < min(round.investors.size, by_right.size)) { return false }
  requested = rules.requested_by(round.investors[lead_at], round.price)
  left = round.shares_offered - by_right.sum() + by_right[lead_at]
  are_obstacles(unmet.obstacles, unmet.shares_needed, requested, round.shares_offered, left)
    and every obstacle in unmet.obstacles {
      if obstacle is :prior_rights(rights) {
        lists_holders(rights.holders, round, by_right, lead_at, by_right.size)
      }
    }
}

// The part of the round that everyone else's rights leave to the investor whose award is `own`.
pub spec fn left_by_rights(round: FundingRound, awards: [Award], own: Award) -> Int {
  round.shares_offered - awards.sum(award => by_right_of(award)) + by_right_of(own)
}

// Each obstacle is listed once if it stands in the way of the `needed` shares, and otherwise not.
pub spec fn are_obstacles(
  found: [Obstacle],
  needed: Int,
  requested: Int,
  offered: Int,
  left: Int,
) -> Bool {
  found.count(obstacle => obstacle is :request_too_small) == Int(requested < needed)
    and found.count(obstacle => obstacle is :round_too_small) == Int(offered < needed)
    and found.count(obstacle => obstacle is :prior_rights(_)) == Int(left < needed <= offered)
    and every obstacle in found {
      if obstacle is :prior_rights(rights) { left + rights.shares_to_waive == needed }
    }
}

// They're just the investors before `end`, apart from the lead, who take shares by right or could.
pub spec fn lists_holders(
  holders: [ExercisedRight],
  round: FundingRound,
  by_right: [Shares],
  lead_at: Int,
  end: Int,
) -> Bool {
  others = range_list(0, end).filter(at => at != lead_at and is_in_the_way(round, by_right, at))
  holders.size == others.size and every nth, at in others {
    0 <= at < min(round.investors.size, by_right.size)
      and holders[nth].name == round.investors[at].name
      and holders[nth].shares == by_right[at]
  }
}

// They take shares by right, or else have over-allotment, hold a share and ask for one.
pub spec fn is_in_the_way(round: FundingRound, by_right: [Shares], at: Int) -> Bool {
  if not (0 <= at < min(round.investors.size, by_right.size)) { return false }
  investor = round.investors[at]
  by_right[at] > 0
    or (rules.has_right(investor, :over_allotment)
      and rules.held_by(investor) > 0
      and rules.requested_by(investor, round.price) > 0)
}

// The round is run `again` with just two changes: each holder whom the waiver names asks for no
// share, and the lead asks for at least the `needed` ones.
pub spec fn follows_waiver(
  again: FundingRound,
  round: FundingRound,
  waiver: PriorRights,
  needed: Int,
) -> Bool {
  again == FundingRound { ..round, investors: again.investors }
    and again.investors.size == round.investors.size
    and every at, investor in again.investors {
      before = round.investors[at]
      requested = rules.requested_by(investor, round.price)
      investor.name == before.name
        and investor.role == before.role
        and if investor.role is :lead(_) {
          requested >= needed
        } else if waiver.holders.any(holder => holder.name == investor.name) {
          requested == 0
        } else {
          investor.request == before.request
        }
    }
}

// They're just the newcomers before `end` who were passed over, in their order.
pub spec fn lists_passed_over(
  listed: [PassedOver],
  round: FundingRound,
  awards: [Award],
  end: Int,
) -> Bool {
  passed = range_list(0, end).filter(at => is_passed_over(round, awards, at))
  listed.size == passed.size
    and every nth, at in passed { explains_turn(listed[nth], round, awards, at) }
}

pub spec fn is_passed_over(round: FundingRound, awards: [Award], at: Int) -> Bool {
  if not (0 <= at < min(round.investors.size, awards.size)) { return false }
  investor = round.investors[at]
  left = left_at_turn(round.shares_offered, awards, at)
  not rules.asks_below_minimum(investor)
    and not rules.needs_more_than_maximum(investor, round)
    and not rules.meets_minimum(investor, left, round.price)
}

pub spec fn explains_turn(
  passed: PassedOver,
  round: FundingRound,
  awards: [Award],
  at: Int,
) -> Bool {
  0 <= at < min(round.investors.size, awards.size)
    and passed.newcomer == round.investors[at].name
    and rules.is_fewest_for_minimum(round.investors[at], passed.shares_needed, round.price)
    and passed.shares_left == left_at_turn(round.shares_offered, awards, at)
}

// They're just the investors before `end` who were held back, in their order.
pub spec fn lists_held_back(
  listed: [HeldBack],
  round: FundingRound,
  awards: [Award],
  end: Int,
) -> Bool {
  held = range_list(0, end).filter(at => is_held_back(round, awards, at))
  listed.size == held.size
    and every nth, at in held { explains_cut(listed[nth], round, awards, at) }
}

// They ask for more than the maximum and than their rights give, and aren't reported elsewhere.
pub spec fn is_held_back(round: FundingRound, awards: [Award], at: Int) -> Bool {
  if not (0 <= at < min(round.investors.size, awards.size)) { return false }
  investor = round.investors[at]
  requested = rules.requested_by(investor, round.price)
  requested > max(rules.up_to_maximum(requested, investor, round), by_right_of(awards[at]))
    and not rules.asks_below_minimum(investor)
    and not is_passed_over(round, awards, at)
}

pub spec fn explains_cut(held: HeldBack, round: FundingRound, awards: [Award], at: Int) -> Bool {
  0 <= at < min(round.investors.size, awards.size)
    and held.name == round.investors[at].name
    and held.shares_requested == rules.requested_by(round.investors[at], round.price)
    and held.shares == total_of(awards[at])
    and held.is_shut_out == rules.needs_more_than_maximum(round.investors[at], round)
}

// They're just the investors before `end` who got more than the maximum allows them, in their
// order.
pub spec fn lists_above_maximum(
  listed: [AboveMaximum],
  round: FundingRound,
  awards: [Award],
  end: Int,
) -> Bool {
  above = range_list(0, end).filter(at => is_above_maximum(round, awards, at))
  listed.size == above.size and every nth, at in above {
    0 <= at < min(round.investors.size, awards.size)
      and listed[nth].name == round.investors[at].name
      and listed[nth].shares == total_of(awards[at])
  }
}

pub spec fn is_above_maximum(round: FundingRound, awards: [Award], at: Int) -> Bool {
  if not (0 <= at < min(round.investors.size, awards.size)) { return false }
  shares = total_of(awards[at])
  shares > rules.up_to_maximum(shares, round.investors[at], round)
}
