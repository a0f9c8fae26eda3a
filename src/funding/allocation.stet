// Divides a funding round among its investors. This is the library's entry point.
pub module

part proofs/allocation, proofs/waiver

import json { Json }
import ./bids { are_bids_of, bid_fits_if_minimum_is_met, bids_for, fair_take_up_is_part }
import ./cap_table
import ./conflicts { Conflict, PriorRights, StakeNotMet, reports_stake }
import ./conversion { Conversion }
import ./explanations
import ./groups { is_portion_of }
import ./maximum { AboveMaximum, HeldBack }
import ./money { Money, Price, Shares }
import ./newcomers { PassedOver }
import ./ownership { OtherHolders, Owner }
import ./passes { Bid, total_of }
import ./round { FundingRound, InvalidRound, Investor, Name }
import ./rules { as_given }
import ./spelling
import ./validity

pub type Award = passes.Award
pub type Portion = groups.Portion

pub data Outcome {
  allocations: List<Allocation>,  // One for each investor, in the same order.
  shares_unsold: Shares,
  amount_raised: Money,
  passed_over: List<PassedOver>,  // The newcomers whose minimums didn't fit, in the same order.
  held_back: List<HeldBack>,      // Those whose requests the maximum cuts, in the same order.
  conflicts: List<Conflict>,      // The promises that couldn't be kept.
  capitalization: Shares,         // The outstanding shares and the converted ones.
  conversions: List<Conversion>,  // One for each convertible, in the same order.
  ownership: List<Owner>,         // Each investor, and then each other holder of convertibles.
  other_holders: OtherHolders,

  // Those but the lead who get more than the maximum, in order. An outcome that was saved before
  // this was listed has none.
  above_maximum: List<AboveMaximum> = [],
}

pub Outcome is Json

pub data Allocation {
  name: Name,
  shares_requested: Shares,
  shares: Shares,
  amount_due: Money,
  by_pass: Award,
  members: List<Portion>,  // Empty unless the investor is a group.
}

pub fn allocate(round: FundingRound) -> Outcome fails InvalidRound {
  // Rights, stakes and conflicts are judged as if the conversion came first.
  spec after = cap_table.as_converted(round, result.conversions)

  // Every valid round is accepted, and no other.
  claim succeeds == validity.is_valid(round)
  claim never panics
  claim terminates

  claim if succeeds { result.allocations.size == round.investors.size }

  // Each convertible gets the best of its terms, at the largest capitalization that fits.
  claim if succeeds {
    cap_table.are_conversions(result.conversions, round, result.capitalization)
      and cap_table.is_largest_fit(round, result.capitalization)
      and result.capitalization
        == round.shares_outstanding + result.conversions.sum(each => each.shares)
  }

  // Nobody does worse for having invested early than their money would do in this round.
  claim if succeeds {
    every each in result.conversions {
      not money.costs_at_most(each.shares + 1, round.price, each.amount.units)
    }
  }

  // The company never sells more than it offered.
  claim if succeeds {
    result.allocations.sum(allocation => allocation.shares) + result.shares_unsold
      == round.shares_offered
  }

  // Each of the company's shares is counted exactly once.
  claim if succeeds {
    result.ownership.sum(owner => owner.shares) + result.other_holders.shares
      == result.capitalization + result.allocations.sum(allocation => allocation.shares)
  }

  // Each owner is listed once, with just their own shares.
  claim if succeeds {
    by_pass = result.allocations.map(allocation => allocation.by_pass)
    cap_table.are_owners(result.ownership, round, result.conversions, by_pass)
      and spelling.are_distinct(result.ownership.map(owner => owner.name))
      and result.other_holders.shares
        == round.shares_outstanding - round.investors.sum(investor => rules.held_by(investor))
  }

  // Percentages are of the shares that were really issued.
  claim if succeeds {
    company_shares = result.capitalization + round.shares_offered - result.shares_unsold
    cap_table.is_percent(result.other_holders.percent, result.other_holders.shares, company_shares)
      and every owner in result.ownership {
        cap_table.is_percent(owner.percent, owner.shares, company_shares)
      }
  }

  // The founders are told to expect just what the investors are billed.
  claim if succeeds {
    result.amount_raised.units == result.allocations.sum(allocation => allocation.amount_due.units)
  }

  claim if succeeds {
    every at, investor in after.investors {
      allocation = result.allocations[at]
      allocation.name == investor.name
        and allocation.shares_requested == rules.requested_by(investor, round.price)
        and is_explained_by_passes(allocation, investor, after)
        and is_within_request(allocation, investor, round.price)
        and is_divided_exactly(allocation, investor, round.price)
        and respects_minimum(allocation, investor, round.price)
        and honors_rights(allocation, investor, after)
        and not could_take_more(allocation, investor, after, result.shares_unsold)
    }
  }

  // Nobody but the lead gets more than the maximum, unless all that they get is by right.
  claim if succeeds and round.maximum_shares is some(most) {
    every at, investor in after.investors {
      allocation = result.allocations[at]
      investor.role is :lead(_)
        or allocation.shares <= most
        or allocation.shares == passes.by_right_of(allocation.by_pass)
    }
  }

  // The founders are told of each of those who do get more, once, and of nobody else.
  claim if succeeds {
    by_pass = result.allocations.map(allocation => allocation.by_pass)
    explanations.lists_above_maximum(result.above_maximum, after, by_pass, by_pass.size)
  }

  // Declined shares go to nobody else while someone with a right to take them up wants them.
  claim if succeeds {
    result.allocations.sum(allocation => allocation.by_pass.over_allotment) == min(
      rules.declined_in(after, as_given),
      after.investors.sum(investor => rules.would_take_up(investor, after, as_given)),
    )
  }

  // No holder's part of them goes to another holder, even one who is the lead.
  claim if succeeds {
    every at, investor in after.investors {
      rules.is_part_of_declined(
        result.allocations[at].by_pass.over_allotment,
        investor,
        after,
        as_given,
      )
    }
  }

  // Newcomers get in by their order in the list, each just if their minimum still fits.
  claim if succeeds {
    by_pass = result.allocations.map(allocation => allocation.by_pass)
    every at, investor in after.investors {
      left = passes.left_at_turn(round.shares_offered, by_pass, at)
      had_their_turn(by_pass[at], investor, after, left)
    }
  }

  // Pass 5 meets the same fraction of what everyone still wants, counted up to the maximum.
  claim if succeeds {
    is_remainder_shared_evenly(result.allocations.map(allocation => allocation.by_pass), after)
  }

  // Those who didn't fit are listed, with true figures, and nobody else is.
  claim if succeeds {
    by_pass = result.allocations.map(allocation => allocation.by_pass)
    explanations.lists_passed_over(result.passed_over, after, by_pass, by_pass.size)
  }

  // So are those whose requests the maximum cuts.
  claim if succeeds {
    by_pass = result.allocations.map(allocation => allocation.by_pass)
    explanations.lists_held_back(result.held_back, after, by_pass, by_pass.size)
  }

  // Nobody is called held back who got all that they asked for, or told of none who got some.
  claim if succeeds {
    every each in result.held_back {
      each.shares < each.shares_requested and (each.shares == 0 or not each.is_shut_out)
    }
  }

  // A lead who misses their stake is reported.
  claim if succeeds {
    company_shares = after.shares_outstanding + round.shares_offered - result.shares_unsold
    every at, investor in after.investors {
      if rules.misses_stake(investor, result.allocations[at].shares, company_shares) {
        result.conflicts.any(conflict => reports_stake(conflict, investor.name))
      }
    }
  }

  // The conflicts are just the promises that weren't kept, with true figures and obstacles.
  claim if succeeds {
    company_shares = after.shares_outstanding + round.shares_offered - result.shares_unsold
    by_pass = result.allocations.map(allocation => allocation.by_pass)
    explanations.explains_up_to(result.conflicts, after, by_pass, company_shares, by_pass.size)
  }

  // A missed stake never goes without a reason.
  claim if succeeds {
    every conflict in result.conflicts {
      if conflict is :stake_not_met(unmet) { unmet.obstacles.size > 0 }
    }
  }

  // A lead who falls short gets all that the rights of others leave.
  claim if succeeds {
    by_pass = result.allocations.map(allocation => allocation.by_pass)
    every at, investor in after.investors {
      shares = result.allocations[at].shares
      if is_denied_stake(investor, shares, after) {
        shares == explanations.left_by_rights(after, by_pass, by_pass[at])
      }
    }
  }

  // Only rights can keep a lead from a stake that they asked for.
  claim if succeeds {
    every at, investor in after.investors {
      if is_denied_stake(investor, result.allocations[at].shares, after) {
        every other in result.allocations {
          other.by_pass.minimum_check == 0 and other.by_pass.discretionary == 0
        }
      }
    }
  }

  round.validate()
  capitalization = conversion.capitalization(round)
  conversions = conversion.convert(round, capitalization)
  holders = ownership.holders(round, conversions)
  converted = ownership.as_converted(round, conversions, holders)

  proof requests_are_unchanged(round, conversions, converted)
  bids = bids_for(converted)
  proof validity.each_request_is_countable(converted.investors)
  awards = passes.run(round.shares_offered, bids)
  allocations = List.filled_by(bids.size, at => {
    allocation_for(converted.investors[at], bids[at].requested, awards[at], round.price)
  })

  proof awards_are_kept(allocations, awards)
  proof bills_are_within_requests(converted.investors, allocations)
  proof declined_shares_go_by_holding(converted, bids, awards)
  proof minimums_are_kept(converted, bids, allocations, awards)
  proof newcomers_have_their_turns(converted, bids, awards)
  proof remainder_goes_by_wants(converted, bids, awards)
  proof short_lead_gets_the_rest(converted, bids, awards)

  shares_sold = allocations.sum(allocation => allocation.shares)
  amount_raised = allocations.sum(allocation => allocation.amount_due)
  company_shares = capitalization + shares_sold
  Outcome {
    shares_unsold: round.shares_offered - shares_sold,
    passed_over: newcomers.passed_over(converted, bids, awards),
    held_back: maximum.held_back(converted, bids, awards),
    above_maximum: maximum.above_maximum(converted, awards),
    conflicts: conflicts.find(converted, bids, awards, shares_sold),
    ownership: ownership.owners(holders, awards, company_shares),
    other_holders: ownership.other_holders(round, company_shares),
    amount_raised,
    allocations,
    capitalization,
    conversions,
  }
}

// Founders who get all that a waiver asks for aren't told of a missed stake again.
pub proof fn waiver_is_enough(
  round: FundingRound,
  unmet: StakeNotMet,
  waiver: PriorRights,
  again: FundingRound,
) {
  require allocate(round) returns first and first.conflicts.has(:stake_not_met(unmet))
  require unmet.obstacles.has(:prior_rights(waiver))
  require explanations.follows_waiver(again, round, waiver, unmet.shares_needed)
  claim if allocate(again) returns second {
    every conflict in second.conflicts { conflict is not :stake_not_met(_) }
  }

  if allocate(round) returns earlier and allocate(again) returns later {
    conversions_are_unchanged(round, again, earlier, later)
    before = cap_table.as_converted(round, earlier.conversions)
    after = cap_table.as_converted(again, later.conversions)
    requests_are_unchanged(round, earlier.conversions, before)
    requests_are_unchanged(again, later.conversions, after)
    prove explanations.follows_waiver(after, before, waiver, unmet.shares_needed)
    waiver_clears_the_way(before, earlier, unmet, waiver, after)
    clear_way_meets_stake(after, later)
  }
}

// Nobody can get ahead of the lead by having their shares counted under an earlier pass.
spec fn is_explained_by_passes(
  allocation: Allocation,
  investor: Investor,
  round: FundingRound,
) -> Bool {
  award = allocation.by_pass
  allocation.shares == total_of(award)
    and award.pro_rata == rules.exercised_by(investor, round, as_given)
    and (award.minimum_stake == 0 or investor.role is :lead(_))
}

spec fn is_within_request(allocation: Allocation, investor: Investor, price: Price) -> Bool {
  allocation.shares <= rules.requested_by(investor, price)
    and money.is_bill_for(allocation.amount_due.units, allocation.shares, price)
    and if investor.request is :amount(amount) { allocation.amount_due <= amount } else { true }
}

spec fn is_divided_exactly(allocation: Allocation, investor: Investor, price: Price) -> Bool {
  portions = allocation.members
  :members(members) = investor.request else return portions.size == 0
  portions.size == members.size
    and groups.is_scaled_evenly(portions, members, allocation.shares, price)
    and portions.sum(portion => portion.shares) == allocation.shares
    and portions.sum(portion => portion.amount_due.units) == allocation.amount_due.units
    and every at, member in members { is_portion_of(portions[at], member, price) }
}

spec fn respects_minimum(allocation: Allocation, investor: Investor, price: Price) -> Bool {
  allocation.shares == 0 or rules.meets_minimum(investor, allocation.shares, price)
}

spec fn had_their_turn(award: Award, investor: Investor, round: FundingRound, left: Int) -> Bool {
  if rules.asks_below_minimum(investor)
      or rules.needs_more_than_maximum(investor, round)
      or not rules.meets_minimum(investor, left, round.price) {
    total_of(award) == 0
  } else {
    rules.is_fewest_for_minimum(investor, award.minimum_check, round.price)
  }
}

spec fn is_remainder_shared_evenly(awards: [Award], round: FundingRound) -> Bool {
  awards.size == round.investors.size
    and passes.meet_same_fraction(
      awards.map(award => award.discretionary),
      range_list(0, awards.size).map(at => {
        rules.still_wanted_by(round.investors[at], round, passes.before_remainder(awards[at]))
      }),
    )
}

spec fn honors_rights(allocation: Allocation, investor: Investor, round: FundingRound) -> Bool {
  taken_up = allocation.by_pass.over_allotment
  allocation.shares >= rules.exercised_by(investor, round, as_given) + taken_up
    and taken_up <= rules.would_take_up(investor, round, as_given)
}

spec fn is_denied_stake(investor: Investor, shares: Int, round: FundingRound) -> Bool {
  shares < rules.requested_by(investor, round.price)
    and rules.misses_stake(investor, shares, round.shares_outstanding + round.shares_offered)
}

spec fn could_take_more(
  allocation: Allocation,
  investor: Investor,
  round: FundingRound,
  unsold: Int,
) -> Bool {
  wanted = rules.up_to_maximum(rules.requested_by(investor, round.price), investor, round)
  most = min(allocation.shares + unsold, wanted)
  most > allocation.shares and rules.meets_minimum(investor, most, round.price)
}

fn allocation_for(
  investor: Investor,
  shares_requested: Shares,
  award: Award,
  price: Price,
) -> Allocation {
  proved require total_of(award) <= rules.requested_by(investor, price)
  proved require validity.is_countable(rules.requested_by(investor, price))
  proved require validity.is_countable(validity.cents_of(investor.request))
  claim never panics
  claim result.shares == total_of(award) and result.by_pass == award
  claim result.shares_requested == shares_requested
  claim result.amount_due.units <= validity.cents_of(investor.request)
  claim result.name == investor.name and is_within_request(result, investor, price)
  claim is_divided_exactly(result, investor, price)

  proof validity.request_pays_for_its_shares(investor, price)
  shares = award.total()
  amount_due = money.bill(shares, price) else panic("a bill is at most the request")
  members: List<Portion> = match investor.request {
    :amount(_) => []
    :members(group) => groups.portions(group, shares, price)
  }

  Allocation { name: investor.name, shares_requested, shares, amount_due, by_pass: award, members }
}
