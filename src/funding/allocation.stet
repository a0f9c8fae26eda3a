// Divides a funding round among its investors. This is the library's entry point.
pub module

part proofs/allocation, proofs/waiver

import json { Json }
import ./bids { are_bids_of, bid_fits_if_minimum_is_met, bids_for, fair_take_up_is_part }
import ./cap_table
import ./conflicts { Conflict, PriorRights, StakeNotMet }
import ./conversion { Conversion }
import ./explanations
import ./groups
import ./guarantees
import ./maximum { AboveMaximum, HeldBack }
import ./money { Money, Price, Shares }
import ./newcomers { PassedOver }
import ./ownership { OtherHolders, Owner }
import ./passes { Bid, total_of }
import ./round { FundingRound, InvalidRound, Investor, Name }
import ./rules { as_given }
import ./validity

pub type Award = passes.Award
pub type Portion = groups.Portion

pub data Outcome {
  allocations: List<Allocation>,  // One for each investor, in the same order.
  shares_unsold: Shares,
  amount_raised: Money,
  passed_over: List<PassedOver>,  // The newcomers whose minimums didn't fit, in the same order.
  held_back: List<HeldBack>,      // Those whose requests the maximum cuts, in the same order.
  conflicts: List<Conflict>,      // The promises that couldn't be kept.
  capitalization: Shares,         // The outstanding shares and the converted ones.
  conversions: List<Conversion>,  // One for each convertible, in the same order.
  ownership: List<Owner>,         // Each investor, and then each other holder of convertibles.
  other_holders: OtherHolders,

  // Those but the lead who get more than the maximum, in order. An outcome that was saved before
  // this was listed has none.
  above_maximum: List<AboveMaximum> = [],
}

pub Outcome is Json

pub data Allocation {
  name: Name,
  shares_requested: Shares,
  shares: Shares,
  amount_due: Money,
  by_pass: Award,
  members: List<Portion>,  // Empty unless the investor is a group.
}

pub fn allocate(round: FundingRound) -> Outcome fails InvalidRound {
  // Every valid round is accepted, and no other.
  claim succeeds == validity.is_valid(round)
  claim never panics
  claim terminates

  claim if succeeds { result.allocations.size == round.investors.size }
  claim if succeeds { guarantees.converts_on_best_terms(result, round) }
  claim if succeeds { guarantees.says_who_owns_what(result, round) }

  // All the rest is judged as if the conversion came first.
  spec after = cap_table.as_converted(round, result.conversions)
  claim if succeeds { guarantees.sells_within_requests(result, after) }
  claim if succeeds { guarantees.keeps_rights(result, after) }
  claim if succeeds { guarantees.puts_lead_after_rights(result, after) }
  claim if succeeds { guarantees.admits_newcomers_in_turn(result, after) }
  claim if succeeds { guarantees.shares_out_remainder(result, after) }
  claim if succeeds { guarantees.keeps_to_maximum(result, after) }
  claim if succeeds { guarantees.reports_conflicts(result, after) }

  round.validate()
  capitalization = conversion.capitalization(round)
  conversions = conversion.convert(round, capitalization)
  holders = ownership.holders(round, conversions)
  converted = ownership.as_converted(round, conversions, holders)

  proof requests_are_unchanged(round, conversions, converted)
  bids = bids_for(converted)
  proof validity.each_request_is_countable(converted.investors)
  division = passes.run(round.shares_offered, bids)
  awards = division.awards
  allocations = List.filled_by(bids.size, at => {
    allocation_for(converted.investors[at], bids[at].requested, awards[at], round.price)
  })

  proof awards_are_kept(allocations, awards)
  proof bills_are_within_requests(converted.investors, allocations)
  proof declined_shares_go_by_holding(converted, bids, awards)
  proof minimums_are_kept(converted, bids, allocations, awards)
  proof newcomers_have_their_turns(converted, bids, awards)
  proof remainder_goes_by_wants(converted, bids, awards)
  proof short_lead_gets_the_rest(converted, bids, awards)

  shares_sold = allocations.sum(allocation => allocation.shares)
  amount_raised = allocations.sum(allocation => allocation.amount_due)
  company_shares = capitalization + shares_sold
  Outcome {
    shares_unsold: round.shares_offered - shares_sold,
    passed_over: newcomers.passed_over(converted, bids, division),
    held_back: maximum.held_back(converted, bids, division),
    above_maximum: maximum.above_maximum(converted, awards),
    conflicts: conflicts.find(converted, bids, awards, shares_sold),
    ownership: ownership.owners(holders, awards, company_shares),
    other_holders: ownership.other_holders(round, company_shares),
    amount_raised,
    allocations,
    capitalization,
    conversions,
  }
}

fn allocation_for(
  investor: Investor,
  shares_requested: Shares,
  award: Award,
  price: Price,
) -> Allocation {
  proved require total_of(award) <= rules.requested_by(investor, price)
  proved require validity.is_countable(rules.requested_by(investor, price))
  proved require validity.is_countable(validity.cents_of(investor.request))
  claim never panics
  claim result.shares == total_of(award) and result.by_pass == award
  claim result.shares_requested == shares_requested
  claim result.amount_due.units <= validity.cents_of(investor.request)
  claim result.name == investor.name and guarantees.is_within_request(result, investor, price)
  claim guarantees.is_divided_exactly(result, investor, price)

  proof validity.request_pays_for_its_shares(investor, price)
  shares = award.total()
  amount_due = money.bill(shares, price) else panic("a bill is at most the request")
  members: List<Portion> = match investor.request {
    :amount(_) => []
    :members(group) => groups.portions(group, shares, price)
  }

  Allocation { name: investor.name, shares_requested, shares, amount_due, by_pass: award, members }
}

// Founders who get all that a waiver asks for aren't told of a missed stake again.
pub proof fn waiver_is_enough(
  round: FundingRound,
  unmet: StakeNotMet,
  waiver: PriorRights,
  again: FundingRound,
) {
  require allocate(round) returns first and first.conflicts.has(:stake_not_met(unmet))
  require unmet.obstacles.has(:prior_rights(waiver))
  require explanations.follows_waiver(again, round, waiver, unmet.shares_needed)
  claim if allocate(again) returns second {
    every conflict in second.conflicts { conflict is not :stake_not_met(_) }
  }

  if allocate(round) returns earlier and allocate(again) returns later {
    conversions_are_unchanged(round, again, earlier, later)
    before = cap_table.as_converted(round, earlier.conversions)
    after = cap_table.as_converted(again, later.conversions)
    requests_are_unchanged(round, earlier.conversions, before)
    requests_are_unchanged(again, later.conversions, after)
    prove explanations.follows_waiver(after, before, waiver, unmet.shares_needed)
    waiver_clears_the_way(before, earlier, unmet, waiver, after)
    clear_way_meets_stake(after, later)
  }
}
