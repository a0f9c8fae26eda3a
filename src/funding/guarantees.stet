// What `allocate` guarantees of an outcome, by subject. None of this runs, and like rules.stet, it
// calls none of the library's functions.
//
// The first two subjects are about the round as it was given. The others take it as converted.
pub module

import ./allocation { Allocation, Award, Outcome }
import ./cap_table { is_percent }
import ./explanations
import ./groups { is_portion_of }
import ./money { Price }
import ./passes { by_right_of, total_of }
import ./round { FundingRound, Investor }
import ./rules { as_given }
import ./spelling

pub spec fn awards_in(outcome: Outcome) -> [Award] {
  outcome.allocations.map(allocation => allocation.by_pass)
}

// The shares that were really issued, which leave out those that went unsold.
pub spec fn company_shares(outcome: Outcome, round: FundingRound) -> Int {
  outcome.capitalization + round.shares_offered - outcome.shares_unsold
}

// Conversions

pub spec fn converts_on_best_terms(outcome: Outcome, round: FundingRound) -> Bool {
  conversions = outcome.conversions

  // Each convertible gets the best of its terms, at the largest capitalization that fits.
  cap_table.are_conversions(conversions, round, outcome.capitalization)
    and cap_table.is_largest_fit(round, outcome.capitalization)
    and outcome.capitalization == round.shares_outstanding + conversions.sum(each => each.shares)
    // Nobody does worse for having invested early than their money would do in this round.
    and every each in conversions {
      not money.costs_at_most(each.shares + 1, round.price, each.amount.units)
    }
}

// Ownership

pub spec fn says_who_owns_what(outcome: Outcome, round: FundingRound) -> Bool {
  owners = outcome.ownership
  others = outcome.other_holders
  company = company_shares(outcome, round)

  // Each of the company's shares is counted exactly once.
  owners.sum(owner => owner.shares) + others.shares
      == outcome.capitalization + outcome.allocations.sum(allocation => allocation.shares)
    // Each owner is listed once, with just their own shares.
    and cap_table.are_owners(owners, round, outcome.conversions, awards_in(outcome))
    and spelling.are_distinct(owners.map(owner => owner.name))
    and others.shares
      == round.shares_outstanding - round.investors.sum(investor => rules.held_by(investor))
    // Every percentage is true.
    and is_percent(others.percent, others.shares, company)
    and every owner in owners { is_percent(owner.percent, owner.shares, company) }
}

// Shares and bills

pub spec fn sells_within_requests(outcome: Outcome, round: FundingRound) -> Bool {
  require outcome.allocations.size == round.investors.size

  allocations = outcome.allocations

  // The company never sells more than it offered.
  allocations.sum(allocation => allocation.shares) + outcome.shares_unsold == round.shares_offered
    // The founders are told to expect just what the investors are billed.
    and outcome.amount_raised.units == allocations.sum(allocation => allocation.amount_due.units)
    and every at, investor in round.investors {
      allocation = allocations[at]
      allocation.name == investor.name
        and allocation.shares_requested == rules.requested_by(investor, round.price)
        and is_explained_by_passes(allocation, investor, round)
        and is_within_request(allocation, investor, round.price)
        and is_divided_exactly(allocation, investor, round.price)
    }
}

// Nobody can get ahead of the lead by having their shares counted under an earlier pass.
pub spec fn is_explained_by_passes(
  allocation: Allocation,
  investor: Investor,
  round: FundingRound,
) -> Bool {
  award = allocation.by_pass
  allocation.shares == total_of(award)
    and award.pro_rata == rules.exercised_by(investor, round, as_given)
    and (award.minimum_stake == 0 or investor.role is :lead(_))
}

pub spec fn is_within_request(allocation: Allocation, investor: Investor, price: Price) -> Bool {
  allocation.shares <= rules.requested_by(investor, price)
    and money.is_bill_for(allocation.amount_due.units, allocation.shares, price)
    and if investor.request is :amount(amount) { allocation.amount_due <= amount } else { true }
}

pub spec fn is_divided_exactly(allocation: Allocation, investor: Investor, price: Price) -> Bool {
  portions = allocation.members
  :members(members) = investor.request else return portions.size == 0
  portions.size == members.size
    and groups.is_scaled_evenly(portions, members, allocation.shares, price)
    and portions.sum(portion => portion.shares) == allocation.shares
    and portions.sum(portion => portion.amount_due.units) == allocation.amount_due.units
    and every at, member in members { is_portion_of(portions[at], member, price) }
}

// Rights

pub spec fn keeps_rights(outcome: Outcome, round: FundingRound) -> Bool {
  require outcome.allocations.size == round.investors.size

  taken_up = outcome.allocations.sum(allocation => allocation.by_pass.over_allotment)
  wanted = round.investors.sum(investor => rules.would_take_up(investor, round, as_given))

  // Declined shares go to nobody else while someone with a right to take them up wants them.
  taken_up == min(rules.declined_in(round, as_given), wanted)
    and every at, investor in round.investors {
      allocation = outcome.allocations[at]
      honors_rights(allocation, investor, round)
        // No holder's part of them goes to another holder, even one who is the lead.
        and rules.is_part_of_declined(allocation.by_pass.over_allotment, investor, round, as_given)
    }
}

pub spec fn honors_rights(allocation: Allocation, investor: Investor, round: FundingRound) -> Bool {
  taken_up = allocation.by_pass.over_allotment
  allocation.shares >= rules.exercised_by(investor, round, as_given) + taken_up
    and taken_up <= rules.would_take_up(investor, round, as_given)
}

// The lead

pub spec fn puts_lead_after_rights(outcome: Outcome, round: FundingRound) -> Bool {
  require outcome.allocations.size == round.investors.size

  awards = awards_in(outcome)
  every at, investor in round.investors {
    shares = outcome.allocations[at].shares
    if is_denied_stake(investor, shares, round) {
      // A lead who falls short gets all that the rights of others leave.
      shares == explanations.left_by_rights(round, awards, awards[at])
        // Only rights can keep a lead from a stake that they asked for.
        and every award in awards { award.minimum_check == 0 and award.discretionary == 0 }
    }
  }
}

pub spec fn is_denied_stake(investor: Investor, shares: Int, round: FundingRound) -> Bool {
  shares < rules.requested_by(investor, round.price)
    and rules.misses_stake(investor, shares, round.shares_outstanding + round.shares_offered)
}

// Newcomers

pub spec fn admits_newcomers_in_turn(outcome: Outcome, round: FundingRound) -> Bool {
  require outcome.allocations.size == round.investors.size

  awards = awards_in(outcome)

  // Those who didn't fit are listed, with true figures, and nobody else is.
  explanations.lists_passed_over(outcome.passed_over, round, awards, awards.size)
    // Newcomers get in by their order in the list, each just if their minimum still fits.
    and every at, investor in round.investors {
      left = passes.left_at_turn(round.shares_offered, awards, at)
      had_their_turn(awards[at], investor, round, left)
        and respects_minimum(outcome.allocations[at], investor, round.price)
    }
}

pub spec fn had_their_turn(
  award: Award,
  investor: Investor,
  round: FundingRound,
  left: Int,
) -> Bool {
  if rules.asks_below_minimum(investor)
      or rules.needs_more_than_maximum(investor, round)
      or not rules.meets_minimum(investor, left, round.price) {
    total_of(award) == 0
  } else {
    rules.is_fewest_for_minimum(investor, award.minimum_check, round.price)
  }
}

pub spec fn respects_minimum(allocation: Allocation, investor: Investor, price: Price) -> Bool {
  allocation.shares == 0 or rules.meets_minimum(investor, allocation.shares, price)
}

// The remainder

pub spec fn shares_out_remainder(outcome: Outcome, round: FundingRound) -> Bool {
  require outcome.allocations.size == round.investors.size

  // Pass 5 meets the same fraction of what everyone still wants, counted up to the maximum.
  is_remainder_shared_evenly(awards_in(outcome), round)
    // No share is left unsold while somebody could still take it.
    and every at, investor in round.investors {
      not could_take_more(outcome.allocations[at], investor, round, outcome.shares_unsold)
    }
}

pub spec fn is_remainder_shared_evenly(awards: [Award], round: FundingRound) -> Bool {
  awards.size == round.investors.size
    and passes.meet_same_fraction(
      awards.map(award => award.discretionary),
      range_list(0, awards.size).map(at => {
        rules.still_wanted_by(round.investors[at], round, passes.before_remainder(awards[at]))
      }),
    )
}

pub spec fn could_take_more(
  allocation: Allocation,
  investor: Investor,
  round: FundingRound,
  unsold: Int,
) -> Bool {
  wanted = rules.up_to_maximum(rules.requested_by(investor, round.price), investor, round)
  most = min(allocation.shares + unsold, wanted)
  most > allocation.shares and rules.meets_minimum(investor, most, round.price)
}

// The maximum

pub spec fn keeps_to_maximum(outcome: Outcome, round: FundingRound) -> Bool {
  require outcome.allocations.size == round.investors.size

  awards = awards_in(outcome)
  every at, investor in round.investors {
    is_within_maximum_or_by_right(outcome.allocations[at], investor, round)
  }
    // The founders are told of each of those who do get more, once, and of nobody else.
    and explanations.lists_above_maximum(outcome.above_maximum, round, awards, awards.size)
    // So they are of those whose requests the maximum cuts.
    and explanations.lists_held_back(outcome.held_back, round, awards, awards.size)
    // Nobody is called held back who got all that they asked for, or told of none who got some.
    and every each in outcome.held_back {
      each.shares < each.shares_requested and (each.shares == 0 or not each.is_shut_out)
    }
}

// Nobody but the lead gets more than the maximum, unless all that they get is by right.
spec fn is_within_maximum_or_by_right(
  allocation: Allocation,
  investor: Investor,
  round: FundingRound,
) -> Bool {
  most = round.maximum_shares else return true
  investor.role is :lead(_)
    or allocation.shares <= most
    or allocation.shares == by_right_of(allocation.by_pass)
}

// Conflicts

pub spec fn reports_conflicts(outcome: Outcome, round: FundingRound) -> Bool {
  awards = awards_in(outcome)
  company = company_shares(outcome, round)

  // The conflicts are just the promises that weren't kept, with true figures and obstacles.
  explanations.explains_up_to(outcome.conflicts, round, awards, company, awards.size)
    and explanations.give_reasons(outcome.conflicts)
}
