// Shows that a waiver leaves nobody in the lead's way, and that the lead then gets their stake.
part of allocation

// The lead's request and the round both cover the stake, and nobody else can take a share by right.
spec fn has_clear_way(round: FundingRound) -> Bool {
  every investor in round.investors { is_clear(investor, round) }
}

spec fn is_clear(investor: Investor, round: FundingRound) -> Bool {
  if investor.role is :lead(_) {
    most = min(rules.requested_by(investor, round.price), round.shares_offered)
    not rules.misses_stake(investor, most, round.shares_outstanding + round.shares_offered)
  } else {
    rules.exercised_by(investor, round, as_given) == 0
      and rules.would_take_up(investor, round, as_given) == 0
  }
}

// Those of `allocate`'s claims that matter here, for a round that's already converted.
spec fn is_outcome_of(outcome: Outcome, round: FundingRound) -> Bool {
  outcome.allocations.size == round.investors.size
    and outcome.capitalization == round.shares_outstanding
    and round.investors.count(investor => investor.role is :lead(_)) <= 1
    and guarantees.sells_within_requests(outcome, round)
    and guarantees.keeps_rights(outcome, round)
    and guarantees.puts_lead_after_rights(outcome, round)
    and guarantees.reports_conflicts(outcome, round)
}

proof fn conversions_are_unchanged(
  round: FundingRound,
  again: FundingRound,
  first: Outcome,
  second: Outcome,
) {
  require again == FundingRound { ..round, investors: again.investors }
  require cap_table.are_conversions(first.conversions, round, first.capitalization)
  require cap_table.are_conversions(second.conversions, again, second.capitalization)
  require cap_table.is_largest_fit(round, first.capitalization)
  require cap_table.is_largest_fit(again, second.capitalization)
  claim first.conversions == second.conversions

  prove cap_table.fits(again, first.capitalization) and cap_table.fits(round, second.capitalization)

  // Each fits the other's round, and each is the largest that fits its own.
  prove first.capitalization == second.capitalization
}

proof fn waiver_clears_the_way(
  round: FundingRound,
  outcome: Outcome,
  unmet: StakeNotMet,
  waiver: PriorRights,
  again: FundingRound,
) {
  require is_outcome_of(outcome, round)
  require outcome.conflicts.has(:stake_not_met(unmet))
    and unmet.obstacles.has(:prior_rights(waiver))
  require explanations.follows_waiver(again, round, waiver, unmet.shares_needed)
  claim has_clear_way(again)

  awards = guarantees.awards_in(outcome)

  prove every lead_at in 0..awards.size {
    if explanations.explains(:stake_not_met(unmet), round, awards, lead_at) { has_clear_way(again) }
  } by {
    prove every by_right: List<Shares> {
      if explanations.are_rights_once_lead_asks(
        by_right, round, awards, lead_at, unmet.shares_needed,
      ) and explanations.explains_obstacles(unmet, round, by_right, lead_at) {
        has_clear_way(again)
      }
    } by {
      prove unmet.shares_needed <= round.shares_offered
      prove every at, investor in round.investors { (investor.role is :lead(_)) == (at == lead_at) }
      prove every at, investor in round.investors {
        at == lead_at or rules.exercised_by(investor, round, as_given) <= by_right[at]
      }

      named_holders_clear_the_way(round, by_right, lead_at, waiver, unmet.shares_needed, again)
    }
  }
}

proof fn named_holders_clear_the_way(
  round: FundingRound,
  by_right: [Shares],
  lead_at: Int,
  waiver: PriorRights,
  needed: Int,
  again: FundingRound,
) {
  require by_right.size == round.investors.size and 0 <= lead_at < by_right.size
  require every at, investor in round.investors { (investor.role is :lead(_)) == (at == lead_at) }
  require every at, investor in round.investors {
    at == lead_at or rules.exercised_by(investor, round, as_given) <= by_right[at]
  }

  require needed <= round.shares_offered
  require not rules.misses_stake(
    round.investors[lead_at],
    needed,
    round.shares_outstanding + round.shares_offered,
  )
  require explanations.lists_holders(waiver.holders, round, by_right, lead_at, by_right.size)
  require explanations.follows_waiver(again, round, waiver, needed)
  claim has_clear_way(again)

  prove every at, investor in round.investors {
    if at != lead_at and explanations.is_in_the_way(round, by_right, at) {
      waiver.holders.any(holder => holder.name == investor.name)
    }
  }
}

proof fn clear_way_meets_stake(round: FundingRound, outcome: Outcome) {
  require is_outcome_of(outcome, round) and has_clear_way(round)
  claim every conflict in outcome.conflicts { conflict is not :stake_not_met(_) }

  awards = guarantees.awards_in(outcome)
  company_shares = round.shares_outstanding + round.shares_offered
  prove every lead_at, lead in round.investors {
    if lead.role is :lead(_) {
      not rules.misses_stake(lead, total_of(awards[lead_at]), company_shares)
    }
  } by {
    prove every at, award in awards { at == lead_at or passes.by_right_of(award) == 0 }
  }
}
