import ./lifelike { lifelike_round }
import ./model
import ./round { Holding }
import ./samples {
  Few, Quarters, RoundSketch, dollars, holder, larger_request_and_fixed_check, lead, most_money,
  new_group, newcomer, price_from, round_from, round_of, shares_of,
}

fn bills_of(round: FundingRound) -> List<(Shares, Money)> {
  allocate(round).allocations.map(allocation => (allocation.shares, allocation.amount_due))
}

test "a round that uses every pass" {
  outcome = allocate(
    round_of(
      [
        holder("Ada", 600, shares: 800, right: :over_allotment),
        holder("Bo", 100, shares: 400, right: :pro_rata),
        lead("Lee", 1000, stake: 8),
        newcomer("Nia", 500, minimum: 300),
        newcomer("Ned", 400, minimum: 400),
      ],
      price: 2,
    )
  )

  // Rights take 300, the lead 400 and Nia 150. Ned's 200 don't fit, so the rest share the last 150.
  expect outcome.allocations.map(allocation => allocation.shares) == [280, 50, 460, 210, 0]
  expect outcome.shares_unsold == 0 and outcome.amount_raised == 2000
}

test "an entitlement is rounded down, and a holding alone gives none" {
  lee = lead("Lee", 5000, stake: 50)
  expect shares_of(round_of([holder("Ada", 500, shares: 403, right: :pro_rata), lee])) == [100, 900]
  expect shares_of(round_of([holder("Ada", 500, shares: 403, right: :no_right), lee])) == [0, 1000]
}

test "the lead's stake is rounded up, and counts what they hold already" {
  lee = lead("Lee", 5000, stake: 10.001, holding: Holding { shares: 200, right: :pro_rata })
  by_pass = allocate(round_of([lee])).allocations[0].by_pass
  expect by_pass.pro_rata == 50 and by_pass.minimum_stake == 251
}

test "a lead who may take up declined shares gets only their own part, however short they are" {
  ada = holder("Ada", 900, shares: 1800, right: :over_allotment)
  bo = holder("Bo", 0, shares: 1600, right: :pro_rata)
  lee = lead("Lee", 900, stake: 30, holding: Holding { shares: 600, right: :over_allotment })
  expect shares_of(round_of([ada, bo, lee])) == [750, 0, 250]
  expect shares_of(round_of([lee, bo, ada])) == [250, 0, 750]
}

test "a newcomer gets nothing if what's left is worth a cent less than their minimum" {
  expect shares_of(round_of([newcomer("Nia", 5000, minimum: 3000)], price: 3)) == [1000]
  expect shares_of(round_of([newcomer("Nia", 5000, minimum: 3000.01)], price: 3)) == [0]
}

test "a fixed check is filled, though the price doesn't divide it" {
  outcome = allocate(FundingRound {
    shares_outstanding: 8_000_000,
    shares_offered: 1_000_000,
    price: 1.8734,
    investors: [newcomer("Angel", 25_000, minimum: 25_000)],
  })

  angel = outcome.allocations[0]
  expect angel.shares == 13_344 and angel.by_pass.minimum_check == 13_344
  expect angel.amount_due == 24_998.65
  expect outcome.shares_unsold == 986_656 and outcome.conflicts.is_empty()
  expect outcome.passed_over.is_empty()
}

test "a group whose commitments add up to its minimum is filled" {
  outcome = allocate(round_of([new_group("Circle", [1000, 1000, 1000], minimum: 3000)], price: 3))
  circle = outcome.allocations[0]
  expect circle.shares == 999 and circle.by_pass.minimum_check == 999
  expect circle.members.all(portion => portion.shares == 333 and portion.amount_due == 999)
  expect outcome.conflicts.is_empty()
}

test "a fixed check is filled in full or not at all, and a larger request's minimum rounds up" {
  terms = round_of(larger_request_and_fixed_check(), price: 3)
  expect bills_of(FundingRound { ..terms, shares_offered: 333 }) == [(0, 0), (333, 999)]
  expect bills_of(FundingRound { ..terms, shares_offered: 332 }) == [(0, 0), (0, 0)]
}

test "a fixed check that buys no share has nothing to report" {
  outcome = allocate(round_of([newcomer("Cy", 2, minimum: 2)], price: 3))
  expect outcome.allocations[0].shares == 0 and outcome.conflicts.is_empty()
}

test "a fixed check is filled in a round with room for it, at any price" (
  price: Few,
  commitments: List<Quarters>,
) {
  checks = commitments.map(quarters => dollars(quarters))
  total = checks.sum()
  investors = [newcomer("Nia", total, minimum: total), new_group("Club", checks, minimum: total)]
  terms = round_of(investors, price: price_from(price))
  outcome = allocate(FundingRound { ..terms, shares_offered: 1_000_000_000 })
  expect outcome.allocations.all(allocation => allocation.shares == allocation.shares_requested)
  expect outcome.conflicts.is_empty()
}

test "an undersubscribed round fills every request, and rounds each bill up" {
  investors = [newcomer("Nia", 4, minimum: 0), newcomer("Ned", 4, minimum: 0)]
  outcome = allocate(round_of(investors, price: 1.2345))
  expect outcome.allocations.all(allocation => allocation.amount_due == 3.71)
  expect outcome.shares_unsold == 994 and outcome.amount_raised == 7.42
}

test "a round with no investors sells nothing" {
  expect allocate(round_of([])).shares_unsold == 1000
}

test "requests for more shares than can be counted are refused" {
  vast = newcomer("Nia", 9_000_000_000_000, minimum: 0)
  expect shares_of(round_of([vast], price: 0.000001)) == [1000]
  expect allocate(
    round_of([vast, Investor { ..vast, name: "Ned" }], price: 0.000001)
  ) fails :too_large
  club = new_group("Club", [9_000_000_000_000, 9_000_000_000_000], minimum: 0)
  expect allocate(round_of([club], price: 0.000001)) fails :too_large
  expect allocate(
    round_of([lead("Lee", 90_000_000_000_000, stake: 1)], price: 0.000001)
  ) fails :too_large
}

test "the largest totals that can be counted are accepted, and one more is refused" {
  nia = newcomer("Nia", most_money, minimum: most_money)
  whole = FundingRound { ..round_of([nia], price: 0.01), shares_offered: Int.max_value() - 4000 }
  expect bills_of(whole) == [(0, 0)]
  expect allocate(FundingRound {
    ..whole,
    shares_offered: whole.shares_offered + 1,
  }) fails :too_large

  expect allocate(round_of([nia, newcomer("Ned", 0.01, minimum: 0)])) fails :too_large

  club = new_group("Club", [most_money - 0.01, 0.01], minimum: 0)
  expect bills_of(FundingRound { ..whole, investors: [club] })
    == [(whole.shares_offered, most_money - 40)]
}

test "a minimum is refused if its shares, or the check for them, can't be counted" {
  nia = newcomer("Nia", 1, minimum: most_money)
  expect allocate(round_of([nia], price: 0.01)).conflicts is [:minimum_above_request(_)]
  expect allocate(round_of([nia], price: 0.009999)) fails :too_large
  expect allocate(round_of([nia], price: 0.02)) fails :too_large

  fixed = newcomer("Nia", most_money, minimum: most_money)
  expect allocate(round_of([fixed], price: 0.02)) fails :too_large
}

test "a group's minimum applies to the group, and not to each member" {
  club = new_group("Club", [300, 100], minimum: 200)
  outcome = allocate(round_of([lead("Lee", 800, stake: 16), club]))
  expect outcome.allocations[1].members.map(portion => portion.shares) == [150, 50]
  expect shares_of(round_of([lead("Lee", 801, stake: 16.02), club])) == [801, 0]
}

test "a group buys no share that none of its members could pay for" {
  expect shares_of(round_of([new_group("Club", [10, 10, 10], minimum: 0)], price: 3)) == [9]
}

fn expect_as_modeled(terms: FundingRound) {
  outcome = allocate(terms)
  conversions = model.conversions_at(terms, outcome.capitalization)
  expect outcome.conversions == conversions
  expect outcome.capitalization == model.capitalization_of(terms, conversions)

  expected = model.expected_outcome(terms, conversions)
  allocations = outcome.allocations
  expect allocations.map(allocation => allocation.by_pass) == expected.awards
  expect allocations.map(allocation => Int(allocation.shares)) == expected.shares
  expect outcome.passed_over == expected.passed_over
  expect outcome.held_back == expected.held_back
  expect outcome.above_maximum == expected.above_maximum
  expect outcome.conflicts == expected.conflicts
  expect outcome.ownership == expected.ownership
  expect outcome.other_holders == expected.other_holders
  for at, allocation in allocations {
    expect allocation.members.map(portion => Int(portion.shares))
      == model.expected_portions(terms.investors[at], allocation.shares, terms)
  }
}

test "matches the plain model" (sketch: RoundSketch) { expect_as_modeled(round_from(sketch)) }

test "a round of a real size is accepted, and matches the plain model" (seed: Int) {
  expect_as_modeled(lifelike_round(seed))
}

test "the rounds of a real size reach every pass, every kind of conflict and every term" {
  var awards = List<Award>(), found = List<Conflict>(), passed_over = 0
  var conversions = List<Conversion>(), side_letters = 0
  var held_back = List<HeldBack>(), past_maximum = 0
  for seed in 0..300 {
    terms = lifelike_round(seed)
    expect_as_modeled(terms)
    outcome = allocate(terms)
    awards.extend(outcome.allocations.map(allocation => allocation.by_pass))
    found.extend(outcome.conflicts)
    passed_over += outcome.passed_over.size
    conversions.extend(outcome.conversions)
    side_letters += terms.investors.count(investor => investor.holding()?.shares == 0)
    held_back.extend(outcome.held_back)
    past_maximum += outcome.held_back.count(each => {
      terms.maximum_shares is some(most) and each.shares > most
    })
  }

  expect awards.any(award => award.over_allotment > 0 and award.minimum_stake > 0)
  expect awards.any(award => award.minimum_check > 0 and award.discretionary > 0)
  expect passed_over > 0 and side_letters > 0
  expect held_back.any(each => each.is_shut_out) and past_maximum > 0
  expect conversion.Term.all.all(term => conversions.any(each => each.by == term))
  expect found.any(conflict => conflict is :minimum_above_request(_))

  obstacles = found.flat_map(conflict => match conflict {
    :stake_not_met(unmet) => unmet.obstacles
    :minimum_above_request(_) => []
  })

  expect obstacles.has(:request_too_small) and obstacles.has(:round_too_small)
  expect obstacles.any(obstacle => obstacle is :prior_rights(rights) and rights.holders.size > 1)
}

// The figures were worked out apart from both the library and the model.
test "millions of shares are counted exactly, at prices with four places" {
  investors = [
    holder("Ada", 1_500_000, shares: 3_333_333, right: :over_allotment),
    holder("Bo", 0, shares: 1_234_567, right: :pro_rata),
    lead("Lee", 5_000_000, stake: 12.5),
    newcomer("Nia", 250_000, minimum: 100_000),
  ]

  dear = FundingRound {
    shares_outstanding: 12_345_678,
    shares_offered: 2_868_944,
    price: 1.8734,
    investors,
  }

  expect bills_of(dear)
    == [(800_683, 1_499_999.54), (0, 0), (2_004_197, 3_754_662.66), (64_064, 120_017.50)]
  expect bills_of(FundingRound { ..dear, shares_offered: 1_351_351_351, price: 0.0037 })
    == [(405_405_405, 1_500_000.00), (0, 0), (894_076_850, 3_308_084.35), (51_869_096, 191_915.66)]
}

test "rights get the same whether or not anyone else asks for shares" (sketch: RoundSketch) {
  crowded = round_from(sketch)
  with_rights = crowded.investors.filter(investor => investor.right() is not :no_right)
  alone = allocate(FundingRound { ..crowded, investors: with_rights })
  among_others = allocate(crowded).allocations
  for allocation in alone.allocations {
    same = among_others.first_where(other => other.name == allocation.name)
    expect same?.by_pass.by_right() == allocation.by_pass.by_right()
  }
}

// This covers the odd shares, which the claims let go to any holder.
test "rights get the same if the lead demands no stake" (sketch: RoundSketch) {
  led = round_from(sketch)
  var unled = copy led
  for edit investor in unled.investors {
    if investor.role is :lead(own) and own.holding is some(holding) {
      investor.role = :existing(holding)
    }
  }

  expect allocate(led).allocations.map(allocation => allocation.by_pass.by_right())
    == allocate(unled).allocations.map(allocation => allocation.by_pass.by_right())
}

test "a stake is only reported if it's missed, and always with an obstacle" (sketch: RoundSketch) {
  terms = round_from(sketch)
  outcome = allocate(terms)
  company = outcome.capitalization + outcome.allocations.sum(allocation => allocation.shares)
  for conflict in outcome.conflicts {
    :stake_not_met(unmet) = conflict else continue
    at = terms.investors.find_where(investor => investor.name == unmet.lead)
      else panic("no such lead")
    expect outcome.ownership[at].shares * 1_000_000 < unmet.minimum_stake.units * company
    expect not unmet.obstacles.is_empty()
  }
}

test "any round at all is either divided or refused" (terms: FundingRound) {
  outcome = allocate(terms) catch _ { return }
  expect outcome.amount_raised == outcome.allocations.sum(allocation => allocation.amount_due)
}
