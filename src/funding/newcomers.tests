import ./allocation { allocate }
import ./lifelike { lifelike_round }
import ./samples {
  RoundSketch, holder, larger_request_and_fixed_check, lead, newcomer, round_from, round_of,
}

fn needs(newcomer: Name, shares_needed: Shares, left: Shares) -> PassedOver {
  PassedOver { newcomer, shares_needed, shares_left: left }
}

test "a small check can shut out a large one, which is listed and is no conflict" {
  investors = [newcomer("Small", 100, minimum: 100), newcomer("Big", 1000, minimum: 1000)]
  outcome = allocate(round_of(investors))
  expect outcome.allocations[0].shares == 100 and outcome.shares_unsold == 900
  expect outcome.passed_over == [needs("Big", 1000, left: 900)]
  expect outcome.conflicts.is_empty()
}

test "a fixed check needs the shares that it buys, and a larger request its minimum's worth" {
  terms = round_of(larger_request_and_fixed_check(), price: 3)
  expect allocate(FundingRound { ..terms, shares_offered: 333 }).passed_over
    == [needs("Ann", 334, left: 333)]

  outcome = allocate(FundingRound { ..terms, shares_offered: 332 })
  expect outcome.passed_over == [needs("Ann", 334, left: 332), needs("Bo", 333, left: 332)]
  expect outcome.shares_unsold == 332 and outcome.conflicts.is_empty()
}

test "what's left at a turn comes after all rights and the lead, and before later newcomers" {
  outcome = allocate(round_of([
    newcomer("Nia", 900, minimum: 100),
    newcomer("Ned", 900, minimum: 401),
    newcomer("Noa", 400, minimum: 400),
    newcomer("Nat", 1, minimum: 1),
    lead("Lee", 900, stake: 6),
    holder("Ada", 900, shares: 400, right: :over_allotment),
    holder("Bo", 0, shares: 400, right: :pro_rata),
  ]))

  expect outcome.passed_over == [needs("Ned", 401, left: 400), needs("Nat", 1, left: 0)]
}

test "nobody is passed over who asks for less than their minimum, or who needs no share" {
  investors = [
    lead("Lee", 3000, stake: 20),
    newcomer("Nia", 2999.50, minimum: 3000),
    newcomer("Cy", 2, minimum: 2),
    newcomer("Rest", 900, minimum: 0),
  ]

  expect allocate(round_of(investors, price: 3)).passed_over.is_empty()
}

fn expect_one_report_if_left_out(terms: FundingRound) {
  outcome = allocate(terms)
  for at, allocation in outcome.allocations {
    if allocation.shares_requested == 0 { continue }
    has_minimum = terms.investors[at].role is :newcomer(own) and own.minimum_check > 0
    reports = outcome.passed_over.count(each => each.newcomer == allocation.name)
      + outcome.held_back.count(each => each.name == allocation.name and each.is_shut_out)
      + outcome.conflicts.count(each => {
        each is :minimum_above_request(above) and above.newcomer == allocation.name
      })

    expect reports == Int(has_minimum and allocation.shares == 0)
  }
}

test "a newcomer who is left out for their minimum is reported once" (sketch: RoundSketch) {
  expect_one_report_if_left_out(round_from(sketch))
}

test "a newcomer who is left out for their minimum is reported once, in rounds of a real size" {
  for seed in 0..1000 { expect_one_report_if_left_out(lifelike_round(seed)) }
}
