import ./allocation { allocate }
import ./lifelike { lifelike_round }
import ./newcomers { PassedOver }
import ./samples {
  RoundSketch, holder, larger_request_and_fixed_check, lead, new_group, newcomer, round_from,
  round_of, safe, shares_of, three_small_and_one_big,
}

fn held(name: Name, asks: Shares, gets: Shares) -> HeldBack {
  HeldBack { name, shares_requested: asks, shares: gets }
}

fn shut_out(name: Name, asks: Shares) -> HeldBack {
  HeldBack { name, shares_requested: asks, shares: 0, is_shut_out: true }
}

test "each request that's above the maximum is held back, and the others have those shares" {
  investors = three_small_and_one_big()
  expect shares_of(round_of(investors)) == [50, 50, 50, 850]
  expect allocate(round_of(investors)).held_back.is_empty()

  expect shares_of(round_of(investors, maximum: 300)) == [250, 250, 250, 250]
  expect allocate(round_of(investors, maximum: 300)).held_back == [held("Big", 5100, gets: 250)]

  outcome = allocate(round_of(investors, maximum: 200))
  expect outcome.allocations.map(each => (each.shares_requested, each.shares))
    == [(300, 200), (300, 200), (300, 200), (5100, 200)]
  expect outcome.shares_unsold == 200 and outcome.conflicts.is_empty()
  expect outcome.held_back == [
    held("Al", 300, gets: 200),
    held("Bo", 300, gets: 200),
    held("Cy", 300, gets: 200),
    held("Big", 5100, gets: 200),
  ]
}

test "the lead is exempt from the maximum, and is never held back" {
  investors = [
    lead("Lee", 700, stake: 10),
    newcomer("Big", 900, minimum: 0),
    newcomer("Bo", 200, minimum: 0),
  ]

  outcome = allocate(round_of(investors, maximum: 200))
  expect outcome.allocations.map(each => (each.by_pass.minimum_stake, each.by_pass.discretionary))
    == [(500, 167), (0, 167), (0, 166)]
  expect outcome.held_back == [held("Big", 900, gets: 167)]
}

test "shares bought by right count toward the maximum, and those held or converted don't" {
  ada = holder("Ada", 900, shares: 400, right: :pro_rata)
  outcome = allocate(round_of([ada], convertibles: [safe("Ada", 1000)], maximum: 300))
  by_pass = outcome.allocations[0].by_pass
  expect by_pass.pro_rata == 280 and by_pass.discretionary == 20
  expect outcome.ownership[0].shares == 1700 and outcome.shares_unsold == 700
  expect outcome.held_back == [held("Ada", 900, gets: 300)]
}

test "a group is one investor under the maximum" {
  circle = new_group("Circle", [1200, 600], minimum: 0)
  outcome = allocate(round_of([circle], price: 3, maximum: 100))
  allocation = outcome.allocations[0]
  expect allocation.shares_requested == 600 and allocation.shares == 100
  expect allocation.members.map(each => (each.shares, each.amount_due)) == [(67, 201), (33, 99)]
  expect outcome.held_back == [held("Circle", 600, gets: 100)]
}

test "the maximum cuts neither right, and a holder who is past it gets no more" {
  big = newcomer("Big", 900, minimum: 0)
  ada = holder("Ada", 900, shares: 2000, right: :pro_rata)
  expect shares_of(round_of([ada, big], maximum: 300)) == [500, 300]

  investors = [
    holder("Ada", 900, shares: 1200, right: :over_allotment),
    holder("Bo", 0, shares: 1600, right: :pro_rata),
    holder("Cy", 900, shares: 400, right: :over_allotment),
    big,
  ]

  expect shares_of(round_of(investors, maximum: 350)) == [600, 0, 260, 140]
}

test "a holder whose rights exceed the maximum is only held back if they ask for more" {
  ada = holder("Ada", 500, shares: 2000, right: :pro_rata)
  bo = holder("Bo", 401, shares: 1600, right: :pro_rata)
  expect allocate(round_of([ada, bo], maximum: 300)).held_back == [held("Bo", 401, gets: 400)]

  cy = holder("Cy", 600, shares: 800, right: :over_allotment)
  declining = holder("Bo", 0, shares: 1600, right: :pro_rata)
  expect allocate(round_of([cy, declining], maximum: 300)).held_back.is_empty()
}

test "each holder who gets more than the maximum is listed, in order, and one who gets just that isn't" {
  investors = [
    holder("Bo", 900, shares: 404, right: :pro_rata),
    lead("Lee", 200, stake: 4),
    holder("Cy", 900, shares: 400, right: :pro_rata),
    holder("Ada", 500, shares: 2000, right: :pro_rata),
  ]

  expect allocate(round_of(investors, maximum: 100)).above_maximum
    == [AboveMaximum { name: "Bo", shares: 101 }, AboveMaximum { name: "Ada", shares: 500 }]
  expect allocate(round_of(investors, maximum: 500)).above_maximum.is_empty()
  expect allocate(round_of(investors)).above_maximum.is_empty()
}

test "a newcomer whose minimum is above the maximum is held back, and never passed over" {
  investors = [newcomer("Cy", 500, minimum: 400), newcomer("Di", 500, minimum: 300)]
  terms = FundingRound { ..round_of(investors, maximum: 300), shares_offered: each(1000, 350) }
  outcome = allocate(terms)
  expect outcome.allocations.map(each => (each.by_pass.minimum_check, each.shares))
    == [(0, 0), (300, 300)]
  expect outcome.held_back == [shut_out("Cy", 500), held("Di", 500, gets: 300)]
  expect outcome.passed_over.is_empty() and outcome.conflicts.is_empty()

  // One who asks for less than that minimum is only reported as a conflict.
  ed = newcomer("Ed", 350, minimum: 400)
  with_ed = allocate(FundingRound { ..terms, investors: investors + [ed] })
  expect with_ed.allocations.map(each => each.shares) == [0, 300, 0]
  expect with_ed.held_back == outcome.held_back and with_ed.passed_over.is_empty()
  expect with_ed.conflicts is [:minimum_above_request(above)] and above.newcomer == "Ed"
}

test "a request that's cut to the maximum doesn't become a fixed check" {
  investors = larger_request_and_fixed_check()
  expect shares_of(round_of(investors, price: 3, maximum: 334)) == [334, 333]
  expect shares_of(round_of(investors, price: 3, maximum: 333)) == [0, 333]
  expect shares_of(round_of(investors, price: 3, maximum: 332)) == [0, 0]
}

test "a newcomer who is passed over isn't held back as well" {
  investors = [newcomer("Di", 500, minimum: 300), newcomer("Flo", 500, minimum: 300)]
  outcome = allocate(FundingRound { ..round_of(investors, maximum: 300), shares_offered: 500 })
  expect outcome.held_back == [held("Di", 500, gets: 300)]
  expect outcome.passed_over
    == [PassedOver { newcomer: "Flo", shares_needed: 300, shares_left: 200 }]
  expect outcome.shares_unsold == 200
}

test "a request is held back even if the lead leaves nothing" {
  investors = [
    lead("Lee", 1000, stake: 20),
    newcomer("Big", 900, minimum: 0),
    newcomer("Cy", 400, minimum: 400),
  ]

  expect allocate(round_of(investors, maximum: 300)).held_back
    == [held("Big", 900, gets: 0), shut_out("Cy", 400)]
}

fn expect_no_change_from_largest_request(terms: FundingRound) {
  unlimited = allocate(FundingRound { ..terms, maximum_shares: none })
  var largest = 1
  for each in unlimited.allocations { largest = max(largest, each.shares_requested) }

  // A newcomer who has to ask for more may be warned that their minimum would exceed it.
  var limited = allocate(FundingRound { ..terms, maximum_shares: largest })
  for edit conflict in limited.conflicts {
    if edit conflict is :minimum_above_request(above) and above.shares_for_minimum is some(shares) {
      expect shares > largest
      above.shares_for_minimum = none
    }
  }

  expect limited == unlimited
  expect allocate(FundingRound { ..terms, maximum_shares: Int.max_value() }) == unlimited
}

test "a maximum that no request exceeds can only add a warning" (sketch: RoundSketch) {
  expect_no_change_from_largest_request(round_from(sketch))
}

test "a maximum that no request exceeds can only add a warning, in rounds of a real size" {
  for seed in 0..1000 { expect_no_change_from_largest_request(lifelike_round(seed)) }
}

// This covers the odd shares, which the claims let go to any holder.
test "rights and the lead's stake get the same under any maximum" (sketch: RoundSketch) {
  terms = round_from(sketch)
  unlimited = allocate(FundingRound { ..terms, maximum_shares: none }).allocations
  for at, allocation in allocate(terms).allocations {
    expect allocation.by_pass.by_right() == unlimited[at].by_pass.by_right()
    expect allocation.by_pass.minimum_stake == unlimited[at].by_pass.minimum_stake
  }
}
