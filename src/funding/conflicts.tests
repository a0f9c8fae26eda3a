import ./allocation { allocate }
import ./lifelike { lifelike_round }
import ./round { Holding, Investor, Request }
import ./samples {
  RoundSketch, holder, lead, members_of, most_money, new_group, newcomer, round_from, round_of,
  safe,
}

// Returns none if the round has no conflict.
fn obstacles_in(investors: List<Investor>) -> List<Obstacle>? {
  match allocate(round_of(investors)).conflicts {
    [] => none
    [:stake_not_met(unmet)] => unmet.obstacles
    else => panic("only the lead's stake should be in conflict")
  }
}

fn waiver_of(shares_to_waive: Shares, holders: List<ExercisedRight>) -> Obstacle {
  :prior_rights(PriorRights { shares_to_waive, holders })
}

fn ada_must_waive(shares_to_waive: Shares, of: Shares) -> Obstacle {
  waiver_of(shares_to_waive, [ExercisedRight { name: "Ada", shares: of }])
}

test "rights and a stake that just fit together are no conflict" {
  ada = holder("Ada", 500, shares: 2000, right: :pro_rata)
  expect obstacles_in([ada, lead("Lee", 900, stake: 10)]) is none
  expect obstacles_in([ada, lead("Lee", 900, stake: 10.0001)]) == [ada_must_waive(1, of: 500)]
}

test "a shortfall names the others who exercised rights, with what they took up" {
  outcome = allocate(round_of([
    holder("Ada", 900, shares: 1200, right: :over_allotment),
    holder("Bo", 0, shares: 1200, right: :pro_rata),
    lead("Lee", 900, stake: 20, holding: Holding { shares: 400, right: :pro_rata }),
  ]))

  unmet = StakeNotMet {
    lead: "Lee",
    minimum_stake: 20,
    shares_needed: 600,
    shares_allocated: 400,
    obstacles: [ada_must_waive(200, of: 600)],
  }

  expect outcome.conflicts == [:stake_not_met(unmet)]
}

test "a stake may need more than the lead asked for, or more than the round" {
  ada = holder("Ada", 600, shares: 2400, right: :pro_rata)
  expect obstacles_in([lead("Lee", 100, stake: 10)]) == [:request_too_small]
  expect obstacles_in([ada, lead("Lee", 9000, stake: 21)]) == [:round_too_small]
  expect obstacles_in([ada, lead("Lee", 100, stake: 10)])
    == [:request_too_small, ada_must_waive(100, of: 600)]
}

test "nobody has to waive shares that the lead would get just by asking" {
  ada = holder("Ada", 1000, shares: 2000, right: :over_allotment)
  half = Holding { shares: 2000, right: :pro_rata }
  expect obstacles_in([ada, lead("Lee", 500, stake: 50, holding: half)]) is none
  expect obstacles_in([ada, lead("Lee", 100, stake: 50, holding: half)]) == [:request_too_small]
  expect obstacles_in([ada, lead("Lee", 100, stake: 51, holding: half)])
    == [:request_too_small, ada_must_waive(50, of: 500)]
}

test "nor the declined shares that the lead could take up" {
  ada = holder("Ada", 1000, shares: 1000, right: :over_allotment)
  bo = holder("Bo", 0, shares: 2000, right: :pro_rata)
  quarter = Holding { shares: 1000, right: :over_allotment }
  expect obstacles_in([ada, bo, lead("Lee", 250, stake: 30, holding: quarter)])
    == [:request_too_small]
  expect obstacles_in([ada, bo, lead("Lee", 250, stake: 32, holding: quarter)])
    == [:request_too_small, ada_must_waive(100, of: 500)]
}

test "a waiver also names a holder who takes nothing by right, but would take up what's waived" {
  bo = holder("Bo", 500, shares: 2000, right: :pro_rata)
  tia = holder("Tia", 1000, shares: 3, right: :over_allotment)
  lee = lead("Lee", 600, stake: 12)
  bo_takes = ExercisedRight { name: "Bo", shares: 500 }
  tia_takes = ExercisedRight { name: "Tia", shares: 0 }
  expect obstacles_in([bo, tia, lee]) == [waiver_of(100, [bo_takes, tia_takes])]
  expect obstacles_in([tia, lee, bo]) == [waiver_of(100, [tia_takes, bo_takes])]

  // Her shares may all be converted ones.
  by_letter = holder("Tia", 1000, shares: 0, right: :over_allotment)
  expect unmet_stake(round_of([bo, by_letter, lee], convertibles: [safe("Tia", 1)]))?.obstacles
    == [:request_too_small, waiver_of(100, [ExercisedRight { name: "Bo", shares: 499 }, tia_takes])]

  declining = [bo, tia].map(each => Investor { ..each, request: :amount(0) })
  outcome = allocate(round_of(declining + [lee]))
  expect outcome.allocations[2].shares == 600 and outcome.conflicts.is_empty()
}

test "but not one who lacks over-allotment, a share, or a request that buys one" {
  tia = each(
    holder("Tia", 1000, shares: 3, right: :pro_rata),
    holder("Tia", 0, shares: 3, right: :over_allotment),
    holder("Tia", 0.99, shares: 3, right: :over_allotment),
    holder("Tia", 1000, shares: 0, right: :over_allotment),
  )

  investors = [holder("Ada", 500, shares: 2000, right: :pro_rata), tia, lead("Lee", 600, stake: 12)]
  expect unmet_stake(round_of(investors, convertibles: [safe("Tia", 0.99)]))?.obstacles
    == [ada_must_waive(100, of: 500)]
}

fn unmet_stake(terms: FundingRound) -> StakeNotMet? {
  for conflict in allocate(terms).conflicts {
    if conflict is :stake_not_met(unmet) { return unmet }
  }

  none
}

// Returns the request once `top_up` is added. A group has a way to do so for each member.
fn topped_up(request: Request, top_up: Money) -> List<Request> {
  members = match request {
    :amount(amount) => return [:amount(amount + top_up)]
    :members(members) => members
  }

  List.filled_by(members.size, at => {
    var raised = copy members
    raised[at].commitment += top_up
    Request.members(raised)
  })
}

fn with_lead_asking(terms: FundingRound, request: Request) -> FundingRound {
  var changed = copy terms
  for edit investor in changed.investors {
    if investor.role is :lead(_) { investor.request = request }
  }

  changed
}

// Has the lead ask for the shares that the report says they need.
fn expect_other_obstacles_to_remain(terms: FundingRound) {
  unmet = unmet_stake(terms) else return
  if not unmet.obstacles.has(:request_too_small) { return }

  enough = money.bill(unmet.shares_needed, terms.price) else panic("these rounds aren't vast")
  remaining: List<Obstacle> =
    unmet_stake(with_lead_asking(terms, :amount(enough)))?.obstacles else []
  expect remaining == unmet.obstacles.filter(obstacle => obstacle is not :request_too_small)
}

test "a lead who asks for enough meets just the other obstacles" (sketch: RoundSketch) {
  expect_other_obstacles_to_remain(round_from(sketch))
}

test "a lead who asks for enough meets just the other obstacles, in rounds of a real size" {
  for seed in 0..5000 { expect_other_obstacles_to_remain(lifelike_round(seed)) }
}

// Has each holder that the waiver names ask for nothing, and the lead for the shares that they
// need.
fn expect_waiver_to_meet_stake(terms: FundingRound) {
  unmet = unmet_stake(terms) else return
  some(:prior_rights(waiver)) = unmet.obstacles.last() else return

  enough = money.bill(unmet.shares_needed, terms.price) else panic("these rounds aren't vast")
  var again = with_lead_asking(terms, :amount(enough))
  for edit investor in again.investors {
    if waiver.holders.any(holder => holder.name == investor.name) { investor.request = :amount(0) }
  }

  expect unmet_stake(again) is none
}

test "a waiver that's followed meets the stake" (sketch: RoundSketch) {
  expect_waiver_to_meet_stake(round_from(sketch))
}

test "a waiver that's followed meets the stake, in rounds of a real size" {
  for seed in 0..5000 { expect_waiver_to_meet_stake(lifelike_round(seed)) }
}

test "a lead who is a few dollars short is told how many" {
  terms = FundingRound {
    shares_outstanding: 7_200_000,
    shares_offered: 1_799_964,
    price: 1.6667,
    investors: [lead("Lee", 1_500_000, stake: 10), newcomer("Rest", 3_000_000, minimum: 0)],
  }

  expect unmet_stake(terms) == StakeNotMet {
    lead: "Lee",
    minimum_stake: 10,
    shares_needed: 899_997,
    shares_allocated: 899_982,
    obstacles: [:request_too_small],
    top_up: 25.00,
  }

  raised = allocate(with_lead_asking(terms, :amount(1_500_025)))
  expect raised.allocations[0].shares == 899_997 and raised.conflicts.is_empty()

  as_group = with_lead_asking(terms, :members(members_of([750_000, 750_000])))
  expect unmet_stake(as_group)?.top_up == 25.01
}

test "there's no top-up if the needed shares cost too much to count, and the round is accepted" {
  terms = FundingRound {
    shares_outstanding: Int.max_value() - 1000,
    shares_offered: 1000,
    price: 0.01,
    investors: [lead("Lee", 1, stake: 100)],
  }

  expect unmet_stake(terms)?.top_up == most_money - 1

  // The shares that the group lacks could be counted, but not all that it needs.
  dearer = FundingRound { ..terms, price: 0.010001 }
  requests: List<Request> = [:amount(1), :members(members_of([most_money - 1, 1]))]
  for request in requests {
    unmet = unmet_stake(with_lead_asking(dearer, request)) else panic("the stake is missed")
    expect unmet.obstacles.has(:request_too_small) and unmet.top_up is none
  }
}

fn expect_top_up_to_cover_stake(terms: FundingRound) {
  unmet = unmet_stake(terms) else return
  expect (unmet.top_up is not none) == unmet.obstacles.has(:request_too_small)
  top_up = unmet.top_up else return
  at = terms.investors.find_where(each => each.name == unmet.lead) else panic("no such lead")
  request = terms.investors[at].request
  for raised in topped_up(request, top_up) {
    outcome = allocate(with_lead_asking(terms, raised))
    expect outcome.allocations[at].shares_requested >= unmet.shares_needed
  }

  if request is :amount(amount) {
    outcome = allocate(with_lead_asking(terms, :amount(amount + top_up - 0.01)))
    expect outcome.allocations[at].shares_requested < unmet.shares_needed
  }
}

test "a lead who adds the top-up asks for enough" (sketch: RoundSketch) {
  expect_top_up_to_cover_stake(round_from(sketch))
}

test "a lead who adds the top-up asks for enough, in rounds of a real size" {
  for seed in 0..1000 { expect_top_up_to_cover_stake(lifelike_round(seed)) }
}

test "a stake is measured against the shares that were really sold" {
  expect obstacles_in([lead("Lee", 445, stake: 10)]) is none
  expect obstacles_in([lead("Lee", 444, stake: 10)]) == [:request_too_small]
}

test "a request that's a cent under the minimum is reported" {
  outcome = allocate(round_of([newcomer("Nia", 999.99, minimum: 1000)], price: 3))
  above = MinimumAboveRequest {
    newcomer: "Nia",
    amount_requested: 999.99,
    minimum_check: 1000,
    top_up: 0.01,
  }

  expect outcome.conflicts == [:minimum_above_request(above)]
  expect outcome.allocations[0].shares == 0
}

test "a group whose commitments fall short of its minimum is reported" {
  outcome = allocate(round_of([new_group("Circle", [1000, 1000, 999.50], minimum: 3000)], price: 3))
  above = MinimumAboveRequest {
    newcomer: "Circle",
    amount_requested: 2999.50,
    minimum_check: 3000,
    top_up: 0.50,
  }

  expect outcome.conflicts == [:minimum_above_request(above)]
  expect outcome.allocations[0].shares == 0
}

test "a request under the minimum is reported even if it buys no share" {
  expect allocate(round_of([newcomer("Cy", 1, minimum: 2)], price: 3)).conflicts
    is [:minimum_above_request(_)]
}

test "a minimum that buys just the maximum gives no warning, and its top-up gets the newcomer in" {
  ann = newcomer("Ann", 20_000, minimum: 25_000)
  terms = FundingRound {
    ..round_of([ann], price: 1.8734, maximum: 13_344),
    shares_offered: 100_000,
  }

  above = MinimumAboveRequest {
    newcomer: "Ann",
    amount_requested: 20_000,
    minimum_check: 25_000,
    top_up: 5000,
  }

  expect allocate(terms).conflicts == [:minimum_above_request(above)]
  expect allocate(FundingRound { ..terms, maximum_shares: 13_343 }).conflicts
    == [:minimum_above_request(MinimumAboveRequest { ..above, shares_for_minimum: 13_344 })]

  raised = FundingRound { ..terms, investors: [Investor { ..ann, request: :amount(25_000) }] }
  expect allocate(raised).allocations[0].shares == 13_344
}

test "a group's minimum is taken as one sum" {
  circle = new_group("Circle", [500, 500, 100], minimum: 1200)
  expect allocate(round_of([circle], price: 3, maximum: 399)).conflicts
      is [:minimum_above_request(above)]
    and above.shares_for_minimum == 400
}

// Has each newcomer who is short add their top-up, alone in the round, and then with room for them.
fn expect_top_up_to_get_in_unless_warned(terms: FundingRound) {
  for conflict in allocate(terms).conflicts {
    :minimum_above_request(above) = conflict else continue
    investor = terms.investors.first_where(each => each.name == above.newcomer)
      else panic("no such newcomer")
    for request in topped_up(investor.request, above.top_up) {
      alone = FundingRound { ..terms, investors: [Investor { ..investor, request }] }
      expect allocate(alone).conflicts.is_empty()

      raised = allocate(FundingRound { ..alone, shares_offered: 1 << 60 }).allocations[0]
      if above.shares_for_minimum is none {
        expect raised.shares == raised.shares_requested
      } else if request is :amount(_) {
        // A group may still get in, since its members don't pool their change.
        expect raised.shares == 0 and raised.shares_requested == above.shares_for_minimum
      }
    }
  }
}

test "a top-up ends a newcomer's conflict, and gets them in unless warned" (sketch: RoundSketch) {
  expect_top_up_to_get_in_unless_warned(round_from(sketch))
}

test "a top-up ends a newcomer's conflict, and gets them in unless warned, in rounds of a real size" {
  for seed in 0..1000 { expect_top_up_to_get_in_unless_warned(lifelike_round(seed)) }
}

test "a newcomer who finds no room was promised nothing" {
  expect obstacles_in([newcomer("Nia", 2000, minimum: 2000)]) is none
}
