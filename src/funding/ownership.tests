import ./allocation { allocate }
import ./round { Member }
import ./samples { holder, lead, newcomer, round_of, safe }

fn owner(name: Name, shares: Shares, percent: Percent) -> Owner { Owner { name, shares, percent } }

fn side_letter_round() -> FundingRound {
  investors = [
    holder("Ada", 1000, shares: 1000, right: :over_allotment),
    holder("Bo", 0, shares: 500, right: :pro_rata),
    holder("Sam", 1000, shares: 0, right: :over_allotment),
  ]

  convertibles = [
    safe("sam", 200),
    safe("SAM ", 240, discount: 20),
    safe("Uma", 300),
    safe("uma", 200),
  ]
  round_of(investors, convertibles: convertibles)
}

test "rights are parts of the capitalization, and converted shares enlarge them" {
  outcome = allocate(side_letter_round())
  expect outcome.capitalization == 5000
  expect outcome.conversions.map(each => each.name) == ["sam", "SAM ", "Uma", "uma"]

  awards = outcome.allocations.map(allocation => allocation.by_pass)
  expect awards.map(award => (award.pro_rata, award.over_allotment, award.discretionary))
    == [(200, 67, 275), (0, 0, 0), (100, 33, 325)]
  expect outcome.amount_raised == 1000 and outcome.conflicts.is_empty()
}

test "each holder is listed once, as first written, with what they held, converted and bought" {
  outcome = allocate(side_letter_round())
  expect outcome.ownership == [
    owner("Ada", 1542, 25.7),
    owner("Bo", 500, 8.3333),
    owner("Sam", 958, 15.9666),
    owner("Uma", 500, 8.3333),
  ]

  expect outcome.other_holders == OtherHolders { shares: 2500, percent: 41.6666 }
}

test "a side letter is refused without a convertible" {
  terms = side_letter_round()
  expect allocate(FundingRound {
    ..terms,
    convertibles: terms.convertibles[2..],
  }) fails :empty_holding("Sam")
}

fn acme_round(held: Shares, converting: Name) -> FundingRound {
  investors = [
    holder("Acme Fund", 900, shares: held, right: :pro_rata),
    newcomer("Bo", 5000, minimum: 0),
  ]

  round_of(investors, convertibles: [safe(converting, 1000)])
}

test "a convertible is its holder's, whatever spaces or invisible characters its name has" {
  pasted: Name = each(
    "Acme\u{a0}Fund",
    "Acme  Fund",
    "Acme Fund\u{200e}",
    "Ac\u{ad}me Fund",
    "Acme \u{200b} Fund",
  )

  outcome = allocate(acme_round(400, converting: pasted))
  acme = outcome.allocations[0].by_pass
  expect acme.pro_rata == 280 and acme.discretionary == 79
  expect outcome.ownership == [owner("Acme Fund", 1759, 29.3166), owner("Bo", 641, 10.6833)]
  expect outcome.conversions[0].name == pasted and outcome.conflicts.is_empty()

  expect allocate(acme_round(0, converting: pasted)).allocations[0].by_pass.pro_rata == 200
}

test "a name without the space, or with a letter of another alphabet, is another holder's" {
  other: Name = each("AcmeFund", "Acme\u{200b}Fund", "\u{410}cme Fund")
  outcome = allocate(acme_round(400, converting: other))
  expect outcome.allocations[0].by_pass.pro_rata == 80
  expect outcome.ownership.map(owner => owner.name) == ["Acme Fund", "Bo", other]
}

test "convertibles whose names only look the same have one owner, under the first name" {
  convertibles = [safe("Acme Fund", 1000), safe("Acme\u{a0}Fund", 1000)]
  expect allocate(round_of([], convertibles: convertibles)).ownership
    == [owner("Acme Fund", 2000, 33.3333)]
  expect allocate(round_of([], convertibles: convertibles.reversed())).ownership
    == [owner("Acme\u{a0}Fund", 2000, 33.3333)]
}

test "converted shares give nobody a right" {
  investors = [
    holder("Ada", 100, shares: 1, right: :no_right),
    lead("Lee", 100, stake: 0),
    newcomer("Nia", 100, minimum: 0),
  ]

  convertibles = [safe("Ada", 900), safe("Lee", 900), safe("Nia", 900)]
  outcome = allocate(round_of(investors, convertibles: convertibles))
  expect outcome.allocations.all(allocation => allocation.by_pass.by_right() == 0)
}

test "a side letter on a convertible that gets no share takes up nothing" {
  investors = [
    holder("Bo", 0, shares: 2000, right: :pro_rata),
    holder("Sam", 100, shares: 0, right: :over_allotment),
  ]

  sam = allocate(round_of(investors, convertibles: [safe("Sam", 0.99)])).allocations[1]
  expect sam.by_pass.by_right() == 0 and sam.by_pass.discretionary == 100
}

test "only the listed holdings have to fit within the outstanding shares" {
  ada = holder("Ada", 1000, shares: 4000, right: :pro_rata)
  outcome = allocate(round_of([ada], convertibles: [safe("Ada", 500)]))
  expect outcome.allocations[0].by_pass.pro_rata == 1000

  more = holder("Ada", 1000, shares: 4001, right: :pro_rata)
  expect allocate(round_of([more], convertibles: [
    safe("Ada", 500),
  ])) fails :holdings_exceed_outstanding
}

test "others' converted shares dilute the lead, and the lead's own count toward their stake" {
  investors = [lead("Lee", 500, stake: 10), newcomer("Rest", 500, minimum: 0)]
  diluted = allocate(round_of(investors, convertibles: [safe("Sam", 1000)]))
  [:stake_not_met(unmet)] = diluted.conflicts else panic("the stake is missed")
  expect unmet.shares_needed == 600 and unmet.shares_allocated == 500
  expect unmet.obstacles == [:request_too_small] and unmet.top_up == 100

  kept = allocate(round_of(investors, convertibles: [safe("Sam", 900), safe("Lee", 100)]))
  expect kept.allocations[0].shares == 500 and kept.allocations[0].by_pass.minimum_stake == 500
  expect kept.conflicts.is_empty() and kept.ownership[0] == owner("Lee", 600, 10)
}

fn newcomers_round() -> FundingRound {
  ana = Member { name: "Ana", commitment: 100 }
  circle = Investor { ..newcomer("Circle", 0, minimum: 0), request: :members([ana]) }
  investors = [newcomer("Cy", 200, minimum: 300), circle]
  round_of(investors, convertibles: [safe("Cy", 500), safe("Ana", 400)])
}

test "a convertible doesn't count toward a minimum check, and isn't billed" {
  outcome = allocate(newcomers_round())
  expect outcome.allocations[0].shares == 0 and outcome.allocations[0].amount_due == 0
  expect outcome.conflicts is [:minimum_above_request(above)] and above.top_up == 100
  expect outcome.shares_unsold == 900 and outcome.amount_raised == 100
}

test "a member's convertible isn't their group's, and unsold shares dilute nobody" {
  outcome = allocate(newcomers_round())
  expect outcome.ownership == [owner("Cy", 500, 10), owner("Circle", 100, 2), owner("Ana", 400, 8)]
  expect outcome.other_holders == OtherHolders { shares: 4000, percent: 80 }
}

test "someone who has no share is still listed, and one investor may own the whole company" {
  ada = holder("Ada", 1000, shares: 4000, right: :pro_rata)
  outcome = allocate(round_of([ada], convertibles: [safe("Uma", 0.01)]))
  expect outcome.ownership == [owner("Ada", 5000, 100), owner("Uma", 0, 0)]
  expect outcome.other_holders == OtherHolders { shares: 0, percent: 0 }
}
