fn totals(offered: Shares, bids: [Bid]) -> List<Shares> {
  run(offered, bids).awards.map(award => award.total())
}

test "a right comes before a lead who wants the whole round" {
  holder = Bid { requested: 30, entitlement: 30 }
  lead = Bid { requested: 100, needed_for_stake: 100 }
  expect totals(100, [lead, holder]) == [70, 30]
}

test "declined shares are taken up by holding, and only by those with that right" {
  division = run(100, [
    Bid { requested: 10, entitlement: 40 },
    Bid { requested: 99, entitlement: 20, over_allotment_weight: 200 },
    Bid { requested: 99, entitlement: 10, over_allotment_weight: 100 },
    Bid { requested: 99, entitlement: 10 },
  ])

  expect division.awards.map(award => award.over_allotment) == [0, 20, 10, 0]
}

test "declined shares that nobody takes up go on to the later passes" {
  expect totals(100, [Bid { requested: 0, entitlement: 40 }, Bid { requested: 500 }]) == [0, 100]
}

test "the lead's own right counts toward their stake, which comes before newcomers" {
  newcomer = Bid { requested: 50, minimum: 50 }
  lead = Bid { requested: 60, entitlement: 20, needed_for_stake: 60 }
  expect run(100, [newcomer, lead]).awards[1].minimum_stake == 40
  expect totals(100, [newcomer, lead]) == [0, 60]
}

test "a newcomer who doesn't fit is passed over for a later one who does" {
  bids = [70, 40, 20].map(minimum => Bid { requested: minimum + 5, minimum })
  expect totals(100, bids) == [75, 0, 25]
}

test "a minimum that's above the request gets nothing" {
  expect totals(100, [Bid { requested: 9, minimum: 10 }]) == [0]
}

test "each turn says why a newcomer got nothing, by the first reason that applies" {
  bids = [
    Bid { requested: 70, minimum: 70 },
    Bid { requested: 50, minimum: 60, excess: 10 },
    Bid { requested: 50, minimum: 50, excess: 10 },
    Bid { requested: 50, minimum: 40, excess: 10 },
    Bid { requested: 50 },
  ]

  expect run(100, bids).turns
    == [:admitted, :asks_below_minimum, :shut_out, :passed_over(30), :admitted]
}

test "the remainder meets the same fraction of what everyone still wants" {
  bids = [
    Bid { requested: 50, entitlement: 10 },
    Bid { requested: 50, needed_for_stake: 30 },
    Bid { requested: 120, minimum: 20 },
  ]

  expect run(100, bids).awards.map(award => award.discretionary) == [10, 5, 25]
}
