// Generates valid rounds of a real size, with millions or billions of shares, and prices that use
// all of their decimal places.
import random { Rng }
import ./money { Amount, Money, Price, SomeMoney, UnitAmount }
import ./round {
  Cap, Convertible, FundingRound, Holding, Investor, Lead, Newcomer, Percent, Request, Right, Role,
}
import ./samples { members_of, spellings }

const familiar_prices: [Price] = [1.8734, 0.0037, 0.000001, 0.01, 1, 12.5, 417.333333]

pub fn lifelike_round(seed: Int) -> FundingRound {
  var rng = random.new(seed)
  outstanding = of_any_size(edit rng, 1_000_000, digits: 5)
  var round = FundingRound {
    shares_outstanding: outstanding,
    shares_offered: rng.between(outstanding / 50, outstanding / 2),
    price: if rng.chance(0.3) {
      familiar_prices[rng.below(familiar_prices.size)]
    } else {
      UnitAmount.units(of_any_size(edit rng, 100, digits: 7))
    },
    investors: [],
  }

  count = rng.between(1, if rng.chance(0.1) { 60 } else { 10 })
  lead_at = rng.below(count + 1)  // The last choice leaves the round without a lead.
  var unlisted = outstanding
  for at in 0..count {
    // A lead may ask for more than the round, and the others for three times it between them.
    most = round.shares_offered * 3 / if at == lead_at { 2 } else { count }
    budget = cost_near(edit rng, if rng.chance(0.2) { 0 } else { rng.below(most) }, round.price)

    role: Role = if at == lead_at {
      holding = if rng.chance(0.5) { some(holding_from(edit rng, edit unlisted)) } else { none }
      :lead(Lead { minimum_stake: Percent.units(rng.below(400_000)), holding })
    } else if rng.chance(0.6) {
      :existing(holding_from(edit rng, edit unlisted))
    } else if rng.chance(0.2) {
      :newcomer(Newcomer { minimum_check: budget })
    } else if rng.chance(0.2) {
      shortfall = Amount.units(of_any_size(edit rng, 1, digits: 6))
      :newcomer(Newcomer { minimum_check: budget + shortfall })
    } else {
      :newcomer(Newcomer { minimum_check: part_of(edit rng, budget) })
    }

    request = request_for(edit rng, budget)
    round.investors.push(Investor { name: "Investor {at}", role, request })
  }

  if rng.chance(0.5) {
    for _ in 0..rng.between(1, 5) { add_convertible(edit rng, edit round) }
  }

  if rng.chance(0.4) {
    round.maximum_shares = rng.between(1, round.shares_offered * 2 / count)
  }

  round
}

// Its holder may be an investor, who may then hold nothing else.
fn add_convertible(edit rng: Rng, edit round: FundingRound) {
  at = rng.below(round.investors.size + 2)
  if at < round.investors.size
      and round.investors[at].role is :existing(holding)
      and rng.chance(0.3) {
    round.investors[at].role = :existing(Holding { ..holding, shares: 0 })
  }

  outstanding = round.shares_outstanding
  shares = if rng.chance(0.1) { 0 } else { rng.below(outstanding / 25) }
  valuation: SomeMoney =
    cost_near(edit rng, rng.between(outstanding / 2, outstanding * 2), round.price)
  caps: List<Cap?> = [none, Cap.post_money(valuation), Cap.pre_money(valuation)]
  round.convertibles.push(Convertible {
    name: "{spellings[rng.below(spellings.size)]}{at}",
    amount: cost_near(edit rng, shares, round.price) + 0.01,
    discount: Percent.units(if rng.chance(0.5) { 0 } else { rng.below(500_000) }),
    cap: caps[rng.below(caps.size)],
  })
}

// Each number of digits is as likely as the next.
fn of_any_size(edit rng: Rng, least: Int, digits: Int) -> Int {
  low = least * 10.pow(rng.below(digits))
  rng.between(low, low * 10)
}

// Within a cent of what the shares cost, which is where a slip in rounding would show.
fn cost_near(edit rng: Rng, shares: Int, price: Price) -> Money {
  Amount.units(Int(i128(shares) * price.units / 10_000) + rng.below(2))
}

fn part_of(edit rng: Rng, whole: Money) -> Money { Amount.units(rng.between(0, whole.units)) }

// Leaves a share for each investor who is still to come. Some holdings are so small that their pro
// rata right rounds down to 0.
fn holding_from(edit rng: Rng, edit unlisted: Int) -> Holding {
  shares = if rng.chance(0.1) { 1 } else { rng.between(1, max((unlisted - 100) / 2, 1)) }
  unlisted -= shares
  rights: [Right] = [:no_right, :pro_rata, :over_allotment, :over_allotment]
  Holding { shares, right: rights[rng.below(rights.size)] }
}

fn request_for(edit rng: Rng, budget: Money) -> Request {
  if rng.chance(0.75) { return :amount(budget) }

  var commitments: List<Money> = [budget]
  for _ in 0..rng.below(8) {
    part = part_of(edit rng, commitments[0])
    commitments[0] -= part
    commitments.push(part)
  }

  :members(members_of(commitments))
}
