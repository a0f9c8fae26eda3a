// A slow, plain version of the allocation. It searches for each number where the library divides,
// and calls none of the library's functions.
import ./conflicts {
  Conflict, ExercisedRight, MinimumAboveRequest, Obstacle, PriorRights, StakeNotMet,
}
import ./money { Amount, Money }
import ./newcomers { PassedOver }
import ./passes { Award }
import ./round { FundingRound, Investor, Right, Stake }

// Returns what each investor gets in each pass, if the lead asks for at least `lead_asks` shares.
pub fn expected_awards(round: FundingRound, lead_asks: Int = 0) -> List<Award> {
  run_passes(round, lead_asks).0
}

pub fn expected_passed_over(round: FundingRound) -> List<PassedOver> { run_passes(round, 0).1 }

fn run_passes(round: FundingRound, lead_asks: Int) -> (List<Award>, List<PassedOver>) {
  var unmet = round.investors.map(investor => {
    max(
      member_requests(investor, round).sum(),
      if investor.role is :lead(_) { lead_asks } else { 0 },
    )
  })

  var left = Int(round.shares_offered), declined = 0
  var awards = List.filled(unmet.size, Award {
    pro_rata: 0,
    over_allotment: 0,
    minimum_stake: 0,
    minimum_check: 0,
    discretionary: 0,
  })

  for at, investor in round.investors {
    (held, right) = standing(investor)
    if right is :no_right { continue }
    entitled = count_until(n => {
      (n + 1) * round.shares_outstanding > i128(held) * round.shares_offered
    })

    awards[at].pro_rata = grant(min(entitled, unmet[at]), edit unmet[at], edit left)
    declined += entitled - awards[at].pro_rata
  }

  holdings = round.investors.map(investor => if standing(investor) is (held, :over_allotment) {
    held
  } else {
    0
  })

  for at, shares in divide(declined, holdings, unmet) {
    awards[at].over_allotment = grant(shares, edit unmet[at], edit left)
  }

  company = round.shares_outstanding + round.shares_offered
  for at, investor in round.investors {
    :lead(lead) = investor.role else continue
    owned = standing(investor).0 + by_right(awards[at])
    needed = count_until(n => is_stake(owned + n, lead.minimum_stake, company))
    awards[at].minimum_stake = grant(min(needed, min(unmet[at], left)), edit unmet[at], edit left)
  }

  var left_out = Set<Int>(), passed_over = List<PassedOver>()
  for at, investor in round.investors {
    :newcomer(newcomer) = investor.role else continue
    needed = min(shares_for(newcomer.minimum_check, round), unmet[at])
    if budgets_of(investor).sum() < newcomer.minimum_check {
      _ = left_out.add(at)
    } else if needed <= left {
      awards[at].minimum_check = grant(needed, edit unmet[at], edit left)
    } else {
      _ = left_out.add(at)
      passed_over.push(PassedOver {
        newcomer: investor.name,
        shares_needed: needed,
        shares_left: left,
      })
    }
  }

  weights = List.filled_by(unmet.size, at => if left_out.has(at) { 0 } else { unmet[at] })
  for at, shares in divide(left, weights, unmet) { awards[at].discretionary = shares }
  (awards, passed_over)
}

pub fn expected_shares(round: FundingRound) -> List<Int> {
  expected_awards(round).map(award => {
    by_right(award) + award.minimum_stake + award.minimum_check + award.discretionary
  })
}

pub fn expected_conflicts(round: FundingRound) -> List<Conflict> {
  shares = expected_shares(round)
  var conflicts = List<Conflict>()
  for at, investor in round.investors {
    requested = member_requests(investor, round).sum()
    match investor.role {
      :existing(_) => {}
      :lead(lead) => {
        stake = lead.minimum_stake
        held = standing(investor).0
        if is_stake(held + shares[at], stake, round.shares_outstanding + shares.sum()) { continue }
        company = round.shares_outstanding + round.shares_offered
        needed = count_until(n => is_stake(held + n, stake, company))
        conflicts.push(:stake_not_met(StakeNotMet {
          lead: investor.name,
          minimum_stake: stake,
          shares_needed: needed,
          shares_allocated: shares[at],
          obstacles: expected_obstacles(round, needed, requested),
          top_up: expected_top_up(investor, round, needed, requested),
        }))
      }
      :newcomer(newcomer) => {
        asked = budgets_of(investor).sum()
        if asked >= newcomer.minimum_check { continue }
        conflicts.push(:minimum_above_request(MinimumAboveRequest {
          newcomer: investor.name,
          amount_requested: asked,
          minimum_check: newcomer.minimum_check,
          top_up: Amount.units(count_until(n => asked.units + n >= newcomer.minimum_check.units)),
        }))
      }
    }
  }

  conflicts
}

fn expected_obstacles(round: FundingRound, needed: Int, requested: Int) -> List<Obstacle> {
  var obstacles = List<Obstacle>()
  if requested < needed { obstacles.push(:request_too_small) }
  if round.shares_offered < needed { return obstacles + [:round_too_small] }

  var holders = List<ExercisedRight>(), spoken_for = needed
  for at, award in expected_awards(round, lead_asks: needed) {
    investor = round.investors[at]
    if investor.role is not :existing(_) or by_right(award) == 0 { continue }
    holders.push(ExercisedRight { name: investor.name, shares: by_right(award) })
    spoken_for += by_right(award)
  }

  shares_to_waive = count_until(n => spoken_for - n <= round.shares_offered)
  if shares_to_waive > 0 {
    obstacles.push(:prior_rights(PriorRights { shares_to_waive, holders }))
  }

  obstacles
}

fn expected_top_up(lead: Investor, round: FundingRound, needed: Int, requested: Int) -> Money? {
  if requested >= needed or not covers(Int.max_value(), needed, round) { return none }
  Amount.units(match lead.request {
    :amount(amount) => count_until(n => covers(amount.units + n, needed, round))
    :members(_) => count_until(n => covers(n, needed - requested, round))
  })
}

pub fn expected_portions(investor: Investor, shares: Int, round: FundingRound) -> List<Int> {
  if investor.request is :amount(_) { return [] }
  requests = member_requests(investor, round)
  divide(shares, requests, requests)
}

fn member_requests(investor: Investor, round: FundingRound) -> List<Int> {
  budgets_of(investor).map(budget => {
    count_until(n => (n + 1) * round.price.units > i128(budget.units) * 10_000)
  })
}

fn budgets_of(investor: Investor) -> List<Money> {
  match investor.request {
    :amount(amount) => [amount]
    :members(members) => members.map(member => member.commitment)
  }
}

fn standing(investor: Investor) -> (Int, Right) {
  if investor.role is :existing(holding) { return (holding.shares, holding.right) }
  if investor.role is :lead(lead) and lead.holding is some(own) { return (own.shares, own.right) }
  (0, :no_right)
}

fn by_right(award: Award) -> Int { award.pro_rata + award.over_allotment }

fn is_stake(owned: i128, stake: Stake, company: Int) -> Bool {
  owned * 1_000_000 >= i128(stake.units) * company
}

fn shares_for(minimum: Money, round: FundingRound) -> Int {
  count_until(n => n * round.price.units >= i128(minimum.units) * 10_000)
}

fn covers(cents: i128, shares: Int, round: FundingRound) -> Bool {
  cents * 10_000 >= i128(shares) * round.price.units
}

fn grant(shares: Int, edit unmet: Int, edit left: Int) -> Int {
  unmet -= shares
  left -= shares
  shares
}

// Returns the first count that passes a test which all larger counts pass too.
fn count_until(is_reached: fn(i128) -> Bool) -> Int {
  var low = 0, high = Int.max_value()
  while low < high {
    middle = low + (high - low) / 2
    if is_reached(middle) { high = middle } else { low = middle + 1 }
  }

  low
}

// Sets aside one person whose proportion reaches their limit, and starts again without them.
fn divide(pool: i128, weights: [Int], limits: [Int]) -> List<Int> {
  total = weights.sum()
  if total == 0 { return List.filled(weights.size, 0) }
  for at, weight in weights {
    if weight == 0 or pool * weight < i128(limits[at]) * total { continue }
    others = List.filled_by(weights.size, i => if i == at { 0 } else { weights[i] })
    var shares = divide(pool - limits[at], others, limits)
    shares[at] = limits[at]
    return shares
  }

  var shares = weights.map(weight => Int(pool * weight / total))
  by_remainder = List.filled_by(weights.size, at => (-(pool * weights[at] % total), at)).sorted()
  odd_shares = Int(pool) - shares.sum()
  for (_, at) in by_remainder[..odd_shares] { shares[at] += 1 }
  shares
}
