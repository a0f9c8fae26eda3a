// A slow, plain version of the allocation. It counts a share at a time, and calls none of the
// library's functions.
import ./money { Money }
import ./round { FundingRound, Investor, Right }

// Returns each investor's shares.
pub fn expected_shares(round: FundingRound) -> List<Int> {
  var unmet = round.investors.map(investor => member_requests(investor, round).sum())
  requested = copy unmet
  var left = Int(round.shares_offered), declined = 0

  for at, investor in round.investors {
    (held, right) = standing(investor)
    if right is :no_right { continue }
    entitled = count_until(n => (n + 1) * round.shares_outstanding > held * round.shares_offered)
    taken = min(entitled, unmet[at])
    declined += entitled - taken
    grant(taken, edit unmet[at], edit left)
  }

  holdings = round.investors.map(investor => if standing(investor) is (held, :over_allotment) {
    held
  } else {
    0
  })

  for at, shares in divide(declined, holdings, unmet) { grant(shares, edit unmet[at], edit left) }

  company = round.shares_outstanding + round.shares_offered
  for at, investor in round.investors {
    :lead(lead) = investor.role else continue
    owned = standing(investor).0 + requested[at] - unmet[at]
    needed = count_until(n => (owned + n) * 1_000_000 >= lead.minimum_stake.units * company)
    grant(min(needed, min(unmet[at], left)), edit unmet[at], edit left)
  }

  var passed_over = Set<Int>()
  for at, investor in round.investors {
    :newcomer(newcomer) = investor.role else continue
    needed = count_until(n => n * round.price.units >= newcomer.minimum_check.units * 10_000)
    if needed <= min(unmet[at], left) {
      grant(needed, edit unmet[at], edit left)
    } else {
      _ = passed_over.add(at)
    }
  }

  weights = List.filled_by(unmet.size, at => if passed_over.has(at) { 0 } else { unmet[at] })
  last = divide(left, weights, unmet)
  List.filled_by(unmet.size, at => requested[at] - unmet[at] + last[at])
}

pub fn expected_portions(investor: Investor, shares: Int, round: FundingRound) -> List<Int> {
  if investor.request is :amount(_) { return [] }
  requests = member_requests(investor, round)
  divide(shares, requests, requests)
}

fn member_requests(investor: Investor, round: FundingRound) -> List<Int> {
  budgets: List<Money> = match investor.request {
    :amount(amount) => [amount]
    :members(members) => members.map(member => member.commitment)
  }

  budgets.map(budget => count_until(n => (n + 1) * round.price.units > budget.units * 10_000))
}

fn standing(investor: Investor) -> (Int, Right) {
  if investor.role is :existing(holding) { return (holding.shares, holding.right) }
  if investor.role is :lead(lead) and lead.holding is some(own) { return (own.shares, own.right) }
  (0, :no_right)
}

fn grant(shares: Int, edit unmet: Int, edit left: Int) {
  unmet -= shares
  left -= shares
}

fn count_until(is_reached: fn(Int) -> Bool) -> Int {
  var count = 0
  while not is_reached(count) { count += 1 }
  count
}

// Sets aside one person whose proportion reaches their limit, and starts again without them.
fn divide(pool: Int, weights: [Int], limits: [Int]) -> List<Int> {
  total = weights.sum()
  if total == 0 { return List.filled(weights.size, 0) }
  for at, weight in weights {
    if weight == 0 or pool * weight < limits[at] * total { continue }
    others = List.filled_by(weights.size, i => if i == at { 0 } else { weights[i] })
    var shares = divide(pool - limits[at], others, limits)
    shares[at] = limits[at]
    return shares
  }

  var shares = weights.map(weight => pool * weight / total)
  by_remainder = List.filled_by(weights.size, at => (-(pool * weights[at] % total), at)).sorted()
  odd_shares = pool - shares.sum()
  for (_, at) in by_remainder[..odd_shares] { shares[at] += 1 }
  shares
}
