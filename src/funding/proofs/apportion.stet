// Why each part is fair. A rate is a number of shares for so much weight.
part of apportion

// A filled taker takes no more than the rate gives them, so the rate for the others only rises.
proof fn filling_keeps_covered(takers: [Taker], weights: [Int], pool: Int, total: Int, at: Int) {
  require 0 <= at < takers.size and weights.size == takers.size
  require 0 < takers[at].weight <= total and takers[at].wants * total <= pool * takers[at].weight
  require filled_are_covered(takers, weights, pool, total)

  spec next = takers[at]
  claim filled_are_covered(
    takers,
    weights.with_item_at(at, 0),
    pool - next.wants,
    total - next.weight,
  )

  prove every taker in takers {
    if taker.wants * total <= pool * taker.weight {
      taker.wants * (total - next.weight) <= (pool - next.wants) * taker.weight
    }
  }
}

proof fn demand_at_last_rate(
  takers: [Taker],
  shares: [Shares],
  weights: [Int],
  left: Int,
  total: Int,
) {
  require shares.size == takers.size and weights.size == takers.size
  require every at, taker in takers {
    min(taker.wants * total, left * taker.weight) == shares[at] * total + left * weights[at]
  }

  claim demand(takers, left, total) == shares.sum() * total + left * weights.sum()

  if takers.size > 0 {
    demand_at_last_rate(takers[1..], shares[1..], weights[1..], left, total)
  }
}

// A higher rate uses more shares, if it finds a taker who isn't filled at the lower one.
proof fn demand_rises(takers: [Taker], low: Int, low_per: Int, high: Int, high_per: Int, at: Int) {
  require low_per > 0 and high_per > 0 and low * high_per < high * low_per
  claim demand(takers, low, low_per) * high_per <= demand(takers, high, high_per) * low_per
  claim if 0 <= at < takers.size
      and takers[at].weight > 0
      and low * takers[at].weight < takers[at].wants * low_per {
    demand(takers, low, low_per) * high_per < demand(takers, high, high_per) * low_per
  }

  if takers.size > 0 {
    use_rises(takers[0], low, low_per, high, high_per)
    demand_rises(takers[1..], low, low_per, high, high_per, at - 1)
  }
}

proof fn use_rises(taker: Taker, low: Int, low_per: Int, high: Int, high_per: Int) {
  require low_per > 0 and high_per > 0 and low * high_per < high * low_per

  spec before = min(taker.wants * low_per, low * taker.weight) * high_per
  spec after = min(taker.wants * high_per, high * taker.weight) * low_per
  claim before <= after
  claim if taker.weight > 0 and low * taker.weight < taker.wants * low_per { before < after }
}

// The pool is used up exactly at the rate of `left` for `total`, and `part` is within a share of
// what that rate gives the taker.
proof fn rounded_is_fair(takers: [Taker], pool: Int, left: Int, total: Int, at: Int, part: Int) {
  require 0 <= at < takers.size and total > 0 and demand(takers, left, total) == pool * total

  spec taker = takers[at]

  require 0 <= part <= taker.wants
  require part == taker.wants or (part + 1) * total > left * taker.weight
  require part == 0 or (part - 1) * total < left * taker.weight

  claim is_fair_part(part, taker, takers, pool)

  if part < taker.wants {
    demand_rises(takers, left, total, part + 1, taker.weight, at)
  }

  if part > 0 {
    demand_rises(takers, part - 1, taker.weight, left, total, at)
  }
}

proof fn filled_is_fair(takers: [Taker], pool: Int, at: Int) {
  require 0 <= at < takers.size and takers.sum(taker => taker.wants) <= pool
  claim is_fair_part(takers[at].wants, takers[at], takers, pool)

  if takers[at].wants > 0 {
    demand_within_wants(takers, takers[at].wants - 1, takers[at].weight, at)
  }
}

proof fn demand_within_wants(takers: [Taker], shares: Int, per: Int, at: Int) {
  claim demand(takers, shares, per) <= takers.sum(taker => taker.wants) * per
  claim if 0 <= at < takers.size and shares * takers[at].weight < takers[at].wants * per {
    demand(takers, shares, per) < takers.sum(taker => taker.wants) * per
  }

  if takers.size > 0 { demand_within_wants(takers[1..], shares, per, at - 1) }
}

// Where each weight is what its taker wants, they would all be filled at the same rate.
proof fn fair_part_is_fraction(takers: [Taker], pool: Int, at: Int, part: Int) {
  spec all_wanted = takers.sum(taker => taker.wants)

  require every taker in takers { taker.weight == taker.wants }
  require pool >= 0 and 0 <= at < takers.size and 0 <= part <= takers[at].wants
  require is_fair_part(part, takers[at], takers, pool)

  claim is_fraction(part, takers[at].wants, min(pool, all_wanted), all_wanted)

  demand_is_in_proportion(takers, part + 1, takers[at].weight)
  demand_is_in_proportion(takers, part - 1, takers[at].weight)
}

proof fn demand_is_in_proportion(takers: [Taker], shares: Int, per: Int) {
  require every taker in takers { taker.weight == taker.wants }
  claim demand(takers, shares, per) == min(shares, per) * takers.sum(taker => taker.wants)

  if takers.size > 0 { demand_is_in_proportion(takers[1..], shares, per) }
}
