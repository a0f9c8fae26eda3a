// Divides a pool of whole shares in proportion, without giving anyone more than they want.
part proofs/apportion

import ./money { Shares }

internal data Taker { weight: Shares, wants: Shares } where weight > 0 or wants == 0

// What the takers would use in all, times `per`, if each were offered `shares` for every `per` of
// their weight.
internal spec fn demand(takers: [Taker], shares: Int, per: Int) -> Int {
  takers.sum(taker => min(taker.wants * per, shares * taker.weight))
}

// A part is its exact proportion, rounded up or down. The pool couldn't treat everyone as well as
// one share more would treat this taker, and would have some to spare at one share fewer.
internal spec fn is_fair_part(part: Int, taker: Taker, takers: [Taker], pool: Int) -> Bool {
  (part == taker.wants or demand(takers, part + 1, taker.weight) > pool * taker.weight)
    and (part == 0 or demand(takers, part - 1, taker.weight) < pool * taker.weight)
}

// The part is `wanted * granted / all_wanted`, rounded up or down.
internal spec fn is_fraction(part: Int, wanted: Int, granted: Int, all_wanted: Int) -> Bool {
  all_wanted == 0 or (part - 1) * all_wanted < wanted * granted < (part + 1) * all_wanted
}

// Meets the same fraction of every want, as nearly as whole shares allow.
internal fn scale_back(pool: Shares, wants: [Shares]) -> List<Shares> {
  proved require wants.sum() <= Int.max_value()
  claim never panics
  claim result.size == wants.size
  claim every at in 0..wants.size { result[at] <= wants[at] }
  claim result.sum() == min(pool, wants.sum())
  claim result.sum() == pool or every at in 0..wants.size { result[at] == wants[at] }
  claim every at in 0..wants.size {
    is_fraction(result[at], wants[at], result.sum(), wants.sum())
  }

  takers = wants.map(shares => Taker { weight: shares, wants: shares })
  parts = apportion(pool, takers)
  prove every at in 0..wants.size {
    is_fraction(parts[at], wants[at], parts.sum(), wants.sum())
  } by {
    fair_part_is_fraction(takers, pool, at, parts[at])
  }

  parts
}

// Returns each taker's shares. Those whose proportion covers all they want are filled first, which
// frees shares for the others, until the pool has to be split among takers who all want more.
internal fn apportion(pool: Shares, takers: [Taker]) -> List<Shares> {
  proved require takers.sum(taker => taker.weight) <= Int.max_value()
  claim never panics
  claim result.size == takers.size
  claim every at in 0..takers.size { result[at] <= takers[at].wants }
  claim result.sum() == min(pool, takers.sum(taker => taker.wants))
  claim result.sum() == pool or every at in 0..takers.size { result[at] == takers[at].wants }
  claim every at, taker in takers { is_fair_part(result[at], taker, takers, pool) }

  var shares = List<Shares>.filled(takers.size, 0), left = pool

  // A filled taker's weight is 0.
  var weights: List<Int> = takers.map(taker => taker.weight)
  var total_weight = weights.sum(), is_settled = false
  while not is_settled {
    decreases total_weight + Int(not is_settled)
    invariant left >= 0 and shares.sum() + left == pool and total_weight == weights.sum()
    invariant filled_are_covered(takers, weights, left, total_weight)
    invariant if is_settled {
      none_covered(takers, weights, takers.size, left, total_weight)
    }

    spec weight_before = total_weight
    is_settled = true
    for at, taker in takers {
      invariant is_partly_filled(takers, shares, weights)
      invariant total_weight + Int(not is_settled) <= weight_before
      invariant left >= 0 and shares.sum() + left == pool and total_weight == weights.sum()
      invariant filled_are_covered(takers, weights, left, total_weight)
      invariant if is_settled { none_covered(takers, weights, at, left, total_weight) }

      if weights[at] > 0 and is_covered(taker, left, total_weight) {
        proof filling_keeps_covered(takers, weights, left, total_weight, at)
        shares[at] = taker.wants
        left -= taker.wants
        total_weight -= weights[at]
        weights[at] = 0
        is_settled = false
      }
    }
  }

  if total_weight == 0 {
    prove every at, taker in takers { is_fair_part(shares[at], taker, takers, pool) } by {
      filled_is_fair(takers, pool, at)
    }

    return shares
  }

  parts = split(left, weights)

  // Everyone who's left wants more than their exact proportion, so they have room for an odd share.
  prove every at in 0..takers.size { shares[at] + parts[at] <= takers[at].wants }
  proof demand_at_last_rate(takers, shares, weights, left, total_weight)
  prove every at, taker in takers { is_fair_part(shares[at] + parts[at], taker, takers, pool) } by {
    rounded_is_fair(takers, pool, left, total_weight, at, shares[at] + parts[at])
  }

  spec filled = shares
  for at, part in parts {
    invariant every i in 0..takers.size {
      shares[i] == filled[i] + if i < at { parts[i] } else { 0 }
    }

    invariant shares.sum() + left == pool + parts[..at].sum()

    shares[at] += part
  }

  shares
}

// Each taker has either all that they want, or nothing yet.
spec fn is_partly_filled(takers: [Taker], shares: [Shares], weights: [Int]) -> Bool {
  shares.size == takers.size and weights.size == takers.size and every at in 0..takers.size {
    if weights[at] == 0 {
      shares[at] == takers[at].wants
    } else {
      shares[at] == 0 and weights[at] == takers[at].weight
    }
  }
}

spec fn none_covered(takers: [Taker], weights: [Int], end: Int, pool: Int, total: Int) -> Bool {
  every at in 0..min(end, min(takers.size, weights.size)) {
    weights[at] == 0 or takers[at].wants * total > pool * weights[at]
  }
}

spec fn filled_are_covered(takers: [Taker], weights: [Int], pool: Int, total: Int) -> Bool {
  every at in 0..min(takers.size, weights.size) {
    weights[at] != 0 or takers[at].wants * total <= pool * takers[at].weight
  }
}

fn is_covered(taker: Taker, pool: Shares, total_weight: Int) -> Bool {
  i128(taker.wants) * total_weight <= i128(pool) * taker.weight
}

type WholeShares = Decimal(0)

// Odd shares go to the largest remainders, and to the earlier of two that tie.
fn split(pool: Shares, weights: [Int]) -> List<Int> {
  claim result.size == weights.size and result.sum() == pool
  claim every at in 0..weights.size { (result[at] - 1) * weights.sum() < pool * weights[at] }
  claim every at in 0..weights.size { (result[at] + 1) * weights.sum() > pool * weights[at] }

  parts = WholeShares.units(pool).split_by_weights(weights) else panic("some weight is positive")
  parts.map(part => part.units)
}
