// Divides a pool of whole shares in proportion, without giving anyone more than they want.
import ./money { Shares }

internal data Taker { weight: Shares, wants: Shares } where weight > 0 or wants == 0

// Meets the same fraction of every want, as nearly as whole shares allow.
internal fn scale_back(pool: Shares, wants: [Shares]) -> List<Shares> {
  claim result.size == wants.size
  claim every at in 0..wants.size { result[at] <= wants[at] }
  claim result.sum() == min(pool, wants.sum())
  claim result.sum() == pool or every at in 0..wants.size { result[at] == wants[at] }

  apportion(pool, wants.map(shares => Taker { weight: shares, wants: shares }))
}

// Returns each taker's shares. Those whose proportion covers all they want are filled first, which
// frees shares for the others, until the pool has to be split among takers who all want more.
internal fn apportion(pool: Shares, takers: [Taker]) -> List<Shares> {
  claim result.size == takers.size
  claim every at in 0..takers.size { result[at] <= takers[at].wants }
  claim result.sum() == min(pool, takers.sum(taker => taker.wants))
  claim result.sum() == pool or every at in 0..takers.size { result[at] == takers[at].wants }

  var shares = List<Shares>.filled(takers.size, 0), left = pool

  // A filled taker's weight is 0.
  var weights: List<Int> = takers.map(taker => taker.weight)
  var total_weight = weights.sum(), is_settled = false
  while not is_settled {
    invariant left >= 0 and shares.sum() + left == pool and total_weight == weights.sum()
    invariant if is_settled {
      none_covered(takers, weights, takers.size, left, total_weight)
    }

    is_settled = true
    for at, taker in takers {
      invariant is_partly_filled(takers, shares, weights)
      invariant left >= 0 and shares.sum() + left == pool and total_weight == weights.sum()
      invariant if is_settled { none_covered(takers, weights, at, left, total_weight) }

      if weights[at] > 0 and is_covered(taker, left, total_weight) {
        shares[at] = taker.wants
        left -= taker.wants
        total_weight -= weights[at]
        weights[at] = 0
        is_settled = false
      }
    }
  }

  if total_weight == 0 { return shares }

  parts = split(left, weights)

  // Everyone who's left wants more than their exact proportion, so they have room for an odd share.
  prove every at in 0..takers.size { shares[at] + parts[at] <= takers[at].wants }
  for at, part in parts {
    invariant shares.sum() + left == pool + parts[..at].sum()

    shares[at] += part
  }

  shares
}

// Each taker has either all that they want, or nothing yet.
spec fn is_partly_filled(takers: [Taker], shares: [Shares], weights: [Int]) -> Bool {
  shares.size == takers.size and weights.size == takers.size and every at in 0..takers.size {
    if weights[at] == 0 {
      shares[at] == takers[at].wants
    } else {
      shares[at] == 0 and weights[at] == takers[at].weight
    }
  }
}

spec fn none_covered(takers: [Taker], weights: [Int], end: Int, pool: Int, total: Int) -> Bool {
  every at in 0..min(end, min(takers.size, weights.size)) {
    weights[at] == 0 or takers[at].wants * total > pool * weights[at]
  }
}

fn is_covered(taker: Taker, pool: Shares, total_weight: Int) -> Bool {
  i128(taker.wants) * total_weight <= i128(pool) * taker.weight
}

type WholeShares = Decimal(0)

// Odd shares go to the largest remainders, and to the earlier of two that tie.
fn split(pool: Shares, weights: [Int]) -> List<Int> {
  claim result.size == weights.size and result.sum() == pool
  claim every at in 0..weights.size { (result[at] - 1) * weights.sum() < pool * weights[at] }

  parts = WholeShares.units(pool).split_by_weights(weights) else panic("some weight is positive")
  parts.map(part => part.units)
}
