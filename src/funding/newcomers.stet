// Finds the newcomers whose minimum didn't fit when their turn came.
pub module

import ./bids { are_bids_of, bid_fits_if_minimum_is_met }
import ./explanations
import ./money { Shares }
import ./passes { Award, Bid }
import ./round { FundingRound, Name }
import ./rules { as_given }

pub data PassedOver {
  newcomer: Name,
  shares_needed: Shares,
  shares_left: Shares,  // At their turn in pass 4. Later passes may sell them.
}

internal fn passed_over(round: FundingRound, bids: [Bid], awards: [Award]) -> List<PassedOver> {
  proved require are_bids_of(bids, round, as_given)
  require awards.size == bids.size
  proved require passes.left_at_turn(round.shares_offered, awards, awards.size) >= 0
  claim never panics
  claim explanations.lists_passed_over(result, round, awards, awards.size)

  prove every award in awards {
    passes.by_right_of(award) + award.minimum_stake
      <= awards.sum(each => passes.by_right_of(each) + each.minimum_stake)
  }

  var found = List<PassedOver>()
  var left = round.shares_offered - awards.sum(award => award.by_right() + award.minimum_stake)
  for at, bid in bids {
    invariant left == passes.left_at_turn(round.shares_offered, awards, at)
    invariant explanations.lists_passed_over(found, round, awards, at)

    proof bid_fits_if_minimum_is_met(bid, round.investors[at], round, left)
    prove explanations.is_passed_over(round, awards, at)
      == (left < bid.minimum <= bid.within_maximum())
    if left < bid.minimum <= bid.within_maximum() {
      newcomer = round.investors[at].name
      found.push(PassedOver { newcomer, shares_needed: bid.minimum, shares_left: left })
    }

    left -= awards[at].minimum_check
  }

  found
}
