// Finds the newcomers whose minimum didn't fit when their turn came.
pub module

import ./bids { are_bids_of, bid_fits_if_minimum_is_met }
import ./explanations
import ./money { Shares }
import ./passes { Bid, Division }
import ./round { FundingRound, Name }
import ./rules { as_given }

pub data PassedOver {
  newcomer: Name,
  shares_needed: Shares,
  shares_left: Shares,  // At their turn in pass 4. Later passes may sell them.
}

internal fn passed_over(round: FundingRound, bids: [Bid], division: Division) -> List<PassedOver> {
  spec awards = division.awards

  proved require are_bids_of(bids, round, as_given)
  proved require passes.is_division(awards, round.shares_offered, bids)
  proved require passes.are_reasons(division.turns, awards, round.shares_offered, bids)
  claim never panics
  claim explanations.lists_passed_over(result, round, awards, awards.size)

  var found = List<PassedOver>()
  for at, turn in division.turns {
    invariant explanations.lists_passed_over(found, round, awards, at)

    spec left = passes.left_at_turn(round.shares_offered, awards, at)
    proof bid_fits_if_minimum_is_met(bids[at], round.investors[at], round, left)
    prove explanations.is_passed_over(round, awards, at) == (turn is :passed_over(_))
    if turn is :passed_over(shares_left) {
      newcomer = round.investors[at].name
      found.push(PassedOver { newcomer, shares_needed: bids[at].minimum, shares_left })
    }
  }

  found
}
