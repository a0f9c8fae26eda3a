// Finds the investors whose requests the round's maximum cuts.
pub module

import json { Json }
import ./money { Shares }
import ./passes { Award, Bid }
import ./round { FundingRound, Name }

pub data HeldBack {
  name: Name,
  shares_requested: Shares,  // The whole request.
  shares: Shares,

  // They're a newcomer whose minimum needs more shares than the maximum, so they get none.
  is_shut_out: Bool = false,
}

pub HeldBack is Json { skip is_shut_out }

internal fn held_back(round: FundingRound, bids: [Bid], awards: [Award]) -> List<HeldBack> {
  require bids.size == round.investors.size and awards.size == bids.size

  var found = List<HeldBack>()
  for at, bid in bids {
    shares = awards[at].total()

    // Rights can fill a request that's above the maximum, and then nothing was cut.
    is_cut = bid.above_maximum > 0 and shares < bid.requested

    // Anyone else who lacks their minimum is reported as passed over, or as a conflict.
    is_shut_out = bid.within_maximum() < bid.minimum <= bid.requested
    if is_shut_out or (is_cut and shares >= bid.minimum) {
      name = round.investors[at].name
      found.push(HeldBack { name, shares_requested: bid.requested, shares, is_shut_out })
    }
  }

  found
}
