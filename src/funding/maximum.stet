// Finds the investors whose requests the round's maximum cuts, and those whose rights pass it.
pub module

import json { Json }
import ./bids { are_bids_of, bid_fits_if_minimum_is_met }
import ./explanations
import ./money { Shares }
import ./passes { Award, Bid, left_at_turn, total_of }
import ./round { FundingRound, Name }
import ./rules { as_given }

pub data HeldBack {
  name: Name,
  shares_requested: Shares,  // The whole request.
  shares: Shares,

  // They're a newcomer whose minimum needs more shares than the maximum, so they get none.
  is_shut_out: Bool = false,
}

// The JSON's form is fixed at the name and the two figures. The flag is for the report's wording,
// and a reader can do without it: it's set just if they have a minimum above 0 and get no shares.
pub HeldBack is Json { skip is_shut_out }

// Only rights can take anyone but the lead past the maximum.
pub data AboveMaximum { name: Name, shares: Shares }

internal fn held_back(round: FundingRound, bids: [Bid], awards: [Award]) -> List<HeldBack> {
  proved require are_bids_of(bids, round, as_given)
  require awards.size == bids.size
  proved require every at, bid in bids {
    total_of(awards[at]) <= bid.requested
      and awards[at].minimum_stake <= bid.needed_for_stake
      and passes.stops_at_maximum(bid, awards[at])
      and passes.is_turn(bid, awards[at], left_at_turn(round.shares_offered, awards, at))
  }

  claim never panics
  claim explanations.lists_held_back(result, round, awards, awards.size)
  claim every each in result {
    each.shares < each.shares_requested and (each.shares == 0 or not each.is_shut_out)
  }

  var found = List<HeldBack>()
  for at, bid in bids {
    invariant explanations.lists_held_back(found, round, awards, at)

    spec left = left_at_turn(round.shares_offered, awards, at)
    proof bid_fits_if_minimum_is_met(bid, round.investors[at], round, left)
    shares = awards[at].total()

    // Rights can fill a request that's above the maximum, and then nothing was cut.
    is_cut = bid.excess > 0 and shares < bid.requested

    // Anyone else who lacks their minimum is reported as passed over, or as a conflict.
    is_shut_out = bid.within_maximum() < bid.minimum <= bid.requested
    if is_shut_out or (is_cut and shares >= bid.minimum) {
      name = round.investors[at].name
      found.push(HeldBack { name, shares_requested: bid.requested, shares, is_shut_out })
    }
  }

  found
}

internal fn above_maximum(round: FundingRound, awards: [Award]) -> List<AboveMaximum> {
  require awards.size == round.investors.size
  proved require awards.sum(award => total_of(award)) <= round.shares_offered
  claim never panics
  claim explanations.lists_above_maximum(result, round, awards, awards.size)

  most = round.maximum_shares else return []
  var found = List<AboveMaximum>()
  for at, investor in round.investors {
    invariant explanations.lists_above_maximum(found, round, awards, at)

    shares = awards[at].total()
    if investor.role is not :lead(_) and shares > most {
      found.push(AboveMaximum { name: investor.name, shares })
    }
  }

  found
}
