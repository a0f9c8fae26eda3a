// Finds the investors whose requests the round's maximum cuts, and those whose rights pass it.
pub module

import json { Json }
import ./bids { are_bids_of, bid_fits_if_minimum_is_met }
import ./explanations
import ./money { Shares }
import ./passes { Award, Bid, Division, Turn, left_at_turn, total_of }
import ./round { FundingRound, Name }
import ./rules { as_given }

pub data HeldBack {
  name: Name,
  shares_requested: Shares,  // The whole request.
  shares: Shares,

  // They're a newcomer whose minimum needs more shares than the maximum, so they get none.
  is_shut_out: Bool = false,
}

// The JSON's form is fixed at the name and the two figures. The flag is for the report's wording,
// and a reader can do without it: it's set just if they have a minimum above 0 and get no shares.
pub HeldBack is Json { skip is_shut_out }

// Only rights can take anyone but the lead past the maximum.
pub data AboveMaximum { name: Name, shares: Shares }

internal fn held_back(round: FundingRound, bids: [Bid], division: Division) -> List<HeldBack> {
  spec awards = division.awards

  proved require are_bids_of(bids, round, as_given)
  proved require passes.is_division(awards, round.shares_offered, bids)
  proved require passes.are_reasons(division.turns, awards, round.shares_offered, bids)
  claim never panics
  claim explanations.lists_held_back(result, round, awards, awards.size)
  claim every each in result {
    each.shares < each.shares_requested and (each.shares == 0 or not each.is_shut_out)
  }

  var found = List<HeldBack>()
  for at, bid in bids {
    invariant explanations.lists_held_back(found, round, awards, at)

    spec left = left_at_turn(round.shares_offered, awards, at)
    proof bid_fits_if_minimum_is_met(bid, round.investors[at], round, left)
    shares = division.awards[at].total()
    turn = division.turns[at]
    if is_held_back(bid, turn, shares) {
      found.push(HeldBack {
        name: round.investors[at].name,
        shares_requested: bid.requested,
        shares,
        is_shut_out: turn is :shut_out,
      })
    }
  }

  found
}

fn is_held_back(bid: Bid, turn: Turn, shares: Shares) -> Bool {
  match turn {
    // Rights can fill a request that's above the maximum, and then nothing was cut.
    :admitted => bid.excess > 0 and shares < bid.requested
    :shut_out => true

    // These are reported as a conflict, or as passed over.
    :asks_below_minimum | :passed_over(_) => false
  }
}

internal fn above_maximum(round: FundingRound, awards: [Award]) -> List<AboveMaximum> {
  require awards.size == round.investors.size
  proved require awards.sum(award => total_of(award)) <= round.shares_offered
  claim never panics
  claim explanations.lists_above_maximum(result, round, awards, awards.size)

  most = round.maximum_shares else return []
  var found = List<AboveMaximum>()
  for at, investor in round.investors {
    invariant explanations.lists_above_maximum(found, round, awards, at)

    shares = awards[at].total()
    if investor.role is not :lead(_) and shares > most {
      found.push(AboveMaximum { name: investor.name, shares })
    }
  }

  found
}
