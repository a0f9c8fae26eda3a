// The terms that the claims on the passes use. None of this runs, and like rules.stet, it calls
// none of the library's functions.
part of passes

pub spec fn total_of(award: Award) -> Int {
  award.pro_rata
    + award.over_allotment
    + award.minimum_stake
    + award.minimum_check
    + award.discretionary
}

pub spec fn by_right_of(award: Award) -> Int { award.pro_rata + award.over_allotment }

pub spec fn before_remainder(award: Award) -> Int { total_of(award) - award.discretionary }

internal spec fn within_maximum_of(bid: Bid) -> Int { bid.requested - bid.excess }

// All five passes

// All that the passes guarantee, once the last has run.
internal spec fn is_division(awards: [Award], offered: Int, bids: [Bid]) -> Bool {
  unsold = offered - awards.sum(award => total_of(award))
  awards.size == bids.size
    and unsold >= 0
    and awards.sum(award => award.over_allotment) == taken_up_in(bids)
    and are_remainders_of(awards, bids)
    and every at, bid in bids {
      award = awards[at]
      award.pro_rata == exercised_by(bid)
        and is_fair_take_up(award.over_allotment, bid, bids)
        and award.minimum_stake <= bid.needed_for_stake
        // The lead is only cut if nothing is left for anyone who comes after them.
        and (total_of(award) >= min(bid.needed_for_stake, bid.requested)
          or ends_with_lead(awards, offered))
        and is_turn(bid, award, left_at_turn(offered, awards, at))
        and stops_at_maximum(bid, award)
        and is_acceptable(bid, total_of(award), unsold)
    }
}

internal spec fn is_acceptable(bid: Bid, shares: Int, unsold: Int) -> Bool {
  is_left_out = shares == 0 and (bid.minimum > unsold or bid.minimum > within_maximum_of(bid))
  shares <= bid.requested
    and (shares == 0 or shares >= bid.minimum)
    and (unsold == 0 or shares >= within_maximum_of(bid) or is_left_out)
}

// Passes 4 and 5 take nobody past the maximum.
internal spec fn stops_at_maximum(bid: Bid, award: Award) -> Bool {
  total_of(award) <= max(within_maximum_of(bid), by_right_of(award) + award.minimum_stake)
}

// Passes 1 and 2

internal spec fn are_rights_of(rights: Rights, bids: [Bid]) -> Bool {
  rights.pro_rata == bids.map(bid => exercised_by(bid))
    and is_take_up(rights.over_allotment, bids)
    and is_sum_of(rights.total, rights.pro_rata, rights.over_allotment)
}

spec fn is_take_up(parts: [Shares], bids: [Bid]) -> Bool {
  parts.size == bids.size
    and parts.sum() == taken_up_in(bids)
    and every at, bid in bids { is_fair_take_up(parts[at], bid, bids) }
}

internal spec fn exercised_by(bid: Bid) -> Int { min(bid.requested, bid.entitlement) }

internal spec fn declined_by(bid: Bid) -> Int { max(bid.entitlement - bid.requested, 0) }

internal spec fn would_take_up(bid: Bid) -> Int {
  if bid.over_allotment_weight > 0 { max(bid.requested - bid.entitlement, 0) } else { 0 }
}

spec fn taken_up_in(bids: [Bid]) -> Int {
  min(bids.sum(bid => declined_by(bid)), bids.sum(bid => would_take_up(bid)))
}

internal spec fn taker_of(bid: Bid) -> Taker {
  Taker { weight: bid.over_allotment_weight, wants: would_take_up(bid) }
}

internal spec fn is_fair_take_up(part: Int, bid: Bid, bids: [Bid]) -> Bool {
  takers = bids.map(other => taker_of(other))
  part <= would_take_up(bid)
    and is_fair_part(part, taker_of(bid), takers, bids.sum(other => declined_by(other)))
}

// Pass 3

spec fn tops_up_lead(parts: [Shares], pool: Int, bids: [Bid], granted: [Shares]) -> Bool {
  parts.size == bids.size == granted.size and parts.sum() <= pool and every at, bid in bids {
    lacking = max(min(bid.needed_for_stake, bid.requested) - granted[at], 0)
    parts[at] <= lacking and (parts[at] == lacking or parts.sum() == pool)
  }
}

// Rights and the lead's stake took the whole round.
internal spec fn ends_with_lead(awards: [Award], offered: Int) -> Bool {
  awards.sum(award => by_right_of(award)) + awards.sum(award => award.minimum_stake) == offered
    and every award in awards { award.minimum_check == 0 and award.discretionary == 0 }
}

// Pass 4

spec fn admits_newcomers(admissions: Admissions, pool: Int, bids: [Bid]) -> Bool {
  parts = admissions.shares
  parts.size == admissions.turns.size == bids.size
    and parts.sum() <= pool
    and every at, bid in bids {
      left = pool - parts[..at].sum()
      is_admission(bid, parts[at], pool - parts.sum())
        and parts[at] == admitted_with(bid, left)
        and is_reason(admissions.turns[at], bid, left)
    }
}

spec fn is_admission(bid: Bid, shares: Int, left: Int) -> Bool {
  most = within_maximum_of(bid)
  shares == bid.minimum <= most or (shares == 0 and bid.minimum > min(most, left))
}

spec fn admitted_with(bid: Bid, left: Int) -> Int {
  if bid.minimum <= min(within_maximum_of(bid), left) { bid.minimum } else { 0 }
}

// What the first three passes, and the minimums of those listed before `at`, leave of the round.
pub spec fn left_at_turn(offered: Int, awards: [Award], at: Int) -> Int {
  require 0 <= at <= awards.size

  offered
    - awards.sum(award => by_right_of(award) + award.minimum_stake)
    - awards[..at].sum(award => award.minimum_check)
}

// A newcomer gets their minimum in pass 4 if it fits in what's `left` and in the maximum, and
// otherwise nothing at all.
internal spec fn is_turn(bid: Bid, award: Award, left: Int) -> Bool {
  left >= 0
    and award.minimum_check == admitted_with(bid, left)
    and (award.minimum_check == bid.minimum or total_of(award) == 0)
}

internal spec fn are_reasons(turns: [Turn], awards: [Award], offered: Int, bids: [Bid]) -> Bool {
  turns.size == awards.size == bids.size
    and every at, bid in bids { is_reason(turns[at], bid, left_at_turn(offered, awards, at)) }
}

spec fn is_reason(turn: Turn, bid: Bid, left: Int) -> Bool {
  most = within_maximum_of(bid)
  match turn {
    :admitted => bid.minimum <= min(most, left)
    :asks_below_minimum => bid.requested < bid.minimum
    :shut_out => most < bid.minimum <= bid.requested
    :passed_over(shares_left) => shares_left == left < bid.minimum <= most
  }
}

// Pass 5

spec fn shares_remainder(parts: [Shares], pool: Int, bids: [Bid], granted: [Shares]) -> Bool {
  if parts.size != bids.size or granted.size != bids.size { return false }
  wants = range_list(0, bids.size).map(at => still_wanted_by(bids[at], granted[at]))
  parts.sum() <= pool and meet_same_fraction(parts, wants) and every at, bid in bids {
    lacking = still_wanted_by(bid, granted[at])
    parts[at] <= lacking and (parts[at] == lacking or parts.sum() == pool)
  }
}

internal spec fn are_remainders_of(awards: [Award], bids: [Bid]) -> Bool {
  awards.size == bids.size
    and meet_same_fraction(
      awards.map(award => award.discretionary),
      range_list(0, bids.size).map(at => still_wanted_by(bids[at], before_remainder(awards[at]))),
    )
}

internal spec fn still_wanted_by(bid: Bid, granted: Int) -> Int {
  if granted < bid.minimum { 0 } else { max(within_maximum_of(bid) - granted, 0) }
}

pub spec fn meet_same_fraction(parts: [Int], wants: [Int]) -> Bool {
  parts.size == wants.size and every at, part in parts {
    part <= wants[at] and is_fraction(part, wants[at], parts.sum(), wants.sum())
  }
}

spec fn is_sum_of(total: [Shares], a: [Shares], b: [Shares]) -> Bool {
  total.size == a.size == b.size
    and total.sum() == a.sum() + b.sum()
    and every at in 0..total.size { total[at] == a[at] + b[at] }
}
