// The successive passes that divide a round. They count in whole shares, and know nothing of money.
import ./apportion { Taker, apportion, is_fair_part, is_fraction, scale_back }
import ./money { Shares }

// One investor's request and standing. A field that doesn't apply to them is 0.
internal data Bid {
  requested: Shares,
  entitlement: Shares = 0,            // What their pro rata right lets them buy.
  over_allotment_weight: Shares = 0,  // Their holding, if they may take up what others decline.
  needed_for_stake: Shares = 0,       // What brings the lead up to their minimum stake.
  minimum: Shares = 0,                // A newcomer takes nothing rather than less than this.
  above_maximum: Shares = 0,          // The part of the request that only a right can fill.
}
  // Only a newcomer has a minimum, so no earlier pass can leave anyone with a part of theirs.
  where minimum == 0 or (entitlement == 0 and over_allotment_weight == 0 and needed_for_stake == 0),
    above_maximum <= requested

internal fn Bid.within_maximum(self) -> Shares { @requested - @above_maximum }

// The shares that one investor got in each pass, in the order that the passes run.
pub data Award {
  pro_rata: Shares,
  over_allotment: Shares,
  minimum_stake: Shares,
  minimum_check: Shares,
  discretionary: Shares,
}

pub fn Award.by_right(self) -> Shares { @pro_rata + @over_allotment }

pub fn Award.total(self) -> Shares {
  @by_right() + @minimum_stake + @minimum_check + @discretionary
}

pub spec fn total_of(award: Award) -> Int {
  award.pro_rata
    + award.over_allotment
    + award.minimum_stake
    + award.minimum_check
    + award.discretionary
}

pub spec fn by_right_of(award: Award) -> Int { award.pro_rata + award.over_allotment }

// What the first three passes, and the minimums of those listed before `at`, leave of the round.
pub spec fn left_at_turn(offered: Int, awards: [Award], at: Int) -> Int {
  require 0 <= at <= awards.size

  offered
    - awards.sum(award => by_right_of(award) + award.minimum_stake)
    - awards[..at].sum(award => award.minimum_check)
}

internal spec fn within_maximum_of(bid: Bid) -> Int { bid.requested - bid.above_maximum }

internal spec fn declined_by(bid: Bid) -> Int { max(bid.entitlement - bid.requested, 0) }

internal spec fn would_take_up(bid: Bid) -> Int {
  if bid.over_allotment_weight > 0 { max(bid.requested - bid.entitlement, 0) } else { 0 }
}

internal spec fn taker_of(bid: Bid) -> Taker {
  Taker { weight: bid.over_allotment_weight, wants: would_take_up(bid) }
}

internal spec fn is_fair_take_up(part: Int, bid: Bid, bids: [Bid]) -> Bool {
  takers = bids.map(other => taker_of(other))
  is_fair_part(part, taker_of(bid), takers, bids.sum(other => declined_by(other)))
}

// Returns an award for each bid. Each pass divides only what the earlier ones have left.
internal fn run(offered: Shares, bids: [Bid]) -> List<Award> {
  proved require bids.sum(bid => bid.entitlement) <= offered
  proved require bids.sum(bid => bid.requested) <= Int.max_value()
  proved require bids.sum(bid => bid.over_allotment_weight) <= Int.max_value()
  claim never panics
  spec unsold = offered - result.sum(award => total_of(award))
  claim result.size == bids.size and unsold >= 0
  claim every at, bid in bids { result[at].pro_rata == min(bid.requested, bid.entitlement) }
  claim result.sum(award => award.over_allotment)
    == min(bids.sum(bid => declined_by(bid)), bids.sum(bid => would_take_up(bid)))
  claim every at, bid in bids { result[at].over_allotment <= would_take_up(bid) }
  claim every at, bid in bids { is_fair_take_up(result[at].over_allotment, bid, bids) }
  claim every at, bid in bids { result[at].minimum_stake <= bid.needed_for_stake }
  claim every at, bid in bids { is_acceptable(bid, total_of(result[at]), unsold) }
  claim every at, bid in bids { is_turn(bid, result[at], left_at_turn(offered, result, at)) }
  claim every at, bid in bids { stops_at_maximum(bid, result[at]) }
  claim are_remainders_of(result, bids)

  // The lead is only cut if nothing is left for anyone who comes after them.
  claim every at, bid in bids {
    total_of(result[at]) >= min(bid.needed_for_stake, bid.requested)
      or ends_with_lead(result, offered)
  }

  pro_rata = bids.map(bid => exercised(bid))
  over_allotment = take_up_declined(bids)
  prove pro_rata.sum() + bids.sum(bid => declined_by(bid)) == bids.sum(bid => bid.entitlement)
  by_right = plus(pro_rata, over_allotment)
  prove by_right.sum() <= offered

  minimum_stake = top_up_lead(offered - by_right.sum(), bids, by_right)
  with_lead = plus(by_right, minimum_stake)
  prove with_lead.sum() <= offered

  minimum_check = admit_newcomers(offered - with_lead.sum(), bids)
  with_newcomers = plus(with_lead, minimum_check)
  prove with_newcomers.sum() <= offered

  discretionary = share_remainder(offered - with_newcomers.sum(), bids, with_newcomers)

  awards = List.filled_by(bids.size, at => Award {
    pro_rata: pro_rata[at],
    over_allotment: over_allotment[at],
    minimum_stake: minimum_stake[at],
    minimum_check: minimum_check[at],
    discretionary: discretionary[at],
  })

  prove every at in 0..bids.size {
    total_of(awards[at]) == with_newcomers[at] + discretionary[at]
  }

  prove awards.map(award => by_right_of(award)) == by_right
  prove awards.map(award => award.minimum_stake) == minimum_stake
  prove awards.map(award => award.discretionary) == discretionary
  prove range_list(0, bids.size).map(at => still_wanted_by(bids[at], before_remainder(awards[at])))
    == range_list(0, bids.size).map(at => still_wanted_by(bids[at], with_newcomers[at]))
  prove are_remainders_of(awards, bids)
  proof totals_add_up(awards, with_newcomers, discretionary)
  spec left = offered - with_newcomers.sum() - discretionary.sum()
  prove every at, bid in bids {
    is_acceptable(bid, with_newcomers[at] + discretionary[at], left)
  }

  prove if with_lead.sum() == offered {
    every at in 0..bids.size { minimum_check[at] == 0 and discretionary[at] == 0 }
  }

  proof turns_are_kept(offered, bids, awards, with_lead, minimum_check)

  // These two halves make the lead's claim several times quicker to prove.
  prove if with_lead.sum() == offered { ends_with_lead(awards, offered) }
  prove every at, bid in bids {
    with_lead.sum() == offered or total_of(awards[at]) >= min(bid.needed_for_stake, bid.requested)
  }

  awards
}

// Rights and the lead's stake took the whole round.
internal spec fn ends_with_lead(awards: [Award], offered: Int) -> Bool {
  awards.sum(award => by_right_of(award)) + awards.sum(award => award.minimum_stake) == offered
    and every award in awards { award.minimum_check == 0 and award.discretionary == 0 }
}

internal spec fn are_remainders_of(awards: [Award], bids: [Bid]) -> Bool {
  awards.size == bids.size
    and meet_same_fraction(
      awards.map(award => award.discretionary),
      range_list(0, bids.size).map(at => still_wanted_by(bids[at], before_remainder(awards[at]))),
    )
}

pub spec fn before_remainder(award: Award) -> Int { total_of(award) - award.discretionary }

internal spec fn still_wanted_by(bid: Bid, granted: Int) -> Int {
  if granted < bid.minimum { 0 } else { max(within_maximum_of(bid) - granted, 0) }
}

pub spec fn meet_same_fraction(parts: [Int], wants: [Int]) -> Bool {
  parts.size == wants.size and every at, part in parts {
    part <= wants[at] and is_fraction(part, wants[at], parts.sum(), wants.sum())
  }
}

// Passes 4 and 5 take nobody past the maximum.
internal spec fn stops_at_maximum(bid: Bid, award: Award) -> Bool {
  total_of(award) <= max(within_maximum_of(bid), by_right_of(award) + award.minimum_stake)
}

// A newcomer gets their minimum in pass 4 if it fits in what's `left` and in the maximum, and
// otherwise nothing at all.
internal spec fn is_turn(bid: Bid, award: Award, left: Int) -> Bool {
  left >= 0
    and award.minimum_check == admitted_with(bid, left)
    and (award.minimum_check == bid.minimum or total_of(award) == 0)
}

spec fn admitted_with(bid: Bid, left: Int) -> Int {
  if bid.minimum <= min(within_maximum_of(bid), left) { bid.minimum } else { 0 }
}

internal spec fn is_acceptable(bid: Bid, shares: Int, unsold: Int) -> Bool {
  is_left_out = shares == 0 and (bid.minimum > unsold or bid.minimum > within_maximum_of(bid))
  shares <= bid.requested
    and (shares == 0 or shares >= bid.minimum)
    and (unsold == 0 or shares >= within_maximum_of(bid) or is_left_out)
}

// Runs just the first two passes, and returns what each bid gets in both.
internal fn shares_by_right(bids: [Bid]) -> List<Shares> {
  proved require bids.sum(bid => bid.entitlement) <= Int.max_value()
  proved require bids.sum(bid => bid.over_allotment_weight) <= Int.max_value()
  claim never panics
  claim are_rights_of(result, bids) and result.sum() <= bids.sum(bid => bid.entitlement)

  pro_rata = bids.map(bid => exercised(bid))
  prove pro_rata.sum() + bids.sum(bid => declined_by(bid)) == bids.sum(bid => bid.entitlement)
  plus(pro_rata, take_up_declined(bids))
}

internal spec fn are_rights_of(shares: [Shares], bids: [Bid]) -> Bool {
  shares.size == bids.size
    and shares.sum()
      == bids.sum(bid => min(bid.requested, bid.entitlement))
        + min(bids.sum(bid => declined_by(bid)), bids.sum(bid => would_take_up(bid)))
    and every at, bid in bids {
      taken_up = shares[at] - min(bid.requested, bid.entitlement)
      0 <= taken_up <= would_take_up(bid) and is_fair_take_up(taken_up, bid, bids)
    }
}

fn exercised(bid: Bid) -> Shares { min(bid.requested, bid.entitlement) }

// Only entitlements that went unused are on offer here, and not the part of the round that nobody
// had a right to.
fn take_up_declined(bids: [Bid]) -> List<Shares> {
  proved require bids.sum(bid => bid.entitlement) <= Int.max_value()
  proved require bids.sum(bid => bid.over_allotment_weight) <= Int.max_value()
  claim never panics
  claim result.size == bids.size
  claim every at, bid in bids { result[at] <= would_take_up(bid) }
  claim every at, bid in bids { is_fair_take_up(result[at], bid, bids) }
  claim result.sum() == min(bids.sum(bid => declined_by(bid)), bids.sum(bid => would_take_up(bid)))

  declined = bids.sum(bid => bid.entitlement - exercised(bid))
  takers = bids.map(bid => Taker {
    weight: bid.over_allotment_weight,
    wants: if bid.over_allotment_weight > 0 { bid.requested - exercised(bid) } else { 0 },
  })

  prove takers == bids.map(bid => taker_of(bid))
  prove declined == bids.sum(bid => declined_by(bid))
  apportion(declined, takers)
}

// What the lead has bought by right counts toward their stake.
fn top_up_lead(pool: Shares, bids: [Bid], granted: [Shares]) -> List<Shares> {
  require granted.size == bids.size
  proved require bids.sum(bid => bid.requested) <= Int.max_value()
  claim never panics
  claim result.size == bids.size and result.sum() <= pool
  claim every at, bid in bids {
    lacking = max(min(bid.needed_for_stake, bid.requested) - granted[at], 0)
    result[at] <= lacking and (result[at] == lacking or result.sum() == pool)
  }

  wants: List<Shares> = List.filled_by(bids.size, at => {
    max(min(bids[at].needed_for_stake, bids[at].requested) - granted[at], 0)
  })

  prove wants.sum() <= bids.sum(bid => bid.requested)
  scale_back(pool, wants)
}

// Goes in the order of the list, and passes over anyone whose minimum doesn't fit.
fn admit_newcomers(pool: Shares, bids: [Bid]) -> List<Shares> {
  claim result.size == bids.size and result.sum() <= pool
  claim every at, bid in bids { is_admission(bid, result[at], pool - result.sum()) }
  claim every at, bid in bids { result[at] == admitted_with(bid, pool - result[..at].sum()) }

  var admitted = List<Shares>(), left = pool
  for at, bid in bids {
    invariant admitted.size == at and left >= 0 and admitted.sum() + left == pool

    // What's left only shrinks, so a minimum that didn't fit earlier still doesn't.
    invariant every i in 0..at { is_admission(bids[i], admitted[i], left) }

    shares = if bid.minimum <= min(bid.within_maximum(), left) { bid.minimum } else { 0 }
    admitted.push(shares)
    left -= shares
  }

  admitted
}

spec fn is_admission(bid: Bid, shares: Int, left: Int) -> Bool {
  most = within_maximum_of(bid)
  shares == bid.minimum <= most or (shares == 0 and bid.minimum > min(most, left))
}

// A newcomer who didn't get their minimum takes no part, and nor does a holder whose rights have
// reached the maximum.
fn share_remainder(pool: Shares, bids: [Bid], granted: [Shares]) -> List<Shares> {
  require granted.size == bids.size
  proved require every at, bid in bids { granted[at] <= bid.requested }
  proved require bids.sum(bid => bid.requested) <= Int.max_value()
  claim never panics
  claim result.size == bids.size and result.sum() <= pool
  claim every at, bid in bids {
    lacking = still_wanted_by(bid, granted[at])
    result[at] <= lacking and (result[at] == lacking or result.sum() == pool)
  }

  claim meet_same_fraction(
    result,
    range_list(0, bids.size).map(at => still_wanted_by(bids[at], granted[at])),
  )

  wants: List<Shares> = List.filled_by(bids.size, at => {
    if granted[at] < bids[at].minimum { 0 } else { max(bids[at].within_maximum() - granted[at], 0) }
  })

  prove wants == range_list(0, bids.size).map(at => still_wanted_by(bids[at], granted[at]))
  prove wants.sum() <= bids.sum(bid => bid.requested)
  scale_back(pool, wants)
}

fn plus(a: [Shares], b: [Shares]) -> List<Shares> {
  require a.size == b.size
  proved require a.sum() + b.sum() <= Int.max_value()
  claim never panics
  claim result.size == a.size and result.sum() == a.sum() + b.sum()
  claim every at in 0..a.size { result[at] == a[at] + b[at] }

  List.filled_by(a.size, at => a[at] + b[at])
}

proof fn totals_add_up(awards: [Award], a: [Shares], b: [Shares]) {
  require a.size == awards.size and b.size == awards.size
  require every at in 0..awards.size { total_of(awards[at]) == a[at] + b[at] }
  claim awards.sum(award => total_of(award)) == a.sum() + b.sum()

  if awards.size > 0 { totals_add_up(awards[1..], a[1..], b[1..]) }
}

proof fn turns_are_kept(
  offered: Int,
  bids: [Bid],
  awards: [Award],
  with_lead: [Shares],
  admitted: [Shares],
) {
  spec pool = offered - with_lead.sum()

  require awards.size == bids.size and with_lead.size == bids.size and admitted.size == bids.size
  require admitted.sum() <= pool
  require every at, award in awards {
    with_lead[at] == by_right_of(award) + award.minimum_stake
      and admitted[at] == award.minimum_check
  }

  require every at, bid in bids {
    admitted[at] == admitted_with(bid, pool - admitted[..at].sum())
  }

  require every at, bid in bids { admitted[at] == bid.minimum or total_of(awards[at]) == 0 }

  claim every at, bid in bids { is_turn(bid, awards[at], left_at_turn(offered, awards, at)) }
}
