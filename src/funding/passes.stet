// The successive passes that divide a round. They count in whole shares, and know nothing of money.
part pass_terms, proofs/passes

import ./apportion { Taker, apportion, is_fair_part, is_fraction, scale_back }
import ./money { Shares }

// One investor's request and standing. A field that doesn't apply to them is 0.
internal data Bid {
  requested: Shares,
  entitlement: Shares = 0,            // What their pro rata right lets them buy.
  over_allotment_weight: Shares = 0,  // Their holding, if they may take up what others decline.
  needed_for_stake: Shares = 0,       // What brings the lead up to their minimum stake.
  minimum: Shares = 0,                // A newcomer takes nothing rather than less than this.
  excess: Shares = 0,                 // What they ask for past the maximum. Only a right fills it.
}
  // Only a newcomer has a minimum, so no earlier pass can leave anyone with a part of theirs.
  where minimum == 0 or (entitlement == 0 and over_allotment_weight == 0 and needed_for_stake == 0),
    excess <= requested

internal fn Bid.within_maximum(self) -> Shares { @requested - @excess }

// The shares that one investor got in each pass, in the order that the passes run.
pub data Award {
  pro_rata: Shares,
  over_allotment: Shares,
  minimum_stake: Shares,
  minimum_check: Shares,
  discretionary: Shares,
}

pub fn Award.by_right(self) -> Shares { @pro_rata + @over_allotment }

pub fn Award.total(self) -> Shares {
  @by_right() + @minimum_stake + @minimum_check + @discretionary
}

// How an investor's turn in pass 4 went. Any case but the first is why a newcomer gets nothing.
internal type Turn =
  | admitted             // They get their minimum, which is 0 for anyone who has none.
  | asks_below_minimum   // Their own request doesn't reach it.
  | shut_out             // Their minimum needs more shares than the maximum.
  | passed_over(Shares)  // Their minimum needs more than these, which were all that was left.

// An award and a turn for each bid.
internal data Division { awards: List<Award>, turns: List<Turn> }

// What each bid gets in the first two passes, and in both together.
internal data Rights { pro_rata: List<Shares>, over_allotment: List<Shares>, total: List<Shares> }

// What each bid gets in pass 4, and why.
data Admissions { shares: List<Shares>, turns: List<Turn> }

// Each pass divides only what the earlier ones have left.
internal fn run(offered: Shares, bids: [Bid]) -> Division {
  proved require bids.sum(bid => bid.entitlement) <= offered
  proved require bids.sum(bid => bid.requested) <= Int.max_value()
  proved require bids.sum(bid => bid.over_allotment_weight) <= Int.max_value()
  claim never panics
  claim is_division(result.awards, offered, bids)
  claim are_reasons(result.turns, result.awards, offered, bids)

  rights = exercise_rights(bids)
  minimum_stake = top_up_lead(offered - rights.total.sum(), bids, rights.total)
  with_lead = plus(rights.total, minimum_stake)
  admissions = admit_newcomers(offered - with_lead.sum(), bids)
  with_newcomers = plus(with_lead, admissions.shares)
  discretionary = share_remainder(offered - with_newcomers.sum(), bids, with_newcomers)

  awards = awards_from(rights, minimum_stake, admissions.shares, discretionary)
  proof passes_add_up(awards, offered, bids, rights, with_lead, admissions, with_newcomers)
  Division { awards, turns: admissions.turns }
}

// Passes 1 and 2, which depend on none of the others.
internal fn exercise_rights(bids: [Bid]) -> Rights {
  proved require bids.sum(bid => bid.entitlement) <= Int.max_value()
  proved require bids.sum(bid => bid.over_allotment_weight) <= Int.max_value()
  claim never panics
  claim are_rights_of(result, bids) and result.total.sum() <= bids.sum(bid => bid.entitlement)

  pro_rata = bids.map(bid => exercised(bid))
  over_allotment = take_up_declined(bids)
  prove pro_rata.sum() + bids.sum(bid => declined_by(bid)) == bids.sum(bid => bid.entitlement)
  Rights { total: plus(pro_rata, over_allotment), pro_rata, over_allotment }
}

// Pass 1.
fn exercised(bid: Bid) -> Shares { min(bid.requested, bid.entitlement) }

// Pass 2. Only entitlements that went unused are on offer here, and not the part of the round that
// nobody had a right to.
fn take_up_declined(bids: [Bid]) -> List<Shares> {
  proved require bids.sum(bid => bid.entitlement) <= Int.max_value()
  proved require bids.sum(bid => bid.over_allotment_weight) <= Int.max_value()
  claim never panics
  claim is_take_up(result, bids)

  declined = bids.sum(bid => bid.entitlement - exercised(bid))
  takers = bids.map(bid => Taker {
    weight: bid.over_allotment_weight,
    wants: if bid.over_allotment_weight > 0 { bid.requested - exercised(bid) } else { 0 },
  })

  prove takers == bids.map(bid => taker_of(bid))
  prove declined == bids.sum(bid => declined_by(bid))
  apportion(declined, takers)
}

// Pass 3. What the lead has bought by right counts toward their stake.
fn top_up_lead(pool: Shares, bids: [Bid], granted: [Shares]) -> List<Shares> {
  require granted.size == bids.size
  proved require bids.sum(bid => bid.requested) <= Int.max_value()
  claim never panics
  claim tops_up_lead(result, pool, bids, granted)

  wants: List<Shares> = List.filled_by(bids.size, at => {
    max(min(bids[at].needed_for_stake, bids[at].requested) - granted[at], 0)
  })

  prove wants.sum() <= bids.sum(bid => bid.requested)
  scale_back(pool, wants)
}

// Pass 4. It goes in the order of the list, and passes over anyone whose minimum doesn't fit.
fn admit_newcomers(pool: Shares, bids: [Bid]) -> Admissions {
  claim admits_newcomers(result, pool, bids)

  var admitted = List<Shares>(), turns = List<Turn>(), left = pool
  for at, bid in bids {
    invariant admitted.size == turns.size == at and left >= 0 and admitted.sum() + left == pool
    invariant every i in 0..at { is_reason(turns[i], bids[i], pool - admitted[..i].sum()) }

    // What's left only shrinks, so a minimum that didn't fit earlier still doesn't.
    invariant every i in 0..at { is_admission(bids[i], admitted[i], left) }

    turn = turn_of(bid, left)
    shares = if turn is :admitted { bid.minimum } else { 0 }
    admitted.push(shares)
    turns.push(turn)
    left -= shares
  }

  Admissions { shares: admitted, turns }
}

// Where several reasons apply, the newcomer is given the first.
fn turn_of(bid: Bid, left: Shares) -> Turn {
  if bid.minimum > bid.requested { return :asks_below_minimum }
  if bid.minimum > bid.within_maximum() { return :shut_out }
  if bid.minimum > left { return :passed_over(left) }
  :admitted
}

// Pass 5. A newcomer who didn't get their minimum takes no part, and nor does a holder whose rights
// have reached the maximum.
fn share_remainder(pool: Shares, bids: [Bid], granted: [Shares]) -> List<Shares> {
  require granted.size == bids.size
  proved require every at, bid in bids { granted[at] <= bid.requested }
  proved require bids.sum(bid => bid.requested) <= Int.max_value()
  claim never panics
  claim shares_remainder(result, pool, bids, granted)

  wants: List<Shares> = List.filled_by(bids.size, at => {
    if granted[at] < bids[at].minimum { 0 } else { max(bids[at].within_maximum() - granted[at], 0) }
  })

  prove wants == range_list(0, bids.size).map(at => still_wanted_by(bids[at], granted[at]))
  prove wants.sum() <= bids.sum(bid => bid.requested)
  scale_back(pool, wants)
}

fn plus(a: [Shares], b: [Shares]) -> List<Shares> {
  require a.size == b.size
  proved require a.sum() + b.sum() <= Int.max_value()
  claim never panics
  claim is_sum_of(result, a, b)

  List.filled_by(a.size, at => a[at] + b[at])
}

fn awards_from(
  rights: Rights,
  minimum_stake: [Shares],
  minimum_check: [Shares],
  discretionary: [Shares],
) -> List<Award> {
  require rights.pro_rata.size == rights.over_allotment.size == discretionary.size
  require minimum_stake.size == minimum_check.size == discretionary.size
  claim result.map(award => award.pro_rata) == rights.pro_rata
  claim result.map(award => award.over_allotment) == rights.over_allotment
  claim result.map(award => award.minimum_stake) == minimum_stake
  claim result.map(award => award.minimum_check) == minimum_check
  claim result.map(award => award.discretionary) == discretionary

  List.filled_by(discretionary.size, at => Award {
    pro_rata: rights.pro_rata[at],
    over_allotment: rights.over_allotment[at],
    minimum_stake: minimum_stake[at],
    minimum_check: minimum_check[at],
    discretionary: discretionary[at],
  })
}
