// Shows that what each pass claims of its own shares adds up to a division of the round.
part of passes

proof fn passes_add_up(
  awards: [Award],
  offered: Int,
  bids: [Bid],
  rights: Rights,
  with_lead: [Shares],
  admissions: Admissions,
  with_newcomers: [Shares],
) {
  spec minimum_stake = awards.map(award => award.minimum_stake)
  spec minimum_check = awards.map(award => award.minimum_check)
  spec discretionary = awards.map(award => award.discretionary)

  require are_rights_of(rights, bids)
  require awards.map(award => award.pro_rata) == rights.pro_rata
  require awards.map(award => award.over_allotment) == rights.over_allotment
  require tops_up_lead(minimum_stake, offered - rights.total.sum(), bids, rights.total)
  require is_sum_of(with_lead, rights.total, minimum_stake)
  require admits_newcomers(admissions, offered - with_lead.sum(), bids)
  require minimum_check == admissions.shares
  require is_sum_of(with_newcomers, with_lead, minimum_check)
  require shares_remainder(discretionary, offered - with_newcomers.sum(), bids, with_newcomers)

  claim is_division(awards, offered, bids)
  claim are_reasons(admissions.turns, awards, offered, bids)

  prove every at, bid in bids { rights.total[at] <= bid.requested }
  prove every at, bid in bids { bid.minimum == 0 or with_lead[at] == 0 }
  prove awards.sum(award => award.over_allotment) == rights.over_allotment.sum()
  prove every at in 0..bids.size {
    total_of(awards[at]) == with_newcomers[at] + discretionary[at]
  }

  prove awards.map(award => by_right_of(award)) == rights.total
  prove range_list(0, bids.size).map(at => still_wanted_by(bids[at], before_remainder(awards[at])))
    == range_list(0, bids.size).map(at => still_wanted_by(bids[at], with_newcomers[at]))
  prove are_remainders_of(awards, bids)
  totals_add_up(awards, with_newcomers, discretionary)

  prove every at in 0..bids.size {
    minimum_check[at] <= minimum_check.sum() and discretionary[at] <= discretionary.sum()
  }

  prove if with_lead.sum() == offered {
    every at in 0..bids.size { minimum_check[at] == 0 and discretionary[at] == 0 }
  }

  turns_are_kept(offered, bids, awards, with_lead, minimum_check)

  // These two halves make the lead's claim several times quicker to prove.
  prove if with_lead.sum() == offered { ends_with_lead(awards, offered) }
  prove every at, bid in bids {
    with_lead.sum() == offered or total_of(awards[at]) >= min(bid.needed_for_stake, bid.requested)
  }
}

proof fn totals_add_up(awards: [Award], a: [Shares], b: [Shares]) {
  require a.size == awards.size and b.size == awards.size
  require every at in 0..awards.size { total_of(awards[at]) == a[at] + b[at] }
  claim awards.sum(award => total_of(award)) == a.sum() + b.sum()

  if awards.size > 0 { totals_add_up(awards[1..], a[1..], b[1..]) }
}

proof fn turns_are_kept(
  offered: Int,
  bids: [Bid],
  awards: [Award],
  with_lead: [Shares],
  admitted: [Shares],
) {
  spec pool = offered - with_lead.sum()

  require awards.size == bids.size and with_lead.size == bids.size and admitted.size == bids.size
  require admitted.sum() <= pool
  require every at, award in awards {
    with_lead[at] == by_right_of(award) + award.minimum_stake
      and admitted[at] == award.minimum_check
  }

  require every at, bid in bids {
    admitted[at] == admitted_with(bid, pool - admitted[..at].sum())
  }

  require every at, bid in bids { admitted[at] == bid.minimum or total_of(awards[at]) == 0 }

  claim every at, bid in bids { is_turn(bid, awards[at], left_at_turn(offered, awards, at)) }
  claim every at in 0..bids.size {
    left_at_turn(offered, awards, at) == pool - admitted[..at].sum()
  }
}
