// The terms that the claims on conversions and ownership use. None of this runs, and like
// rules.stet, it calls none of the library's functions.
pub module

import ./conversion { Conversion }
import ./money { Price, Shares }
import ./ownership { Owner }
import ./passes { total_of }
import ./round { Convertible, FundingRound, Holding, Investor, Lead, Name, Percent, Role }
import ./rules { held_by }
import ./spelling { is_same_name }
import ./validity { is_countable }

pub type Award = passes.Award

// The whole shares that the amount buys at the price less its discount, which is in millionths.
pub spec fn discounted_shares(convertible: Convertible, price: Price) -> Int {
  convertible.amount.units * 10_000 * 1_000_000
    / (price.units * (1_000_000 - convertible.discount.units))
}

pub spec fn capped_shares(convertible: Convertible, outstanding: Int, capitalization: Int) -> Int {
  match convertible.cap {
    some(:post_money(cap)) => convertible.amount.units * capitalization / cap.units
    some(:pre_money(cap)) => convertible.amount.units * outstanding / cap.units
    none => 0
  }
}

pub spec fn best_shares(convertible: Convertible, round: FundingRound, capitalization: Int) -> Int {
  max(
    discounted_shares(convertible, round.price),
    capped_shares(convertible, round.shares_outstanding, capitalization),
  )
}

pub spec fn converted_at(round: FundingRound, capitalization: Int) -> Int {
  round.convertibles.sum(convertible => best_shares(convertible, round, capitalization))
}

pub spec fn fits(round: FundingRound, capitalization: Int) -> Bool {
  round.shares_outstanding + converted_at(round, capitalization) == capitalization
}

pub spec fn is_largest_fit(round: FundingRound, capitalization: Int) -> Bool {
  limit = 10 * round.shares_outstanding
  capitalization <= limit
    and fits(round, capitalization)
    and every larger in capitalization + 1..=limit { not fits(round, larger) }
}

pub spec fn are_conversions(
  conversions: [Conversion],
  round: FundingRound,
  capitalization: Int,
) -> Bool {
  conversions.size == round.convertibles.size and every at, convertible in round.convertibles {
    is_conversion_of(conversions[at], convertible, round, capitalization)
  }
}

pub spec fn is_conversion_of(
  conversion: Conversion,
  convertible: Convertible,
  round: FundingRound,
  capitalization: Int,
) -> Bool {
  is_by_cap = conversion.shares > discounted_shares(convertible, round.price)
  conversion.name == convertible.name
    and conversion.amount == convertible.amount
    and conversion.shares == best_shares(convertible, round, capitalization)
    and match conversion.by {
      :cap => is_by_cap
      :discount => not is_by_cap and convertible.discount > 0
      :price => not is_by_cap and convertible.discount == 0
    }
}

pub spec fn converted_to(name: Name, conversions: [Conversion]) -> Int {
  conversions.sum(each => if is_same_name(each.name, name) { each.shares } else { 0 })
}

// The round as if the conversion came first. The company has the converted shares too, and so does
// each investor who could have a right or a stake. Nothing else changes.
pub spec fn as_converted(round: FundingRound, conversions: [Conversion]) -> FundingRound {
  require is_countable(round.shares_outstanding + conversions.sum(each => each.shares))
  require every investor in round.investors { is_countable(held_after(investor, conversions)) }

  FundingRound {
    shares_outstanding: round.shares_outstanding + conversions.sum(each => each.shares),
    shares_offered: round.shares_offered,
    price: round.price,
    investors: round.investors.map(investor => {
      Investor { ..investor, role: role_with(investor.role, held_after(investor, conversions)) }
    }),
    maximum_shares: round.maximum_shares,
  }
}

pub spec fn held_after(investor: Investor, conversions: [Conversion]) -> Int {
  held_by(investor) + converted_to(investor.name, conversions)
}

pub spec fn role_with(role: Role, shares: Shares) -> Role {
  match role {
    :existing(holding) => :existing(Holding { ..holding, shares })
    :lead(lead) =>
      :lead(Lead { ..lead, holding: Holding { shares, right: lead.holding?.right else :no_right } })
    :newcomer(_) => role
  }
}

// They're the investors in order, and then the other holders of the conversions before `end`, each
// as first written.
pub spec fn names_holders(
  names: [Name],
  round: FundingRound,
  conversions: [Conversion],
  end: Int,
) -> Bool {
  firsts = range_list(0, end).filter(at => is_new_holder(round, conversions, at))
  names.size == round.investors.size + firsts.size
    and every at, investor in round.investors { names[at] == investor.name }
    and every nth, at in firsts {
      0 <= at < conversions.size and names[round.investors.size + nth] == conversions[at].name
    }
}

pub spec fn is_new_holder(round: FundingRound, conversions: [Conversion], at: Int) -> Bool {
  0 <= at < conversions.size
    and every investor in round.investors { not is_same_name(investor.name, conversions[at].name) }
    and every earlier in 0..at {
      not is_same_name(conversions[earlier].name, conversions[at].name)
    }
}

// What the holder at that place in the list had before the conversion.
pub spec fn listed_at(round: FundingRound, at: Int) -> Int {
  if 0 <= at < round.investors.size { held_by(round.investors[at]) } else { 0 }
}

// Each has what they held, converted and bought.
pub spec fn are_owners(
  owners: [Owner],
  round: FundingRound,
  conversions: [Conversion],
  awards: [Award],
) -> Bool {
  names_holders(owners.map(owner => owner.name), round, conversions, conversions.size)
    and every at, owner in owners {
      bought = if at < awards.size { total_of(awards[at]) } else { 0 }
      owner.shares == listed_at(round, at) + converted_to(owner.name, conversions) + bought
    }
}

// Rounded down. A percentage's units are millionths of the company.
pub spec fn is_percent(percent: Percent, shares: Int, company_shares: Int) -> Bool {
  percent.units * company_shares <= shares * 1_000_000 < (percent.units + 1) * company_shares
}
