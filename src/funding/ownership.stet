// Works out who owns what.
pub module

import ./cap_table { converted_to, is_percent, listed_at }
import ./conversion { Conversion }
import ./money { Shares }
import ./passes { Award, total_of }
import ./round {
  FundingRound, Holding, Investor, Lead, Name, Percent, Role, SomeShares, hundred_percent,
}
import ./rules { held_by }
import ./spelling { are_distinct, key_of, matching_key }
import ./validity { is_countable }

// What someone owns after the round. The percentage is of the whole company, rounded down.
pub data Owner { name: Name, shares: Shares, percent: Percent }

// The outstanding shares that no investor holds.
pub data OtherHolders { shares: Shares, percent: Percent }

// What someone holds after the conversion, and before anyone buys.
internal data Holder { name: Name, shares: Shares }

// Returns each investor in order, and then each other holder of convertibles, as first written.
internal fn holders(round: FundingRound, conversions: [Conversion]) -> List<Holder> {
  spec listed = round.investors.sum(investor => held_by(investor))

  proved require are_distinct(round.investors.map(investor => investor.name))
  proved require is_countable(listed + conversions.sum(each => each.shares))
  claim never panics
  claim are_holders(result, round, conversions, conversions.size)
  claim are_distinct(result.map(holder => holder.name))
  claim result.sum(holder => holder.shares) == listed + conversions.sum(each => each.shares)

  var found = round.investors.map(each => Holder { name: each.name, shares: each.shares_held() })
  if conversions.is_empty() { return found }

  var places = Map<Text, Size>()
  for at, holder in found {
    invariant are_places(places, found, at)

    places[matching_key(holder.name)] = at
  }

  for at, conversion in conversions {
    invariant are_places(places, found, found.size)
    invariant are_holders(found, round, conversions, at)
    invariant found.sum(holder => holder.shares)
      == listed + conversions[..at].sum(each => each.shares)
    invariant every earlier in 0..at { places.has(key_of(conversions[earlier].name)) }

    prove cap_table.is_new_holder(round, conversions, at) == not places.has(key_of(conversion.name))
    key = matching_key(conversion.name)
    if places.get(key) is some(place) {
      found[place].shares += conversion.shares
    } else {
      places[key] = found.size
      found.push(Holder { name: conversion.name, shares: conversion.shares })
    }
  }

  found
}

internal spec fn are_holders(
  holders: [Holder],
  round: FundingRound,
  conversions: [Conversion],
  end: Int,
) -> Bool {
  0 <= end <= conversions.size
    and cap_table.names_holders(holders.map(holder => holder.name), round, conversions, end)
    and every at, holder in holders {
      holder.shares == listed_at(round, at) + converted_to(holder.name, conversions[..end])
    }
}

// The map finds just the holders before `end`, by their names.
spec fn are_places(places: Map<Text, Size>, holders: [Holder], end: Int) -> Bool {
  end <= holders.size
    and every at in 0..end {
      places.get(key_of(holders[at].name)) is some(place) and place == at
    }
    and every key, place in places { place < end and key_of(holders[place].name) == key }
}

// Returns the round as it would be written if the conversion had already happened.
internal fn as_converted(
  round: FundingRound,
  conversions: [Conversion],
  holders: [Holder],
) -> FundingRound {
  spec capitalization = round.shares_outstanding + conversions.sum(each => each.shares)

  proved require are_holders(holders, round, conversions, conversions.size)
  proved require holders.sum(holder => holder.shares) <= capitalization
    and is_countable(capitalization)
  claim never panics
  claim result == cap_table.as_converted(round, conversions)
  claim result.investors.sum(investor => held_by(investor)) <= capitalization

  investors = List.filled_by(round.investors.size, at => {
    investor = round.investors[at]
    Investor { ..investor, role: role_holding(investor, holders[at].shares) }
  })

  prove investors.sum(each => held_by(each)) <= holders[..investors.size].sum(each => each.shares)
  FundingRound {
    shares_outstanding: round.shares_outstanding + conversions.sum(each => each.shares),
    shares_offered: round.shares_offered,
    price: round.price,
    investors,
    maximum_shares: round.maximum_shares,
  }
}

fn role_holding(investor: Investor, shares: Shares) -> Role {
  holding = Holding { shares, right: investor.right() }
  match investor.role {
    :existing(_) => :existing(holding)
    :lead(lead) => :lead(Lead { ..lead, holding })

    // They keep their minimum, and have no right or stake that a holding would count toward.
    :newcomer(newcomer) => :newcomer(newcomer)
  }
}

// The first holders are the investors, and have an award each.
internal fn owners(holders: [Holder], awards: [Award], company_shares: SomeShares) -> List<Owner> {
  spec total = holders.sum(holder => holder.shares) + awards.sum(award => total_of(award))

  proved require awards.size <= holders.size and total <= company_shares
  claim never panics
  claim result.size == holders.size and result.sum(owner => owner.shares) == total
  claim every at, owner in result {
    bought = if at < awards.size { total_of(awards[at]) } else { 0 }
    owner.name == holders[at].name
      and owner.shares == holders[at].shares + bought
      and is_percent(owner.percent, owner.shares, company_shares)
  }

  List.filled_by(holders.size, at => {
    bought = if at < awards.size { awards[at].total() } else { 0 }
    shares = holders[at].shares + bought
    Owner { name: holders[at].name, shares, percent: percent_of(shares, company_shares) }
  })
}

internal fn other_holders(round: FundingRound, company_shares: SomeShares) -> OtherHolders {
  spec listed = round.investors.sum(investor => held_by(investor))

  proved require listed <= round.shares_outstanding <= company_shares
  claim never panics
  claim result.shares == round.shares_outstanding - listed
  claim is_percent(result.percent, result.shares, company_shares)

  // Without this step, it takes the longer search to show that the sum can't overflow.
  prove every investor in round.investors { investor.shares_held() == held_by(investor) }
  shares = round.shares_outstanding - round.investors.sum(investor => investor.shares_held())
  OtherHolders { shares, percent: percent_of(shares, company_shares) }
}

fn percent_of(shares: Shares, company_shares: SomeShares) -> Percent {
  proved require shares <= company_shares
  claim never panics
  claim is_percent(result, shares, company_shares)

  hundred_percent.mul_div(shares, company_shares, :floor)
    else panic("nobody holds more than the whole company")
}
