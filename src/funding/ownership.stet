// Works out who owns what.
pub module

import unicode
import ./conversion { Conversion }
import ./money { Shares }
import ./passes { Award }
import ./round {
  FundingRound, Holding, Investor, Lead, Name, Percent, Role, SomeShares, hundred_percent,
}

// What someone owns after the round. The percentage is of the whole company, rounded down.
pub data Owner { name: Name, shares: Shares, percent: Percent }

// The outstanding shares that no investor holds.
pub data OtherHolders { shares: Shares, percent: Percent }

// What someone holds after the conversion, and before anyone buys.
internal data Holder { name: Name, shares: Shares }

// Returns each investor in order, and then each other holder of convertibles, as first written.
internal fn holders(round: FundingRound, conversions: [Conversion]) -> List<Holder> {
  var found = round.investors.map(each => Holder { name: each.name, shares: each.shares_held() })
  if conversions.is_empty() { return found }

  var places = Map<Text, Size>()
  for at, holder in found { places[unicode.name_key(holder.name)] = at }
  for conversion in conversions {
    key = unicode.name_key(conversion.name)
    if places.get(key) is some(place) {
      found[place].shares += conversion.shares
    } else {
      places[key] = found.size
      found.push(Holder { name: conversion.name, shares: conversion.shares })
    }
  }

  found
}

// Returns the round as it would be written if the conversion had already happened.
internal fn as_converted(
  round: FundingRound,
  capitalization: SomeShares,
  holders: [Holder],
) -> FundingRound {
  require holders.size >= round.investors.size

  FundingRound {
    shares_outstanding: capitalization,
    shares_offered: round.shares_offered,
    price: round.price,
    investors: List.filled_by(round.investors.size, at => {
      investor = round.investors[at]
      Investor { ..investor, role: role_holding(investor, holders[at].shares) }
    }),
  }
}

fn role_holding(investor: Investor, shares: Shares) -> Role {
  holding = Holding { shares, right: investor.right() }
  match investor.role {
    :existing(_) => :existing(holding)
    :lead(lead) => :lead(Lead { ..lead, holding })

    // They keep their minimum, and have no right or stake that a holding would count toward.
    :newcomer(newcomer) => :newcomer(newcomer)
  }
}

// The first holders are the investors, and have an award each.
internal fn owners(holders: [Holder], awards: [Award], company_shares: SomeShares) -> List<Owner> {
  List.filled_by(holders.size, at => {
    bought = if at < awards.size { awards[at].total() } else { 0 }
    shares = holders[at].shares + bought
    Owner { name: holders[at].name, shares, percent: percent_of(shares, company_shares) }
  })
}

internal fn other_holders(round: FundingRound, company_shares: SomeShares) -> OtherHolders {
  shares = round.shares_outstanding - round.investors.sum(investor => investor.shares_held())
  OtherHolders { shares, percent: percent_of(shares, company_shares) }
}

fn percent_of(shares: Shares, company_shares: SomeShares) -> Percent {
  hundred_percent.mul_div(shares, company_shares, :floor)
    else panic("nobody holds more than the whole company")
}
