// Works out who owns what.
pub module

import unicode
import ./conversion { Conversion }
import ./money { Shares }
import ./round { FundingRound, Holding, Investor, Lead, Name, Role, SomeShares }

// What someone holds after the conversion, and before anyone buys.
internal data Holder { name: Name, shares: Shares }

// Returns each investor in order, and then each other holder of convertibles, as first written.
internal fn holders(round: FundingRound, conversions: [Conversion]) -> List<Holder> {
  var found = round.investors.map(each => Holder { name: each.name, shares: each.shares_held() })
  if conversions.is_empty() { return found }

  var places = Map<Text, Size>()
  for at, holder in found { places[unicode.name_key(holder.name)] = at }
  for conversion in conversions {
    key = unicode.name_key(conversion.name)
    if places.get(key) is some(place) {
      found[place].shares += conversion.shares
    } else {
      places[key] = found.size
      found.push(Holder { name: conversion.name, shares: conversion.shares })
    }
  }

  found
}

// Returns the round as it would be written if the conversion had already happened.
internal fn as_converted(
  round: FundingRound,
  capitalization: SomeShares,
  holders: [Holder],
) -> FundingRound {
  require holders.size >= round.investors.size

  FundingRound {
    shares_outstanding: capitalization,
    shares_offered: round.shares_offered,
    price: round.price,
    investors: List.filled_by(round.investors.size, at => {
      investor = round.investors[at]
      Investor { ..investor, role: role_holding(investor, holders[at].shares) }
    }),
  }
}

fn role_holding(investor: Investor, shares: Shares) -> Role {
  holding = Holding { shares, right: investor.right() }
  match investor.role {
    :existing(_) => :existing(holding)
    :lead(lead) => :lead(Lead { ..lead, holding })

    // They keep their minimum, and have no right or stake that a holding would count toward.
    :newcomer(newcomer) => :newcomer(newcomer)
  }
}
