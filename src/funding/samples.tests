// Short ways for tests to write a round.
import ./money { Money, Price }
import ./round {
  FundingRound, Holding, Investor, Lead, Member, Name, Newcomer, Right, SomeShares, Stake,
}

// A company of 4,000 shares sells 1,000 more.
pub fn round_of(investors: List<Investor>, price: Price = 1) -> FundingRound {
  FundingRound { shares_outstanding: 4000, shares_offered: 1000, price, investors }
}

pub fn holder(name: Name, request: Money, shares: SomeShares, right: Right) -> Investor {
  Investor { name, role: :existing(Holding { shares, right }), request: :amount(request) }
}

pub fn lead(name: Name, request: Money, stake: Stake, holding: Holding? = none) -> Investor {
  Investor { name, role: :lead(Lead { minimum_stake: stake, holding }), request: :amount(request) }
}

pub fn newcomer(name: Name, request: Money, minimum: Money) -> Investor {
  Investor { name, role: :newcomer(Newcomer { minimum_check: minimum }), request: :amount(request) }
}

pub fn members_of(commitments: [Money]) -> List<Member> {
  List.filled_by(commitments.size, at => Member {
    name: "Member {at}",
    commitment: commitments[at],
  })
}

pub fn new_group(name: Name, commitments: [Money], minimum: Money) -> Investor {
  Investor { ..newcomer(name, 0, minimum), request: :members(members_of(commitments)) }
}
