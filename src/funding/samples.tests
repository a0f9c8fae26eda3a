// Short ways for tests to write a round, and to see what it gives.
import ./allocation { allocate }
import ./money { Amount, Money, Price, Shares, SomeMoney, UnitAmount }
import ./round {
  Cap, Convertible, Discount, FundingRound, Holding, Investor, Lead, Member, Name, Newcomer,
  Percent, Right, SomeShares, Stake,
}

pub const most_money: Money = Amount.units(Int.max_value())

// A company of 4,000 shares sells 1,000 more.
pub fn round_of(
  investors: List<Investor>,
  price: Price = 1,
  convertibles: List<Convertible> = [],
  maximum: SomeShares? = none,
) -> FundingRound {
  FundingRound {
    shares_outstanding: 4000,
    shares_offered: 1000,
    price,
    investors,
    convertibles,
    maximum_shares: maximum,
  }
}

pub fn safe(
  name: Name,
  amount: SomeMoney,
  discount: Discount = 0,
  cap: Cap? = none,
) -> Convertible {
  Convertible { name, amount, discount, cap }
}

pub fn holder(name: Name, request: Money, shares: Shares, right: Right) -> Investor {
  Investor { name, role: :existing(Holding { shares, right }), request: :amount(request) }
}

pub fn lead(name: Name, request: Money, stake: Stake, holding: Holding? = none) -> Investor {
  Investor { name, role: :lead(Lead { minimum_stake: stake, holding }), request: :amount(request) }
}

pub fn newcomer(name: Name, request: Money, minimum: Money) -> Investor {
  Investor { name, role: :newcomer(Newcomer { minimum_check: minimum }), request: :amount(request) }
}

pub fn members_of(commitments: [Money]) -> List<Member> {
  List.filled_by(commitments.size, at => Member {
    name: "Member {at}",
    commitment: commitments[at],
  })
}

pub fn new_group(name: Name, commitments: [Money], minimum: Money) -> Investor {
  Investor { ..newcomer(name, 0, minimum), request: :members(members_of(commitments)) }
}

// Al, Bo and Cy ask for 300 each, and Big for 5,100.
pub fn three_small_and_one_big() -> List<Investor> {
  ["Al", "Bo", "Cy"].map(name => newcomer(name, 300, minimum: 0))
    + [newcomer("Big", 5100, minimum: 0)]
}

// At a price of 3, Ann's minimum needs 334 shares, and Bo's fixed check only the 333 that it buys.
pub fn larger_request_and_fixed_check() -> List<Investor> {
  [newcomer("Ann", 2000, minimum: 1000), newcomer("Bo", 1000, minimum: 1000)]
}

pub fn shares_of(round: FundingRound) -> List<Shares> {
  allocate(round).allocations.map(allocation => allocation.shares)
}

// Sketches are for generated rounds. Their numbers are small and close together, so that passes
// compete for shares and ties are common.
pub type Few = Int where 1 <= it <= 60
pub type Quarters = Int where 0 <= it <= 160
pub type Points = Int where 0 <= it <= 40

pub type RoleSketch = existing(Few, Right) | lead(Points, Few?, Right) | newcomer(Few)

// The holder's number, the amount in 120ths of a dollar for each outstanding share, the discount,
// and whether any cap is post-money, with its size.
pub type ConvertibleSketch = (Points, Few, Points, (Bool, Few)?)

pub data RoundSketch {
  founders_hold: Few,
  offered: Few,
  price: Few,
  investors: List<(RoleSketch, Quarters, (Quarters, Quarters)?)>,
  convertibles: List<ConvertibleSketch>,
  maximum: Points?,  // One less than the maximum.
}

// Always gives a valid round. Of several leads, only the first is kept, and of the convertibles
// only four, since more could take over 90%.
pub fn round_from(sketch: RoundSketch) -> FundingRound {
  var investors = List<Investor>()
  for at, (role, quarters, partners) in sketch.investors {
    if role is :lead(_, _, _) and investors.any(other => other.role is :lead(_)) { continue }
    var investor = investor_from("Investor {at}", dollars(quarters), role)
    if partners is some((second, third)) {
      investor.request = :members(members_of([dollars(quarters), dollars(second), dollars(third)]))
    }

    investors.push(investor)
  }

  outstanding = sketch.founders_hold + investors.sum(investor => investor.shares_held())
  FundingRound {
    shares_outstanding: outstanding,
    shares_offered: sketch.offered * (1 + investors.size / 3),
    price: price_from(sketch.price),
    investors,
    convertibles: sketch.convertibles.first_items(4)
      .map(each => convertible_from(each, outstanding)),
    maximum_shares: sketch.maximum.map(points => points + 1),
  }
}

// Ways to write what comes before an investor's number.
pub const spellings: [Str] = [
  "Investor ",
  " INVESTOR ",
  "Investor\u{a0}",
  "In\u{ad}vestor \u{200e} ",
]

// It gets at most a fifth of the largest capitalization.
fn convertible_from(sketch: ConvertibleSketch, outstanding: Int) -> Convertible {
  (number, size, discount, cap) = sketch
  name = "{spellings[number / 5 % spellings.size]}{number % 5}"
  amount = Amount.units((outstanding * size * 100).ceil_div(120))
  safe(
    name,
    amount,
    Percent(discount),
    cap.map(((is_post_money, times)) => {
      if is_post_money {
        Cap.post_money(amount * (4 + times))
      } else {
        Cap.pre_money(amount * times)
      }
    }),
  )
}

fn investor_from(name: Name, request: Money, role: RoleSketch) -> Investor {
  match role {
    :existing(shares, right) => holder(name, request, shares, right)
    :lead(points, held, right) =>
      lead(name, request, Percent(points), held.map(shares => Holding { shares, right }))
    :newcomer(minimum) => newcomer(name, request, dollars(minimum - 1))
  }
}

pub fn price_from(steps: Few) -> Price { UnitAmount.units(500_000 + steps * 31_250) }

pub fn dollars(quarters: Quarters) -> Money { Amount.units(quarters * 25) }
