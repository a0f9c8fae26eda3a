// Describes a round: what's for sale, who holds what, and who asks for how much.
pub module

import json { Json }
import ./money { Money, Price, Shares, SomeMoney }
import ./spelling { are_distinct, is_blank, key_of, matching_key }
import ./validity

pub type Name = Text where not is_blank(it), "can't be blank"
pub type SomeShares = Int where it >= 1

pub type Percent = Decimal(4)
pub type Stake = Percent where 0 <= it <= 100, "must be a percentage from 0 to 100"
pub type Discount = Percent where 0 <= it < 100, "must be a percentage from 0 to under 100"

internal const hundred_percent: Percent = 100

pub data FundingRound {
  shares_outstanding: SomeShares,  // Before the round, including those of founders and staff.
  shares_offered: SomeShares,
  price: Price,
  investors: List<Investor>,  // In the founders' order of preference.
  convertibles: List<Convertible> = [],

  // The most to sell to any one investor but the lead. It never cuts a right.
  maximum_shares: SomeShares? = none,
}

pub FundingRound is Json

pub data Investor { name: Name, role: Role, request: Request }

// Any investor may be a group, whose members pool their money behind one name.
pub type Request = amount(Money) | members(List<Member>)

pub data Member { name: Name, commitment: Money }

pub type Role = existing(Holding) | lead(Lead) | newcomer(Newcomer)

// The shares may be 0 for someone who has a convertible, to give them a right by side letter.
pub data Holding { shares: Shares, right: Right }

// Whoever may take up what others decline also has the pro rata right.
pub type Right = no_right | pro_rata | over_allotment

// The stake is a percentage of the whole company after the round.
pub data Lead { minimum_stake: Stake, holding: Holding? = none }

pub data Newcomer { minimum_check: Money }

// A SAFE or a note, which becomes shares in this round. Its amount includes any interest.
pub data Convertible { name: Name, amount: SomeMoney, discount: Discount = 0, cap: Cap? = none }

// A valuation of the company with the converted shares, or without them.
pub type Cap = post_money(SomeMoney) | pre_money(SomeMoney)

pub fn Investor.holding(self) -> Holding? {
  match @role {
    :existing(holding) => holding
    :lead(lead) => lead.holding
    :newcomer(_) => none
  }
}

pub fn Investor.shares_held(self) -> Shares { @holding()?.shares else 0 }

pub fn Investor.right(self) -> Right { @holding()?.right else :no_right }

// For a group, it's the sum of the commitments.
internal fn Request.total(self) -> Money {
  proved require validity.is_countable(validity.cents_of(self))
  claim never panics
  claim result.units == validity.cents_of(self)

  match self {
    :amount(amount) => amount
    :members(members) => members.sum(member => member.commitment)
  }
}

pub type InvalidRound =
  | repeated_name(Text)
  | several_leads
  | empty_holding(Text)
  | holdings_exceed_outstanding
  | too_large
  | convertibles_take_too_much

pub InvalidRound is Shown {
  fn text(self) -> LogLine {
    match self {
      :repeated_name(name) => "{name} is listed twice"
      :several_leads => "a round can have only one lead"
      :empty_holding(name) => "{name} has a holding of 0 shares, and no convertible"
      :holdings_exceed_outstanding => "the investors hold more shares than are outstanding"
      :too_large => "the shares or the money add up to more than can be counted"
      :convertibles_take_too_much => "the convertibles would take over 90% of the company"
    }
  }
}

// Fails if the round contradicts itself.
internal fn FundingRound.validate(self) {
  claim never panics
  claim succeeds == validity.is_consistent(self)

  @reject_empty_holdings()
  reject_repeats(@investors.map(investor => investor.name))
  for at, investor in @investors {
    invariant every i in 0..at { validity.has_distinct_members(@investors[i]) }

    if investor.request is :members(members) { reject_repeats(members.map(member => member.name)) }
  }

  if @investors.count(investor => investor.role is :lead(_)) > 1 { fail InvalidRound.several_leads }
  if @investors.sum(investor => i128(investor.shares_held())) > @shares_outstanding {
    fail InvalidRound.holdings_exceed_outstanding
  }

  reject_too_large(i128(@shares_outstanding) + @shares_offered)
  proof validity.each_request_is_countable(@investors)
  requests = @investors.map(investor => i128(investor.request.cents()))
  prove requests == @investors.map(investor => validity.cents_of(investor.request))
  reject_too_large(requests.sum())
}

fn FundingRound.reject_empty_holdings(self) {
  claim never panics
  claim succeeds == every investor in @investors { validity.has_reason_for_holding(investor, self) }

  converting = Set.of(@convertibles.map(convertible => matching_key(convertible.name)))
  for investor in @investors {
    if investor.holding()?.shares == 0 and not converting.has(matching_key(investor.name)) {
      fail InvalidRound.empty_holding(investor.name)
    }
  }
}

fn Request.cents(self) -> Int {
  claim succeeds == validity.is_countable(validity.cents_of(self))
  claim if succeeds { result == validity.cents_of(self) }

  total: i128 = match self {
    :amount(amount) => amount.units
    :members(members) => members.sum(member => i128(member.commitment.units))
  }

  reject_too_large(total)
  Int(total)
}

fn reject_repeats(names: [Name]) {
  claim never panics
  claim succeeds == are_distinct(names)

  var seen = Set<Text>()
  for at, name in names {
    invariant are_distinct(names[..at])
    invariant every i in 0..at { seen.has(key_of(names[i])) }
    invariant every key in seen {
      any i in 0..at { key_of(names[i]) == key }
    }

    if not seen.add(matching_key(name)) { fail InvalidRound.repeated_name(name) }
  }
}

internal fn reject_too_large(total: i128) {
  if total > Int.max_value() { fail InvalidRound.too_large }
}
