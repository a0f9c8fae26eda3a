// Divides what a group was allocated among its members.
import ./apportion { is_fraction, scale_back }
import ./money { Money, Price, Shares, costs_at_least, costs_at_most, is_bill_for }
import ./round { Member, Name }
import ./rules { affordable }

pub data Portion { name: Name, shares: Shares, amount_due: Money }

// The member stays within their commitment, and pays what their shares cost, to within a cent.
pub spec fn is_portion_of(portion: Portion, member: Member, price: Price) -> Bool {
  cents = portion.amount_due.units
  portion.name == member.name
    and portion.shares <= affordable(member.commitment, price)
    and portion.amount_due <= member.commitment
    and not costs_at_most(portion.shares, price, cents - 1)
    and not costs_at_least(portion.shares, price, cents + 1)
}

// Every member gets the same fraction of what they asked for, rounded up or down.
pub spec fn is_scaled_evenly(
  portions: [Portion],
  members: [Member],
  shares: Int,
  price: Price,
) -> Bool {
  requested = members.sum(member => affordable(member.commitment, price))
  portions.size == members.size and every at, member in members {
    is_fraction(portions[at].shares, affordable(member.commitment, price), shares, requested)
  }
}

// Scales every member back by the same fraction.
internal fn portions(members: [Member], group_shares: Shares, price: Price) -> List<Portion> {
  proved require group_shares <= members.sum(member => affordable(member.commitment, price))
  proved require members.sum(member => affordable(member.commitment, price)) <= Int.max_value()
  proved require costs_at_most(group_shares, price, Int.max_value())
  claim never panics
  claim result.size == members.size and result.sum(portion => portion.shares) == group_shares
  claim is_bill_for(result.sum(portion => portion.amount_due.units), group_shares, price)
  claim every at, member in members { is_portion_of(result[at], member, price) }
  claim is_scaled_evenly(result, members, group_shares, price)

  requested = members.map(member => {
    money.shares_within(member.commitment, price) else panic("the group's bid counted these")
  })

  prove requested == members.map(member => affordable(member.commitment, price))
  shares = scale_back(group_shares, requested)

  // Rounding up each member's bill would collect more than the group owes. So it's the running
  // total that's rounded, and each member pays what their shares add to it.
  var divided = List<Portion>(), shares_so_far = 0, billed: Money = 0
  for at, member in members {
    invariant divided.size == at and divided.sum(portion => portion.shares) == shares_so_far
    invariant shares_so_far == shares[..at].sum()
    invariant divided.sum(portion => portion.amount_due.units) == billed.units
    invariant is_bill_for(billed.units, shares_so_far, price)
    invariant every i in 0..at { divided[i].shares == shares[i] }
    invariant every i in 0..at { is_portion_of(divided[i], members[i], price) }

    shares_so_far += shares[at]
    bill = money.bill(shares_so_far, price) else panic("a bill is at most the commitments")
    divided.push(Portion { name: member.name, shares: shares[at], amount_due: bill - billed })
    billed = bill
  }

  divided
}
