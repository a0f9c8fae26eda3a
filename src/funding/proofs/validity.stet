// Why no bill in a valid round is too large to count.
part of validity

internal proof fn each_request_is_countable(investors: [Investor]) {
  claim every investor in investors {
    0 <= cents_of(investor.request) <= investors.sum(each => cents_of(each.request))
  }
}

internal proof fn request_pays_for_its_shares(investor: Investor, price: Price) {
  claim costs_at_most(rules.requested_by(investor, price), price, cents_of(investor.request))

  if investor.request is :members(members) { members_pay_for_their_shares(members, price) }
}

internal proof fn members_pay_for_their_shares(members: [Member], price: Price) {
  claim members.sum(member => rules.affordable(member.commitment, price)) * price.units
    <= members.sum(member => member.commitment.units) * 10_000

  if members.size > 0 { members_pay_for_their_shares(members[1..], price) }
}
