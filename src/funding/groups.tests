import ./samples { members_of }

fn divide(commitments: [Money], shares: Shares, price: Price) -> List<(Shares, Money)> {
  portions(members_of(commitments), shares, price)
    .map(portion => (portion.shares, portion.amount_due))
}

test "members are scaled back by the same fraction" {
  expect divide([600, 300, 100], 250, price: 2) == [(150, 300), (75, 150), (25, 50)]
}

test "the members' bills add up to the group's, to the cent" {
  expect divide([5, 5, 5], 3, price: 1.2345) == [(1, 1.24), (1, 1.23), (1, 1.24)]
}

test "a member who gets no share owes nothing" {
  expect divide([5, 1, 5], 8, price: 1.2345) == [(4, 4.94), (0, 0), (4, 4.94)]
  expect divide([5, 5], 0, price: 1.2345) == [(0, 0), (0, 0)]
}
