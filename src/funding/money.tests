test "a budget buys whole shares, and never more than it pays for" {
  expect shares_within(1000, 3) == 333
  expect shares_within(999, 3) == 333
  expect shares_within(2.99, 3) == 0
  expect shares_within(0.01, 0.000001) == 10_000
}

test "a minimum is rounded up to a whole share" {
  expect shares_worth(1000, 3) == 334
  expect shares_worth(999, 3) == 333
  expect shares_worth(0, 3) == 0
}

test "a bill is rounded up to a cent" {
  expect bill(3, 1.2345) == 3.71
  expect bill(200, 1.2345) == 246.90
  expect bill(1, 0.000001) == 0.01
  expect bill(0, 5) == 0
}

test "an answer that's too large is none" {
  expect shares_within(90_000_000_000_000_000, 0.000001) is none
  expect shares_worth(90_000_000_000_000_000, 0.000001) is none
  expect bill(Int.max_value(), 1) is none
}
