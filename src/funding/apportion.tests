import ./samples { Few }

// Each taker is a weight and what they want.
fn shares_of(pool: Shares, takers: [(Shares, Shares)]) -> List<Shares> {
  apportion(pool, takers.map(((weight, wants)) => Taker { weight, wants }))
}

test "a pool is split by weight" { expect shares_of(100, [(3, 500), (1, 500)]) == [75, 25] }

test "odd shares go to the largest remainder, and then to whoever is first" {
  expect shares_of(10, [(1, 99), (2, 99)]) == [3, 7]
  expect shares_of(11, [(1, 99), (1, 99), (1, 99)]) == [4, 4, 3]
}

test "what one taker doesn't want goes to the others, again and again" {
  expect shares_of(100, [(1, 99), (1, 32), (1, 28), (1, 4)]) == [36, 32, 28, 4]
}

test "a pool that's larger than all wants isn't used up" {
  expect shares_of(100, [(1, 5), (9, 7), (4, 0), (0, 0)]) == [5, 7, 0, 0]
  expect shares_of(100, []) == []
}

test "the largest numbers don't overflow" {
  most = Int.max_value()
  expect shares_of(most, [(most - 1, most), (1, most)]) == [most - 1, 1]
}

test "nobody who wants more is behind anyone else by more than rounding" (
  pool: u8,
  takers: List<(Few, Few)>,
) {
  shares = apportion(pool, takers.map(((weight, wants)) => Taker { weight, wants }))
  for mine, (my_weight, wants) in takers {
    if shares[mine] == wants { continue }
    for theirs, (their_weight, _) in takers {
      expect (shares[mine] + 1) * their_weight > (shares[theirs] - 1) * my_weight
    }
  }
}
