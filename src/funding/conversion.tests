import random
import ./allocation { allocate }
import ./model
import ./money { Amount }
import ./round { Cap, Percent }
import ./samples { most_money, round_of, safe }

fn converted(convertibles: List<Convertible>, price: Price = 1) -> List<(Shares, Term)> {
  allocate(round_of([], price, convertibles)).conversions.map(each => (each.shares, each.by))
}

test "each convertible gets the best of its terms, and a tie isn't put down to the cap" {
  convertibles = [
    safe("A", 101),
    safe("B", 100, discount: 20),
    safe("C", 100, discount: 20, cap: :pre_money(4000)),
    safe("D", 100, discount: 20, cap: :pre_money(6400)),
    safe("E", 100, cap: :post_money(1_000_000)),
  ]

  expect converted(convertibles, price: 2)
    == [(50, :price), (62, :discount), (100, :cap), (62, :discount), (50, :price)]

  outcome = allocate(round_of([], price: 2, convertibles: convertibles))
  expect outcome.capitalization == 4324 and outcome.amount_raised == 0
  expect outcome.shares_unsold == 1000
  expect outcome.conversions[0] == Conversion { name: "A", amount: 101, shares: 50, by: :price }
}

test "nor is a fraction of a share that's rounded away" {
  expect converted([safe("D", 100, discount: 20, cap: :pre_money(6360))], price: 2)
    == [(62, :discount)]
}

test "a discounted price isn't rounded" {
  terms = round_of([], price: 0.000003, convertibles: [safe("A", 0.01, discount: 50)])
  expect allocate(terms).conversions[0].shares == 6666
}

test "other convertibles can make a post-money cap the better term" {
  sam = safe("Sam", 400, cap: :post_money(4800))
  expect converted([sam]) == [(400, :price)]

  all = [sam, safe("Uma", 500, cap: :post_money(2500)), safe("Nia", 300, cap: :pre_money(2000))]
  expect converted(all) == [(534, :cap), (1283, :cap), (600, :cap)]
  expect allocate(round_of([], convertibles: all)).capitalization == 6417
}

test "the largest capitalization that fits is used" {
  sam = safe("Sam", 500_000, cap: :post_money(5_000_000))
  terms = FundingRound { ..round_of([], 2, [sam]), shares_outstanding: 9_000_000 }
  expect shares_after_converting(terms, 9_999_999) == 9_999_999
  expect allocate(terms).capitalization == 10_000_000
}

test "the convertibles may take 90% of the company, but no more" {
  terms = round_of([], convertibles: [safe("Sam", 900, cap: :post_money(1000))])
  expect allocate(terms).capitalization == 40_000
  expect allocate(terms).conversions[0].shares == 36_000
  expect converted([safe("Sam", 901, cap: :post_money(1000))]) fails :convertibles_take_too_much

  expect converted([safe("Sam", 35_999), safe("Uma", 1.99)]) == [(35_999, :price), (1, :price)]
  expect converted([safe("Sam", 35_999), safe("Uma", 2)]) fails :convertibles_take_too_much
}

test "so a convertible with more shares than can be counted takes too much" {
  vast = safe("Sam", most_money, discount: 99.9999, cap: :post_money(0.01))
  expect converted([vast], price: 0.000001) fails :convertibles_take_too_much
}

test "the convertibles' cents have to be countable" {
  price = money.UnitAmount.units(Int.max_value())
  expect converted([safe("Sam", most_money - 0.01), safe("Uma", 0.01)], price)
    == [(9999, :price), (0, :price)]
  expect converted([safe("Sam", most_money), safe("Uma", 0.01)], price) fails :too_large
}

test "so does the limit plus the round, but only if there are convertibles" {
  terms = FundingRound {
    ..round_of([], convertibles: [safe("Sam", 900, cap: :post_money(1000))]),
    shares_outstanding: Int.max_value() / 10,
    shares_offered: 7,
  }

  expect allocate(terms).capitalization == Int.max_value() - 7
  expect allocate(FundingRound { ..terms, shares_offered: 8 }) fails :too_large

  plain = FundingRound { ..terms, shares_offered: 8, convertibles: [] }
  expect allocate(plain).capitalization == terms.shares_outstanding
}

// With so few shares, rounding decides which capitalizations fit, and many rounds are near 90%.
test "a tiny company has the capitalization that the plain model finds, or is refused" {
  var rng = random.new(1), refused = 0
  for _ in 0..1000 {
    convertibles = List.filled_by(rng.between(1, 8), _ => {
      valuation = Amount.units(rng.between(100, 5000))
      cap = if rng.chance(0.7) { Cap.post_money(valuation) } else { Cap.pre_money(valuation) }
      safe("Sam", Amount.units(rng.between(1, 600)), Percent(rng.below(3) * 20), cap)
    })

    terms = FundingRound { ..round_of([], 3, convertibles), shares_outstanding: rng.between(1, 20) }
    if model.expected_capitalization(terms) is some(expected) {
      expect allocate(terms).capitalization == expected
    } else {
      expect allocate(terms) fails :convertibles_take_too_much
      refused += 1
    }
  }

  expect 100 < refused < 900
}
