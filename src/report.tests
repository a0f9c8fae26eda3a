import json
import ./funding/allocation { allocate }
import ./funding/lifelike { lifelike_round }
import ./funding/round { Investor, Percent }
import ./funding/samples {
  holder, lead, members_of, new_group, newcomer, round_of, safe, three_small_and_one_big,
}

fn report_on(round: FundingRound) -> Text { render(round, allocate(round)) }

// For a round without convertibles.
fn after_tables(report: Str) -> Text { report.split_text("\n\n").list()[3..].join("\n\n") }

test "the report lists investors, their members, the totals, each pass and who owns what" {
  investors = [
    holder("Ada", 500, shares: 400, right: :pro_rata),
    new_group("Club", [900, 300], minimum: 1000),
  ]
  expect report_on(round_of(investors, price: 2)) == """
    Investor    Requested  Shares  Amount due
    Ada               250     250      500.00
    Club              600     600    1,200.00
      Member 0                450      900.00
      Member 1                150      300.00
    Total             850     850    1,700.00
    Unsold                    150

    Shares by pass  Pro rata  Over-allotment  Minimum stake  Minimum check  Discretionary
    Ada                  100               -              -              -            150
    Club                   -               -              -            500            100

    After the round  Shares  Percent
    Ada                 650  13.4020
    Club                600  12.3711
    Other holders     3,600  74.2268
    Total             4,850

    """
}

test "the report begins with the conversions" {
  terms = FundingRound {
    shares_outstanding: 9_000_000,
    shares_offered: 2_000_000,
    price: 2,
    investors: [lead("Lee", 2_400_000, stake: 10), newcomer("Rest", 4_000_000, minimum: 0)],
    convertibles: [safe("Sam", 500_000, cap: :post_money(5_000_000))],
  }

  expect report_on(terms) == """
    Converting      Amount   By     Shares
    Sam         500,000.00  cap  1,000,000

    Investor  Requested     Shares    Amount due
    Lee       1,200,000  1,200,000  2,400,000.00
    Rest      2,000,000    800,000  1,600,000.00
    Total     3,200,000  2,000,000  4,000,000.00

    Shares by pass  Pro rata  Over-allotment  Minimum stake  Minimum check  Discretionary
    Lee                    -               -      1,200,000              -              -
    Rest                   -               -              -              -        800,000

    After the round      Shares  Percent
    Lee               1,200,000  10.0000
    Rest                800,000   6.6666
    Sam               1,000,000   8.3333
    Other holders     9,000,000  75.0000
    Total            12,000,000

    """
}

test "each conversion has its own line, and says which term it's by" {
  convertibles = [safe("Uma", 1000), safe("uma", 80, discount: 20), safe("Cy", 0.5)]
  expect report_on(round_of([], convertibles: convertibles)).starts_with("""
    Converting    Amount       By  Shares
    Uma         1,000.00    price   1,000
    uma            80.00  20% off     100
    Cy              0.50    price       0

    """)
}

test "a discount is given as a figure, so that one written the other way can be spotted" {
  convertibles = [
    safe("Sam", 1000, discount: 80),
    safe("Uma", 1000, discount: 20),
    safe("Vi", 1000, discount: 0.2),
    safe("Wu", 1000),
  ]

  terms = round_of([], convertibles: convertibles)
  expect allocate(terms).conversions.map(each => each.by)
    == [:discount, :discount, :discount, :price]
  expect report_on(terms).starts_with("""
    Converting    Amount        By  Shares
    Sam         1,000.00   80% off   5,000
    Uma         1,000.00   20% off   1,250
    Vi          1,000.00  0.2% off   1,002
    Wu          1,000.00     price   1,000

    """)
}

// Works out a row's shares from its own cells and the price, as a reader would.
fn expect_conversions_to_be_checkable(terms: FundingRound) {
  outcome = allocate(terms)
  rows = render(terms, outcome).lines()
  for at, conversion in outcome.conversions {
    cells = rows[at + 1].split_text("  ").map(cell => cell.trim()).filter(cell => cell != "")
    [amount, by, shares] = cells.last_items(3) else panic("a row has three cells after its name")
    if conversion.by is :cap {
      expect by == "cap"
      continue
    }

    off = if by == "price" { "0" } else { by.strip_suffix("% off") else panic("no figure: {by}") }
    expect not (off.contains(".") and (off.ends_with("0") or off.ends_with(".")))
    part_paid = 1_000_000 - json.decode<Percent>(off).units
    cents = i128(json.decode<Money>(amount.replace(",", "")).units)
    bought = cents * 10_000_000_000 / (i128(terms.price.units) * part_paid)
    expect shares == Int(bought).with_commas()
  }
}

test "shares that aren't by a cap can be worked out from their row" (seed: Int) {
  expect_conversions_to_be_checkable(lifelike_round(seed))
}

test "each promise that can't be kept is explained" {
  ada = holder("Ada", 1800, shares: 2400, right: :pro_rata)
  investors = [ada, lead("Lee", 300, stake: 10), newcomer("Nia", 999, minimum: 1000)]
  expect report_on(round_of(investors, price: 3)).ends_with("""
    Promises that can't all be kept:
    - Lee needs 500 shares to own 10% after a full round, and gets 100.
      Their own request doesn't cover that many.
      Adding 1,200.00 to their request would cover them.
      Even if it did, these holders would have to waive 100 shares in all:
        Ada would take 600 by right.
      That's a net figure: shares that one holder gives up and another takes up don't count.
    - Nia gets nothing: they ask for 999.00, which is 1.00 under their minimum.

    """)

  expect report_on(round_of([ada, lead("Lee", 1500, stake: 10)], price: 3)).ends_with("""
    - Lee needs 500 shares to own 10% after a full round, and gets 400.
      These holders would have to waive 100 shares in all:
        Ada takes 600 by right.
      That's a net figure: shares that one holder gives up and another takes up don't count.

    """)

  expect report_on(round_of([lead("Lee", 9000, stake: 50)]))
    .ends_with("  That's more than the whole round.\n")
}

test "a waiver is called a net figure, after the last holder" {
  terms = round_of([
    holder("Ada", 1000, shares: 1000, right: :over_allotment),
    holder("Bo", 250, shares: 1000, right: :pro_rata),
    lead("Lee", 600, stake: 12),
  ])

  expect allocate(terms).allocations.map(allocation => allocation.shares) == [250, 250, 500]
  expect after_tables(report_on(terms)) == """
    Promises that can't all be kept:
    - Lee needs 600 shares to own 12% after a full round, and gets 500.
      These holders would have to waive 100 shares in all:
        Ada takes 250 by right.
        Bo takes 250 by right.
      That's a net figure: shares that one holder gives up and another takes up don't count.

    """
}

test "a holder who could only take up waived shares is named, whatever the lead asks for" {
  holders = [
    holder("Bo", 500, shares: 2000, right: :pro_rata),
    holder("Tia", 1000, shares: 3, right: :over_allotment),
  ]

  expect after_tables(report_on(round_of(holders + [lead("Lee", 600, stake: 12)]))) == """
    Promises that can't all be kept:
    - Lee needs 600 shares to own 12% after a full round, and gets 500.
      These holders would have to waive 100 shares in all:
        Bo takes 500 by right.
        Tia may take up what others waive.
      That's a net figure: shares that one holder gives up and another takes up don't count.

    """

  expect report_on(round_of(holders + [lead("Lee", 550, stake: 12)]))
    .contains("    Bo would take 500 by right.\n    Tia may take up what others waive.\n")
}

test "a lead is told what to add to their request, and a group to any one commitment" {
  lee = lead("Lee", 1_500_000, stake: 10)
  rest = newcomer("Rest", 3_000_000, minimum: 0)
  terms = FundingRound {
    shares_outstanding: 7_200_000,
    shares_offered: 1_799_964,
    price: 1.6667,
    investors: [lee, rest],
  }

  expect after_tables(report_on(terms)) == """
    Promises that can't all be kept:
    - Lee needs 899,997 shares to own 10% after a full round, and gets 899,982.
      Their own request doesn't cover that many.
      Adding 25.00 to their request would cover them.

    """

  group = Investor { ..lee, request: :members(members_of([750_000, 750_000])) }
  expect report_on(FundingRound { ..terms, investors: [group, rest] })
    .ends_with("  Adding 25.01 to any one commitment would cover them.\n")

  club = new_group("Club", [3_000_000], minimum: 0)
  expect report_on(FundingRound { ..terms, investors: [club, lee] })
    .ends_with("  Adding 25.00 to their request would cover them.\n")
}

test "the top-up comes straight after its obstacle, even for a group with no members yet" {
  nobody = Investor { ..lead("Lee", 0, stake: 50), request: :members([]) }
  expect report_on(round_of([nobody])).ends_with("""
      Their own request doesn't cover that many.
      Adding 2,500.00 to any one commitment would cover them.
      That's more than the whole round.

    """)
}

test "a lead whose shares cost too much to count is told nothing to add" {
  terms = FundingRound { ..round_of([lead("Lee", 1, stake: 50)]), shares_outstanding: 1 << 62 }
  expect report_on(terms).ends_with("""
      Their own request doesn't cover that many.
      That's more than the whole round.

    """)
}

test "a group that falls short of its minimum is told what to add" {
  circle = new_group("Circle", [1000, 1000, 999.50], minimum: 3000)
  expect report_on(round_of([circle], price: 3)).ends_with("""
    Promises that can't all be kept:
    - Circle gets nothing: they ask for 2,999.50, which is 0.50 under their minimum.

    """)
}

test "a shortfall of thousands has its commas" {
  expect report_on(round_of([newcomer("Nia", 10_000, minimum: 25_000)])).ends_with(
    "- Nia gets nothing: they ask for 10,000.00, which is 15,000.00 under their minimum.\n"
  )
}

test "those who were passed over come after the tables, and before any conflicts" {
  investors = [newcomer("Small", 100, minimum: 100), newcomer("Big", 1000, minimum: 1000)]
  expect after_tables(report_on(round_of(investors))) == """
    Passed over:
    - Big needs 1,000 shares for their minimum, with 900 left at their turn.

    """

  crowded = [
    newcomer("Nia", 1, minimum: 2),
    newcomer("Big", 1000, minimum: 1000),
    newcomer("Ned", 1, minimum: 1),
    newcomer("Noa", 50, minimum: 20),
  ]

  expect after_tables(report_on(round_of(crowded))) == """
    Passed over:
    - Ned needs 1 share for their minimum, with 0 left at their turn.
    - Noa needs 20 shares for their minimum, with 0 left at their turn.

    Promises that can't all be kept:
    - Nia gets nothing: they ask for 1.00, which is 1.00 under their minimum.

    """
}

test "a request that's held back is shown in full, and listed after the tables" {
  report = report_on(round_of(three_small_and_one_big(), maximum: 300))
  expect report.contains("\nBig           5,100     250      250.00\nTotal         6,000   1,000 ")
  expect after_tables(report) == """
    Held back by the maximum of 300 shares:
    - Big asks for 5,100 shares, and gets 250.

    """
}

test "a minimum that needs more than the maximum is given as the reason for getting none" {
  investors = [
    newcomer("Cy", 500, minimum: 400),
    newcomer("Di", 500, minimum: 300),
    newcomer("Ed", 350, minimum: 400),
  ]

  expect after_tables(report_on(round_of(investors, maximum: 300))) == """
    Held back by the maximum of 300 shares:
    - Cy asks for 500 shares, and gets none: their minimum needs more than that maximum.
    - Di asks for 500 shares, and gets 300.

    Promises that can't all be kept:
    - Ed gets nothing: they ask for 350.00, which is 50.00 under their minimum.
      Also, their minimum buys 400 shares, which is more than the maximum of 300.

    """
}

test "a newcomer is only warned of the maximum if their minimum buys more whole shares" {
  ed = newcomer("Ed", 350, minimum: 400)
  expect report_on(round_of([ed], maximum: 400)).ends_with(" under their minimum.\n")
  expect report_on(round_of([ed])).ends_with(" under their minimum.\n")

  ann = newcomer("Ann", 20_000, minimum: 25_000)
  terms = FundingRound { ..round_of([ann], price: 1.8734), shares_offered: 100_000 }
  expect report_on(FundingRound { ..terms, maximum_shares: 13_344 })
    .ends_with(" 5,000.00 under their minimum.\n")
  expect report_on(FundingRound { ..terms, maximum_shares: 13_343 }).ends_with(
    "  Also, their minimum buys 13,344 shares, which is more than the maximum of 13,343.\n"
  )
}

test "those held back come after those passed over, and a full round isn't blamed on a minimum" {
  investors = [
    lead("Lee", 1000, stake: 20),
    newcomer("Big", 900, minimum: 0),
    newcomer("Ned", 900, minimum: 1),
  ]

  expect after_tables(report_on(round_of(investors, maximum: 1))) == """
    Passed over:
    - Ned needs 1 share for their minimum, with 0 left at their turn.

    Held back by the maximum of 1 share:
    - Big asks for 900 shares, and gets 0.

    """
}

test "a maximum of thousands has its commas, as do the shares" {
  terms = round_of([newcomer("Big", 5100, minimum: 0)], maximum: 1000)
  expect after_tables(report_on(terms)) == """
    Held back by the maximum of 1,000 shares:
    - Big asks for 5,100 shares, and gets 1,000.

    """
}

test "a holder whose rights pass the maximum is listed, though nothing was cut" {
  investors = [
    holder("Ada", 1000, shares: 400, right: :over_allotment),
    holder("Bo", 0, shares: 3600, right: :pro_rata),
  ]

  expect after_tables(report_on(round_of(investors, maximum: 100))) == """
    Above the maximum of 100 shares, by right:
    - Ada gets 1,000 shares.

    """
}

test "those above the maximum come just before those held back, and the lead isn't one" {
  investors = [holder("Ada", 900, shares: 2000, right: :pro_rata), lead("Lee", 500, stake: 10)]
  expect after_tables(report_on(round_of(investors, maximum: 100))) == """
    Above the maximum of 100 shares, by right:
    - Ada gets 500 shares.

    Held back by the maximum of 100 shares:
    - Ada asks for 900 shares, and gets 500.

    """

  crowded = round_of(investors + [newcomer("Ned", 1, minimum: 1)], maximum: 1)
  expect report_on(crowded).contains("at their turn.\n\nAbove the maximum of 1 share, by right:\n")
  expect not report_on(round_of(investors, maximum: 500)).contains("Above")
  expect not report_on(round_of(investors)).contains("Above")
}

test "a name can't forge a line of the report" {
  expect not report_on(round_of([lead("Lee\nForged", 1, stake: 50)])).contains("\nForged")
}

test "a name that ends in a right-to-left mark isn't garbled" {
  report = report_on(round_of([newcomer("\u{5d3}\u{5e0}\u{5d4}\u{200f}", 100, minimum: 200)]))
  expect report.contains("\n\u{5d3}\u{5e0}\u{5d4}  ")
  expect report.contains("\n- \u{5d3}\u{5e0}\u{5d4} gets nothing: ")
  expect not report.contains("\u{fffd}")
}

// Has a name in every kind of line that can hold one, and each name ends in `ending`.
fn report_with_names(ending: Str) -> Text {
  investors = [
    holder("Ada{ending}", 600, shares: 2400, right: :pro_rata),
    holder("Tia{ending}", 600, shares: 1, right: :over_allotment),
    lead("Lee{ending}", 500, stake: 10),
    newcomer("Nia{ending}", 100, minimum: 200),
    newcomer("Ned{ending}", 200, minimum: 200),
    newcomer("Big{ending}", 900, minimum: 0),
    newcomer("Cy{ending}", 900, minimum: 900),
  ]

  report_on(round_of(investors, maximum: 300))
}

fn expect_names_as_in_tables(text: Str) {
  report = report_with_names("{text}|")
  in_table = report.lines()[1].trim_prefix("Ada").cut_last('|').0
  expect after_tables(report) == after_tables(report_with_names("|")).replace("|", "{in_table}|")

  // A holder of a convertible is named once in the conversions, and once among the owners.
  converting = report_on(round_of([], convertibles: [safe("Sam{text}|", 1)]))
  expect converting.count("\nSam{in_table}|  ") == 2
}

test "any name is printed everywhere as it is in the tables" (text: Text) {
  expect_names_as_in_tables(text)
}

test "so is a name with any control character, direction mark or other invisible character" {
  for code in 0..0x2100 {
    c = Char.of(u32(code)) else continue
    if c.is_unsafe_to_print() or unicode.is_default_ignorable(c) {
      expect_names_as_in_tables("{c}")
    }
  }
}
