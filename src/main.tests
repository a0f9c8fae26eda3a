import server/scenarios { CommandResult, run_command }
import ./funding/allocation { Outcome }
import ./funding/maximum { HeldBack }
import ./funding/money { Money }
import ./funding/newcomers { PassedOver }
import ./funding/round { Investor, Member }
import ./funding/samples { holder, lead, new_group, newcomer, round_of, safe }

const seed: [u8] = embed "../examples/seed.json"
const small: [u8] = embed "../examples/small.json"
const readme: [u8] = embed "../README.md"
const converting: [u8] = embed "../examples/convertibles.json"

fn with_tool(scene: fn()) {
  files: [(Str, [u8])] = [("seed.json", seed)]
  scenarios.run(main, autostart: false, files: files, scene)
}

fn seed_with(before: Str, after: Str) -> Text { seed.utf8_lossy().replace(before, after) }

fn compact(output: Str) -> Text { output.words().list().join("") }

test "a round is read from a file or from standard input" with scenarios {
  with_tool(() => {
    ran = run_command("--json seed.json")
    expect ran.exit_code == 0
    expect run_command("--json", input: seed.utf8_lossy()) == ran

    allocations = json.decode<Outcome>(ran.stdout).allocations
    expect allocations.map(allocation => allocation.shares)
      == [432_000, 40_000, 1_320_000, 208_000, 0]
    expect allocations[3].members.map(portion => portion.amount_due) == [173_333.75, 86_666.25]
  })
}

fn is_in_readme(block: Str) -> Bool {
  indented = block.lines().map(line => if line.is_empty() { "\n" } else { "    {line}\n" })
  readme.contains(indented.join(""))
}

test "the README's first round, and its report, are just as it shows them" with scenarios {
  with_tool(() => {
    ran = run_command("", input: small.utf8_lossy())
    expect ran.exit_code == 0 and is_in_readme(small.utf8_lossy())
    expect is_in_readme("$ out/allot examples/small.json\n{ran.stdout}")
  })
}

test "it prints the report unless JSON is asked for" with scenarios {
  with_tool(() => {
    expect run_command("seed.json").stdout
      .contains("Total            2,560,000  2,000,000  2,500,000.00\n")
  })
}

test "each pass is printed under its own heading, and then who owns what" with scenarios {
  with_tool(() => {
    expect run_command("seed.json").stdout.ends_with("""
      Shares by pass   Pro rata  Over-allotment  Minimum stake  Minimum check  Discretionary
      First Fund        300,000          60,000              -              -         72,000
      Bo                 40,000               -              -              -              -
      Harbor Ventures         -               -      1,200,000              -        120,000
      Founders Circle         -               -              -        160,000         48,000
      Late Capital            -               -              -              -              -

      After the round      Shares  Percent
      First Fund        1,632,000  16.3200
      Bo                  440,000   4.4000
      Harbor Ventures   1,320,000  13.2000
      Founders Circle     208,000   2.0800
      Late Capital              0   0.0000
      Other holders     6,400,000  64.0000
      Total            10,000,000

      Passed over:
      - Late Capital needs 320,000 shares for their minimum, with 240,000 left at their turn.

      """)
  })
}

test "a promise that can't be kept exits with 3, and the allocation is still printed"
    with scenarios {
  with_tool(() => {
    ran = run_command("--json", input: seed_with(`stake": 12`, `stake": 18`))
    expect ran.exit_code == 3
    expect json.decode<Outcome>(ran.stdout).conflicts is [:stake_not_met(_)]
  })
}

test "the JSON has a top-up for a lead just if their request is too small" with scenarios {
  with_tool(() => {
    ran = run_command("--json", input: seed_with("1750000", "1399975"))
    expect ran.exit_code == 3
    expect compact(ran.stdout).contains(`"obstacles":["request_too_small"],"top_up":100025.00}`)

    outbid = seed_with(`stake": 12`, `stake": 18`).replace("1750000", "2250000")
    blocked = run_command("--json", input: outbid)
    expect blocked.exit_code == 3 and not blocked.stdout.contains("top_up")
  })
}

test "a request under its minimum exits with 3, and the JSON has the difference" with scenarios {
  with_tool(() => {
    ran = run_command("--json", input: seed_with(`"amount": 500000`, `"amount": 399999.50`))
    expect ran.exit_code == 3
    expect compact(ran.stdout).contains(
      `"conflicts":[{"minimum_above_request":{"newcomer":"LateCapital",`
        + `"amount_requested":399999.50,"minimum_check":400000.00,"top_up":0.50}}]`
    )
  })
}

test "the JSON always says who was passed over, which doesn't change the exit code" with scenarios {
  with_tool(() => {
    ran = run_command("--json seed.json")
    expect ran.exit_code == 0
    expect compact(ran.stdout).contains(
      `"passed_over":[{"newcomer":"LateCapital","shares_needed":320000,"shares_left":240000}]`
    )

    roomy = run_command("--json", input: seed_with("2000000", "3000000"))
    expect compact(roomy.stdout).contains(`"passed_over":[]`)
  })
}

// Each is a piece of the example, what it's changed to, and the message.
const mistakes: [(Str, Str, Str)] = [
  ("1.25", "0", `"price": must be more than 0`),
  ("2000000", "10.5", `"shares_offered": must be a whole number`),
  ("600000", "-1", `"investors[0].request.amount": can't be negative`),
  (`"Bo"`, `" "`, `"investors[1].name": can't be blank`),
  (`"Bo"`, `"\u200e"`, `"investors[1].name": can't be blank`),
  (`"Bo"`, `"first fund"`, `"first fund" is listed twice`),
  (`"Bo"`, `"First  Fund"`, `"First  Fund" is listed twice`),
  (`"shares": 400000`, `"shares": 0`, `"Bo" has a holding of 0 shares, and no convertible`),
  ("8000000", "1000", "the investors hold more shares than are outstanding"),
  (
    `"newcomer": {"minimum_check": 400000}`,
    `"lead": {"minimum_stake": 5}`,
    "a round can have only one lead",
  ),
  ("8000000", "9223372036854775807", "the shares or the money add up to more than can be counted"),
  (`12}`, `120}`, `"investors[2].role.lead.minimum_stake": must be a percentage from 0 to 100`),
  (
    `12}`,
    `12, "holdings": 1}`,
    `"investors[2].role.lead": line 13: holdings isn't allowed here. Did you mean holding?`,
  ),
]

test "a mistake in the round exits with 1, and says what it is" with scenarios {
  with_tool(() => {
    for (before, after, message) in mistakes {
      expect run_command("", input: seed_with(before, after))
        == CommandResult { exit_code: 1, stderr: "allot: {message}\n" }
    }
  })
}

fn seed_with_maximum(maximum: Str) -> Text {
  seed_with(`"price"`, `"maximum_shares": ` + maximum + `, "price"`)
}

test "a maximum has to be a whole number above 0" with scenarios {
  with_tool(() => {
    for (maximum, message) in [
      ("0", "must be at least 1"),
      ("-1", "must be at least 1"),
      ("2.5", "must be a whole number"),
    ] {
      expect run_command("", input: seed_with_maximum(maximum))
        == CommandResult { exit_code: 1, stderr: "allot: \"maximum_shares\": {message}\n" }
    }
  })
}

test "a maximum that only the lead's request exceeds changes nothing" with scenarios {
  with_tool(() => {
    expect run_command("", input: seed_with_maximum("480000")) == run_command("seed.json")

    ran = run_command("--json", input: seed_with_maximum("480000"))
    expect ran == run_command("--json seed.json")
    expect compact(ran.stdout).contains(`"held_back":[]`)
  })
}

test "the JSON says who is held back, which doesn't change the exit code" with scenarios {
  with_tool(() => {
    ran = run_command("--json", input: seed_with_maximum("300000"))
    expect ran.exit_code == 0
    expect compact(ran.stdout).contains(
      `"passed_over":[],"held_back":[{"name":"FirstFund","shares_requested":480000,"shares":360000},`
        + `{"name":"LateCapital","shares_requested":400000,"shares":0}]`
    )
  })
}

test "the JSON always says who is above the maximum, which doesn't change the exit code"
    with scenarios {
  with_tool(() => {
    ran = run_command("--json", input: seed_with_maximum("300000"))
    expect ran.exit_code == 0
    expect compact(ran.stdout).contains(`"above_maximum":[{"name":"FirstFund","shares":360000}]`)
    expect compact(run_command("--json seed.json").stdout).contains(`"above_maximum":[]`)
  })
}

test "an outcome that was saved without that list can still be read" with scenarios {
  with_tool(() => {
    saved = compact(run_command("--json seed.json").stdout)
    older = saved.replace(`,"above_maximum":[]`, "")
    expect older != saved and json.decode<Outcome>(older) == json.decode<Outcome>(saved)
  })
}

test "the JSON has the shares for a minimum just if they're more than the maximum" with scenarios {
  with_tool(() => {
    for (maximum, ending) in [("319999", `,"shares_for_minimum":320000}`), ("320000", "}")] {
      short = seed_with_maximum(maximum).replace(`"amount": 500000`, `"amount": 350000`)
      ran = run_command("--json", input: short)
      expect ran.exit_code == 3 and compact(ran.stdout).contains(`"top_up":50000.00` + ending)
    }
  })
}

// A round of 4,000 shares that has no investors, and a convertible of Sam's with these fields.
fn with_convertible(fields: Str) -> Text {
  `{"shares_outstanding": 4000, "shares_offered": 1000, "price": 1, "investors": [], `
    + `"convertibles": [{"name": "Sam", `
    + fields
    + "}]}"
}

test "the JSON has the capitalization and the conversions, even if there are none" with scenarios {
  with_tool(() => {
    ran = run_command(
      "--json",
      input: with_convertible(`"amount": 900, "cap": {"post_money": 1000}`),
    )
    expect ran.exit_code == 0
    expect compact(ran.stdout).contains(
      `"capitalization":40000,`
        + `"conversions":[{"name":"Sam","amount":900.00,"shares":36000,"by":"cap"}]`
    )

    expect compact(run_command("--json seed.json").stdout)
      .contains(`"capitalization":8000000,"conversions":[]`)
  })
}

test "the JSON says who owns what, with four places to each percentage" with scenarios {
  with_tool(() => {
    expect compact(run_command("--json seed.json").stdout).contains(
      `"ownership":[{"name":"FirstFund","shares":1632000,"percent":16.3200},`
        + `{"name":"Bo","shares":440000,"percent":4.4000},`
        + `{"name":"HarborVentures","shares":1320000,"percent":13.2000},`
        + `{"name":"FoundersCircle","shares":208000,"percent":2.0800},`
        + `{"name":"LateCapital","shares":0,"percent":0.0000}],`
        + `"other_holders":{"shares":6400000,"percent":64.0000}`
    )
  })
}

test "the example with convertibles has both caps, a discount and a side letter" with scenarios {
  with_tool(() => {
    ran = run_command("--json", input: converting.utf8_lossy())
    expect ran.exit_code == 0

    outcome = json.decode<Outcome>(ran.stdout)
    expect outcome.conversions.map(each => (each.shares, each.by))
      == [(1_000_000, :cap), (750_000, :cap), (250_000, :discount)]
    expect outcome.allocations[0].by_pass.pro_rata == 200_000
    expect outcome.ownership.map(owner => owner.shares) == [1_200_000, 2_550_000, 250_000]
  })
}

// Each is a convertible's fields, and the message.
const convertible_mistakes: [(Str, Str)] = [
  (
    `"amount": 901, "cap": {"post_money": 1000}`,
    "the convertibles would take over 90% of the company",
  ),
  (
    `"amount": 900, "discount": 100`,
    `"convertibles[0].discount": must be a percentage from 0 to under 100`,
  ),
  (
    `"amount": 900, "discount": -1`,
    `"convertibles[0].discount": must be a percentage from 0 to under 100`,
  ),
  (`"amount": 0`, `"convertibles[0].amount": must be more than 0`),
  (
    `"amount": 900, "cap": {"post_money": 0}`,
    `"convertibles[0].cap.post_money": must be more than 0`,
  ),
  (
    `"amount": 900, "cap": {"pre_money": 0}`,
    `"convertibles[0].cap.pre_money": must be more than 0`,
  ),
  (
    `"amount": 900, "discont": 20`,
    `"convertibles[0]": line 1: discont isn't allowed here. Did you mean discount?`,
  ),
  (`"amount": 900}, {"name": " ", "amount": 1`, `"convertibles[1].name": can't be blank`),
]

test "a mistake in a convertible exits with 1, and says what it is" with scenarios {
  with_tool(() => {
    for (fields, message) in convertible_mistakes {
      expect run_command("", input: with_convertible(fields))
        == CommandResult { exit_code: 1, stderr: "allot: {message}\n" }
    }
  })
}

test "a missing file or an unknown option exits with 2" with scenarios {
  with_tool(() => {
    expect run_command("none.json").exit_code == 2
    expect run_command("--nope").exit_code == 2
  })
}

fn outcome_of(round: FundingRound, exit_code: Int = 0) -> Outcome {
  ran = run_command("--json", input: json.encode(round))
  expect ran.exit_code == exit_code
  json.decode<Outcome>(ran.stdout)
}

test "a name with a sharp s is the same as one with a double s" with scenarios {
  with_tool(() => {
    anna = holder("Anna Weiß", 900, shares: 400, right: :pro_rata)
    investors = [anna, newcomer("Bo", 5000, minimum: 0)]
    outcome = outcome_of(round_of(investors, convertibles: [safe("ANNA WEISS", 1000)]))
    by_pass = outcome.allocations[0].by_pass
    expect by_pass.pro_rata == 280 and by_pass.discretionary == 79
    expect outcome.ownership.map(owner => owner.name) == ["Anna Weiß", "Bo"]
    expect outcome.ownership[0].shares == 1759

    twice = [newcomer("Anna Weiß", 1, minimum: 0), newcomer("Anna Weiss", 1, minimum: 0)]
    expect run_command("", input: json.encode(round_of(twice)))
      == CommandResult { exit_code: 1, stderr: "allot: \"Anna Weiss\" is listed twice\n" }
  })
}

test "a group of small members gets in for far less than its minimum, or drops out unreported"
    with scenarios {
  with_tool(() => {
    circle = new_group("Circle", List<Money>.filled(10, 100), minimum: 1000)
    allocation = outcome_of(round_of([circle], price: 51)).allocations[0]
    expect allocation.shares == 10 and allocation.amount_due == 510

    dear = outcome_of(round_of([circle], price: 101))
    expect dear.allocations[0].shares == 0
    expect dear.passed_over.is_empty() and dear.held_back.is_empty() and dear.conflicts.is_empty()
  })
}

test "a holder's shares are only taken up by right if they're listed as declining" with scenarios {
  with_tool(() => {
    ada = holder("Ada", 1000, shares: 400, right: :over_allotment)
    cy = newcomer("Cy", 900, minimum: 900)
    expect outcome_of(round_of([ada, cy])).allocations.map(each => each.shares) == [100, 900]

    outcome = outcome_of(round_of([ada, cy, holder("Bo", 0, shares: 3600, right: :pro_rata)]))
    expect outcome.allocations.map(each => each.shares) == [1000, 0, 0]
    expect outcome.passed_over
      == [PassedOver { newcomer: "Cy", shares_needed: 900, shares_left: 0 }]
  })
}

test "one person can pass the maximum through several groups" with scenarios {
  with_tool(() => {
    big = Member { name: "Big", commitment: 300 }
    groups = ["A", "B", "C"].map(name => {
      Investor { ..newcomer(name, 0, minimum: 0), request: :members([big]) }
    })

    outcome = outcome_of(round_of(groups + [newcomer("Al", 900, minimum: 0)], maximum: 300))
    expect outcome.allocations.map(each => each.shares) == [250, 250, 250, 250]
    expect outcome.held_back == [HeldBack { name: "Al", shares_requested: 900, shares: 250 }]
    expect outcome.above_maximum.is_empty()
  })
}

test "a group that's warned of the maximum may still get in after its top-up" with scenarios {
  with_tool(() => {
    short = new_group("Circle", [500, 500, 100], minimum: 1200)
    expect outcome_of(round_of([short], price: 3, maximum: 399), exit_code: 3).conflicts
        is [:minimum_above_request(above)]
      and above.top_up == 100
      and above.shares_for_minimum == 400

    raised = new_group("Circle", [500, 500, 200], minimum: 1200)
    circle = outcome_of(round_of([raised], price: 3, maximum: 399)).allocations[0]
    expect circle.shares == 398 and circle.by_pass.minimum_check == 398
    expect circle.amount_due == 1194
    expect circle.members.map(portion => portion.shares) == [166, 166, 66]
  })
}

test "one round has every section of the report" with scenarios {
  with_tool(() => {
    investors = [
      holder("Ada", 2000, shares: 1200, right: :over_allotment),
      holder("Bo", 0, shares: 800, right: :pro_rata),
      lead("Lee", 1000, stake: 12),
      newcomer("Cy", 800, minimum: 600),
      newcomer("Di", 100, minimum: 100),
      newcomer("Ed", 500, minimum: 700),
    ]

    convertibles = [safe("ada", 800, discount: 20), safe("Sam", 500, cap: :post_money(5000))]
    round = round_of(investors, price: 2, convertibles: convertibles, maximum: 250)
    outcome = outcome_of(round, exit_code: 3)
    expect outcome.conversions.map(each => each.shares) == [500, 500]
    expect outcome.capitalization == 5000

    awards = outcome.allocations.map(allocation => allocation.by_pass)
    expect awards[0].pro_rata == 340 and awards[0].over_allotment == 160
    expect awards[2].minimum_stake == 500

    ran = run_command("", input: json.encode(round))
    expect ran.exit_code == 3
    expect ran.stdout.ends_with("""
      Passed over:
      - Di needs 50 shares for their minimum, with 0 left at their turn.

      Above the maximum of 250 shares, by right:
      - Ada gets 500 shares.

      Held back by the maximum of 250 shares:
      - Ada asks for 1,000 shares, and gets 500.
      - Cy asks for 400 shares, and gets none: their minimum needs more than that maximum.

      Promises that can't all be kept:
      - Lee needs 720 shares to own 12% after a full round, and gets 500.
        Their own request doesn't cover that many.
        Adding 440.00 to their request would cover them.
        Even if it did, these holders would have to waive 220 shares in all:
          Ada would take 500 by right.
        That's a net figure: shares that one holder gives up and another takes up don't count.
      - Ed gets nothing: they ask for 500.00, which is 200.00 under their minimum.
        Also, their minimum buys 350 shares, which is more than the maximum of 250.

      """)
  })
}
