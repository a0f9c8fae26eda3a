// Words an outcome for the founders to read.
import unicode
import ./funding/allocation { Allocation, Outcome }
import ./funding/conflicts { Conflict, MinimumAboveRequest, PriorRights, StakeNotMet }
import ./funding/conversion { Conversion }
import ./funding/maximum { HeldBack }
import ./funding/money { Money, Shares }
import ./funding/newcomers { PassedOver }
import ./funding/round { Convertible, FundingRound, Percent }

pub fn render(round: FundingRound, outcome: Outcome) -> Text {
  var sections = List<Text>()
  if not outcome.conversions.is_empty() {
    sections.push(conversion_table(round.convertibles, outcome.conversions))
  }

  sections.push(allocation_table(outcome))
  sections.push(pass_table(outcome.allocations))
  sections.push(ownership_table(outcome))
  if not outcome.passed_over.is_empty() {
    lines = outcome.passed_over.map(passed => passed_over_line(passed))
    sections.push(section("Passed over:", lines))
  }

  if round.maximum_shares is some(most) and not outcome.above_maximum.is_empty() {
    lines = outcome.above_maximum.map(above => "- {above.name} gets {count_shares(above.shares)}.")
    sections.push(section("Above the maximum of {count_shares(most)}, by right:", lines))
  }

  if round.maximum_shares is some(most) and not outcome.held_back.is_empty() {
    lines = outcome.held_back.map(held => held_back_line(held))
    sections.push(section("Held back by the maximum of {count_shares(most)}:", lines))
  }

  if not outcome.conflicts.is_empty() {
    lines = outcome.conflicts.flat_map(conflict => conflict_lines(conflict, round))
    sections.push(section("Promises that can't all be kept:", lines))
  }

  sections.join("\n")
}

fn conversion_table(convertibles: [Convertible], conversions: [Conversion]) -> Text {
  var rows: List<List<Text>> = [["Converting", "Amount", "By", "Shares"]]
  for at, each in conversions {
    by: Text = if each.by is :discount {
      "{percent_text(convertibles[at].discount)} off"
    } else {
      each.by.name
    }

    rows.push([each.name, money_text(each.amount), by, each.shares.with_commas()])
  }

  unicode.format_table(rows, [:left, :right, :right, :right])
}

fn allocation_table(outcome: Outcome) -> Text {
  var rows: List<List<Text>> = [["Investor", "Requested", "Shares", "Amount due"]]
  for allocation in outcome.allocations {
    requested = allocation.shares_requested.with_commas()
    rows.push(row(allocation.name, requested, allocation.shares, allocation.amount_due))
    for portion in allocation.members {
      rows.push(row("  {portion.name}", "", portion.shares, portion.amount_due))
    }
  }

  requested = outcome.allocations.sum(allocation => allocation.shares_requested)
  sold = outcome.allocations.sum(allocation => allocation.shares)
  rows.push(row("Total", requested.with_commas(), sold, outcome.amount_raised))
  if outcome.shares_unsold > 0 {
    rows.push(["Unsold", "", outcome.shares_unsold.with_commas()])
  }

  unicode.format_table(rows, [:left, :right, :right, :right])
}

fn row(label: Str, requested: Str, shares: Shares, due: Money) -> List<Text> {
  [label, requested, shares.with_commas(), money_text(due)]
}

fn pass_table(allocations: [Allocation]) -> Text {
  var rows: List<List<Text>> = [
    [
      "Shares by pass", "Pro rata", "Over-allotment", "Minimum stake", "Minimum check",
      "Discretionary",
    ],
  ]

  for allocation in allocations {
    award = allocation.by_pass
    counts = [
      award.pro_rata,
      award.over_allotment,
      award.minimum_stake,
      award.minimum_check,
      award.discretionary,
    ]
    var cells: List<Text> = [allocation.name]
    for count in counts {
      cells.push(if count == 0 { "-" } else { count.with_commas() })
    }

    rows.push(cells)
  }

  unicode.format_table(rows, [:left, :right, :right, :right, :right, :right])
}

fn ownership_table(outcome: Outcome) -> Text {
  var rows: List<List<Text>> = [["After the round", "Shares", "Percent"]]
  for owner in outcome.ownership {
    rows.push([owner.name, owner.shares.with_commas(), owner.percent.text()])
  }

  others = outcome.other_holders
  rows.push(["Other holders", others.shares.with_commas(), others.percent.text()])
  total = outcome.ownership.sum(owner => owner.shares) + others.shares
  rows.push(["Total", total.with_commas()])
  unicode.format_table(rows, [:left, :right, :right])
}

// The lines are a table of one column, so that a name is made safe to print just as in the others.
fn section(heading: Str, lines: [Text]) -> Text {
  rows: List<List<Text>> = lines.map(line => [line])
  "{heading}\n" + unicode.format_table(rows, [:left])
}

fn passed_over_line(passed: PassedOver) -> Text {
  "- {passed.newcomer} needs {count_shares(passed.shares_needed)} for their minimum, "
    + "with {passed.shares_left.with_commas()} left at their turn."
}

fn held_back_line(held: HeldBack) -> Text {
  gets: Text = if held.is_shut_out {
    "none: their minimum needs more than that maximum"
  } else {
    held.shares.with_commas()
  }

  "- {held.name} asks for {count_shares(held.shares_requested)}, and gets {gets}."
}

fn conflict_lines(conflict: Conflict, round: FundingRound) -> List<Text> {
  match conflict {
    :stake_not_met(unmet) => stake_lines(unmet, round)
    :minimum_above_request(above) => minimum_lines(above, round)
  }
}

fn stake_lines(unmet: StakeNotMet, round: FundingRound) -> List<Text> {
  needed = count_shares(unmet.shares_needed)
  var lines: List<Text> = [
    "- {unmet.lead} needs {needed} to own {percent_text(unmet.minimum_stake)} after a full round, "
      + "and gets {unmet.shares_allocated.with_commas()}.",
  ]

  for obstacle in unmet.obstacles {
    match obstacle {
      :request_too_small => {
        lines.push("  Their own request doesn't cover that many.")
        if unmet.top_up is some(top_up) { lines.push(top_up_line(top_up, round)) }
      }
      :round_too_small => lines.push("  That's more than the whole round.")
      :prior_rights(rights) => lines.append(waiver_lines(rights, unmet))
    }
  }

  lines
}

fn top_up_line(top_up: Money, round: FundingRound) -> Text {
  lead = round.investors.first_where(investor => investor.role is :lead(_))
  target = if lead?.request is some(:members(_)) { "any one commitment" } else { "their request" }
  "  Adding {money_text(top_up)} to {target} would cover them."
}

fn waiver_lines(rights: PriorRights, unmet: StakeNotMet) -> List<Text> {
  // Until the lead asks for enough, the holders may take more than these figures say.
  (these, takes) = if unmet.obstacles.has(:request_too_small) {
    ("Even if it did, these", "would take")
  } else {
    ("These", "takes")
  }

  var lines: List<Text> = [
    "  {these} holders would have to waive {count_shares(rights.shares_to_waive)} in all:",
  ]
  for holder in rights.holders {
    lines.push(
      if holder.shares == 0 {
        "    {holder.name} may take up what others waive."
      } else {
        "    {holder.name} {takes} {holder.shares.with_commas()} by right."
      }
    )
  }

  lines.push(
    "  That's a net figure: shares that one holder gives up and another takes up don't count."
  )

  lines
}

fn minimum_lines(above: MinimumAboveRequest, round: FundingRound) -> List<Text> {
  var lines: List<Text> = [
    "- {above.newcomer} gets nothing: they ask for {money_text(above.amount_requested)}, "
      + "which is {money_text(above.top_up)} under their minimum.",
  ]

  if above.shares_for_minimum is some(shares) and round.maximum_shares is some(most) {
    lines.push(
      "  Also, their minimum buys {count_shares(shares)}, "
        + "which is more than the maximum of {most.with_commas()}."
    )
  }

  lines
}

fn count_shares(shares: Shares) -> Text { shares.with_noun("share", "shares") }

fn money_text(amount: Money) -> Text { amount.text().with_commas() }

fn percent_text(percent: Percent) -> Text { "{percent.text().without_trailing_zeros()}%" }
