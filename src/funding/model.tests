// A slow, plain version of the allocation. It searches for each number where the library divides,
// and calls none of the library's functions.
import unicode
import ./conflicts {
  Conflict, ExercisedRight, MinimumAboveRequest, Obstacle, PriorRights, StakeNotMet,
}
import ./conversion { Conversion, Term }
import ./maximum { AboveMaximum, HeldBack }
import ./money { Amount, Money }
import ./newcomers { PassedOver }
import ./ownership { OtherHolders, Owner }
import ./passes { Award }
import ./round { FundingRound, Investor, Percent, Right, Stake }

// The parts of an outcome that follow from the passes.
pub data Expected {
  awards: List<Award>,
  shares: List<Int>,
  passed_over: List<PassedOver>,
  held_back: List<HeldBack>,
  above_maximum: List<AboveMaximum>,
  conflicts: List<Conflict>,
  ownership: List<Owner>,
  other_holders: OtherHolders,
}

// What each investor gets in each pass and in all of them, and who is passed over.
data Passes { awards: List<Award>, shares: List<Int>, passed_over: List<PassedOver> }

pub fn expected_outcome(round: FundingRound, conversions: [Conversion]) -> Expected {
  passes = run_passes(round, conversions)
  company = capitalization_of(round, conversions) + passes.shares.sum()
  Expected {
    awards: passes.awards,
    shares: passes.shares,
    passed_over: passes.passed_over,
    held_back: expected_held_back(round, passes),
    above_maximum: expected_above_maximum(round, passes.shares),
    conflicts: expected_conflicts(round, conversions, passes.shares),
    ownership: expected_ownership(round, conversions, passes.shares, company),
    other_holders: expected_other_holders(round, company),
  }
}

// Returns what each convertible would get at a capitalization, whether or not that one fits.
pub fn conversions_at(round: FundingRound, capitalization: Int) -> List<Conversion> {
  round.convertibles.map(each => {
    cents = i128(each.amount.units)
    lowered = i128(round.price.units) * (1_000_000 - each.discount.units)
    bought = count_until(n => (n + 1) * lowered > cents * 10_000_000_000)
    capped = match each.cap {
      some(:post_money(cap)) => count_until(n => (n + 1) * cap.units > cents * capitalization)
      some(:pre_money(cap)) =>
        count_until(n => (n + 1) * cap.units > cents * round.shares_outstanding)
      none => 0
    }

    term: Term = if capped > bought {
      :cap
    } else if each.discount == 0 {
      :price
    } else {
      :discount
    }

    Conversion { name: each.name, amount: each.amount, shares: max(bought, capped), by: term }
  })
}

// Tries every capitalization from the limit down, so it's only for small rounds. Returns none if
// the convertibles take too much.
pub fn expected_capitalization(round: FundingRound) -> Int? {
  limit = 10 * round.shares_outstanding
  if 10 * conversions_at(round, limit).sum(each => each.shares) > 9 * limit { return none }
  for size in reverse 0..=limit {
    if capitalization_of(round, conversions_at(round, size)) == size { return size }
  }

  panic("some capitalization fits")
}

pub fn capitalization_of(round: FundingRound, conversions: [Conversion]) -> Int {
  round.shares_outstanding + conversions.sum(each => each.shares)
}

fn expected_ownership(
  round: FundingRound,
  conversions: [Conversion],
  bought: [Int],
  company: Int,
) -> List<Owner> {
  var owned = List<(Text, Int)>()
  for at, investor in round.investors {
    owned.push((investor.name, standing(investor, conversions).0 + bought[at]))
  }

  for each in conversions {
    if owned.any(((name, _)) => is_same(name, each.name)) { continue }
    owned.push((each.name, converted_to(each.name, conversions)))
  }

  owned.map(((name, shares)) => Owner { name, shares, percent: percent(shares, company) })
}

fn expected_other_holders(round: FundingRound, company: Int) -> OtherHolders {
  var unlisted = Int(round.shares_outstanding)
  for investor in round.investors { unlisted -= standing(investor, []).0 }
  OtherHolders { shares: unlisted, percent: percent(unlisted, company) }
}

fn expected_held_back(round: FundingRound, passes: Passes) -> List<HeldBack> {
  var held_back = List<HeldBack>()
  for at, investor in round.investors {
    most = maximum_for(investor, round) else continue
    requested = member_requests(investor, round).sum()
    if requested <= most or requested == by_right(passes.awards[at]) { continue }
    if passes.passed_over.any(each => each.newcomer == investor.name) { continue }

    minimum: Money = if investor.role is :newcomer(own) { own.minimum_check } else { 0 }
    if budgets_of(investor).sum() < minimum { continue }
    held_back.push(HeldBack {
      name: investor.name,
      shares_requested: requested,
      shares: passes.shares[at],
      is_shut_out: shares_for(minimum, round) > most,
    })
  }

  held_back
}

fn expected_above_maximum(round: FundingRound, bought: [Int]) -> List<AboveMaximum> {
  var above = List<AboveMaximum>()
  for at, shares in bought {
    investor = round.investors[at]
    most = maximum_for(investor, round) else continue
    if shares > most { above.push(AboveMaximum { name: investor.name, shares }) }
  }

  above
}

// The lead is taken to ask for at least `lead_asks` shares.
fn run_passes(round: FundingRound, conversions: [Conversion], lead_asks: Int = 0) -> Passes {
  capitalization = capitalization_of(round, conversions)
  var unmet = round.investors.map(investor => {
    max(
      member_requests(investor, round).sum(),
      if investor.role is :lead(_) { lead_asks } else { 0 },
    )
  })

  var left = Int(round.shares_offered), declined = 0
  var awards = List.filled(unmet.size, Award {
    pro_rata: 0,
    over_allotment: 0,
    minimum_stake: 0,
    minimum_check: 0,
    discretionary: 0,
  })

  for at, investor in round.investors {
    (held, right) = standing(investor, conversions)
    if right is :no_right { continue }
    entitled = count_until(n => { (n + 1) * capitalization > i128(held) * round.shares_offered })

    awards[at].pro_rata = grant(min(entitled, unmet[at]), edit unmet[at], edit left)
    declined += entitled - awards[at].pro_rata
  }

  holdings = round.investors.map(
    investor => if standing(investor, conversions) is (held, :over_allotment) { held } else { 0 }
  )

  for at, shares in divide(declined, holdings, unmet) {
    awards[at].over_allotment = grant(shares, edit unmet[at], edit left)
  }

  company = capitalization + round.shares_offered
  for at, investor in round.investors {
    :lead(lead) = investor.role else continue
    owned = standing(investor, conversions).0 + by_right(awards[at])
    needed = count_until(n => is_stake(owned + n, lead.minimum_stake, company))
    awards[at].minimum_stake = grant(min(needed, min(unmet[at], left)), edit unmet[at], edit left)
  }

  var left_out = Set<Int>(), passed_over = List<PassedOver>()
  for at, investor in round.investors {
    :newcomer(newcomer) = investor.role else continue
    needed = min(shares_for(newcomer.minimum_check, round), unmet[at])
    if budgets_of(investor).sum() < newcomer.minimum_check {
      _ = left_out.add(at)
    } else if round.maximum_shares is some(most) and needed > most {
      _ = left_out.add(at)
    } else if needed <= left {
      awards[at].minimum_check = grant(needed, edit unmet[at], edit left)
    } else {
      _ = left_out.add(at)
      passed_over.push(PassedOver {
        newcomer: investor.name,
        shares_needed: needed,
        shares_left: left,
      })
    }
  }

  for at, investor in round.investors {
    most = maximum_for(investor, round) else continue
    bought = by_right(awards[at]) + awards[at].minimum_check
    unmet[at] = min(unmet[at], count_until(n => bought + n >= most))
  }

  weights = List.filled_by(unmet.size, at => if left_out.has(at) { 0 } else { unmet[at] })
  for at, shares in divide(left, weights, unmet) { awards[at].discretionary = shares }

  totals = awards.map(award => {
    by_right(award) + award.minimum_stake + award.minimum_check + award.discretionary
  })

  Passes { awards, shares: totals, passed_over }
}

fn expected_conflicts(
  round: FundingRound,
  conversions: [Conversion],
  shares: [Int],
) -> List<Conflict> {
  capitalization = capitalization_of(round, conversions)
  var conflicts = List<Conflict>()
  for at, investor in round.investors {
    requested = member_requests(investor, round).sum()
    match investor.role {
      :existing(_) => {}
      :lead(lead) => {
        stake = lead.minimum_stake
        held = standing(investor, conversions).0
        if is_stake(held + shares[at], stake, capitalization + shares.sum()) { continue }
        company = capitalization + round.shares_offered
        needed = count_until(n => is_stake(held + n, stake, company))
        conflicts.push(:stake_not_met(StakeNotMet {
          lead: investor.name,
          minimum_stake: stake,
          shares_needed: needed,
          shares_allocated: shares[at],
          obstacles: expected_obstacles(round, conversions, needed, requested),
          top_up: expected_top_up(investor, round, needed, requested),
        }))
      }
      :newcomer(newcomer) => {
        asked = budgets_of(investor).sum()
        if asked >= newcomer.minimum_check { continue }
        bought = shares_within(newcomer.minimum_check, round)
        is_over = round.maximum_shares is some(most) and bought > most
        conflicts.push(:minimum_above_request(MinimumAboveRequest {
          newcomer: investor.name,
          amount_requested: asked,
          minimum_check: newcomer.minimum_check,
          top_up: Amount.units(count_until(n => asked.units + n >= newcomer.minimum_check.units)),
          shares_for_minimum: if is_over { some(bought) } else { none },
        }))
      }
    }
  }

  conflicts
}

fn expected_obstacles(
  round: FundingRound,
  conversions: [Conversion],
  needed: Int,
  requested: Int,
) -> List<Obstacle> {
  var obstacles = List<Obstacle>()
  if requested < needed { obstacles.push(:request_too_small) }
  if round.shares_offered < needed { return obstacles + [:round_too_small] }

  var holders = List<ExercisedRight>(), spoken_for = needed
  for at, award in run_passes(round, conversions, lead_asks: needed).awards {
    investor = round.investors[at]
    (held, right) = standing(investor, conversions)
    may_take_up =
      right is :over_allotment and held > 0 and member_requests(investor, round).sum() > 0
    if investor.role is not :existing(_) or (by_right(award) == 0 and not may_take_up) { continue }
    holders.push(ExercisedRight { name: investor.name, shares: by_right(award) })
    spoken_for += by_right(award)
  }

  shares_to_waive = count_until(n => spoken_for - n <= round.shares_offered)
  if shares_to_waive > 0 {
    obstacles.push(:prior_rights(PriorRights { shares_to_waive, holders }))
  }

  obstacles
}

fn expected_top_up(lead: Investor, round: FundingRound, needed: Int, requested: Int) -> Money? {
  if requested >= needed or not covers(Int.max_value(), needed, round) { return none }
  Amount.units(match lead.request {
    :amount(amount) => count_until(n => covers(amount.units + n, needed, round))
    :members(_) => count_until(n => covers(n, needed - requested, round))
  })
}

pub fn expected_portions(investor: Investor, shares: Int, round: FundingRound) -> List<Int> {
  if investor.request is :amount(_) { return [] }
  requests = member_requests(investor, round)
  divide(shares, requests, requests)
}

fn member_requests(investor: Investor, round: FundingRound) -> List<Int> {
  budgets_of(investor).map(budget => shares_within(budget, round))
}

fn shares_within(budget: Money, round: FundingRound) -> Int {
  count_until(n => (n + 1) * round.price.units > i128(budget.units) * 10_000)
}

fn maximum_for(investor: Investor, round: FundingRound) -> Int? {
  if investor.role is :lead(_) { return none }
  Int(try round.maximum_shares)
}

fn budgets_of(investor: Investor) -> List<Money> {
  match investor.request {
    :amount(amount) => [amount]
    :members(members) => members.map(member => member.commitment)
  }
}

fn standing(investor: Investor, conversions: [Conversion]) -> (Int, Right) {
  converted = converted_to(investor.name, conversions)
  if investor.role is :existing(holding) { return (holding.shares + converted, holding.right) }
  if investor.role is :lead(lead) and lead.holding is some(own) {
    return (own.shares + converted, own.right)
  }

  (converted, :no_right)
}

fn converted_to(name: Str, conversions: [Conversion]) -> Int {
  conversions.filter(each => is_same(each.name, name)).sum(each => each.shares)
}

pub fn is_same(a: Str, b: Str) -> Bool { words_of(a) == words_of(b) }

pub fn words_of(name: Str) -> List<Text> {
  visible = unicode.split_where(name, c => unicode.is_default_ignorable(c)).join("")
  unicode.words(visible).map(word => unicode.name_key(word))
}

fn percent(shares: Int, company: Int) -> Percent {
  Percent.units(count_until(n => (n + 1) * company > i128(shares) * 1_000_000))
}

fn by_right(award: Award) -> Int { award.pro_rata + award.over_allotment }

fn is_stake(owned: i128, stake: Stake, company: Int) -> Bool {
  owned * 1_000_000 >= i128(stake.units) * company
}

fn shares_for(minimum: Money, round: FundingRound) -> Int {
  count_until(n => n * round.price.units >= i128(minimum.units) * 10_000)
}

fn covers(cents: i128, shares: Int, round: FundingRound) -> Bool {
  cents * 10_000 >= i128(shares) * round.price.units
}

fn grant(shares: Int, edit unmet: Int, edit left: Int) -> Int {
  unmet -= shares
  left -= shares
  shares
}

// Returns the first count that passes a test which all larger counts pass too.
fn count_until(is_reached: fn(i128) -> Bool) -> Int {
  var low = 0, high = Int.max_value()
  while low < high {
    middle = low + (high - low) / 2
    if is_reached(middle) { high = middle } else { low = middle + 1 }
  }

  low
}

// Sets aside one person whose proportion reaches their limit, and starts again without them.
fn divide(pool: i128, weights: [Int], limits: [Int]) -> List<Int> {
  total = weights.sum()
  if total == 0 { return List.filled(weights.size, 0) }
  for at, weight in weights {
    if weight == 0 or pool * weight < i128(limits[at]) * total { continue }
    others = List.filled_by(weights.size, i => if i == at { 0 } else { weights[i] })
    var shares = divide(pool - limits[at], others, limits)
    shares[at] = limits[at]
    return shares
  }

  var shares = weights.map(weight => Int(pool * weight / total))
  by_remainder = List.filled_by(weights.size, at => (-(pool * weights[at] % total), at)).sorted()
  odd_shares = Int(pool) - shares.sum()
  for (_, at) in by_remainder[..odd_shares] { shares[at] += 1 }
  shares
}
