import ./samples { holder, lead, members_of, new_group, newcomer, round_of, safe }

test "a round needs no lead, and no investors at all" {
  round_of([]).validate()
  round_of([newcomer("Nia", 10, minimum: 5)]).validate()
}

test "a name can't be listed twice, however it's typed" {
  investors = [newcomer("Nia", 10, minimum: 5), lead("NIA ", 10, stake: 1)]
  expect round_of(investors).validate() fails :repeated_name("NIA ")
}

test "nor with another kind of space, among the investors or within a group" {
  names: List<Name> = ["Acme Fund", "Acme\u{a0}Fund"]
  investors = names.map(name => newcomer(name, 10, minimum: 0))
  expect round_of(investors).validate() fails :repeated_name("Acme\u{a0}Fund")

  members = names.map(name => Member { name, commitment: 10 })
  club = Investor { ..newcomer("Club", 0, minimum: 0), request: :members(members) }
  expect round_of([club]).validate() fails :repeated_name("Acme\u{a0}Fund")
}

test "a member may join two groups, but not the same one twice" {
  club = new_group("Club", [5], minimum: 0)
  round_of([club, new_group("Guild", [5], minimum: 0)]).validate()

  twice = Investor { ..club, request: :members(members_of([5]) + members_of([5])) }
  expect round_of([twice]).validate() fails :repeated_name("Member 0")
}

test "a second lead is refused" {
  investors = [lead("Lee", 10, stake: 1), lead("Lou", 10, stake: 1)]
  expect round_of(investors).validate() fails :several_leads
}

test "investors may hold the whole company, but no more" {
  ada = holder("Ada", 0, shares: 4000, right: :pro_rata)
  lee = lead("Lee", 10, stake: 1, holding: Holding { shares: 1, right: :no_right })
  round_of([ada]).validate()
  expect round_of([ada, lee]).validate() fails :holdings_exceed_outstanding
}

test "a holding of 0 takes a convertible of the investor's own" {
  nothing = Holding { shares: 0, right: :pro_rata }
  for role in [Role.existing(nothing), Role.lead(Lead { minimum_stake: 1, holding: nothing })] {
    club = Investor { name: "Club", role, request: :members(members_of([5])) }
    round_of([club], convertibles: [safe("Uma", 1), safe(" CLUB", 1)]).validate()
    expect round_of([club]).validate() fails :empty_holding("Club")
    expect round_of([club], convertibles: [safe("Member 0", 1)]).validate() fails :empty_holding(
      "Club"
    )
  }
}

test "totals that can't be counted are refused" {
  expect FundingRound {
    ..round_of([]),
    shares_offered: Int.max_value(),
  }.validate() fails :too_large

  vast: Money = 90_000_000_000_000_000
  investors = [newcomer("Nia", vast, minimum: 0), newcomer("Ned", vast, minimum: 0)]
  expect round_of(investors).validate() fails :too_large
  expect round_of([new_group("Club", [vast, vast], minimum: 0)]).validate() fails :too_large
}
