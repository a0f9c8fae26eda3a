# Notes

## Rules that must always hold
Converted shares count as held in all of them.

1. The company never sells more shares than it offered, and only whole ones.
2. No share is left unsold while somebody could still take it, within any maximum.
3. Nobody gets or pays for more than they asked for.
4. A right that a holder exercises is never cut to make room for the lead or a newcomer. Nor does
   their part of the declined shares go to another holder.
5. The lead gets their minimum stake, or the founders are told that they don't, and why. If every
   holder that a waiver names asks for nothing, and the lead asks for enough, the stake is met.
6. A newcomer gets at least their minimum check's worth, or nothing. The one exception is a request
   that reaches the minimum in money and is filled in full. One whose request buys a share, and who
   is left out for their minimum, is reported exactly once, with true figures.
7. Adding a `top_up` to the request, or to any one member's commitment, removes the shortfall in the
   request that it was given for.
8. Nobody but the lead gets more than the maximum, unless all that they get is by right. Each who
   does is listed exactly once in `above_maximum`, and whoever is held back exactly once in
   `held_back`, with true figures.
9. A round with a maximum that no request exceeds is allocated as with none. All that can differ in
   its outcome is a newcomer's `shares_for_minimum`.
10. A group's members get exactly the group's shares, and owe exactly the group's bill.
11. Each convertible gets the best of its terms at the reported capitalization, which is exactly the
    outstanding shares plus the converted ones.
12. Each of the company's shares is counted exactly once, in `ownership` or `other_holders`.
13. Names that count as the same are one holder, everywhere.
14. A round is only refused for one of the reasons under [Refusals](#refusals).

## Other rules
### Rights and the lead
- Declined shares go by holding. So someone who is listed with 0 shares, and whose convertibles are
  too small to get one, gets none in pass 2, even if nobody else wants them.
- When a division in proportion leaves odd shares, they go to the largest remainders. A tie goes to
  whoever is listed first.
- What the lead holds already and what they buy by right count toward their stake. A lead who falls
  short gets all that the rights leave, up to their request, and is billed for it.
- A stake is only reported as missed if it's missed among the shares that were really sold. The
  shares that the report says it needs are for a full round.
- Nobody is asked to waive shares that the lead would get just by asking. If the lead's request is
  too small, the waiver and the holders' shares are given for a request that covers the stake.
- A holder can't waive shares in the lead's favor. They can only ask for less, and other holders may
  take those shares up. So a waiver is a net figure, and the report always says so.

### Newcomers and top-ups
- A request that's below the minimum in money is a conflict, even if it buys no share. One that
  reaches the minimum and buys no share has nothing to report.
- A newcomer whose minimum doesn't fit is passed over, and a later one with a smaller minimum may
  still get in.
- A `top_up` is the least money that brings a newcomer's request to their minimum, or makes a lead's
  cover the needed shares. For a lead who is a group, it's the cost of the shares that it lacks,
  rounded up to a cent. It's left out only if a lead's needed shares cost 2^63 cents or more, so
  adding one may make the round too large. A newcomer who has a `shares_for_minimum` and adds it is
  then held back with nothing, though a group may get in, since its members don't pool their change.

### The maximum
- A holder whose rights exceed the maximum is only held back if they ask for more than those give
  them. They're then in both lists.
- An investor is held back if the maximum cuts their request, even if the round is so crowded that
  they get less than the maximum, or nothing. The report then says "gets 0", and only blames a
  minimum that needs more shares than the maximum.
- The shares that a minimum needs are those of pass 4, so a fixed check that buys just the maximum
  gets in, and its newcomer can be shut out by offering more.
- The maximum doesn't apply to a group's members, so one person can pass it through several groups.
- An outcome that's read from JSON doesn't say who in `held_back` was shut out by their minimum. If
  it has no `above_maximum`, that's read as empty.

### Groups
- Any investor may be a group. Its minimum applies to the group, and not to each member, and the
  money that has to reach it is the sum of the commitments.
- A group asks for the whole shares that each member's commitment buys. Their change isn't pooled: at
  $3 a share, three commitments of $250 ask for 249 shares. So a group that commits just the cost of
  its pro rata right can fall short of it, and one that commits just its minimum can get in for less.
- A group's members are all scaled back by the same fraction.

### Convertibles and ownership
- Each convertible is rounded down by itself, even if its holder has several.
- `by` compares whole shares, so 62.9 by the cap and 62.5 by the discount is 62 by "discount".
- Converted shares don't depend on how much of the round is sold, and count toward no request,
  minimum check or amount raised.
- Everyone who is an investor or holds a convertible is listed in `ownership`, even with no shares.

### Names
- One person may be in several groups, and hold several convertibles. A convertible belongs to the
  investor of the same name if there is one, which may be a group, but never to a group's member.
- A name is printed the same way everywhere in the report. Its invisible direction marks are left
  out, and a control character or a direction override becomes U+FFFD.

### Refusals
A round needs no lead, and no investors. It's refused if:
- A field is outside the range that README.md gives it, or is one that the command doesn't know, so
  that a misspelling can't cost anyone a right.
- A name is blank, or is listed twice among the investors or within one group.
- It has two leads.
- Its investors hold more than is outstanding before the conversion, or one of them has a holding of
  0 and no convertible.
- Its shares or its cents add up to 2^63 or more, or the shares that a newcomer's minimum is worth,
  or the cents that they'd cost, come to that many.
- It has convertibles, and their cents, or ten times the outstanding shares plus those offered, come
  to 2^63 or more. Otherwise it's refused if they pass README.md's 90% limit.
