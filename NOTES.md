# Notes

## Open questions
- **May a maximum that no request exceeds add a warning?** Yes. A newcomer who asks for 10,675 shares,
  with a minimum that buys 13,344, is warned of a maximum of 13,343, since their top-up would take
  them past it. The owner's case asks for that, and the owner's rule is that such a round "is
  allocated as before". So rule 16 makes that one exception.

## Rules that must always hold
1. The company never sells more shares than it offered, and only whole ones.
2. Nobody gets or pays for more than they asked for.
3. A newcomer gets at least their minimum check's worth, or nothing. The one exception is a request
   that reaches the minimum in money and is filled in full.
4. A right that I exercise is never cut to make room for the lead or a newcomer. Nor does my
   part of the declined shares go to another holder.
5. The lead gets their minimum stake, or the founders are told that they don't, and why.
6. A group's members get exactly the group's shares, and owe exactly the group's bill.
7. No share is left unsold while somebody could still take it, within any maximum.
8. A round is only refused for one of the reasons that are given below.
9. A newcomer whose request buys a share, and who is left out for their minimum, is reported exactly
   once, with true figures.
10. Adding a `top_up` to the request, or to any one member's commitment, removes the shortfall in the
    request that it was given for.
11. Each convertible gets the best of its terms at the reported capitalization, which is exactly the
    outstanding shares plus the converted ones.
12. Each of the company's shares is counted exactly once, in `ownership` or `other_holders`.
13. Converted shares count as held in all of these rules.
14. Nobody but the lead gets more than the maximum, unless all that they get is by right.
15. Whoever is held back is listed exactly once, with true figures.
16. A round with a maximum that no request exceeds is allocated as with none. All that can differ in
    its outcome is a newcomer's `shares_for_minimum`.
17. Names that count as the same are one holder, everywhere.
18. If every holder that a waiver names asks for nothing, and the lead asks for enough, the stake is
    met.
19. Anyone but the lead who gets more than the maximum is listed exactly once in `above_maximum`, with
    true figures.

## Other rules
### Convertibles
- Each convertible is rounded down by itself, even if its holder has several.
- `by` compares whole shares, so 62.9 by the cap and 62.5 by the discount is 62 by "discount".
- Of the capitalizations that fit, the largest is used, up to ten times the outstanding shares.
- Converted shares come on top of the round, however much of it is sold. They aren't billed, and count
  toward no request, minimum check, maximum or amount raised.
- A convertible belongs to the investor with the same name, which may be a group, but never to a
  group's member. Its holder needn't be an investor.
- Converted shares enlarge a right and count toward the lead's stake, but give nobody a right. A
  newcomer who has some is still a newcomer.
- Everyone who is an investor or holds a convertible is listed in `ownership`, even with no shares.
  Percentages are rounded down, so they can add up to less than 100.

### Rights and the lead
- A pro rata right is rounded down, since rights that were rounded up could add up to more than the
  round. So a holder's percentage can slip by less than one share.
- Declined shares go by holding. So someone who is listed with 0 shares, and whose convertibles are too
  small to get one, gets none in pass 2, even if nobody else wants them. They take part in pass 5.
- When a division in proportion leaves odd shares, they go to the largest remainders. A tie goes to
  whoever is listed first.
- Both rights outrank the lead's stake, since they're contracts and it's a demand. A lead who falls
  short gets all that the rights leave, up to their request, and is billed for it.
- What the lead holds already, what they convert and what they buy by right count toward their stake.
- A stake is only reported as missed if it's missed among the shares that were really sold. The
  shares that the report says it needs are for a full round.
- A lead whose request is too small is given a `top_up`, the least money that makes it cover those
  shares. For a group, it's the cost of the shares that it lacks, rounded up to a cent. If the needed
  shares cost 2^63 cents or more, there's no `top_up`, and the round is still accepted.
- Nobody is asked to waive shares that the lead would get just by asking. If the lead's request is
  too small, the waiver and the holders' shares are given for a request that covers the stake.
- A holder can't waive shares in the lead's favor. They can only ask for less, and other holders may
  take those shares up. So a waiver is a net figure, and the report always says so.

### Newcomers
- A minimum rounds up to whole shares. But if a request reaches the minimum in money and buys fewer
  shares than that, the newcomer gets all of them in pass 4, or nothing if they don't fit. If it
  buys no share, there's nothing to report.
- A request that's below the minimum in money gets nothing, and is a conflict even if it buys no
  share. Its `top_up` is the difference, for a group too.
- When the minimums don't all fit, those listed first get in. A newcomer whose request reaches their
  minimum, and whose minimum is within any maximum, but who doesn't fit, is passed over. A later one
  with a smaller minimum may still get in. That can leave most of an oversubscribed round unsold.
- Whoever is passed over is listed, with the shares that they needed and those left at their turn.
  That's no conflict, since a newcomer was promised nothing.

### The maximum
- A holder whose rights exceed the maximum is only held back if they ask for more than those give
  them. They're then in both lists.
- An outcome that was saved without `above_maximum` is read as if that were empty. One that's read
  back from JSON no longer says who in `held_back` was shut out by their minimum.
- An investor is held back if the maximum cuts their request, even if the round is so crowded that they
  get less than the maximum, or nothing. The report then says "gets 0", and only blames a minimum that
  needs more shares than the maximum.
- The shares that a minimum needs are those of pass 4, so a fixed check that buys just the maximum gets
  in. A newcomer who needs more is held back and never passed over, however few shares are left.
  So one who would get in with a fixed check can be shut out by offering more.
- The maximum doesn't apply to a group's members, so one person can pass it through several groups.
- A newcomer's `top_up` takes no account of the maximum. If they have a `shares_for_minimum`, adding
  it ends the conflict, and they're then held back with nothing. But a group may still get in, since
  its members don't pool their change.

### Groups
- Any investor may be a group. Its minimum applies to the group, and not to each member, and the
  money that has to reach it is the sum of the commitments.
- A group asks for the whole shares that each member's commitment buys. Their change isn't pooled: at
  $3 a share, three commitments of $250 ask for 249 shares. So a group that commits just the cost of
  its pro rata right can fall short of it, and one that commits just its minimum can get in for less.
  That's under a share's price for each member, so with many small members it can be far less.
- A group's members are all scaled back by the same fraction.

### The round and its names
- The round's size is in shares. Requests and minimum checks are money.
- A round needs no lead, and no investors. It's refused if it has two leads, if its investors hold
  more than is outstanding before the conversion, or if its shares or cents add up to 2^63 or more.
  So is a round in which the shares that a newcomer's minimum is worth, or the cents that they'd
  cost, come to that many.
- A `top_up` is given even if adding it would take the round's cents or shares to 2^63. The raised
  round is then refused like any other that's too large.
- A holding of 0 is refused, unless that investor has a convertible.
- A round with convertibles is too large if their cents, or ten times the outstanding shares plus
  those offered, come to 2^63 or more. Otherwise it's refused if, at a capitalization of ten times
  the outstanding shares, they would get over nine tenths of it.
- A name can't be blank, or be listed twice among the investors or within one group, in any spelling
  that counts as the same. One person may be in several groups, and hold several convertibles.
- Case is ignored as Unicode folds it, so "Weiß" and "Weiss" are one holder.
- An invisible character never stands for a space. With only a zero-width space between its words,
  "Acme Fund" is the same as "AcmeFund".
- A name is printed the same way everywhere in the report. Its invisible direction marks are left
  out, and a control character or a direction override becomes U+FFFD.
- A field that the command doesn't know is refused, so that a misspelling can't cost anyone a right.
