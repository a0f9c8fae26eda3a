# Notes

## Open questions
SPEC.md doesn't settle these. Each says what the program does for now.

- **Does the lead's minimum stake outrank the right to take up declined shares?** No. Both rights
  are contracts and the stake is a demand, so the rights come first. A lead who falls short gets all
  that the rights leave, up to their request, and the shortfall is reported.
- **Which newcomers get in when their minimums don't all fit?** Those listed first. One who doesn't
  fit is passed over, and a later one with a smaller minimum may still get in. That can leave most of
  an oversubscribed round unsold: of 1,000 shares, a check for exactly 100 shuts out a later one for
  exactly 1,000. No conflict is reported, since a newcomer was promised nothing.
- **What if a newcomer's minimum equals their request, and the price doesn't divide it?** At $3 a
  share, exactly $1,000 can't be spent: 333 shares are under the minimum, and 334 are over the
  request. They get nothing, and the report gives the check that would work. At a price such as
  $1.8734, that happens to almost every fixed check. It happens even if the bill, rounded up to a
  cent, would be exactly the minimum. The alternative is to let a minimum round down to whole shares.
- **Can a holder waive shares in the lead's favor?** No, they can only ask for less, and other
  holders may then take those shares up. So the shares that holders "would have to waive" are a net
  figure, and one holder giving up that many may gain the lead nothing. The alternative is a field
  for a waiver that passes the other holders by.
- **Does a lead who misses their stake still invest?** Yes. They're allocated and billed, and the
  shortfall is reported. The alternative is all or nothing, as for a newcomer.
- **May a group's members pool their change?** No. At $3 a share, three commitments of $250 ask for
  249 shares. So a group that commits just the cost of its pro rata right or its minimum can fall
  short of it. The alternative has some member pay more than they committed.
- **Are two names the same if they differ only by an invisible character,** such as a zero-width
  space, or by the spaces inside them? No, so both are accepted.
- **Is a pro rata right rounded up or down?** Down, since rights that were rounded up could add up to
  more than the round. So a holder's percentage can slip by less than one share.
- **Is the round's size in shares or money?** Shares. Requests and minimum checks are money.

## Rules that must always hold
1. The company never sells more shares than it offered, and only whole ones.
2. Nobody gets or pays for more than they asked for.
3. A newcomer gets at least their minimum check's worth, or nothing.
4. A right that I exercise is never cut to make room for the lead or a newcomer. Nor does my
   part of the declined shares go to another holder.
5. The lead gets their minimum stake, or the founders are told that they don't, and why.
6. A group's members get exactly the group's shares, and owe exactly the group's bill.
7. No share is left unsold while somebody could still take it.
8. A round is only refused for one of the reasons that are given below.

## Other rules
- When a division in proportion leaves odd shares, they go to the largest remainders. A tie goes to
  whoever is listed first.
- What the lead holds already, and what they buy by right, count toward their stake.
- A stake is only reported as missed if it's missed among the shares that were really sold. The
  shares that the report says it needs are for a full round.
- Nobody is asked to waive shares that the lead would get just by asking. If the lead's request is
  too small, the waiver and the holders' shares are given for a request that covers the stake.
- Any investor may be a group. Its minimum applies to the group, and not to each member.
- A group asks for the whole shares that each member's commitment buys. Their change isn't pooled.
  So a group that's short of its minimum is told what any one member could add: the cost of the
  shares that it lacks.
- A group's members are all scaled back by the same fraction.
- A round needs no lead, and no investors. It's refused if it has two leads, if its investors hold
  more than is outstanding, or if its shares or cents add up to 2^63 or more. So is a round in
  which the shares for a newcomer's minimum, or the cents that they'd cost, come to that many.
- A name can't be blank, or be listed twice among the investors or within one group, even in another
  case or with spaces around it. One person may be in several groups.
- A field that the command doesn't know is refused, so that a misspelling can't cost anyone a right.
