# Notes

## Open questions
SPEC.md doesn't settle these. Each says what the program does for now.

- **Does the lead's minimum stake outrank the right to take up declined shares?** No. Both rights
  are contracts and the stake is a demand, so the rights come first. A lead who falls short gets all
  that the rights leave, up to their request, and the shortfall is reported.
- **Which newcomers get in when their minimums don't all fit?** Those listed first. One who doesn't
  fit is passed over, and a later one with a smaller minimum may still get in.
- **What if a newcomer's minimum equals their request, and the price doesn't divide it?** At $3 a
  share, exactly $1,000 can't be spent: 333 shares are under the minimum, and 334 are over the
  request. They get nothing, and the report gives the check that would work.
- **Is the round's size in shares or money?** Shares. Requests and minimum checks are money.

## Rules that must always hold
1. The company never sells more shares than it offered, and only whole ones.
2. Nobody gets or pays for more than they asked for.
3. A newcomer gets at least their minimum check's worth, or nothing.
4. A right that I exercise is never cut to make room for the lead or a newcomer.
5. The lead gets their minimum stake, or the founders are told that they don't, and why.
6. A group's members get exactly the group's shares, and owe exactly the group's bill.
7. No share is left unsold while somebody could still take it.
