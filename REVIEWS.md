# Reviews

## 2027-01-09, at 4a8176c
**No bug found.**

### What was tried
- 20,000 drawn rounds through the built command, against a model in exact fractions that was written
  for this review. They had ties, groups, convertibles, maximums and prices under a cent. Each pass,
  odd shares, bills, those passed over or held back, exit codes and the figures in the report's
  allocation and ownership tables agreed. A maximum that no request exceeded changed nothing.
- Odd input: numbers at and past each limit, exponents, repeated and misspelled fields, a file cut
  short or given twice, other encodings, and the command's own output. Each was read rightly or refused.
- Names with control characters, right-to-left text and accents, and names such as "Total".
- 100,000 investors who all tie, are held back or are in a conflict, 100,000 SAFEs, and a group of a
  million members. None took over a second or so.
- README.md's examples, including the library's, copied into a new project.

### For the owner to decide
These follow README.md and NOTES.md, but could hurt a user. Unless one says otherwise, 4,000 shares are
outstanding, 1,000 are offered, the price is 1 and the exit code is 0.

1. **A name that only looks the same costs a holder part of their right, with no warning.** Acme Fund
   holds 400 with pro rata, asks for 900, and has a convertible of 1,000. Their right is 280 shares.
   If the convertible's name is pasted with a no-break space, it's 80, and `ownership` lists Acme Fund
   twice. Two spaces or an invisible direction mark do the same. Should such near matches be refused?
2. **A holder can pass the maximum without the report saying so.** The maximum is 100. Ada holds 400
   with over-allotment and asks for 1,000, and Bo holds 3,600 with pro rata and declines. Ada gets the
   whole round, and the report never mentions the maximum. This is NOTES.md's first open question.
3. **A group can get in for far less than its minimum, or drop out unreported.** Ten members commit 100
   each, and the minimum is 1,000. At a price of 51 the group gets in for 510.00. At 101 it gets
   nothing and is in no list, though its money would buy 9 shares if it were pooled.
4. **A newcomer's top-up may not get them in.** The maximum is 300, and Ed has a minimum of 400 and
   asks for 350. He's told that he is 50.00 under his minimum (exit 3). With 400 he still gets nothing.
5. **One small check can leave most of a round unsold.** A has a minimum of 100 and asks for 100. B is
   listed next, has a minimum of 950 and asks for 5,000. B is passed over, and 900 shares are unsold.
6. **Leaving out a holder who declines costs others their over-allotment.** Ada holds 400 with that
   right and asks for 1,000, and newcomer Cy has a minimum of 900 and asks for 900. Ada gets 1,000 if
   the pro rata holder of the other 3,600 is listed with an amount of 0, and 100 if not.

### Noticed
The capitalization can be made to settle one share at a time. With 20,000 shares outstanding, a price
of 2, one convertible of 160,000, and 99,999 of 1 each with post-money caps of 100,002 to 200,000, it
takes 82 s. No real round looks like that, so it isn't counted as a bug.
