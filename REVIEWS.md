# Reviews
The owner has decided all that the first two reviews raise. Items 1, 2 and 4 of the first, and 1 and 6
of the second, are mended. The rest stay as the program answers them.

## 2027-01-09, at 4a8176c
**No bug found.**

### What was tried
- 20,000 drawn rounds through the built command, against a model in exact fractions that was written
  for this review. They had ties, groups, convertibles, maximums and prices under a cent. Each pass,
  odd shares, bills, those passed over or held back, exit codes and the figures in the report's
  allocation and ownership tables agreed. A maximum that no request exceeded changed nothing.
- Odd input: numbers at and past each limit, exponents, repeated and misspelled fields, a file cut
  short or given twice, other encodings, and the command's own output. Each was read rightly or refused.
- Names with control characters, right-to-left text and accents, and names such as "Total".
- 100,000 investors who all tie, are held back or are in a conflict, 100,000 SAFEs, and a group of a
  million members. None took over a second or so.
- README.md's examples, including the library's, copied into a new project.

### For the owner to decide
These follow README.md and NOTES.md, but could hurt a user. Unless one says otherwise, 4,000 shares are
outstanding, 1,000 are offered, the price is 1 and the exit code is 0.

1. **A name that only looks the same costs a holder part of their right, with no warning.** Acme Fund
   holds 400 with pro rata, asks for 900, and has a convertible of 1,000. Their right is 280 shares.
   If the convertible's name is pasted with a no-break space, it's 80, and `ownership` lists Acme Fund
   twice. Two spaces or an invisible direction mark do the same. Should such near matches be refused?
2. **A holder can pass the maximum without the report saying so.** The maximum is 100. Ada holds 400
   with over-allotment and asks for 1,000, and Bo holds 3,600 with pro rata and declines. Ada gets the
   whole round, and the report never mentions the maximum. This is NOTES.md's first open question.
3. **A group can get in for far less than its minimum, or drop out unreported.** Ten members commit 100
   each, and the minimum is 1,000. At a price of 51 the group gets in for 510.00. At 101 it gets
   nothing and is in no list, though its money would buy 9 shares if it were pooled.
4. **A newcomer's top-up may not get them in.** The maximum is 300, and Ed has a minimum of 400 and
   asks for 350. He's told that he is 50.00 under his minimum (exit 3). With 400 he still gets nothing.
5. **One small check can leave most of a round unsold.** A has a minimum of 100 and asks for 100. B is
   listed next, has a minimum of 950 and asks for 5,000. B is passed over, and 900 shares are unsold.
6. **Leaving out a holder who declines costs others their over-allotment.** Ada holds 400 with that
   right and asks for 1,000, and newcomer Cy has a minimum of 900 and asks for 900. Ada gets 1,000 if
   the pro rata holder of the other 3,600 is listed with an amount of 0, and 100 if not.

### Noticed
The capitalization can be made to settle one share at a time. With 20,000 shares outstanding, a price
of 2, one convertible of 160,000, and 99,999 of 1 each with post-money caps of 100,002 to 200,000, it
takes 82 s. No real round looks like that, so it isn't counted as a bug.

## 2027-01-09, a second review, at 9a09d67
**No bug found.** This one looked where the first didn't.

### What was tried
- 20,000 drawn rounds with a lead, each changed and run again through the built command: adding the
  top-up, following the waiver, waiving one share fewer, asking for more, dropping the maximum, shuffling
  the convertibles, and writing their shares in as holdings. Of 996 waivers, 924 met the stake and the
  rest are item 1 below. One share fewer never did. Asking for more only got less as in item 3.
- The figures in the report's sentences against the JSON, and the release build against tmp/main.
- JSON with two roles, requests or caps in one place, nulls, and money in strings. Each was read
  rightly or refused. Names in other cases and Unicode forms, and the report as a bidirectional display
  lays it out.
- Links, pipes, a slow writer, odd file names, closed input and output, and output that's cut short.
- Pass 2 with 100,000 holders who fill up at different points, 100,000 groups, and the report's totals
  at 2^63 - 1 shares. None took over a second. 100,000 investors and as many convertibles, with names
  of 300 accented letters, took 8 s.
- A caller of the library that saves a round and its outcome as JSON, and reads them back.

### For the owner to decide
None of these breaks SPEC.md, README.md or NOTES.md, but each could hurt a user. The defaults are those
of the first review.

1. **A waiver can name only holders who can't help.** Bo holds 2,000 with pro rata and asks for 500, Tia
   holds 3 with over-allotment and asks for 1,000, and lead Lee wants 12% and asks for 600. The report
   says that "these holders would have to waive 100 shares", and names only Bo. Even if Bo then asks for
   0, Lee still gets 500, since Tia takes all that Bo gives up. The line on the net figure warns of
   this, but she isn't named until the next run. It takes a holder whose own right rounds down to 0.
2. **A Hebrew or Arabic name can put its row's figures under the wrong headings.** The price is 2 and
   the maximum is 900. "\u05d3\u05e0\u05d4" holds 400 with pro rata and asks for 5,000, and newcomer Bo
   has a minimum of 0 and asks for 1,000. The bytes are in the right order. But a display that follows
   Unicode's bidirectional rules (tried with FriBidi) shows the row as `1,308.00  654  2,500  NAME`, so
   she seems to ask for 654 shares and get 2,500. A left-to-right mark after the name is left out, so a
   user can't mend it that way. The report's sentences and the JSON aren't affected.
3. **Offering more money can cost a newcomer their place.** 100,000 are offered at 1.8734, and the
   maximum is 13,344, which is what 25,000 buys. Ann has a minimum of 25,000. If she asks for 25,000 she
   gets 13,344, and if she asks for 50,000 she gets nothing, since her minimum then needs 13,345. So
   founders who work out the maximum from the usual check can shut out those who'd pay more. The same
   can happen with no maximum, when just the shares for a fixed check are left at her turn.
4. **One person can pass the maximum through groups.** The maximum is 300. Big is the only member of
   three groups and commits 300 to each, and Al asks for 900. All are newcomers with a minimum of 0. Big
   gets 750 and Al 250, and only Al is listed as held back.
5. **A group can lose much of its right, unreported.** The price is 51. Circle holds 1,000 with pro
   rata, so its right is 250 shares, for 12,750. Its 170 members commit 75 each, which is just that. It
   gets 170. Ada, who holds 400 with over-allotment and asks for 51,000, takes up the other 80.
6. **A discount written the other way is taken without a word.** SAFEs often state a "discount rate" of
   80% for 20% off. A convertible of 1,000 gets 1,250 shares with a `discount` of 20, 5,000 with 80, and
   1,002 with 0.2. The report's table of conversions doesn't show the discount or the price paid.

### Noticed
- An `Outcome` that's saved as JSON and read back has `is_shut_out` false for everyone in `held_back`,
  since the ticket's three fields leave it out. A report made from it says "gets 0", without the reason.
  The command never does that.
- "Anna Weiß" and "Anna Weiss" are one holder, since ß is SS in capitals.
