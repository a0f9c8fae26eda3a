# Oversubscribed Funding Round

Divides a startup's share offering among existing investors with contractual rights, a lead investor
and newcomers, after converting its SAFEs and notes. It gives each investor's shares and amount due,
each member's portion of a group's investment, who owns what afterward, who was passed over, held
back or above the maximum, and the promises that can't all be kept. The library is in src/funding,
and `allot` is a small command that drives it.

## The passes
Each pass divides what the earlier ones have left, and gives nobody more than they asked for. Any
convertibles are converted first, and their shares count as held.

1. **Pro rata.** A holder with this right gets the same fraction of the round as they hold of the
   company, rounded down.
2. **Over-allotment.** Pro rata shares that were declined go to the holders who may take them up, in
   proportion to their holdings.
3. **Minimum stake.** The lead is brought up to their percentage of the company after a full round.
4. **Minimum check.** Each newcomer gets their minimum if it still fits, in the order of the list.
   It's rounded up to whole shares, except that a request that reaches it in money, such as a fixed
   check, needs only the shares that it buys.
5. **Discretionary.** The rest meets the same fraction of what everyone still wants, apart from
   newcomers who didn't get their minimum.

A round may have [a maximum](#a-maximum-for-each-investor), which limits passes 4 and 5.
NOTES.md has the finer rules.

## The command
Build it with `stet release -o out/allot`. Then:

    $ out/allot examples/seed.json
    Investor         Requested     Shares    Amount due
    First Fund         480,000    432,000    540,000.00
    Bo                  40,000     40,000     50,000.00
    Harbor Ventures  1,400,000  1,320,000  1,650,000.00
    Founders Circle    240,000    208,000    260,000.00
      Ana                         138,667    173,333.75
      Raj                          69,333     86,666.25
    Late Capital       400,000          0          0.00
    Total            2,560,000  2,000,000  2,500,000.00

    Shares by pass   Pro rata  Over-allotment  Minimum stake  Minimum check  Discretionary
    First Fund        300,000          60,000              -              -         72,000
    Bo                 40,000               -              -              -              -
    Harbor Ventures         -               -      1,200,000              -        120,000
    Founders Circle         -               -              -        160,000         48,000
    Late Capital            -               -              -              -              -

    After the round      Shares  Percent
    First Fund        1,632,000  16.3200
    Bo                  440,000   4.4000
    Harbor Ventures   1,320,000  13.2000
    Founders Circle     208,000   2.0800
    Late Capital              0   0.0000
    Other holders     6,400,000  64.0000
    Total            10,000,000

    Passed over:
    - Late Capital needs 320,000 shares for their minimum, with 240,000 left at their turn.

`--json` prints the outcome as JSON. With no file, it reads standard input, so this shows a stake
that can't be met, and what stands in its way:

    $ sed 's/"minimum_stake": 12/"minimum_stake": 18/' examples/seed.json | out/allot

It exits with 0 if every promise is kept, 3 if one isn't (the allocation is still printed), 1 for a
mistake in the round, 2 for a wrong option or a file that can't be read, and 4 if output was lost.
Passing over a newcomer, holding anyone back, or a right that passes the maximum breaks no promise.

The JSON explains each shortfall in one of these:

| Where | Fields |
|-|-|
| `passed_over` | `newcomer`, `shares_needed`, and `shares_left` at their turn |
| `held_back` | `name`, the whole request as `shares_requested`, and the `shares` that they get |
| `minimum_above_request`, in `conflicts` | `newcomer`, `amount_requested`, `minimum_check`, the difference as `top_up`, and `shares_for_minimum` if the minimum buys more whole shares than the maximum |
| `stake_not_met`, in `conflicts` | `lead`, `minimum_stake`, `shares_needed`, `shares_allocated`, `obstacles`, and a `top_up` if the request is too small |
| `prior_rights`, in `obstacles` | `shares_to_waive`, and the `name` and `shares` of the `holders` in the way. The shares are 0 for one who takes none by right, but may take up what others waive |

It also says who owns what. A `percent` is of the capitalization plus the shares that were sold,
rounded down to four places.

| Where | Value |
|-|-|
| `capitalization` | The outstanding shares plus the converted ones |
| `conversions` | Each convertible's `name`, `amount` and `shares`, and whether those are `by` its `"cap"`, its `"discount"` or the `"price"` |
| `ownership` | The `name`, `shares` and `percent` of each investor, and then of each other holder of convertibles |
| `other_holders` | The `shares` and `percent` of the outstanding shares that no investor holds |
| `above_maximum` | The `name` and `shares` of each investor but the lead who gets more than the maximum |

To describe your own round, start from [examples/seed.json](examples/seed.json). Money has up to two
decimal places, a price six and a percentage four.

| Field | Value |
|-|-|
| `shares_outstanding` | All of the company's shares before the round and the conversion |
| `shares_offered`, `price` | The round's size in shares, and the price of one |
| `maximum_shares` | Optional. The most to sell to any one investor but the lead, as a whole number above 0 |
| `investors` | Each has a `name`, a `role` and a `request`. List them in order of preference |
| `role` | `{"existing": HOLDING}`, `{"newcomer": {"minimum_check": MONEY}}` or `{"lead": {"minimum_stake": PERCENT}}`. A lead who has shares already adds `"holding": HOLDING` beside the stake |
| HOLDING | `{"shares": COUNT, "right": RIGHT}`. The right is `"no_right"`, `"pro_rata"` or `"over_allotment"`, which includes pro rata |
| `request` | `{"amount": MONEY}`, or for a group `{"members": [{"name": NAME, "commitment": MONEY}]}` |
| `convertibles` | Optional. Each has its holder's `name` and an `amount`, including any interest. It may have a `discount`, the percentage off the price, under 100, and a `cap` |
| `cap` | `{"post_money": MONEY}` or `{"pre_money": MONEY}` |

**List a holder who declines, with an amount of 0.** Otherwise nobody can take up their shares by
right.

## Names
Wherever names are compared, invisible characters (Unicode's default-ignorable ones) are ignored, and
then any run of white space counts as one space. Spaces at either end are ignored too, and so is case,
except for Turkish İ and ı. So a name that's pasted with a no-break space is still the same holder's,
"Weiß" is the same as "WEISS", and "Acme Fund" with only a zero-width space is "AcmeFund".
A name with nothing but invisible characters and white space is refused as blank.

**Look-alike letters of other alphabets still differ.** "Acme" with a Cyrillic А is another holder, so
check that nobody is listed twice among the owners.

**Some displays reverse a table's row if its name is written from right to left,** as in Hebrew or
Arabic, so that its figures fall under the wrong headings. Check such a row against `--json`.

## A maximum for each investor
Pass 5 gives the most to whoever asks for the most. To spread a round more widely, set
`maximum_shares`. Larger requests are held back to it, and the others can have those shares. Any that
nobody can then take stay unsold.

- The lead is exempt, and a group is one investor.
- All that an investor buys in this round counts toward it. Shares that they held already, or
  converted, don't.
- **It never cuts a right.** A holder gets all that passes 1 and 2 give them, even above the maximum,
  and then gets no more. Everyone who passes the maximum that way is listed.
- A newcomer whose minimum needs more shares than the maximum gets nothing, and isn't passed over.
  If they also ask for less than their minimum, and it buys more whole shares than the maximum, the
  report warns of that under what they lack.
- In pass 5, what an investor still wants counts only up to the maximum.

Requests are still shown in full. Each one that the maximum cuts is listed as held back, unless it's
from a newcomer who is passed over, or who asks for less than their minimum. Here, First Fund's rights
come to more than the maximum:

    $ sed 's/"price"/"maximum_shares": 300000, &/' examples/seed.json | out/allot | tail -6
    Above the maximum of 300,000 shares, by right:
    - First Fund gets 360,000 shares.

    Held back by the maximum of 300,000 shares:
    - First Fund asks for 480,000 shares, and gets 360,000.
    - Late Capital asks for 400,000 shares, and gets none: their minimum needs more than that maximum.

## SAFEs and notes
[examples/convertibles.json](examples/convertibles.json) has 8,000,000 shares outstanding, a price of
2, and these:

    "convertibles": [
      {"name": "Sam", "amount": 500000, "cap": {"post_money": 5000000}},
      {"name": "Harbor Ventures", "amount": 600000, "discount": 20, "cap": {"pre_money": 6400000}},
      {"name": "Uma", "amount": 400000, "discount": 20}
    ]

    $ out/allot examples/convertibles.json
    Converting           Amount       By     Shares
    Sam              500,000.00      cap  1,000,000
    Harbor Ventures  600,000.00      cap    750,000
    Uma              400,000.00  20% off    250,000

    Investor         Requested     Shares    Amount due
    Sam                200,000    200,000    400,000.00
    Harbor Ventures  1,800,000  1,800,000  3,600,000.00
    Total            2,000,000  2,000,000  4,000,000.00

    Shares by pass   Pro rata  Over-allotment  Minimum stake  Minimum check  Discretionary
    Sam               200,000               -              -              -              -
    Harbor Ventures         -               -      1,650,000              -        150,000

    After the round      Shares  Percent
    Sam               1,200,000  10.0000
    Harbor Ventures   2,550,000  21.2500
    Uma                 250,000   2.0833
    Other holders     8,000,000  66.6666
    Total            12,000,000

Each convertible gets what its amount buys at the price less its discount, or what its cap gives if
that's more, rounded down to whole shares. Uma pays 1.60 a share. A cap promises the fraction
amount ÷ cap, and the two kinds differ in what that's a fraction of:

- **A post-money cap** is of the *capitalization*, which is the outstanding shares plus all converted
  ones, so other convertibles don't dilute it. Sam gets a tenth of 10,000,000.
- **A pre-money cap** is of the outstanding shares alone. Harbor Ventures gets 9.375% of 8,000,000,
  which beats the 375,000 that its discount would buy.

**A `discount` is the part that's taken off.** Many SAFEs call 20% off a "discount rate" of 80%. Enter
that as 20. Entered as 80, it gives four times the shares, and the report says "80% off".

Post-money shares and the capitalization depend on each other, so several capitalizations may fit.
The largest is used, up to a limit of ten times the outstanding shares.

**The 90% limit.** A round is refused if, at a capitalization of that limit, the convertibles would
get over nine tenths of it. That would leave today's shareholders under a tenth of the company before
anything is sold, and if post-money caps promise the whole company, no capitalization may fit at all.

Converted shares come on top of those offered, and aren't billed. They enlarge a right that the
investor of the same name has, and count toward the lead's stake, but give nobody a right. **For a pro
rata side letter, list the holder with a right and 0 shares,** as the example does for Sam.

## The library
Copy src/funding beside your own code. `allocate` takes a `FundingRound` and returns an `Outcome`, or
fails with an `InvalidRound`. It does no input or output.

```stet
import ./funding/allocation { allocate }
import ./funding/round { FundingRound, Holding, Investor, Lead }

fn main() {
  holding = Holding { shares: 800, right: :pro_rata }
  investors: List<Investor> = [
    Investor { name: "Ada", role: :existing(holding), request: :amount(400) },
    Investor { name: "Lee", role: :lead(Lead { minimum_stake: 15 }), request: :amount(2000) },
  ]

  outcome =
    allocate(FundingRound { shares_outstanding: 4000, shares_offered: 1000, price: 2, investors })
  for each in outcome.allocations {
    Console.print("{each.name} owes {each.amount_due} for {each.shares} shares")
  }

  for conflict in outcome.conflicts { Console.print("Can't be kept: {conflict}") }
}
```

## What's proved, and what's tested
**Proved** of every call of `allocate`:
- It accepts every valid round and refuses every other, at any size and price. NOTES.md says what
  makes a round invalid. It always ends, and never overflows or panics, given enough memory.
- Names that count as the same are one holder, and others aren't. That holds for who is refused as
  listed twice, whose convertible is whose, and who is listed among the owners.

**Proved** of every outcome that it returns:
- Each convertible gets the best of its terms at the reported capitalization, and `by` says which.
  None gets fewer shares than its amount buys at the round's price.
- The capitalization is exactly the outstanding shares plus the converted ones, and no larger one
  fits within the limit.
- Each of the company's shares is counted exactly once, in `ownership` or `other_holders`. Each
  investor and each other holder of convertibles is listed once, in order, with just what they held,
  converted and bought. Every percentage is true, rounded down.
- All that follows holds with converted shares counted as held, in a company of that capitalization.
- Shares are whole, and those sold and unsold add up to the round.
- Nobody gets or pays for more than they asked for. A bill is the cost of the shares, rounded up to a
  cent, and the amount raised is the sum of the bills.
- A newcomer gets at least their minimum check's worth, or nothing. The one exception is a request
  that reaches the minimum in money and gets all the whole shares that it buys. A group's members
  don't pool their change, so a group can get in that way for far less than its minimum.
- Newcomers take their turns in the order of the list. One gets in just if their request reaches their
  minimum, and the shares for that minimum are within any maximum and are still left.
- Those who miss only because too few shares are left are listed as passed over, once each, with what
  they needed and what was left at their turn. Nobody else is.
- Nobody but the lead gets more than the maximum, unless all that they get is by right. Each who does
  is listed once in `above_maximum`, in order, with their shares. Nobody else is.
- Pass 5 meets the same fraction of what everyone still wants, rounded up or down. That counts only up
  to the maximum, except for the lead, and is nothing for a newcomer who didn't get their minimum.
- An investor is held back just if they ask for more than both the maximum and what their rights give
  them. That leaves out the lead, and a newcomer who is passed over or asks for less than their
  minimum. Each is listed once, in order, with their whole request and their shares.
- Each holder gets all of the pro rata right that they exercise.
- Shares that listed holders decline go first to the holders with the over-allotment right, including
  a lead who has it. Each gets their own part, by holding and up to their request, rounded up or down.
  One who has no shares even after the conversion has no part.
- If the lead gets less than they asked for, and less than their stake in a full round, they get all
  that the rights of others leave. Other investors then get shares only by right.
- The conflicts are just these, once each: a lead who misses their stake in the company as it stands
  after the round, and a newcomer whose request is below their minimum in money. Every figure in them
  is true. The shares that the lead is said to need are for a full round.
- A newcomer's top-up is just what their request lacks of their minimum. It doesn't promise them a
  place, since they may still be passed over, or need more shares than the maximum. They have a
  `shares_for_minimum` just if their minimum, as one sum, buys more whole shares than the maximum, and
  it's that number.
- A lead who misses their stake has a top-up just if their request is too small, unless the needed
  shares cost 2^63 cents or more. It's the least money that covers those shares. For a group, it's the
  cost of the shares that it lacks, and it's enough whichever member adds it.
- A missed stake lists every obstacle that applies, and there's always at least one: the request is
  too small, the round is too small, or the round would do but others' rights are in the way. The
  last names each other holder who uses a right, and what they'd take once the lead asks for enough.
  It also names, with 0 shares, each other holder who could take up what those waive: one who has
  over-allotment, holds or converts a share, and asks for a share.
- If every holder that a waiver names asks for nothing, the lead asks for the needed shares, and
  nothing else changes, the stake is met, unless that round is refused.
- A group's members get exactly its shares, and owe exactly its bill. Each gets the same fraction of
  what they asked for, rounded up or down, stays within their commitment, and pays the cost of their
  own shares to within a cent.
- No share is left unsold while somebody could still take it, within their request and any maximum
  that applies to them. A newcomer can't take less than their minimum, so even an oversubscribed round
  may leave many shares unsold.

The claims read holdings, rights and requests from the round for themselves, and share no function
with the library's code. They rely on Stet's own libraries, including `unicode` for which characters
are invisible or white space, and for ignoring case and the spaces at either end of a name.

**Only tested:**
- Whose part is rounded up when a division leaves odd shares. So the proofs would let one share of a
  holder's part of the declined shares go to another holder. The same goes for the parts that a
  waiver is worked out from, when the lead asked for too little.
- How many shares pass 3 gives the lead. The rules above for passes 4 and 5 start from whatever it
  leaves. So the proofs would let the lead take more than their stake there, up to their request, at
  the cost of newcomers and of others in pass 5.
- That a maximum which no request exceeds leaves the whole outcome just as it is with none, apart from
  any `shares_for_minimum`.
- That doing what a conflict advises, and allocating again, turns out as it said. That's tested for
  a lead who asks for enough, and for a lead or a newcomer who adds their top-up, including that
  the maximum doesn't then shut out a newcomer who wasn't warned. That waiving just the number that's
  given is enough is neither proved nor tested.
- Which reason a refusal gives.
- The command, its JSON and its report, including how names are printed, up to a round of 100,000
  investors and as many convertibles.

Conversions, shares by pass, members' shares, ownership, conflicts and those passed over, held back or
above the maximum are also compared with a plain model, which covers the odd shares and passes 3
to 5. It runs on small rounds with many ties, and on rounds with millions or billions of shares at
prices from 0.000001 to 1,000. For tiny companies it also tries every capitalization up to the limit.

**Checked at run time:** the ranges of a round's fields, such as a price above 0 or a name that
isn't blank, as the round is read or built, and overflow in the report's totals.
