# Oversubscribed Funding Round

This program is for founders who have been offered more money than they want to accept. It divides a
startup's share offering among existing investors with contractual rights, a lead investor who wants
a minimum stake, and newcomers who each have a minimum check. It says what each investor gets and
owes, who owns what afterward, and which promises can't all be kept. It's a library, with a small
command called `allot` that drives it.

## A first round
A company of 4,000 shares offers 1,000 more at 2 each, and is asked for 1,350. Ada holds a fifth of
the company and has a *pro rata* right, which lets her buy the same fraction of the round. Lee leads
the round, and wants to own 10% afterward. Nia and Ned are newcomers, who won't invest less than 400
and 500. Requests are in money, and this round is in [examples/small.json](examples/small.json):

    {
      "shares_outstanding": 4000,
      "shares_offered": 1000,
      "price": 2,
      "investors": [
        {"name": "Ada",
         "role": {"existing": {"shares": 800, "right": "pro_rata"}},
         "request": {"amount": 600}},
        {"name": "Lee",
         "role": {"lead": {"minimum_stake": 10}},
         "request": {"amount": 1000}},
        {"name": "Nia",
         "role": {"newcomer": {"minimum_check": 400}},
         "request": {"amount": 600}},
        {"name": "Ned",
         "role": {"newcomer": {"minimum_check": 500}},
         "request": {"amount": 500}}
      ]
    }

Build the command with `stet release -o out/allot`, and give it that file:

    $ out/allot examples/small.json
    Investor  Requested  Shares  Amount due
    Ada             300     250      500.00
    Lee             500     500    1,000.00
    Nia             300     250      500.00
    Ned             250       0        0.00
    Total         1,350   1,000    2,000.00

    Shares by pass  Pro rata  Over-allotment  Minimum stake  Minimum check  Discretionary
    Ada                  200               -              -              -             50
    Lee                    -               -            500              -              -
    Nia                    -               -              -            200             50
    Ned                    -               -              -              -              -

    After the round  Shares  Percent
    Ada               1,050  21.0000
    Lee                 500  10.0000
    Nia                 250   5.0000
    Ned                   0   0.0000
    Other holders     3,200  64.0000
    Total             5,000

    Passed over:
    - Ned needs 250 shares for their minimum, with 100 left at their turn.

Ada's right, Lee's stake and Nia's minimum come first, and leave too few shares for Ned. So Ada and
Nia, who both want more, divide the last 100.

## How a round is divided
There are five passes. Each divides what the earlier ones have left, and gives nobody more than they
asked for. Any [SAFEs and notes](#safes-and-notes) are converted first, and their shares count as
held.

1. **Pro rata.** A holder with this right gets the same fraction of the round as they hold of the
   company, rounded down.
2. **Over-allotment.** This is the right to take up the pro rata shares that other holders decline.
   Those who have it divide them in proportion to their holdings.
3. **Minimum stake.** The lead is brought up to their percentage of the company after a full round.
4. **Minimum check.** In the order of the list, each newcomer gets their minimum if it still fits,
   and is otherwise *passed over*. A minimum is rounded up to whole shares, except that a request
   that reaches it in money needs only the shares that it buys. That lets in a *fixed check*, where
   the request and the minimum are the same amount, even if the price doesn't divide it.
5. **Discretionary.** The rest meets the same fraction of what everyone still wants, apart from
   newcomers who didn't get their minimum.

A newcomer can't take less than their minimum, so **even an oversubscribed round may leave many
shares unsold.** A round may have [a maximum](#a-maximum-for-each-investor), which limits passes 4
and 5. A bill is the cost of the shares, rounded up to a cent. NOTES.md has the finer rules.

## Writing a round
A round is a JSON object with these fields. Money is never negative. It has up to two decimal places,
a price has up to six, and a percentage, from 0 to 100, has up to four.

| Field | Value |
|-|-|
| `shares_outstanding` | All of the company's shares before the round and the conversion, above 0 |
| `shares_offered`, `price` | The round's size in shares, and the price of one, both above 0 |
| `maximum_shares` | Optional. The most to sell to any one investor but the lead, as a whole number above 0 |
| `investors` | Each has a `name`, a `role` and a `request`. List them in order of preference |
| `role` | `{"existing": HOLDING}`, `{"newcomer": {"minimum_check": MONEY}}` or `{"lead": {"minimum_stake": PERCENT}}`. A lead who has shares already adds `"holding": HOLDING` beside the stake |
| HOLDING | `{"shares": COUNT, "right": RIGHT}`. The right is `"no_right"`, `"pro_rata"` or `"over_allotment"`, which includes pro rata |
| `request` | `{"amount": MONEY}`, or for a group `{"members": [{"name": NAME, "commitment": MONEY}]}` |
| `convertibles` | Optional. Each has its holder's `name` and an `amount` above 0, including any interest. It may have a `discount`, the percentage off the price, under 100, and a `cap` |
| `cap` | `{"post_money": MONEY}` or `{"pre_money": MONEY}`, above 0 |

[examples/seed.json](examples/seed.json) is a larger round, with over-allotment and a group.

**List a holder who declines, with an amount of 0.** Otherwise nobody can take up their shares by
right.

**A group can get in for far less than its minimum,** because its members don't pool their change.
Each asks only for the whole shares that their own commitment buys. If none of them can buy a share,
a group that reaches its minimum in money gets nothing, and the report doesn't say why.

### Names
Wherever names are compared, invisible characters (Unicode's default-ignorable ones) are ignored, and
then any run of white space counts as one space. Spaces at either end are ignored too, and so is case,
except for Turkish İ and ı. So a name that's pasted with a no-break space is still the same holder's,
"Weiß" is the same as "WEISS", and "Acme Fund" with only a zero-width space is "AcmeFund". A name
with nothing but invisible characters and white space is refused as blank.

**Look-alike letters of other alphabets still differ.** "Acme" with a Cyrillic А is another holder, so
check that nobody is listed twice among the owners.

**Some displays reverse a table's row if its name is written from right to left,** as in Hebrew or
Arabic, so that its figures fall under the wrong headings. Check such a row against `--json`.

### A maximum for each investor
Pass 5 gives the most to whoever asks for the most. To spread a round more widely, set
`maximum_shares`. Larger requests are held back to it, and the others can have those shares. Any that
nobody can then take stay unsold.

- The lead is exempt, and a group is one investor.
- All that an investor buys in this round counts toward it. Shares that they held already, or
  converted, don't.
- **It never cuts a right.** A holder gets all that passes 1 and 2 give them, even above the maximum,
  and then gets no more. Everyone who passes the maximum that way is listed.
- A newcomer whose minimum needs more shares than the maximum gets nothing, and isn't passed over.
  If they also ask for less than their minimum, and it buys more whole shares than the maximum, the
  report warns of that under what they lack.
- In pass 5, what an investor still wants counts only up to the maximum.

Requests are still shown in full. Each one that the maximum cuts is listed as *held back*, unless it's
from a newcomer who is passed over, or who asks for less than their minimum. In the seed example,
First Fund's rights come to more than this maximum:

    $ sed 's/"price"/"maximum_shares": 300000, &/' examples/seed.json | out/allot | tail -6
    Above the maximum of 300,000 shares, by right:
    - First Fund gets 360,000 shares.

    Held back by the maximum of 300,000 shares:
    - First Fund asks for 480,000 shares, and gets 360,000.
    - Late Capital asks for 400,000 shares, and gets none: their minimum needs more than that maximum.

### SAFEs and notes
A *convertible*, such as a SAFE or a note, is an earlier investment that becomes shares in this round.
[examples/convertibles.json](examples/convertibles.json) has 8,000,000 shares outstanding, a price of
2, and these three:

    "convertibles": [
      {"name": "Sam", "amount": 500000, "cap": {"post_money": 5000000}},
      {"name": "Harbor Ventures", "amount": 600000, "discount": 20, "cap": {"pre_money": 6400000}},
      {"name": "Uma", "amount": 400000, "discount": 20}
    ]

    $ out/allot examples/convertibles.json
    Converting           Amount       By     Shares
    Sam              500,000.00      cap  1,000,000
    Harbor Ventures  600,000.00      cap    750,000
    Uma              400,000.00  20% off    250,000

    Investor         Requested     Shares    Amount due
    Sam                200,000    200,000    400,000.00
    Harbor Ventures  1,800,000  1,800,000  3,600,000.00
    Total            2,000,000  2,000,000  4,000,000.00

    Shares by pass   Pro rata  Over-allotment  Minimum stake  Minimum check  Discretionary
    Sam               200,000               -              -              -              -
    Harbor Ventures         -               -      1,650,000              -        150,000

    After the round      Shares  Percent
    Sam               1,200,000  10.0000
    Harbor Ventures   2,550,000  21.2500
    Uma                 250,000   2.0833
    Other holders     8,000,000  66.6666
    Total            12,000,000

Each convertible gets what its amount buys at the price less its discount, or what its cap gives if
that's more, rounded down to whole shares. Uma pays 1.60 a share. A cap promises the fraction
amount ÷ cap, and the two kinds differ in what that's a fraction of:

- **A post-money cap** is of the *capitalization*, which is the outstanding shares plus all converted
  ones, so other convertibles don't dilute it. Sam gets a tenth of 10,000,000.
- **A pre-money cap** is of the outstanding shares alone. Harbor Ventures gets 9.375% of 8,000,000,
  which beats the 375,000 that its discount would buy.

**A `discount` is the part that's taken off.** Many SAFEs call 20% off a "discount rate" of 80%. Enter
that as 20. Entered as 80, it gives four times the shares, and the report says "80% off".

Post-money shares and the capitalization depend on each other, so several capitalizations may fit.
The largest is used, up to a limit of ten times the outstanding shares.

**The 90% limit.** A round is refused if, at a capitalization of that limit, the convertibles would
get over nine tenths of it. That would leave today's shareholders under a tenth of the company before
anything is sold, and if post-money caps promise the whole company, no capitalization may fit at all.

Converted shares come on top of those offered, and aren't billed. They enlarge a right that the
investor of the same name has, and count toward the lead's stake, but give nobody a right. **For a pro
rata side letter, list the holder with a right and 0 shares,** as the example does for Sam.

## Reading the answer
The report ends with any *conflicts*, which are the promises that can't all be kept. A lead may miss
their stake, or a newcomer may ask for less than their own minimum, and so get nothing. Passing over
a newcomer, holding anyone back, or a right that passes the maximum breaks no promise.

A missed stake comes with every obstacle that applies: the request is too small, the round is too
small, or the round would do but others' rights are in the way. For the last, the report gives a
*waiver*, which names those holders and the shares that they'd have to give up. With no file, the
command reads standard input, so this shows one:

    $ sed 's/"minimum_stake": 12/"minimum_stake": 18/' examples/seed.json | out/allot

The command exits with 0 if every promise is kept, and with 3 if one isn't, though it still prints
the allocation. It exits with 1 for a mistake in the round, 2 for a wrong option or a file that can't
be read, and 4 if output was lost.

With `--json`, it prints the outcome as JSON. `allocations` has each investor's shares and amount due,
and each member's portion of a group's. These fields explain the shortfalls:

| Where | Fields |
|-|-|
| `passed_over` | `newcomer`, `shares_needed`, and `shares_left` at their turn |
| `held_back` | `name`, the whole request as `shares_requested`, and the `shares` that they get |
| `minimum_above_request`, in `conflicts` | `newcomer`, `amount_requested`, `minimum_check`, the difference as `top_up`, and `shares_for_minimum` if the minimum buys more whole shares than the maximum |
| `stake_not_met`, in `conflicts` | `lead`, `minimum_stake`, `shares_needed`, `shares_allocated`, `obstacles`, and a `top_up` if the request is too small |
| `prior_rights`, in `obstacles` | `shares_to_waive`, and the `name` and `shares` of the `holders` in the way. The shares are 0 for one who takes none by right, but may take up what others waive, since they have over-allotment, hold a share and ask for one |

These say who owns what. A `percent` is of the capitalization plus the shares that were sold, rounded
down to four places.

| Where | Value |
|-|-|
| `capitalization` | The outstanding shares plus the converted ones |
| `conversions` | Each convertible's `name`, `amount` and `shares`, and whether those are `by` its `"cap"`, its `"discount"` or the `"price"` |
| `ownership` | The `name`, `shares` and `percent` of each investor, and then of each other holder of convertibles |
| `other_holders` | The `shares` and `percent` of the outstanding shares that no investor holds |
| `above_maximum` | The `name` and `shares` of each investor but the lead who gets more than the maximum |

## The library
To call it from Stet, copy src/funding beside your own code. `allocate` takes a `FundingRound` and
returns an `Outcome`, or fails with an `InvalidRound`. It does no input or output.

```stet
import ./funding/allocation { allocate }
import ./funding/round { FundingRound, Holding, Investor, Lead }

fn main() {
  holding = Holding { shares: 800, right: :pro_rata }
  investors: List<Investor> = [
    Investor { name: "Ada", role: :existing(holding), request: :amount(400) },
    Investor { name: "Lee", role: :lead(Lead { minimum_stake: 15 }), request: :amount(2000) },
  ]

  outcome =
    allocate(FundingRound { shares_outstanding: 4000, shares_offered: 1000, price: 2, investors })
  for each in outcome.allocations {
    Console.print("{each.name} owes {each.amount_due} for {each.shares} shares")
  }

  for conflict in outcome.conflicts { Console.print("Can't be kept: {conflict}") }
}
```

## What's proved, and what's tested
These are **proved** of the library's `allocate`, at any size and price, with converted shares counted
as held. [guarantees.stet](src/funding/guarantees.stet) states most of them exactly.

- **Refusals.** Of the rounds whose fields are in range, it refuses just those that NOTES.md lists.
  It always ends, and never overflows or panics, given enough memory.
- **Shares and bills.** The shares sold and unsold add up to the round, and none is unsold while
  somebody could still take it, within any maximum. Nobody gets or pays for more than they asked for.
  Each bill is its shares' cost, rounded up, and the amount raised is the sum of the bills.
- **Rights.** Each holder gets all of the pro rata right that they exercise, and with over-allotment,
  their part of the declined shares, rounded up or down.
- **The lead.** A lead who gets less than both their request and their stake in a full round gets all
  that others' rights leave.
- **Newcomers and the remainder.** Passes 4 and 5 divide what's left as described above, with each
  part in pass 5 rounded up or down. So a newcomer gets at least their minimum's worth or nothing,
  unless a request that reaches it in money is filled in full.
- **The maximum.** Nobody but the lead gets more, unless all that they get is by right.
- **Groups.** The members get exactly the group's shares, and owe exactly its bill. Each gets the
  same fraction of their request, rounded up or down, stays within their commitment, and pays for
  their own shares to within a cent.
- **Shortfalls.** The conflicts, and the lists of those passed over, held back or above the maximum,
  have just the right people, once each, with true figures, top-ups and obstacles. A newcomer's
  top-up doesn't promise them a place. If every holder that a waiver names asks for nothing, the lead
  asks for the needed shares, and nothing else changes, the stake is met, unless that round is
  refused.
- **Conversions.** Each convertible gets the best of its terms, at the largest capitalization that
  fits within the limit, and never less than its amount buys at the round's price.
- **Ownership and names.** Each share is counted exactly once, under the right owner, and every
  percentage is true. Names that count as the same are one holder, and others aren't.

The claims read holdings, rights and requests from the round for themselves, and share no function
with the library's code. They rely on Stet's own libraries, including `unicode` for which characters
are invisible or white space, and for ignoring case and the spaces at either end of a name.

These are **only tested:**
- Whose part is rounded up when a division leaves odd shares. So the proofs would let one share of a
  holder's part of the declined shares go to another holder. The same goes for the parts that a
  waiver is worked out from, when the lead asked for too little.
- How many shares pass 3 gives the lead. What's proved of passes 4 and 5 starts from whatever it
  leaves. So the proofs would let the lead take more than their stake there, up to their request, at
  the cost of newcomers and of others in pass 5.
- That a maximum which no request exceeds leaves the whole outcome just as it is with none, apart from
  any `shares_for_minimum`.
- That doing what a conflict advises, and allocating again, turns out as it said. That's tested for
  a lead who asks for enough, and for a lead or a newcomer who adds their top-up, including that
  the maximum doesn't then shut out a newcomer who wasn't warned. That waiving just the number that's
  given is enough is neither proved nor tested.
- Which reason a refusal gives.
- The command, its JSON and its report, including how names are printed, up to a round of 100,000
  investors and as many convertibles.

Conversions, shares by pass, members' shares, ownership, conflicts and those passed over, held back or
above the maximum are also compared with a plain model, which covers the odd shares and passes 3
to 5. It runs on small rounds with many ties, and on rounds with millions or billions of shares at
prices from 0.000001 to 1,000. For tiny companies it also tries every capitalization up to the limit.

Two things are **checked at run time.** The ranges of a round's fields, such as a price above 0 or a
name that isn't blank, are checked as the round is read or built, and the report's totals are checked
for overflow.
