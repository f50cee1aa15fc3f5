# Reopening a show settlement

A Stet library, and a small command, that revise an arts center's payout to a touring company after
a canceled performance, late expenses or corrected takings. Given the deal, the signed settlement
and the corrections, it settles the run again and returns a supplemental settlement for each party.

## Running it

    stet build
    tmp/main example/deal.json example/signed.json example/corrections.json

That prints [this statement](example/statement.txt), which ends with
`Harbor Arts Center pays Lantern Players 4,400.00.` Add `--print json` to get
[every figure as JSON](example/reopening.json). Once the payment is made, `--print signed` gives the
signed file for the next reopening:

    tmp/main example/deal.json example/signed.json example/corrections.json --print signed > tmp/next.json
    echo '[{"type": "takings", "performance": "fri", "attendance": 399}]' > tmp/recount.json
    tmp/main example/deal.json tmp/next.json tmp/recount.json

The recount loses a bonus, so the company repays 1,000.00. The command writes no files. It exits
with 1 if it refuses the input, 2 for a wrong option or an unreadable file, and 3 if output was lost.

## How a run is settled

- **Takings** are sales less refunds.
- **Expenses** come off the takings if they were submitted by the deadline, up to each category's
  cap. The rest falls on the venue.
- **The share** is the company's percentage of what's left, to the nearest cent, and never below 0.
- **The guarantee** is spread equally over the scheduled performances. A canceled one keeps the
  percentage of its part that the deal gives for its cause. The total is rounded up to a cent.
- **The company** gets the greater of those two, plus every bonus whose threshold the attendance at
  played performances reaches. **The venue** pays the bills and keeps the rest, which may be a loss.

[NOTES.md](NOTES.md) lists the choices that the spec left open.

## The files

[example/](example) has one of each. Amounts have at most two decimals, and so do percentages.
A field that isn't known is refused.

- **The deal** needs every field but `bonuses`. `performances` is how many were scheduled. Every
  category needs a `cap`, and `"cap": null` is no cap.
- **The signed settlement** has all that the company has been paid so far, every scheduled
  performance and every bill, each under a name of your choice. `refunds` and `canceled` are optional.
- **The corrections** are applied in order. Each gives the new figure, and not the difference.

| `type` | Fields | Meaning |
|-|-|-|
| `takings` | `performance`, and any of `sales`, `refunds` and `attendance` | Replaces those figures |
| `canceled` | `performance`, `cause` | Cancels it, or rules on the cause: `venue`, `company` or `force_majeure` |
| `played` | `performance`, `attendance` | Withdraws a cancellation |
| `new_bill` | `bill`, `category`, `amount`, `submitted` | Adds a bill, or an increase to an earlier one, under a new name |
| `reduced_bill` | `bill`, `amount` | Lowers a bill, or withdraws it with 0 |

## The library

The library is all of src/ but main.stet, and uses no files, clock or network. Import its modules by
path, as [example/demo.stet](example/demo.stet) does.

| Call | Returns |
|-|-|
| `settlement.settle(deal, books)` | A `Settlement`, as on closing night |
| `reopening.reopen(deal, signed, corrections)` | A `Reopening`: each party's supplement, the payment that's due, the settlements before and after, and what to sign |
| `statement.statement(deal, reopened)` | The statement, as text |

## What's proved, and what's only tested

Proved, for every deal and set of books that the library accepts:

- What the company was paid and the supplemental payment add up to exactly the payout that's
  described above, for the corrected books. That's never less than the surviving guarantee.
- If the deal keeps 100% for the venue's faults and nothing else was canceled, the payout is at
  least the whole guarantee.
- Adding a late bill, or one whose category's cap is already full, doesn't change the payout.
- The company's payout, the venue's share and all the bills add up to the takings to the cent, both
  as signed and as revised.
- With no corrections, a settlement that was right moves no money.
- A correction leaves alone every performance and bill that it doesn't name. No bill is raised,
  given another date or category, or added under a name that's taken.
- `settle` refuses only books that list the wrong number of performances, refund more than a
  performance sold, have a bill in an unknown category or have totals too large to work with.
  `reopen` never overflows or panics.

Only tested: that every correction is applied and sets the figures that it gives (by examples, and
against a slow model in src/model.tests), the breakdown by category, the amount shown as underpaid
at signing, reading and writing JSON, the statement and the messages.
