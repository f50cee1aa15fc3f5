# Reopening a show settlement

On closing night, an arts center pays a touring company the greater of a guaranteed fee and a share
of the takings after expenses. Later a refund total changes, a bill arrives, or a canceled night is
ruled the venue's fault. This Stet library, with its small command, settles the run again and says
who now pays whom, in a supplemental settlement for each party.

## Running it

The command reads three JSON files:

- [The deal](example/deal.json) has the terms that were agreed before the run.
- [The signed settlement](example/signed.json) has the books that both parties signed, and what the
  company has been paid.
- [The corrections](example/corrections.json) list what has changed since then.

Build it, and run it on the example:

    stet build
    tmp/main example/deal.json example/signed.json example/corrections.json

That prints [a statement](example/statement.txt) of the signed and revised figures, which ends with:

    Harbor Arts Center pays Lantern Players 4,400.00.

Once the payment is made, `--print signed` gives the signed file for the next reopening. Always send
it to a new file, since `>` empties the old one before it's read.

    tmp/main example/deal.json example/signed.json example/corrections.json --print signed > tmp/next.json
    echo '[{"type": "takings", "performance": "fri", "attendance": 399}]' > tmp/recount.json
    tmp/main example/deal.json tmp/next.json tmp/recount.json

The recount loses a bonus, so the company repays 1,000.00.

Add `--print json` to get [every figure as JSON](example/reopening.json), or
[`--itemize`](#itemizing) to see what each correction did. The command writes no files. It exits
with 1 if it refuses the input, 2 for a wrong option or an unreadable file, and 3 if output was lost.

The arithmetic of the payment is proved, while reading the files and writing the statement are only
tested. [The last section](#whats-proved-and-whats-only-tested) says just what that covers.

## How a run is settled

- **Takings** are sales less refunds.
- **Expenses** come off the takings if they were submitted by the deadline, up to each category's
  cap. The rest falls on the venue.
- **The share** is the company's percentage of what's left, to the nearest cent, and never below 0.
- **The guarantee** is spread equally over the scheduled performances. A canceled one keeps the
  percentage of its part that the deal gives for its cause. The total is rounded up to a cent.
- **The company** gets the greater of those two, plus every bonus whose threshold the attendance at
  played performances reaches. **The venue** pays the bills and keeps the rest, which may be a loss.
- **The supplemental payment** takes the company from what it has been paid to its revised payout.
  A company that was overpaid pays money back.

[NOTES.md](NOTES.md) has the rules that must always hold, the limits, and the choices that the spec
left open.

## The three files

Amounts and percentages have at most two digits after the point, even if they're zeros, so `21.000`
is refused, in quotes or not. An amount may be written in quotes, as `"25"`. A percentage of `1` is
1%, so write `70` for 70%.

A field that isn't known is refused, and so is `null` for anything but `cap` and `canceled`. A
refusal counts corrections and bonuses from 1, as in `correction 5: "amount"` or `bonus 2`.

### The deal

The deal needs every field of [the example's](example/deal.json) but `bonuses`, and may also have a
[`minimum_payment`](#the-minimum-payment). `performances` is how many were scheduled. Every category
of expense needs a `cap`, and `"cap": null` means that it has none. A printed deal has its
`minimum_payment` last, and only if it's above 0.

### The signed settlement

The signed settlement has all that the company has been paid so far, every scheduled performance and
every bill, each under a name of your choice. `refunds` and `canceled` are optional. It may also
hold `"deal"`, a whole deal in the deal file's form. `--print signed`, and `to_sign` in the JSON,
always hold the deal that was given.

### The corrections

The corrections are applied in order. Each gives the new figure, and not the difference, and may
repeat the figure that's already in the books.

| `type` | Fields | Meaning |
|-|-|-|
| `takings` | `performance`, and at least one of `sales`, `refunds` and `attendance` | Replaces those figures, and keeps any that's left out |
| `canceled` | `performance`, `cause` | Cancels it, or rules on the cause: `venue`, `company` or `force_majeure` |
| `played` | `performance`, `attendance` | Withdraws a cancellation |
| `new_bill` | `bill`, `category`, `amount`, `submitted` | Adds a bill, or an increase to an earlier one, under a new name |
| `reduced_bill` | `bill`, `amount` | Lowers a bill, or withdraws it with 0 |

A `takings` correction can't give an attendance above 0 to a performance that's canceled at that
point in the list, whatever comes later. Enter that as `played`. A canceled night's sales and refunds
can be corrected, and signed books may record its attendance, which counts for nothing.

A `new_bill` is refused if the books already have its name, ignoring the capitals A to Z and spaces
at either end. That includes withdrawn bills, and those added earlier in the list. Any other
respelling goes unnoticed. Names are kept as they're written, `reduced_bill` needs the exact one,
and a signed file may have both "fees" and "Fees".

### The right deal

- If the signed settlement holds a deal, the one that's given has to equal it. Otherwise it's
  refused before the books are looked at, with the first field that differs, in the order of
  [the example's](example/deal.json) and then `minimum_payment`. Values are compared: 70 equals
  70.00, the categories may be in any order, the bonuses may not, no `bonuses` equals an empty list,
  and no `minimum_payment` equals 0.
- If the deals match, a wrong `paid_to_company` counts toward the balance. To amend a deal, or to
  agree on a minimum later, change it in both files.
- If the signed settlement holds no deal, `paid_to_company` has to be exactly what the given deal
  pays on the signed books, even with a minimum payment. If it isn't, and the deal is the right one,
  add it to the signed file.

## The minimum payment

The **balance** is the revised payout less what the company has been paid. If the deal has a
`"minimum_payment"`, a balance of that size or more is paid whole. A smaller one that isn't zero is
carried forward, whichever party owes it, and no money moves:

- The statement ends as in `Lantern Players owes Harbor Arts Center 4.20, which is carried forward,
  as the minimum payment is 25.00.`
- In the JSON, `"payment"` is `{"company_owes": 4.20}` or `{"venue_owes": 4.20}`.
- `--print signed`, and `to_sign`, have the corrected books, but `paid_to_company` stays as it was.
- Every other figure and table is as it would be with no minimum, the revised payout included.

The next reopening shows that balance as underpaid or overpaid at signing, and counts it toward its
own. If no later reopening takes the balance to the minimum, it's never paid.

**The guarantee never waits.** If the company has been paid less than its surviving guarantee, the
venue pays the whole balance, however small it is. The statement and the JSON show that as they do
any other payment, with no word about the minimum.

## Itemizing

To see where each bill falls and what each correction did, add `--itemize`:

    tmp/main example/deal.json example/signed.json example/corrections.json --itemize

That prints [the statement with three more tables](example/itemized.txt):

- **Revised performances** lists the nights in the books' order.
- **Revised bills** lists them by date submitted and then in the books' order, where new bills come
  last. On-time bills use up their category's cap in that order. With no bills, it's left out.
- **Corrections** goes from the signed totals down to the revised ones. Each correction's row is what
  it changes once those before it are applied. Under it is any change to the surviving guarantee,
  the bonuses, or the expenses that are above their caps or late.

**Reordering the corrections can change their rows,** even when the payment stays the same. A bill
that's entered while the share wins may cost the company something, and the same bill costs it
nothing after a refund has left it on its guarantee.

A correction that leaves refunds above sales, or a total too large, has only its label. The next row
with figures carries its change, and says `counted from correction N`.

With `--print json`, the option adds the field `"itemized"`, with two lists in the tables' order.
Each of `"bills"` has `bill`, `allowed`, `over_cap` and `late`. `"steps"` has an entry for each
numbered row with figures: `first` and `last` (the corrections that it covers, from 1), `takings`,
`bills`, `company`, `venue` and `basis`. With `--print signed`, the option changes nothing.

## The library

The library is all of src/ but main.stet, and uses no files, clock or network. In this project,
import its modules by path, as [example/demo.stet](example/demo.stet) does. In another, run
`stet add THIS_FOLDER/src arts/reopening`, and then write `import arts/reopening`,
`import arts/reopening/deal` and so on.

| Call | Returns |
|-|-|
| `reading.read_deal(contents)`, `read_signed(contents)` and `read_corrections(contents)` | The `Deal`, the `Signed` or the corrections in a file's text or bytes |
| `settlement.settle(deal, books)` | A `Settlement`, as on closing night |
| `reopening.reopen(deal, signed, corrections)` | A `Reopening`: each party's supplement, the payment that's due or the balance that's carried forward, the settlements before and after, and what to sign |
| `statement.statement(reopened)` | The statement, as text, under the deal that was reopened |
| `itemized.itemize(deal, signed, corrections)` | An `Itemized`: the same `Reopening`, each bill's parts, and what each correction says and does. Its `items()` are the JSON's `"itemized"` |
| `statement.itemized_statement(itemized)` | The statement with the three tables, as text |

Read the three files with `reading`, as the command does:

    deal = reading.read_deal(deal_text)
    signed = reading.read_signed(signed_text)
    corrections = reading.read_corrections(corrections_text) catch e {
      return "The corrections were refused: {e}"
    }

    statement.statement(reopening.reopen(deal, signed, corrections))

Each accepts and refuses just what the command does. It fails with a `ReadError`, whose text is what
the command prints after the file's name. Don't read these files with `json.decode` or
`json.decode_strict`, which let through mistakes that change the payment.

A `Deal`'s `minimum_payment` is optional, and `minimum()` gives 0 for none. `==` tells none from 0, so
compare deals with `deal.first_difference`, as `reopen` does.

Only `itemize` builds an `Itemized`. A caller can't change one or decode one from JSON, so its
figures and text are always those of its own deal and corrections.

## Finding your way in the code

Start at `reopen`, in [src/reopening.stet](src/reopening.stet), whose claims follow the rules in
NOTES.md. It applies the corrections (corrections.stet), settles the run (settlement.stet) and
decides the payment (payment.stet). replay.stet, proved.stet and the files that end in `_lemmas`
serve only the proofs.

A module's tests are beside it, in a `.tests` file of the same name. right_deal.tests and
bill_names.tests each follow one rule across modules, wording.tests has whole statements, and
model.tests has a slow model. Their shared data is in samples.tests and example_files.tests.
`stet prove` checks the proofs, and `stet test --scripts` runs the tests and the scripts in test/.

## What's proved, and what's only tested

The proofs are about the library's answers, for every deal and set of books that it accepts. Reading
the three files and writing the statement, including its last sentence on who pays, are only tested.

### Proved

The numbers are those of the rules in [NOTES.md](NOTES.md).

1. The payout is never less than the surviving guarantee, and nor is the money that the company has
   after the payment, whatever the minimum. If the deal keeps 100% for the venue's faults and nothing
   else was canceled, the payout is at least the whole guarantee.
2. The payout is exactly the one in [How a run is settled](#how-a-run-is-settled), for the corrected
   books, in whatever order those list their performances and bills.
3. The venue alone bears a new bill that's late, or whose cap the other bills fill: the payment and
   the company's payout are as they'd be without it. If a new bill runs over its cap, the company
   gets what it would if the bill had stopped at the cap. Both hold wherever the bill is among the
   corrections, and at its final amount if it's then reduced. No bill raises the payout, or lowers
   it by more than the part that's on time and fits under the cap.
4. The company's payout, the venue's share and all the bills add up to the takings to the cent, both
   as signed and as revised.
5. What the company was paid, the payment and the balance carried forward add up to the revised
   payout. An amount that's paid or carried is above zero. With no corrections, a settlement that was
   right moves no money. Corrections that are entered again, on the signed settlement that they just
   produced, are refused or move no money. No new bill has a name that counts as the same as another
   bill's.
6. Every correction is applied in its turn, sets each figure that it gives, and changes nothing
   else. It's refused exactly when it names a performance or a bill that isn't there, gives no
   figure, adds a bill whose name is taken, raises a bill, or is a `takings` correction that gives an
   attendance above 0 to a night that's canceled at that point in the list. The first such
   correction is the one reported. No bill is dropped, raised, or given another date or category.
7. If the signed settlement holds a deal, any other deal is refused, whatever the books say. If it
   holds none, the reopening goes ahead only if the given deal pays exactly what was paid.
8. The settlement that a reopening gives to be signed holds its deal, and can be reopened under it.
   With no corrections, that moves no money and carries the same balance. An older settlement that
   holds no deal, and was paid in full, can also be reopened with no money moving.
9. Itemizing never changes the reopening or a refusal, and its figures are those of the reopening's
   own deal and corrections.
   - The signed totals, anything underpaid or overpaid at signing, and the corrections' rows add up
     to the revised totals. At each row with figures, the running totals and the basis are those of
     a reopening that stopped there. A correction has no figures exactly when such a reopening would
     be refused, and the next row with figures then counts it.
   - Each bill is listed once, by date, and one that's on time gets what those above it left of its
     cap. Its parts add up to its amount, and a category's bills add up to its allowed, above-cap
     and late expenses.
10. A balance that's carried forward is under the minimum, however many reopenings there have been.
    It's carried exactly when it's under the minimum and the company has been paid its surviving
    guarantee, and is otherwise paid whole. It isn't recorded as paid, and the next reopening counts
    it once.

These are proved too:

- Every figure in a reopening follows from the deal, the books and what was paid. That includes the
  settlements before and after, the amount underpaid at signing, and each category's allowed,
  above-cap and late parts, which add up to the totals.
- Nothing is refused without cause. Apart from rules 6 and 7, the only causes are signed or corrected
  books that list the wrong number of performances, refund more than a performance sold, or have a
  bill in an unknown category, and totals that are too large. The problem that's reported is really
  there.
- `settle`, `reopen` and `itemize` always end, and never overflow or panic.
- Writing a reopening or a signed settlement as JSON, without itemizing, loses and changes no figure.

### Only tested

- The statement's text, itemized or not, is compared line by line with a slow model in
  src/model.tests, on generated runs, and its layout with the examples. That includes the old and
  new figures in the corrections' labels, and that the text matches the reopening's own figures.
- Reading the three files is only tested, including which fields can be null or left out, that a
  printed signed file reads back, and the JSON's field names.
- So are rules 11 to 13: the library reads as the command does, a figure with more than two decimals
  is refused, and a file's refusal gives the right names and places.
- Only tests check which bills' names count as the same, which field is named when two deals differ,
  and how large an amount or a total may be.
- When itemizing, only tests check the order of bills with the same date, and so which of them is
  shown as above its cap. The same goes for the JSON's `"itemized"`, which `items()` fills in, and
  for all the JSON that `--print json --itemize` writes.
- test/large_itemized.py checks that itemizing takes time about in step with the input.
- The command itself is only tested: which output it prints, its messages and its exit codes.

### Where the proofs stop

The proofs take the deal, the signed settlement and the corrections as they're given, so these
mistakes can still make a wrong payment:

- If the signed file holds no deal, a wrong deal passes if it pays the same on the signed books.
- If the signed file holds its deal, an edit to its books is paid as underpaid or overpaid at
  signing, just as a carried balance is. So is a wrong `paid_to_company`.
- `--print signed` assumes that the payment is made.
- Nothing ties corrections to a show, so another show's are applied if the names match.
- One invoice counts twice if its names differ in more than the capitals A to Z and spaces at either
  end.
- An out-of-date signed file isn't stopped, since the library remembers nothing. Run on the old file
  after its supplement was paid, the command asks for that payment again.
- Out-of-date corrections put the old figure back, if a later reopening changed the same takings or
  cancellation.

A caller of the library can also decode a `Reopening` from JSON. It has to hold a deal, but its
figures aren't checked. If they were edited, `statement` prints them as they are, or panics on a
category that the deal lacks or on figures that overflow.
