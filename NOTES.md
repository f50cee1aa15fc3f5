# Notes

## Open questions about the spec

None.

## Rules that must always hold

1. The company never receives less than the guarantee that survives the cancellations. The minimum
   payment never holds back part of it: a company that's been paid less gets its whole balance.
2. The company's payout is the greater of that guarantee and its share of takings after allowed
   expenses, plus every attendance bonus that it earned.
3. An expense that's late or above its cap falls on the venue, and never costs the company a cent.
4. The company's payout, the venue's share and the bills add up to the takings, to the cent.
5. Nothing is paid twice. What was already paid, the supplemental payment and the balance carried
   forward add up to the revised payout, to the cent. No bill is counted twice, so no correction adds
   one whose name differs from an earlier one's only in the capitals A to Z, or in spaces at either
   end.
6. A correction changes only what it names, and one that can't be applied is refused, never skipped.
   No `takings` correction gives an audience to a night that's canceled at the time.
7. No money moves under a deal that differs from the one that the signed settlement holds.
8. A signed file that `--print signed` wrote, in any version, opens with its own deal, and with no
   corrections moves no money.
9. Itemizing explains a reopening from its own deal and corrections, and never changes a payment or
   a refusal. It adds up to the cent: each bill's parts to its amount, a category's bills to its row
   of expenses, and the rows of Corrections to `Revised`. The running total at a numbered row with
   figures is what a reopening with only the corrections so far would give.
10. A balance that's carried forward is under the minimum payment, however many reopenings there
    have been.
11. The library reads a file just as the command does, with the same refusals.
12. A figure that's written with more than two decimals never moves money.
13. A refusal of a file leads to the mistake: names as the manager knows them, and places counted
    from 1.

## Other rules that a user would notice

### Settling

- The company and the venue are the only parties. The venue holds the takings and pays every bill.
  An agent's commission, or repaying a bill that the company paid, is settled elsewhere.
- If the share equals the guarantee, the basis is reported as the guarantee.
- Half a cent of the share is rounded up, to the company.
- A cancellation lowers no bonus's threshold or expense cap, and doesn't make up for lost takings,
  even if the venue was at fault. Its cause affects only the guarantee.
- Canceling a performance refunds nothing by itself. Its unrefunded sales still count as takings.

### Bills

- A bill submitted on the day of the deadline is on time. A late one uses up none of its cap.
- Reducing a bill frees its room under the cap, for on-time bills that had run over.
- A bill's submission date is taken as the manager gives it. To mend a wrong date or category,
  reduce the bill to 0 and add it again under a new name.
- A bill in a category that the deal doesn't list is refused. To have the venue bear it, list the
  category with a cap of 0. A new bill's category is checked after the last correction, and the
  refusal gives the correction that added it.
- If a new bill's name matches several in the books, the refusal gives the one that's spelled the
  same, or else the first. A tab or a no-break space doesn't count as a space.

### Refusals

- If a `takings` correction has no figure, and its performance is unknown too, the unknown
  performance is reported.
- Refunds may exceed a performance's sales between two corrections, but not after the last one. That
  refusal, like one of a total that's too large, gives no correction, as several may have led to it.
- A file that can't be read as a deal or a signed settlement is refused with the name of the
  category, performance or bill that has the mistake. The name is given whole, without JSON's
  escapes. As in every refusal, a direction mark or a control character other than a tab is shown by
  its bytes.
- A figure's decimals are counted as they're written, whatever its exponent. So `2.125e3` is refused,
  and `21000e-3` is 21.

### Limits

- No amount that's entered is negative. Neither an amount nor the total of the sales, the bills or
  the bonuses may exceed 10,000,000,000,000,000.00, which keeps every sum within 64 bits.
  `paid_to_company` is a fee and its bonuses, so it may be twice that.
- The total attendance, canceled nights included, may be 9,223,372,036,854,775,807 at most.

### Itemizing

- In the itemized tables, a canceled performance shows attendance 0, but a correction's label gives
  the attendance that the books record for it.
- A label gives each figure that its correction gives, changed or not, in the order cancellation,
  sales, refunds, attendance. So `played`, for a night that wasn't canceled, reads
  `cancellation none to none`.
- The lines under a correction's row compare it with the last row that has figures, so a total that
  moved and came back in between has no line. They're indented five spaces whatever the row's
  number, and widen the first column as a label does.
- `Underpaid at signing` and `Overpaid at signing` show the signed basis, and aren't among the
  JSON's `"steps"`. A list in `"itemized"` that has no entries is written as `[]`.
