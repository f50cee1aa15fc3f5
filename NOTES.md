# Notes

## Open questions about the spec

Each is followed by what the library does today.

- **Is a bonus paid when the guarantee wins?** Yes. Bonuses go on top of whichever basis wins, come
  out of the venue's side, and play no part in choosing the basis.
- **How much of the guarantee survives a cancellation?** Every scheduled performance carries an
  equal part of it, and the deal says what percentage of that part survives for each cause.
- **Does a cancellation lower a bonus's threshold or an expense cap, or make up for lost takings?**
  No, even if the venue was at fault. Its cause affects only the guarantee.
- **Does an overpaid company pay money back?** Yes, down to its revised payout, which is never below
  the surviving guarantee.
- **Are there parties besides the company and the venue?** No. The venue holds the takings and pays
  every bill. An agent's commission, or repaying a bill that the company paid, is settled elsewhere.
- **What if the amount that was signed doesn't follow from the signed figures?** The reopening goes
  ahead, reports the difference, and makes it good in the supplemental payment.
- **What makes two bills the same bill?** Only their names, compared exactly. An invoice that's
  entered as both "crew" and "Crew" counts twice, since two real bills can agree in all else.
- **Should a reopening from an out-of-date signed file be stopped?** It isn't, since the library
  remembers nothing. Run on the old file after its supplement was paid, it asks for that payment
  again. Stopping it would take a record of each run's latest settlement, kept outside these files.
- **Should a signed settlement be tied to its deal?** It isn't. Given another show's deal with the
  same categories and number of performances, or an amended one, the reopening goes ahead, and pays
  the difference as "underpaid at signing" or takes it back as "overpaid". Likewise `statement`
  prints the names, percentage and caps of whichever deal it's given. Keeping the deal in the signed
  file would stop both, but the file's format would change, and so would how a deal is amended.
- **Should a `takings` correction with no figure in it be refused?** It's accepted, and changes
  nothing.

## Rules that must always hold

1. The company never receives less than the guarantee that survives the cancellations.
2. The company gets the greater of that guarantee and its share of takings after allowed expenses,
   plus every attendance bonus that it earned.
3. An expense that's late or above its cap falls on the venue, and never costs the company a cent.
4. The company's payout, the venue's share and the bills add up to the takings, to the cent.
5. Nothing is paid twice: what was already paid and the supplemental payment add up to the revised
   payout, and no bill is counted twice.
6. A correction changes only what it names, and one that can't be applied is refused, never skipped.

## Other rules that a user would notice

- If the share equals the guarantee, the basis is reported as the guarantee.
- A bill submitted on the day of the deadline is on time. A late one uses up none of its cap.
- Reducing a bill frees its room under the cap, for on-time bills that had run over.
- A bill's submission date is taken as the manager gives it. To mend a wrong date or category,
  reduce the bill to 0 and add it again under a new name.
- A bill in a category that the deal doesn't list is refused. To have the venue bear it, list the
  category with a cap of 0.
- Canceling a performance refunds nothing by itself. Its unrefunded sales still count as takings.
- Refunds may exceed a performance's sales between two corrections, but not after the last one.
- Half a cent of the share is rounded up, to the company.
- No amount that's entered is negative. Neither an amount nor the total of the sales, the bills or
  the bonuses may exceed 10,000,000,000,000,000.00, which keeps every sum within 64 bits.
