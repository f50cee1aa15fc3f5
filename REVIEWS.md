# Reviews

## 2027-01-08, at 56d5b8f

No wrong payment, lost data or slow input was found. There's one small bug, in an error message.

### What was tried

- About 6,000 reopenings through the built command, in chains of up to three, against a separate
  model in exact fractions. They had ties, bills on the deadline, minimums, wrong signed amounts and
  totals at the limit. The payments, refusals, itemized steps, bills' parts and the statement's
  totals all agreed, and each printed signed file served for the next reopening.
- Odd numbers and dates, repeated and misspelled fields, files that are cut short, doubled or in
  other encodings, a link, a full disk, and the command piped into itself.
- Names that are empty or very long, look like fields, or have control characters or other scripts.
- 400,000 each of performances, categories, bonuses and signed bills, with 800,000 corrections. That
  took 3 to 5 s, or 6 to 12 s itemized, and at most 2.2 GB. Time grew about in step with the input.
- The library from another project. Changing or building a `Reopening` or an `Itemized`, and
  decoding an `Itemized`, are all refused by the compiler.

### Bugs

1. **Minor: a refusal garbles a name that has a JSON escape in it.**
   - Input: the example, with the signed bill `"crew"` renamed `"12\" monitor"` or `"caf\u00e9"`,
     and its amount set to -5. Python's `json.dump` writes every accented letter that second way.
   - Right answer: a refusal that names `12" monitor` or `café`, or spells it as the file does.
     NOTES.md says that such a file is refused with the name of the bill that has the mistake.
   - What it did: it refused, with exit code 1 and the right line, but named
     `books.bills.12\x5c\x22 monitor.amount` and `books.bills.caf\x5cu00e9.amount`. A search of the
     file finds neither name. If the file is all on one line, no line or column is given either.

### Gaps for the owner to decide

These follow README.md and NOTES.md, or aren't ruled out by them, but could hurt a user. Each was
seen with the example's files, changed as it says.

1. **An out-of-date signed file pays twice.** After the 4,400.00 is paid, the same three files ask
   for it again.
2. **Old corrections undo newer ones.** Set Saturday's refunds to 1,000 and sign, then to 1,500 and
   sign. The first corrections, run on the latest signed file, make the venue pay 350.00 back.
3. **A wrong deal passes if the signed file holds none.** Another show's deal, with a guarantee of
   31,000, pays 5,400.00 in place of 4,400.00.
4. **One invoice can count twice.** A new bill for 1,500 named `fees` with a tab or a no-break space
   after it, beside the signed `fees`, makes the company repay 1,050.00. `Éclairage` and `éclairage`
   both count too, as do the two Unicode spellings of `café`, which look the same.
5. **A mistyped `paid_to_company` is paid out if the signed file holds the deal.** With 3,100 for
   31,000, the venue pays 27,900.00. The only sign is the row `Underpaid at signing`, which any
   balance that was carried forward to the company has too.
6. **A bill's date is taken on trust.** A bill for 1,000 that's dated 2026-01-05 in place of
   2027-01-05 is on time, and costs the company 700.00. Even the year 0026 is accepted.
7. **A canceled night's sales count until its refunds are entered.** Canceling Saturday for the
   company's own fault, with no other correction, leaves the company its whole 26,600.00.
8. **A carried balance may never be paid,** as the ticket asks, and there's no way to close the
   account but to change the minimum in both files. But with a minimum of 25.00, a company that's
   0.01 short of its guarantee is paid that 0.01, which is the open question in NOTES.md.
9. **`--print signed > signed.json` empties the signed file** before it's read. The command then
   refuses it, and the books are gone.
10. **The library trusts a `Reopening` that's decoded from JSON.** With `"venue_pays"` edited to
    9400.00, `statement` ends with that sum, under a table that gives 4,400.00. With one of the deal's
    categories renamed, it panics. The command never decodes one.
