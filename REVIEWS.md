# Reviews

## 2027-01-08, at 56d5b8f

No wrong payment, lost data or slow input was found. There's one small bug, in an error message.

### What was tried

- About 6,000 reopenings through the built command, in chains of up to three, against a separate
  model in exact fractions. They had ties, bills on the deadline, minimums, wrong signed amounts and
  totals at the limit. The payments, refusals, itemized steps, bills' parts and the statement's
  totals all agreed, and each printed signed file served for the next reopening.
- Odd numbers and dates, repeated and misspelled fields, files that are cut short, doubled or in
  other encodings, a link, a full disk, and the command piped into itself.
- Names that are empty or very long, look like fields, or have control characters or other scripts.
- 400,000 each of performances, categories, bonuses and signed bills, with 800,000 corrections. That
  took 3 to 5 s, or 6 to 12 s itemized, and at most 2.2 GB. Time grew about in step with the input.
- The library from another project. Changing or building a `Reopening` or an `Itemized`, and
  decoding an `Itemized`, are all refused by the compiler.

### Bugs

1. **Minor: a refusal garbles a name that has a JSON escape in it.**
   - Input: the example, with the signed bill `"crew"` renamed `"12\" monitor"` or `"caf\u00e9"`,
     and its amount set to -5. Python's `json.dump` writes every accented letter that second way.
   - Right answer: a refusal that names `12" monitor` or `café`, or spells it as the file does.
     NOTES.md says that such a file is refused with the name of the bill that has the mistake.
   - What it did: it refused, with exit code 1 and the right line, but named
     `books.bills.12\x5c\x22 monitor.amount` and `books.bills.caf\x5cu00e9.amount`. A search of the
     file finds neither name. If the file is all on one line, no line or column is given either.

### Gaps for the owner to decide

These follow README.md and NOTES.md, or aren't ruled out by them, but could hurt a user. Each was
seen with the example's files, changed as it says.

1. **An out-of-date signed file pays twice.** After the 4,400.00 is paid, the same three files ask
   for it again.
2. **Old corrections undo newer ones.** Set Saturday's refunds to 1,000 and sign, then to 1,500 and
   sign. The first corrections, run on the latest signed file, make the venue pay 350.00 back.
3. **A wrong deal passes if the signed file holds none.** Another show's deal, with a guarantee of
   31,000, pays 5,400.00 in place of 4,400.00.
4. **One invoice can count twice.** A new bill for 1,500 named `fees` with a tab or a no-break space
   after it, beside the signed `fees`, makes the company repay 1,050.00. `Éclairage` and `éclairage`
   both count too, as do the two Unicode spellings of `café`, which look the same.
5. **A mistyped `paid_to_company` is paid out if the signed file holds the deal.** With 3,100 for
   31,000, the venue pays 27,900.00. The only sign is the row `Underpaid at signing`, which any
   balance that was carried forward to the company has too.
6. **A bill's date is taken on trust.** A bill for 1,000 that's dated 2026-01-05 in place of
   2027-01-05 is on time, and costs the company 700.00. Even the year 0026 is accepted.
7. **A canceled night's sales count until its refunds are entered.** Canceling Saturday for the
   company's own fault, with no other correction, leaves the company its whole 26,600.00.
8. **A carried balance may never be paid,** as the ticket asks, and there's no way to close the
   account but to change the minimum in both files. But with a minimum of 25.00, a company that's
   0.01 short of its guarantee is paid that 0.01, which is the open question in NOTES.md.
9. **`--print signed > signed.json` empties the signed file** before it's read. The command then
   refuses it, and the books are gone.
10. **The library trusts a `Reopening` that's decoded from JSON.** With `"venue_pays"` edited to
    9400.00, `statement` ends with that sum, under a table that gives 4,400.00. With one of the deal's
    categories renamed, it panics. The command never decodes one.

## 2027-01-08, at 1cacebc

A second review of the same code, which looked where the one above didn't. It found no new bug. The
bug above is still there, and needs no JSON escape: a bill named `crew` with an invisible direction
mark (U+200F) after it is reported as `crew\x5cxe2\x5cx80\x5cx8f`.

### What was tried

- Rule 8 across versions: 512 signed files printed by builds of de9171b, 5880ff1, a6f3b91 and
  80f7836, with odd names and dates. Each opened today with the same books, and moved no money.
- 32,000 randomly damaged files. Each refusal was one line, with no panic and no output. The 1,550
  that were accepted gave the same deal and corrected books as Python's reading of them.
- 2,500 amounts with exponents, long runs of zeros or quotes. None was read as another value.
- A correction's `type` last, twice, escaped or missing, another type's fields, and a million levels
  of nesting. Odd options, slow pipes as files, and output that's closed or cut off by a size limit.
- Awkward orders, with 200,000 entries: categories reversed between the two deals, spellings of one
  bill's name, falling dates, names that share a long start, and corrections that can't be settled
  until the last. Each took under 4 s itemized, in step with the input.
- From another project, writing and reading back each type of correction, and a `Reopening` with a
  carried balance. Also the 24 given cases, which all pass.

### More gaps for the owner to decide

The numbers go on from the list above. Each was seen with the example's files, changed as it says.
"The next file" is the one that `--print signed` gives for the example.

11. **Another show's corrections are applied, if the names match.** Nothing ties corrections to a
    show, and names such as `fri` and `fees` are likely to recur. Take a show with a guarantee of
    20,000, three nights of 20,000 in sales and 300 people, and the example's other terms and bills.
    The example's corrections make its company repay 11,899.00, though its signed file holds its deal.
12. **A dot between thousands is read as a decimal point.** Correcting Friday's sales to `21.000`
    sets them to 21.00, so the company repays 1,600.00 where 21,000 would pay it 700.00. README.md
    says that amounts have at most two decimals, but a third is refused only if it isn't 0.
13. **A percentage that's written as a fraction passes.** With `"venue": 1` for 100% in the deal, the
    company repays 1,499.00 in place of getting 4,400.00. The statement never prints the cancellation
    terms. This is one of README.md's wrong deals that pay the same on the signed books.
14. **An edit to the signed books moves money, if the file holds the deal.** In the next file, change
    Sunday's cause to `company`. With no corrections, the company repays 5,899.00 as `Overpaid at
    signing`, and the `Signed` column shows a guarantee and a fee that nobody signed. This gets around
    the checks on corrections: deleting the bill `crew` too is accepted.
15. **A payment that was never made is forgotten.** The next file records the 4,400.00 as paid, and
    reopening it says `No payment is due`, whether or not the money was sent.
16. **The venue's own fault can cost the company its bonus or share.** On the next file, cancel
    Saturday with the cause `venue` and refund it in full. The company keeps its guarantee, but repays
    its 1,000.00 bonus.
17. **Attendance for a canceled night is accepted, and counts for nothing.** A `takings` correction
    that gives Sunday 300 people, where `played` was meant, says `No payment is due` in place of paying
    4,400.00. The plain statement has no sign of it.
18. **Corrections are counted in two ways.** If the fifth has a negative amount, the refusal says
    `[4].amount`, with no line or bill's name. If it repeats a bill, it says `correction 5`. The fourth
    has an amount too, so a manager could change the wrong one.
19. **A caller of the library can lose a misspelled figure.** Only the command refuses unknown fields.
    With `json.decode`, a correction that has `"sales"` and `"refund": 400` is applied without the
    refund. README.md doesn't tell callers to use `json.decode_strict`.
