// The harms that a settlement must never do, worded from the company's side and not from the
// formulas. `settle` is proved to pay `payout_cents`, and to leave the venue all the rest.

pub module

import ./books { Bill, Books }
import ./deal { Deal }
import ./expenses { allowed_cents, on_time_cents, within_cap }
import ./guarantee { kept_parts }
import ./problem { can_settle }
import ./settlement { payout_cents, settle }

// The payout is at least the exact, unrounded guarantee that survives. Both sides are multiplied
// out, so that there's no division.
pub proof fn never_below_the_guarantee(deal: Deal, books: Books) {
  require can_settle(deal, books)

  claim settle(deal, books).company.units * 10_000 * deal.performances
    >= deal.guarantee.units * kept_parts(deal.cancellation, books.performances.values())
}

// If the terms protect the company from the venue's faults, and there were no others, it gets the
// whole guarantee, however bad the takings and the bills are.
pub proof fn the_venues_fault_costs_no_guarantee(deal: Deal, books: Books) {
  require books.performances.size == deal.performances, deal.cancellation.venue == 100
  require every night in books.performances.values() { night.canceled is none | some(:venue) }

  claim payout_cents(deal, books) >= deal.guarantee.units

  prove kept_parts(deal.cancellation, books.performances.values()) == 10_000 * deal.performances
}

pub spec fn adds_bill(before: Books, after: Books, bill: Bill) -> Bool {
  identical(after.performances, before.performances)
    and after.bills.values() == before.bills.values() + [bill]
}

pub proof fn a_late_bill_costs_the_company_nothing(
  deal: Deal,
  before: Books,
  after: Books,
  bill: Bill,
) {
  require adds_bill(before, after, bill)
  require bill.submitted > deal.expense_deadline

  claim payout_cents(deal, after) == payout_cents(deal, before)

  prove allowed_cents(deal, after.bills.values()) == allowed_cents(deal, before.bills.values())
}

pub proof fn a_bill_past_the_cap_costs_the_company_nothing(
  deal: Deal,
  before: Books,
  after: Books,
  bill: Bill,
) {
  require adds_bill(before, after, bill)
  require deal.expenses.get(bill.category)?.cap is some(cap)
    and on_time_cents(deal, before.bills.values(), bill.category) >= cap.units

  claim payout_cents(deal, after) == payout_cents(deal, before)

  prove allowed_cents(deal, after.bills.values()) == allowed_cents(deal, before.bills.values())
}
