// Settles a run: who gets what, for one deal and one set of books.

pub module

import ./books { Books, Performance }
import ./deal { Attendance, Bonus, Deal }
import ./expenses {
  Expenses, Split, allowed_cents, billed_cents, is_breakdown_of, late_cents, split_expenses,
}
import ./guarantee { kept_parts, surviving_guarantee }
import ./money { Amount, Usd, max_amount, percent_of }
import ./problem { Problem, can_settle, find_problem, has_problem }

// Which of the two the company is paid. The guarantee wins a tie.
pub type Basis = guarantee | share

// A fee and its bonuses, each of which is an Amount. The bound is written out, because the JSON
// reader's refusal gives the range only if it's a plain number.
pub const max_payout: Usd = 20_000_000_000_000_000
pub type Payout = Usd where 0 <= it <= max_payout

expect max_payout == max_amount * 2

pub data Settlement {
  takings: Amount,  // sales less refunds
  expenses: Expenses,
  attendance: Attendance,
  guarantee: Amount,  // what survives the cancellations
  share: Amount,      // the company's percentage of takings after allowed expenses
  basis: Basis,
  bonuses: Amount,
  company: Payout,  // the company's whole payout
  venue: Usd,       // what's left after the company and every bill are paid, which may be a loss
}

// A settlement's money, without its attendance or a line for each category.
pub data Totals {
  takings: Amount,
  expenses: Split,
  guarantee: Amount,
  share: Amount,
  basis: Basis,
  bonuses: Amount,
  company: Payout,
  venue: Usd,
}

pub fn Settlement.totals(self) -> Totals {
  Settlement { takings, guarantee, share, basis, bonuses, company, venue, .. } = self
  Totals { takings, expenses: @expenses.total, guarantee, share, basis, bonuses, company, venue }
}

// The spec functions state the deal in exact cents.

pub spec fn takings_cents(books: Books) -> Int {
  books.performances.values().sum(night => night.sales.units - night.refunds.units)
}

pub spec fn guarantee_cents(deal: Deal, books: Books) -> Int {
  kept = kept_parts(deal.cancellation, books.performances.values())
  (deal.guarantee.units * kept).ceil_div(10_000 * deal.performances)
}

pub spec fn share_cents(deal: Deal, books: Books) -> Int {
  net = max(takings_cents(books) - allowed_cents(deal, books.bills.values()), 0)
  (net * deal.share.units + 5_000) / 10_000
}

pub spec fn audience(books: Books) -> Int {
  nights = books.performances.values()
  nights.sum(night => if night.canceled is none { night.attendance } else { 0 })
}

pub spec fn bonus_cents(deal: Deal, books: Books) -> Int {
  attended = audience(books)
  deal.bonuses.sum(bonus => if attended >= bonus.attendance { bonus.amount.units } else { 0 })
}

pub spec fn payout_cents(deal: Deal, books: Books) -> Int {
  max(guarantee_cents(deal, books), share_cents(deal, books)) + bonus_cents(deal, books)
}

// Every figure in the settlement is the one that the deal and the books give.
pub spec fn is_settlement_of(settled: Settlement, deal: Deal, books: Books) -> Bool {
  bills = books.bills.values()
  settled.takings.units == takings_cents(books)
    and is_breakdown_of(settled.expenses, deal, bills)
    and settled.attendance == audience(books)
    and settled.guarantee.units == guarantee_cents(deal, books)
    and settled.share.units == share_cents(deal, books)
    and (settled.basis == :share) == (share_cents(deal, books) > guarantee_cents(deal, books))
    and settled.bonuses.units == bonus_cents(deal, books)
    and settled.company.units == payout_cents(deal, books)
    and settled.company.units + settled.venue.units + billed_cents(bills) == takings_cents(books)
}

// Every total is the one that the deal and the books give.
pub spec fn are_totals_of(totals: Totals, deal: Deal, books: Books) -> Bool {
  bills = books.bills.values()
  totals.takings.units == takings_cents(books)
    and totals.expenses.allowed.units == allowed_cents(deal, bills)
    and totals.expenses.late.units == late_cents(deal, bills)
    and totals.expenses.billed().units == billed_cents(bills)
    and totals.guarantee.units == guarantee_cents(deal, books)
    and totals.share.units == share_cents(deal, books)
    and (totals.basis == :share) == (share_cents(deal, books) > guarantee_cents(deal, books))
    and totals.bonuses.units == bonus_cents(deal, books)
    and totals.company.units == payout_cents(deal, books)
    and totals.company.units + totals.venue.units + billed_cents(bills) == takings_cents(books)
}

pub fn settle(deal: Deal, books: Books) -> Settlement fails Problem {
  claim never panics
  claim terminates
  claim succeeds == can_settle(deal, books)
  claim if succeeds { is_settlement_of(result, deal, books) }
  claim if fails reason { has_problem(deal, books, reason) }

  if find_problem(deal, books) is some(problem) { fail problem }

  performances = books.performances.values()
  takings = performances.sum(performance => performance.sales - performance.refunds)
  expenses = split_expenses(deal, books.bills.values())
  guarantee = surviving_guarantee(deal.guarantee, deal.cancellation, performances)
  attendance = total_attendance(performances)
  bonuses = earned_bonuses(deal.bonuses, attendance)

  Totals { share, basis, company, venue, .. } =
    divide(deal, takings, expenses.total, guarantee, bonuses)
  Settlement { takings, expenses, attendance, guarantee, share, basis, bonuses, company, venue }
}

// Divides the takings between the parties, given the guarantee that survives and the bonuses
// earned.
internal fn divide(
  deal: Deal,
  takings: Amount,
  expenses: Split,
  guarantee: Amount,
  bonuses: Amount,
) -> Totals {
  // The company shares in a surplus, but never in a loss.
  share = percent_of(max(takings - expenses.allowed, 0), deal.share)
  basis: Basis = if share > guarantee { :share } else { :guarantee }

  company = max(guarantee, share) + bonuses
  venue = takings - expenses.billed() - company
  Totals { takings, expenses, guarantee, share, basis, bonuses, company, venue }
}

// A canceled performance has no audience, whatever was recorded for it.
fn total_attendance(performances: [Performance]) -> Attendance {
  proved require performances.sum(night => night.attendance) <= Int.max_value()

  claim result
    == performances.sum(night => if night.canceled is none { night.attendance } else { 0 })

  var total = 0
  for performance in performances {
    if performance.canceled is none { total += performance.attendance }
  }

  total
}

fn earned_bonuses(bonuses: [Bonus], attendance: Attendance) -> Amount {
  proved require bonuses.sum(bonus => bonus.amount.units) <= max_amount.units

  proof sum_le(
    bonuses,
    bonus => if attendance >= bonus.attendance { bonus.amount.units } else { 0 },
    bonus => bonus.amount.units,
  )
  bonuses.sum(bonus => if attendance >= bonus.attendance { bonus.amount } else { 0 })
}
