// Which bills come off the takings, and which fall on the venue.

pub module

import ./books { Bill }
import ./deal { Category, Deal }
import ./money { Amount, Usd, max_amount }

// What was billed, in three parts. Only `allowed` comes off the takings before they're shared.
pub data Split { allowed: Amount, over_cap: Amount, late: Amount }

pub fn Split.billed(self) -> Usd { @allowed + @over_cap + @late }

pub data CategorySplit { category: Text, split: Split }

// One bill's parts, for itemizing. bill_splits.stet works them out.
pub data BillSplit { name: Text, bill: Bill, split: Split }

// Every one of the deal's categories is listed, in the deal's order.
pub data Expenses { total: Split, by_category: List<CategorySplit> }

// The spec functions state the terms in exact cents.

pub spec fn billed_cents(bills: [Bill]) -> Int { bills.sum(bill => bill.amount.units) }

pub spec fn late_cents(deal: Deal, bills: [Bill]) -> Int {
  bills.sum(bill => if bill.submitted > deal.expense_deadline { bill.amount.units } else { 0 })
}

pub spec fn on_time_cents(deal: Deal, bills: [Bill], category: Text) -> Int {
  bills.sum(bill => {
    is_on_time = bill.submitted <= deal.expense_deadline
    if is_on_time and bill.category == category { bill.amount.units } else { 0 }
  })
}

pub spec fn late_cents_in(deal: Deal, bills: [Bill], category: Text) -> Int {
  bills.sum(bill => {
    is_late = bill.submitted > deal.expense_deadline
    if is_late and bill.category == category { bill.amount.units } else { 0 }
  })
}

pub spec fn within_cap(cents: Int, category: Category) -> Int {
  if category.cap is some(cap) { min(cents, cap.units) } else { cents }
}

pub spec fn allowed_cents(deal: Deal, bills: [Bill]) -> Int {
  categories = deal.expenses.entry_list()
  categories.sum(entry => within_cap(on_time_cents(deal, bills, entry.key), entry.value))
}

// The totals are those of the bills, and so is the line for each of the deal's categories.
pub spec fn is_breakdown_of(expenses: Expenses, deal: Deal, bills: [Bill]) -> Bool {
  expenses.total.allowed.units == allowed_cents(deal, bills)
    and expenses.total.late.units == late_cents(deal, bills)
    and expenses.total.billed().units == billed_cents(bills)
    and expenses.by_category.size == deal.expenses.size
    and (every at, line in expenses.by_category { is_line_for(line, deal, bills, at) })
    and categories_add_up_to(expenses.by_category, expenses.total)
}

// `at` is the category's position in the deal.
pub spec fn is_line_for(line: CategorySplit, deal: Deal, bills: [Bill], at: Int) -> Bool {
  entry = deal.expenses.entry_list().get(at) else return false
  on_time = on_time_cents(deal, bills, entry.key)
  line.category == entry.key
    and line.split.allowed.units == within_cap(on_time, entry.value)
    and line.split.over_cap.units == on_time - within_cap(on_time, entry.value)
    and line.split.late.units == late_cents_in(deal, bills, entry.key)
}

pub spec fn categories_add_up_to(lines: [CategorySplit], total: Split) -> Bool {
  lines.sum(line => line.split.allowed.units) == total.allowed.units
    and lines.sum(line => line.split.over_cap.units) == total.over_cap.units
    and lines.sum(line => line.split.late.units) == total.late.units
}

// A late bill uses up none of its category's cap, so the order of the bills doesn't matter.
internal fn split_expenses(deal: Deal, bills: [Bill]) -> Expenses {
  proved require bills.all(bill => deal.expenses.has(bill.category))
  proved require billed_cents(bills) <= max_amount.units

  claim is_breakdown_of(result, deal, bills)

  categories = deal.expenses.entry_list()
  tallies = tally_by_category(deal, bills)
  var total = Split { allowed: 0, over_cap: 0, late: 0 }, by_category = List<CategorySplit>()
  for at, entry in categories {
    invariant total.allowed.units
      == categories[..at].sum(done => within_cap(on_time_cents(deal, bills, done.key), done.value))
    invariant total.late.units == tallies[..at].sum(tally => tally.late.units)
    invariant total.allowed.units + total.over_cap.units
      == tallies[..at].sum(tally => tally.on_time.units)
    invariant by_category.size == at
    invariant every done, line in by_category { is_line_for(line, deal, bills, done) }
    invariant categories_add_up_to(by_category, total)

    Tally { on_time, late } = tallies[at]
    allowed = min(on_time, entry.value.cap else on_time)
    split = Split { allowed, over_cap: on_time - allowed, late }
    by_category.push(CategorySplit { category: entry.key, split })
    total.allowed += split.allowed
    total.over_cap += split.over_cap
    total.late += split.late
  }

  Expenses { total, by_category }
}

data Tally { on_time: Amount = 0, late: Amount = 0 }

// Returns a tally for each of the deal's categories, in the deal's order.
fn tally_by_category(deal: Deal, bills: [Bill]) -> List<Tally> {
  proved require bills.all(bill => deal.expenses.has(bill.category))
  proved require billed_cents(bills) <= max_amount.units

  claim result.size == deal.expenses.size
  claim every at, tally in result {
    tally.on_time.units == on_time_cents(deal, bills, deal.expenses.key_at(at))
      and tally.late.units == late_cents_in(deal, bills, deal.expenses.key_at(at))
  }

  claim result.sum(tally => tally.late.units) == late_cents(deal, bills)
  claim result.sum(tally => tally.on_time.units) == billed_cents(bills) - late_cents(deal, bills)

  var tallies = List.filled(deal.expenses.size, Tally {})
  for done, bill in bills {
    invariant every at, tally in tallies {
      tally.on_time.units == on_time_cents(deal, bills[..done], deal.expenses.key_at(at))
        and tally.late.units == late_cents_in(deal, bills[..done], deal.expenses.key_at(at))
    }

    invariant tallies.sum(tally => tally.late.units) == late_cents(deal, bills[..done])
    invariant tallies.sum(tally => tally.on_time.units)
      == billed_cents(bills[..done]) - late_cents(deal, bills[..done])

    edit tally = tallies[deal.expenses.position(bill.category) else never]
    if bill.submitted <= deal.expense_deadline {
      tally.on_time += bill.amount
    } else {
      tally.late += bill.amount
    }
  }

  tallies
}
