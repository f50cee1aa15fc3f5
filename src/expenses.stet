// Which bills come off the takings, and which fall on the venue.

pub module

import ./books { Bill }
import ./deal { Category, Deal }
import ./money { Amount, Usd, max_amount }

// What was billed, in three parts. Only `allowed` comes off the takings before they're shared.
pub data Split { allowed: Amount, over_cap: Amount, late: Amount }

pub fn Split.billed(self) -> Usd { @allowed + @over_cap + @late }

pub data CategorySplit { category: Text, split: Split }

// Every one of the deal's categories is listed, in the deal's order.
pub data Expenses { total: Split, by_category: List<CategorySplit> }

// The spec functions state the terms in exact cents.

pub spec fn billed_cents(bills: [Bill]) -> Int { bills.sum(bill => bill.amount.units) }

pub spec fn late_cents(deal: Deal, bills: [Bill]) -> Int {
  bills.sum(bill => if bill.submitted > deal.expense_deadline { bill.amount.units } else { 0 })
}

pub spec fn on_time_cents(deal: Deal, bills: [Bill], category: Text) -> Int {
  bills.sum(bill => {
    is_on_time = bill.submitted <= deal.expense_deadline
    if is_on_time and bill.category == category { bill.amount.units } else { 0 }
  })
}

pub spec fn within_cap(cents: Int, category: Category) -> Int {
  if category.cap is some(cap) { min(cents, cap.units) } else { cents }
}

pub spec fn allowed_cents(deal: Deal, bills: [Bill]) -> Int {
  categories = deal.expenses.entry_list()
  categories.sum(entry => within_cap(on_time_cents(deal, bills, entry.key), entry.value))
}

// A late bill uses up none of its category's cap, so the order of the bills doesn't matter.
internal fn split_expenses(deal: Deal, bills: [Bill]) -> Expenses {
  proved require bills.all(bill => deal.expenses.has(bill.category))
  proved require billed_cents(bills) <= max_amount.units

  claim result.total.allowed.units == allowed_cents(deal, bills)
  claim result.total.late.units == late_cents(deal, bills)
  claim result.total.billed().units == billed_cents(bills)

  categories = deal.expenses.entry_list()
  tallies = tally_by_category(deal, bills)
  var total = Split { allowed: 0, over_cap: 0, late: 0 }, by_category = List<CategorySplit>()
  for at, entry in categories {
    invariant total.allowed.units
      == categories[..at].sum(done => within_cap(on_time_cents(deal, bills, done.key), done.value))
    invariant total.late.units == tallies[..at].sum(tally => tally.late.units)
    invariant total.allowed.units + total.over_cap.units
      == tallies[..at].sum(tally => tally.on_time.units)

    Tally { on_time, late } = tallies[at]
    allowed = min(on_time, entry.value.cap else on_time)
    split = Split { allowed, over_cap: on_time - allowed, late }
    by_category.push(CategorySplit { category: entry.key, split })
    total.allowed += split.allowed
    total.over_cap += split.over_cap
    total.late += split.late
  }

  Expenses { total, by_category }
}

data Tally { on_time: Amount = 0, late: Amount = 0 }

// Returns a tally for each of the deal's categories, in the deal's order.
fn tally_by_category(deal: Deal, bills: [Bill]) -> List<Tally> {
  proved require bills.all(bill => deal.expenses.has(bill.category))
  proved require billed_cents(bills) <= max_amount.units

  claim result.size == deal.expenses.size
  claim every at, tally in result {
    tally.on_time.units == on_time_cents(deal, bills, deal.expenses.key_at(at))
  }

  claim result.sum(tally => tally.late.units) == late_cents(deal, bills)
  claim result.sum(tally => tally.on_time.units) == billed_cents(bills) - late_cents(deal, bills)

  var tallies = List.filled(deal.expenses.size, Tally {})
  for done, bill in bills {
    invariant every at, tally in tallies {
      tally.on_time.units == on_time_cents(deal, bills[..done], deal.expenses.key_at(at))
    }

    invariant tallies.sum(tally => tally.late.units) == late_cents(deal, bills[..done])
    invariant tallies.sum(tally => tally.on_time.units)
      == billed_cents(bills[..done]) - late_cents(deal, bills[..done])

    edit tally = tallies[deal.expenses.position(bill.category) else never]
    if bill.submitted <= deal.expense_deadline {
      tally.on_time += bill.amount
    } else {
      tally.late += bill.amount
    }
  }

  tallies
}
