// Which bills come off the takings, and which fall on the venue.

pub module

import ./books { Bill }
import ./deal { Category, Deal }
import ./money { Amount, Usd, max_amount }

// What was billed, in three parts. Only `allowed` comes off the takings before they're shared.
pub data Split { allowed: Amount, over_cap: Amount, late: Amount }

pub fn Split.billed(self) -> Usd { @allowed + @over_cap + @late }

pub data CategorySplit { category: Text, split: Split }

// Every one of the deal's categories is listed, in the deal's order.
pub data Expenses { total: Split, by_category: List<CategorySplit> }

// The spec functions state the terms in exact cents.

pub spec fn billed_cents(bills: [Bill]) -> Int { bills.sum(bill => bill.amount.units) }

pub spec fn late_cents(deal: Deal, bills: [Bill]) -> Int {
  bills.sum(bill => if bill.submitted > deal.expense_deadline { bill.amount.units } else { 0 })
}

pub spec fn on_time_cents(deal: Deal, bills: [Bill], category: Text) -> Int {
  bills.sum(bill => {
    is_on_time = bill.submitted <= deal.expense_deadline
    if is_on_time and bill.category == category { bill.amount.units } else { 0 }
  })
}

pub spec fn late_cents_in(deal: Deal, bills: [Bill], category: Text) -> Int {
  bills.sum(bill => {
    is_late = bill.submitted > deal.expense_deadline
    if is_late and bill.category == category { bill.amount.units } else { 0 }
  })
}

pub spec fn within_cap(cents: Int, category: Category) -> Int {
  if category.cap is some(cap) { min(cents, cap.units) } else { cents }
}

pub spec fn allowed_cents(deal: Deal, bills: [Bill]) -> Int {
  categories = deal.expenses.entry_list()
  categories.sum(entry => within_cap(on_time_cents(deal, bills, entry.key), entry.value))
}

// The totals are those of the bills, and so is the line for each of the deal's categories.
pub spec fn is_breakdown_of(expenses: Expenses, deal: Deal, bills: [Bill]) -> Bool {
  expenses.total.allowed.units == allowed_cents(deal, bills)
    and expenses.total.late.units == late_cents(deal, bills)
    and expenses.total.billed().units == billed_cents(bills)
    and expenses.by_category.size == deal.expenses.size
    and (every at, line in expenses.by_category { is_line_for(line, deal, bills, at) })
    and adds_up_to(expenses.by_category, expenses.total)
}

// `at` is the category's position in the deal.
pub spec fn is_line_for(line: CategorySplit, deal: Deal, bills: [Bill], at: Int) -> Bool {
  entry = deal.expenses.entry_list().get(at) else return false
  on_time = on_time_cents(deal, bills, entry.key)
  line.category == entry.key
    and line.split.allowed.units == within_cap(on_time, entry.value)
    and line.split.over_cap.units == on_time - within_cap(on_time, entry.value)
    and line.split.late.units == late_cents_in(deal, bills, entry.key)
}

pub spec fn adds_up_to(lines: [CategorySplit], total: Split) -> Bool {
  lines.sum(line => line.split.allowed.units) == total.allowed.units
    and lines.sum(line => line.split.over_cap.units) == total.over_cap.units
    and lines.sum(line => line.split.late.units) == total.late.units
}

// A late bill uses up none of its category's cap, so the order of the bills doesn't matter.
internal fn split_expenses(deal: Deal, bills: [Bill]) -> Expenses {
  proved require bills.all(bill => deal.expenses.has(bill.category))
  proved require billed_cents(bills) <= max_amount.units

  claim is_breakdown_of(result, deal, bills)

  categories = deal.expenses.entry_list()
  tallies = tally_by_category(deal, bills)
  var total = Split { allowed: 0, over_cap: 0, late: 0 }, by_category = List<CategorySplit>()
  for at, entry in categories {
    invariant total.allowed.units
      == categories[..at].sum(done => within_cap(on_time_cents(deal, bills, done.key), done.value))
    invariant total.late.units == tallies[..at].sum(tally => tally.late.units)
    invariant total.allowed.units + total.over_cap.units
      == tallies[..at].sum(tally => tally.on_time.units)
    invariant by_category.size == at
    invariant every done, line in by_category { is_line_for(line, deal, bills, done) }
    invariant adds_up_to(by_category, total)

    Tally { on_time, late } = tallies[at]
    allowed = min(on_time, entry.value.cap else on_time)
    split = Split { allowed, over_cap: on_time - allowed, late }
    by_category.push(CategorySplit { category: entry.key, split })
    total.allowed += split.allowed
    total.over_cap += split.over_cap
    total.late += split.late
  }

  Expenses { total, by_category }
}

data Tally { on_time: Amount = 0, late: Amount = 0 }

// Returns a tally for each of the deal's categories, in the deal's order.
fn tally_by_category(deal: Deal, bills: [Bill]) -> List<Tally> {
  proved require bills.all(bill => deal.expenses.has(bill.category))
  proved require billed_cents(bills) <= max_amount.units

  claim result.size == deal.expenses.size
  claim every at, tally in result {
    tally.on_time.units == on_time_cents(deal, bills, deal.expenses.key_at(at))
      and tally.late.units == late_cents_in(deal, bills, deal.expenses.key_at(at))
  }

  claim result.sum(tally => tally.late.units) == late_cents(deal, bills)
  claim result.sum(tally => tally.on_time.units) == billed_cents(bills) - late_cents(deal, bills)

  var tallies = List.filled(deal.expenses.size, Tally {})
  for done, bill in bills {
    invariant every at, tally in tallies {
      tally.on_time.units == on_time_cents(deal, bills[..done], deal.expenses.key_at(at))
        and tally.late.units == late_cents_in(deal, bills[..done], deal.expenses.key_at(at))
    }

    invariant tallies.sum(tally => tally.late.units) == late_cents(deal, bills[..done])
    invariant tallies.sum(tally => tally.on_time.units)
      == billed_cents(bills[..done]) - late_cents(deal, bills[..done])

    edit tally = tallies[deal.expenses.position(bill.category) else never]
    if bill.submitted <= deal.expense_deadline {
      tally.on_time += bill.amount
    } else {
      tally.late += bill.amount
    }
  }

  tallies
}

pub data BillSplit { name: Text, bill: Bill, split: Split }

// The lines of one category's bills add up to this split.
pub spec fn bills_add_up_to(lines: [BillSplit], category: Text, total: Split) -> Bool {
  lines.sum(line => if line.bill.category == category { line.split.allowed.units } else { 0 })
      == total.allowed.units
    and lines.sum(line => if line.bill.category == category {
      line.split.over_cap.units
    } else {
      0
    }) == total.over_cap.units
    and lines.sum(line => if line.bill.category == category { line.split.late.units } else { 0 })
      == total.late.units
}

// Each bill has one line, they're in order of date, and each is split after those above it.
pub spec fn is_split_of_bills(lines: [BillSplit], deal: Deal, bills: Map<Text, Bill>) -> Bool {
  listed = lines.map(line => line.bill)
  is_permutation(lines.map(line => line.name), bills.keys())
    and is_permutation(listed, bills.values())
    and (every line in lines { bills.get(line.name) == line.bill })
    and (every at in 1..lines.size { lines[at - 1].bill.submitted <= lines[at].bill.submitted })
    and every at, line in lines { is_split_after(line, deal, listed[..at]) }
}

pub spec fn is_split_after(line: BillSplit, deal: Deal, earlier: [Bill]) -> Bool {
  BillSplit { bill, split, .. } = line
  category = deal.expenses.get(bill.category) else return false
  used = on_time_cents(deal, earlier, bill.category)
  on_time = if bill.submitted <= deal.expense_deadline { bill.amount.units } else { 0 }
  split.allowed.units == within_cap(used + on_time, category) - within_cap(used, category)
    and split.over_cap.units == on_time - split.allowed.units
    and split.late.units == bill.amount.units - on_time
}

// Lists the bills by date, and on one date in the books' order. Those that are on time use up their
// category's cap in that order.
internal fn split_bills(deal: Deal, bills: Map<Text, Bill>) -> List<BillSplit> {
  proved require bills.values().all(bill => deal.expenses.has(bill.category))

  claim is_split_of_bills(result, deal, bills)

  by_date = bills.entry_list().sorted_by(entry => entry.value.submitted)

  // What's left under each of the deal's caps.
  var rooms = deal.expenses.values().map(category => category.cap), lines = List<BillSplit>()
  spec listed = by_date.map(entry => entry.value)
  for at, entry in by_date {
    invariant rooms.size == deal.expenses.size and lines.size == at
    invariant every done, line in lines {
      line.name == by_date[done].key and line.bill == listed[done]
    }

    invariant every done, line in lines { is_split_after(line, deal, listed[..done]) }
    invariant every place, room in rooms { room?.units == unused_cents(deal, listed[..at], place) }

    bill = entry.value
    var split = Split { allowed: 0, over_cap: 0, late: bill.amount }
    if bill.submitted <= deal.expense_deadline {
      edit room = rooms[deal.expenses.position(bill.category) else never]
      allowed = min(bill.amount, room else bill.amount)
      if room is some(left) { room = left - allowed }
      split = Split { allowed, over_cap: bill.amount - allowed, late: 0 }
    }

    lines.push(BillSplit { name: entry.key, bill, split })
  }

  proof permutation_map(by_date, bills.entry_list(), entry => entry.key)
  proof permutation_map(by_date, bills.entry_list(), entry => entry.value)
  prove lines.map(line => line.bill) == listed
  prove lines.map(line => line.name) == by_date.map(entry => entry.key)
  lines
}

// `at` is the category's position in the deal.
spec fn unused_cents(deal: Deal, bills: [Bill], at: Int) -> Int? {
  entry = try deal.expenses.entry_list().get(at)
  cap = try entry.value.cap
  max(cap.units - on_time_cents(deal, bills, entry.key), 0)
}

// A category's bills add up to its line of the expenses.
internal proof fn bills_add_up(
  lines: [BillSplit],
  deal: Deal,
  bills: Map<Text, Bill>,
  expenses: Expenses,
) {
  require is_split_of_bills(lines, deal, bills), is_breakdown_of(expenses, deal, bills.values())

  claim every row in expenses.by_category { bills_add_up_to(lines, row.category, row.split) }

  prove every at, row in expenses.by_category {
    bills_add_up_to(lines, row.category, row.split)
  } by {
    a_cap_is_used_up_in_turn(lines, deal, row.category, deal.expenses.value_at(at))
  }
}

proof fn a_cap_is_used_up_in_turn(lines: [BillSplit], deal: Deal, name: Text, category: Category) {
  spec listed = lines.map(line => line.bill)

  require deal.expenses.get(name) == category
  require every at, line in lines { is_split_after(line, deal, listed[..at]) }

  spec on_time = on_time_cents(deal, listed, name)

  claim lines.sum(line => if line.bill.category == name { line.split.allowed.units } else { 0 })
    == within_cap(on_time, category)
  claim lines.sum(line => if line.bill.category == name { line.split.over_cap.units } else { 0 })
    == on_time - within_cap(on_time, category)
  claim lines.sum(line => if line.bill.category == name { line.split.late.units } else { 0 })
    == late_cents_in(deal, listed, name)

  if lines.size > 0 {
    earlier = lines[..lines.size - 1]
    prove earlier.map(line => line.bill) == listed[..lines.size - 1]
    a_cap_is_used_up_in_turn(earlier, deal, name, category)
  }
}
