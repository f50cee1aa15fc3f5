// Splits each bill into its allowed, above-cap and late parts, for itemizing. No payment depends on
// this, as expenses.stet needs only each category's total.

part bill_split_lemmas

import ./books { Bill }
import ./deal { Category, Deal }
import ./expenses {
  BillSplit, Expenses, Split, is_breakdown_of, late_cents_in, on_time_cents, within_cap,
}

// `total` is the sum of the lines for one category's bills, part by part.
pub spec fn is_total_of_category(lines: [BillSplit], category: Text, total: Split) -> Bool {
  lines.sum(line => if line.bill.category == category { line.split.allowed.units } else { 0 })
      == total.allowed.units
    and lines.sum(line => if line.bill.category == category {
      line.split.over_cap.units
    } else {
      0
    }) == total.over_cap.units
    and lines.sum(line => if line.bill.category == category { line.split.late.units } else { 0 })
      == total.late.units
}

// Each bill has one line, they're in order of date, and each is split after those above it.
pub spec fn is_split_of_bills(lines: [BillSplit], deal: Deal, bills: Map<Text, Bill>) -> Bool {
  listed = lines.map(line => line.bill)
  is_permutation(lines.map(line => line.name), bills.keys())
    and is_permutation(listed, bills.values())
    and (every line in lines { bills.get(line.name) == line.bill })
    and (every at in 1..lines.size { lines[at - 1].bill.submitted <= lines[at].bill.submitted })
    and every at, line in lines { is_split_after(line, deal, listed[..at]) }
}

pub spec fn is_split_after(line: BillSplit, deal: Deal, earlier: [Bill]) -> Bool {
  BillSplit { bill, split, .. } = line
  category = deal.expenses.get(bill.category) else return false
  used = on_time_cents(deal, earlier, bill.category)
  on_time = if bill.submitted <= deal.expense_deadline { bill.amount.units } else { 0 }
  split.allowed.units == within_cap(used + on_time, category) - within_cap(used, category)
    and split.over_cap.units == on_time - split.allowed.units
    and split.late.units == bill.amount.units - on_time
}

// Lists the bills by date, and on one date in the books' order. Those that are on time use up their
// category's cap in that order.
pub fn split_bills(deal: Deal, bills: Map<Text, Bill>) -> List<BillSplit> {
  proved require bills.values().all(bill => deal.expenses.has(bill.category))

  claim is_split_of_bills(result, deal, bills)

  by_date = bills.entry_list().sorted_by(entry => entry.value.submitted)

  // What's left under each of the deal's caps.
  var rooms = deal.expenses.values().map(category => category.cap), lines = List<BillSplit>()
  spec listed = by_date.map(entry => entry.value)
  for at, entry in by_date {
    invariant rooms.size == deal.expenses.size and lines.size == at
    invariant every done, line in lines {
      line.name == by_date[done].key and line.bill == listed[done]
    }

    invariant every done, line in lines { is_split_after(line, deal, listed[..done]) }
    invariant every place, room in rooms { room?.units == unused_cents(deal, listed[..at], place) }

    bill = entry.value
    var split = Split { allowed: 0, over_cap: 0, late: bill.amount }
    if bill.submitted <= deal.expense_deadline {
      edit room = rooms[deal.expenses.position(bill.category) else never]
      allowed = min(bill.amount, room else bill.amount)
      if room is some(left) { room = left - allowed }
      split = Split { allowed, over_cap: bill.amount - allowed, late: 0 }
    }

    lines.push(BillSplit { name: entry.key, bill, split })
  }

  proof permutation_map(by_date, bills.entry_list(), entry => entry.key)
  proof permutation_map(by_date, bills.entry_list(), entry => entry.value)
  prove lines.map(line => line.bill) == listed
  prove lines.map(line => line.name) == by_date.map(entry => entry.key)
  lines
}

// `at` is the category's position in the deal.
spec fn unused_cents(deal: Deal, bills: [Bill], at: Int) -> Int? {
  entry = try deal.expenses.entry_list().get(at)
  cap = try entry.value.cap
  max(cap.units - on_time_cents(deal, bills, entry.key), 0)
}
