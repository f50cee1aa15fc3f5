// The steps from each bill's parts to its category's line of the expenses.

part of bill_splits

// A category's bills add up to its line of the expenses.
pub proof fn split_bills_match_the_expenses(
  lines: [BillSplit],
  deal: Deal,
  bills: Map<Text, Bill>,
  expenses: Expenses,
) {
  require is_split_of_bills(lines, deal, bills), is_breakdown_of(expenses, deal, bills.values())

  claim every row in expenses.by_category { is_total_of_category(lines, row.category, row.split) }

  prove every at, row in expenses.by_category {
    is_total_of_category(lines, row.category, row.split)
  } by {
    a_cap_is_used_up_in_turn(lines, deal, row.category, deal.expenses.value_at(at))
  }
}

proof fn a_cap_is_used_up_in_turn(lines: [BillSplit], deal: Deal, name: Text, category: Category) {
  spec listed = lines.map(line => line.bill)

  require deal.expenses.get(name) == category
  require every at, line in lines { is_split_after(line, deal, listed[..at]) }

  spec on_time = on_time_cents(deal, listed, name)

  claim lines.sum(line => if line.bill.category == name { line.split.allowed.units } else { 0 })
    == within_cap(on_time, category)
  claim lines.sum(line => if line.bill.category == name { line.split.over_cap.units } else { 0 })
    == on_time - within_cap(on_time, category)
  claim lines.sum(line => if line.bill.category == name { line.split.late.units } else { 0 })
    == late_cents_in(deal, listed, name)

  if lines.size > 0 {
    earlier = lines[..lines.size - 1]
    prove earlier.map(line => line.bill) == listed[..lines.size - 1]
    a_cap_is_used_up_in_turn(earlier, deal, name, category)
  }
}
