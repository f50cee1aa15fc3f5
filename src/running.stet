// Settles the run after each correction. Calling `settle` each time would read all the books again,
// so this keeps their sums, and recounts only the entry that a correction changes.

import ./bonuses { Ladder }
import ./books { Bill, Books, Performance }
import ./corrections { Correction, Draft }
import ./deal { Category, Deal }
import ./expenses { Split }
import ./guarantee { guarantee_for_parts, kept_percent }
import ./money { Usd, max_amount }
import ./problem { can_settle }
import ./replay { none_refused }
import ./settlement { Totals, divide }

// Has an item for each correction, which is none if the books that it leaves can't be settled.
pub fn totals_after_each(deal: Deal, signed: Books, corrections: [Correction]) -> List<Totals?> {
  proved require can_settle(deal, signed), none_refused(signed, corrections)

  ladder = Ladder(deal.bonuses)
  var nights = NightSums {}, bills = BillSums { on_time: List.filled(deal.expenses.size, 0) }
  for night in signed.performances.values() { nights.count(deal, night, 1) }
  for bill in signed.bills.values() { bills.count(deal, bill, 1) }

  var draft = Draft(signed), outcomes = List<Totals?>()
  for correction in corrections {
    name = correction.target()
    if draft.books.performances.get(name) is some(night) { nights.count(deal, night, -1) }
    if draft.books.bills.get(name) is some(bill) { bills.count(deal, bill, -1) }

    draft.apply(correction) catch _ { never }

    if draft.books.performances.get(name) is some(night) { nights.count(deal, night, 1) }
    if draft.books.bills.get(name) is some(bill) { bills.count(deal, bill, 1) }
    outcomes.push(totals_from(deal, ladder, nights, bills))
  }

  outcomes
}

// Money is summed in cents, and in 128 bits, since between two corrections a total may be too large
// for an Amount.
data NightSums {
  sales: i128 = 0,
  takings: i128 = 0,
  over_refunded: i128 = 0,  // how many refund more than they sold
  recorded: i128 = 0,       // the attendance, with that of canceled performances
  audience: i128 = 0,
  kept: i128 = 0,  // their `kept_percent`
}

data BillSums {
  billed: i128 = 0,
  allowed: i128 = 0,
  late: i128 = 0,
  unlisted: i128 = 0,   // how many are in a category that the deal lacks
  on_time: List<i128>,  // for each of the deal's categories
}

// 1 counts an entry in, and -1 takes it out again.
type Sign = i128 where -1 <= it <= 1

fn NightSums.count(edit self, deal: Deal, night: Performance, sign: Sign) {
  @sales += sign * night.sales.units
  @takings += sign * (night.sales.units - night.refunds.units)
  if night.refunds > night.sales { @over_refunded += sign }
  @recorded += sign * night.attendance
  if night.canceled is none { @audience += sign * night.attendance }
  @kept += sign * kept_percent(deal.cancellation, night).units
}

fn BillSums.count(edit self, deal: Deal, bill: Bill, sign: Sign) {
  cents = sign * bill.amount.units
  is_late = bill.submitted > deal.expense_deadline
  @billed += cents
  if is_late { @late += cents }

  if deal.expenses.position(bill.category) is some(at) {
    if is_late { return }
    category = deal.expenses.value_at(at)
    @allowed += capped(@on_time[at] + cents, category) - capped(@on_time[at], category)
    @on_time[at] += cents
  } else {
    @unlisted += sign
  }
}

fn capped(cents: i128, category: Category) -> i128 {
  if category.cap is some(cap) { min(cents, cap.units) } else { cents }
}

fn totals_from(deal: Deal, ladder: Ladder, nights: NightSums, bills: BillSums) -> Totals? {
  if nights.over_refunded > 0 or bills.unlisted > 0 { return none }
  if nights.sales > max_amount.units or bills.billed > max_amount.units { return none }
  if nights.recorded > Int.max_value() { return none }

  expenses = Split {
    allowed: usd(bills.allowed),
    over_cap: usd(bills.billed - bills.allowed - bills.late),
    late: usd(bills.late),
  }

  guarantee = guarantee_for_parts(deal.guarantee, Int(nights.kept), deal.performances)
  divide(deal, usd(nights.takings), expenses, guarantee, ladder.earned(Int(nights.audience)))
}

fn usd(cents: i128) -> Usd { Usd.units(Int(cents)) }
