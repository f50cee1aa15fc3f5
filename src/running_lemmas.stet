// What the running sums stand for, and the steps that show that they stay right.

part of running

spec fn NightSums.are_of(self, deal: Deal, nights: [Performance]) -> Bool {
  @sales == nights.sum(night => night.sales.units)
    and @takings == nights.sum(night => night.sales.units - night.refunds.units)
    and @over_refunded == nights.count(night => night.refunds > night.sales)
    and @recorded == nights.sum(night => night.attendance)
    and @audience == nights.sum(night => if night.canceled is none { night.attendance } else { 0 })
    and @kept == kept_parts(deal.cancellation, nights)
}

spec fn BillSums.are_of(self, deal: Deal, bills: [Bill]) -> Bool {
  @billed == billed_cents(bills)
    and @allowed == allowed_cents(deal, bills)
    and @late == late_cents(deal, bills)
    and @unlisted == bills.count(bill => not deal.expenses.has(bill.category))
    and @on_time.size == deal.expenses.size
    and every at, cents in @on_time {
      cents == on_time_cents(deal, bills, deal.expenses.key_at(at))
    }
}

// These sums are `fewer`, with one more bill counted in.
spec fn BillSums.exceed(self, fewer: BillSums, deal: Deal, bill: Bill) -> Bool {
  late = if bill.submitted > deal.expense_deadline { bill.amount.units } else { 0 }
  place = deal.expenses.position(bill.category)
  @billed == fewer.billed + bill.amount.units
    and @late == fewer.late + late
    and @unlisted == fewer.unlisted + (if place is none { 1 } else { 0 })
    and @on_time.size == fewer.on_time.size == deal.expenses.size
    and (every at, cents in @on_time {
      cents == fewer.on_time[at] + if place == at { bill.amount.units - late } else { 0 }
    })
    and @allowed - fewer.allowed
      == if place is some(at) {
        category = deal.expenses.value_at(at)
        within_cap(@on_time[at], category) - within_cap(fewer.on_time[at], category)
      } else {
        0
      }
}

proof fn one_more_bill(
  fewer: BillSums,
  more: BillSums,
  deal: Deal,
  before: [Bill],
  after: [Bill],
  bill: Bill,
) {
  require more.exceed(fewer, deal, bill), is_permutation(after, before + [bill])

  claim more.are_of(deal, after) == fewer.are_of(deal, before)

  allowed_with_one_more_bill(deal, before, after, bill)
}

// One more entry can be counted in or out with no overflow.
spec fn has_room(sum: Int) -> Bool { -(1 << 120) <= sum <= 1 << 120 }

spec fn NightSums.have_room(self) -> Bool {
  has_room(@sales)
    and has_room(@takings)
    and has_room(@over_refunded)
    and has_room(@recorded)
    and has_room(@audience)
    and has_room(@kept)
}

spec fn BillSums.have_room(self) -> Bool {
  has_room(@billed)
    and has_room(@allowed)
    and has_room(@late)
    and has_room(@unlisted)
    and every cents in @on_time { has_room(cents) }
}

proof fn night_sums_have_room(sums: NightSums, deal: Deal, nights: [Performance]) {
  require sums.are_of(deal, nights), nights.size <= 1 << 56

  claim sums.have_room()

  most = Int.max_value()
  sum_bounds(nights, night => night.sales.units, 0, most)
  sum_bounds(nights, night => night.sales.units - night.refunds.units, -most, most)
  sum_bounds(nights, night => night.attendance, 0, most)
}

proof fn bill_sums_have_room(sums: BillSums, deal: Deal, bills: [Bill]) {
  require sums.are_of(deal, bills), bills.size <= 1 << 56

  claim sums.have_room()

  sum_bounds(bills, bill => bill.amount.units, 0, Int.max_value())
  allowed_bills_are_on_time(deal, bills)
}

proof fn allowed_bills_are_on_time(deal: Deal, bills: [Bill]) {
  claim 0 <= allowed_cents(deal, bills) <= billed_cents(bills) - late_cents(deal, bills)

  if bills.last() is some(bill) {
    earlier = bills[..bills.size - 1]
    allowed_bills_are_on_time(deal, earlier)
  }
}

proof fn settled_sums_are_in_range(deal: Deal, books: Books) {
  require can_settle(deal, books)

  spec bills = books.bills.values()
  spec nights = books.performances.values()

  claim 0 <= takings_cents(books) <= max_amount.units
  claim late_cents(deal, bills) >= 0
  claim 0 <= audience(books) <= Int.max_value()
  claim 0 <= kept_parts(deal.cancellation, nights) <= 10_000 * deal.performances
  claim 0 <= allowed_cents(deal, bills) <= billed_cents(bills) - late_cents(deal, bills)

  allowed_bills_are_on_time(deal, bills)
}

// Two replays of the same corrections can differ only in the order of their entries.
proof fn any_replay_has_this_outcome(
  outcome: Totals?,
  deal: Deal,
  signed: Books,
  corrections: [Correction],
  books: Books,
) {
  require is_replay(signed, corrections, books), is_outcome_of(outcome, deal, books)

  claim is_outcome_after(outcome, deal, signed, corrections)

  prove every other: Books {
    if is_replay(signed, corrections, other) { is_outcome_of(outcome, deal, other) }
  } by {
    if is_replay(signed, corrections, other) {
      equal_books_have_one_outcome(outcome, deal, books, other)
    }
  }
}

proof fn equal_books_have_one_outcome(outcome: Totals?, deal: Deal, one: Books, other: Books) {
  require one == other, is_outcome_of(outcome, deal, one)

  claim is_outcome_of(outcome, deal, other)

  equal_books_have_equal_sums(deal, one, other)
  prove can_settle(deal, one) == can_settle(deal, other)
}
