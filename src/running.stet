// Settles the run after each correction. Calling `settle` each time would read all the books again,
// so this keeps their sums, and recounts only the entry that a correction changes.

part running_lemmas

import ./bonuses { Ladder, earned_cents }
import ./books { Bill, Books, Performance }
import ./corrections { Correction, Draft }
import ./deal { Category, Deal }
import ./expenses { Split, allowed_cents, billed_cents, late_cents, on_time_cents, within_cap }
import ./guarantee { guarantee_for_parts, kept_parts, kept_percent }
import ./money { Amount, Usd, max_amount }
import ./problem { can_settle }
import ./replay { apart_from, is_replay, none_refused, replayed_bill_names }
import ./settlement { Totals, are_totals_of, audience, bonus_cents, divide, takings_cents }
import ./shared_lemmas { allowed_with_one_more_bill, equal_books_have_equal_sums }

// The outcome is none if the books can't be settled, and otherwise their totals.
pub spec fn is_outcome_of(outcome: Totals?, deal: Deal, books: Books) -> Bool {
  totals = outcome else return not can_settle(deal, books)
  can_settle(deal, books) and are_totals_of(totals, deal, books)
}

pub spec fn is_outcome_after(
  outcome: Totals?,
  deal: Deal,
  signed: Books,
  corrections: [Correction],
) -> Bool {
  every books: Books {
    if is_replay(signed, corrections, books) { is_outcome_of(outcome, deal, books) }
  }
}

// This bounds the venue's share, so that one can be subtracted from another.
pub spec fn is_balanced(totals: Totals) -> Bool {
  totals.company.units + totals.venue.units + totals.expenses.billed().units == totals.takings.units
    and totals.expenses.billed() <= max_amount
}

// Has an item for each correction, which is none if the books that it leaves can't be settled.
pub fn totals_after_each(deal: Deal, signed: Books, corrections: [Correction]) -> List<Totals?> {
  proved require can_settle(deal, signed), none_refused(signed, corrections)

  claim never panics
  claim result.size == corrections.size
  claim every at, outcome in result {
    is_outcome_after(outcome, deal, signed, corrections[..at + 1])
  }

  claim every outcome in result {
    if outcome is some(totals) { is_balanced(totals) }
  }

  ladder = Ladder(deal.bonuses)
  var nights = NightSums(deal, signed.performances.values())
  var bills = BillSums(deal, signed.bills.values())
  var draft = Draft(signed), outcomes = List<Totals?>()
  for at, correction in corrections {
    invariant is_replay(signed, corrections[..at], draft.books)
    invariant draft.books.bills.keys() == replayed_bill_names(signed, corrections[..at])
    invariant outcomes.size == at

    // The sums are always those of the books so far.
    invariant nights.are_of(deal, draft.books.performances.values())
    invariant bills.are_of(deal, draft.books.bills.values())

    name = correction.target()
    nights.take_out(deal, draft.books.performances, name)
    bills.take_out(deal, draft.books.bills, name)
    draft.apply(correction) catch _ { never }
    nights.put_in(deal, draft.books.performances, name)
    bills.put_in(deal, draft.books.bills, name)

    outcome = totals_from(deal, ladder, nights, bills, proof_only(draft.books))
    proof any_replay_has_this_outcome(outcome, deal, signed, corrections[..at + 1], draft.books)
    outcomes.push(outcome)
  }

  outcomes
}

// Money is summed in cents, and in 128 bits, since between two corrections a total may be too large
// for an Amount.
data NightSums {
  sales: i128 = 0,
  takings: i128 = 0,
  over_refunded: i128 = 0,  // how many refund more than they sold
  recorded: i128 = 0,       // the attendance, with that of canceled performances
  audience: i128 = 0,
  kept: i128 = 0,  // their `kept_percent`
}

data BillSums {
  billed: i128 = 0,
  allowed: i128 = 0,
  late: i128 = 0,
  unlisted: i128 = 0,   // how many are in a category that the deal lacks
  on_time: List<i128>,  // for each of the deal's categories
}

fn NightSums.new(deal: Deal, nights: [Performance]) -> NightSums {
  claim result.are_of(deal, nights)

  var sums = NightSums {}
  for at, night in nights {
    proof night_sums_have_room(sums, deal, nights[..at])
    sums.add(deal, night)
  }

  sums
}

// Stops counting the performance of this name, if there is one.
fn NightSums.take_out(edit self, deal: Deal, nights: Map<Text, Performance>, name: Str) {
  proved require @are_of(deal, nights.values())

  claim @are_of(deal, apart_from(nights, name))

  night = nights.get(name) else return
  proof night_sums_have_room(self, deal, nights.values())
  @subtract(deal, night)
}

// Starts counting the performance of this name, if there is one.
fn NightSums.put_in(edit self, deal: Deal, nights: Map<Text, Performance>, name: Str) {
  proved require @are_of(deal, apart_from(nights, name))

  claim @are_of(deal, nights.values())

  night = nights.get(name) else return
  proof night_sums_have_room(self, deal, apart_from(nights, name))
  @add(deal, night)
}

fn NightSums.add(edit self, deal: Deal, night: Performance) {
  proved require @have_room()

  @sales += night.sales.units
  @takings += night.sales.units - night.refunds.units
  if night.refunds > night.sales { @over_refunded += 1 }
  @recorded += night.attendance
  if night.canceled is none { @audience += night.attendance }
  @kept += kept_percent(deal.cancellation, night).units
}

fn NightSums.subtract(edit self, deal: Deal, night: Performance) {
  proved require @have_room()

  @sales -= night.sales.units
  @takings -= night.sales.units - night.refunds.units
  if night.refunds > night.sales { @over_refunded -= 1 }
  @recorded -= night.attendance
  if night.canceled is none { @audience -= night.attendance }
  @kept -= kept_percent(deal.cancellation, night).units
}

fn BillSums.new(deal: Deal, bills: [Bill]) -> BillSums {
  claim result.are_of(deal, bills)

  var sums = BillSums { on_time: List.filled(deal.expenses.size, 0) }
  for at, bill in bills {
    spec before = sums
    proof bill_sums_have_room(sums, deal, bills[..at])
    sums.add(deal, bill)
    proof one_more_bill(before, sums, deal, bills[..at], bills[..at + 1], bill)
  }

  sums
}

// Stops counting the bill of this name, if there is one.
fn BillSums.take_out(edit self, deal: Deal, bills: Map<Text, Bill>, name: Str) {
  proved require @are_of(deal, bills.values())

  claim @are_of(deal, apart_from(bills, name))

  bill = bills.get(name) else return
  proof bill_sums_have_room(self, deal, bills.values())
  @subtract(deal, bill)
  proof one_more_bill(self, old self, deal, apart_from(bills, name), bills.values(), bill)
}

// Starts counting the bill of this name, if there is one.
fn BillSums.put_in(edit self, deal: Deal, bills: Map<Text, Bill>, name: Str) {
  proved require @are_of(deal, apart_from(bills, name))

  claim @are_of(deal, bills.values())

  bill = bills.get(name) else return
  proof bill_sums_have_room(self, deal, apart_from(bills, name))
  @add(deal, bill)
  proof one_more_bill(old self, self, deal, apart_from(bills, name), bills.values(), bill)
}

fn BillSums.add(edit self, deal: Deal, bill: Bill) {
  proved require @have_room(), @on_time.size == deal.expenses.size

  claim @exceed(old self, deal, bill)

  cents = bill.amount.units
  is_late = bill.submitted > deal.expense_deadline
  @billed += cents
  if is_late { @late += cents }
  match deal.expenses.position(bill.category) {
    some(at) => if not is_late { @set_on_time(deal, at, @on_time[at] + cents) }
    none => @unlisted += 1
  }
}

fn BillSums.subtract(edit self, deal: Deal, bill: Bill) {
  proved require @have_room(), @on_time.size == deal.expenses.size

  claim (old self).exceed(self, deal, bill)

  cents = bill.amount.units
  is_late = bill.submitted > deal.expense_deadline
  @billed -= cents
  if is_late { @late -= cents }
  match deal.expenses.position(bill.category) {
    some(at) => if not is_late { @set_on_time(deal, at, @on_time[at] - cents) }
    none => @unlisted -= 1
  }
}

// Keeps `allowed` in step. `at` is the category's position in the deal.
inline fn BillSums.set_on_time(edit self, deal: Deal, at: Size, cents: i128) {
  category = deal.expenses.value_at(at)
  @allowed += capped(cents, category) - capped(@on_time[at], category)
  @on_time[at] = cents
}

fn capped(cents: i128, category: Category) -> i128 {
  if category.cap is some(cap) { min(cents, cap.units) } else { cents }
}

fn totals_from(
  deal: Deal,
  ladder: Ladder,
  nights: NightSums,
  bills: BillSums,
  books: ProofOnly<Books>,
) -> Totals? {
  proved require nights.are_of(deal, books.performances.values())
  proved require bills.are_of(deal, books.bills.values())
  proved require is_permutation(ladder.bonuses, deal.bonuses)

  // No correction can spoil these.
  proved require books.performances.size == deal.performances <= Int.max_value() / 10_000
  proved require deal.bonuses.sum(bonus => bonus.amount.units) <= max_amount.units

  claim never panics
  claim is_outcome_of(result, deal, books)

  if nights.over_refunded > 0 or bills.unlisted > 0 { return none }
  if nights.sales > max_amount.units or bills.billed > max_amount.units { return none }
  if nights.recorded > Int.max_value() { return none }

  proof settled_sums_are_in_range(deal, books)
  prove earned_cents(ladder.bonuses, audience(books)) == bonus_cents(deal, books)
  expenses = Split {
    allowed: usd(bills.allowed),
    over_cap: usd(bills.billed - bills.allowed - bills.late),
    late: usd(bills.late),
  }

  guarantee = guarantee_for_parts(deal.guarantee, Int(nights.kept), deal.performances)
  divide(deal, usd(nights.takings), expenses, guarantee, ladder.earned(Int(nights.audience)))
}

fn usd(cents: i128) -> Amount {
  require 0 <= cents <= max_amount.units

  Usd.units(Int(cents))
}
