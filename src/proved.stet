// The harms that a settlement must never do, worded from the company's side and not from the
// formulas. `settle` is proved to pay `payout_cents`, and to leave the venue all the rest.
// The rules that compare one call of `reopen` with another are here too.

pub module

part bill_lemmas, repeat_lemmas, step_lemmas

import ./books { Bill, Books }
import ./corrections { Correction, NewBill }
import ./deal { Deal, minimum_cents }
import ./expenses { allowed_cents, billed_cents, on_time_cents, within_cap }
import ./guarantee { kept_parts }
import ./itemized { Effect, Itemized, covered, is_chain, itemize }
import ./money { Amount }
import ./payment { Payment, carried_cents }
import ./problem { can_settle }
import ./reopening { Reopening, Signed, received_cents, reopen }
import ./replay {
  as_bill, is_replay, names_bill, none_refused, refusal_after, replayed_bill, replayed_performance,
}
import ./running { is_outcome_after }
import ./settlement {
  Totals, are_totals_of, bonus_cents, guarantee_cents, payout_cents, settle, takings_cents,
}
import ./shared_lemmas { allowed_with_one_more_bill, equal_books_have_equal_sums }

// The payout is at least the exact, unrounded guarantee that survives. Both sides are multiplied
// out, so that there's no division.
pub proof fn never_below_the_guarantee(deal: Deal, books: Books) {
  require can_settle(deal, books)

  claim settle(deal, books).company.units * 10_000 * deal.performances
    >= deal.guarantee.units * kept_parts(deal.cancellation, books.performances.values())
}

// If the terms protect the company from the venue's faults, and there were no others, it gets the
// whole guarantee, however bad the takings and the bills are.
pub proof fn the_venues_fault_costs_no_guarantee(deal: Deal, books: Books) {
  require books.performances.size == deal.performances, deal.cancellation.venue == 100
  require every night in books.performances.values() { night.canceled is none | some(:venue) }

  claim payout_cents(deal, books) >= deal.guarantee.units

  prove kept_parts(deal.cancellation, books.performances.values()) == 10_000 * deal.performances
}

// The books are the same but for one more bill, wherever it's listed.
pub spec fn adds_bill(before: Books, after: Books, bill: Bill) -> Bool {
  after.performances == before.performances
    and is_permutation(after.bills.values(), before.bills.values() + [bill])
}

pub proof fn a_late_bill_costs_the_company_nothing(
  deal: Deal,
  before: Books,
  after: Books,
  bill: Bill,
) {
  require adds_bill(before, after, bill)
  require bill.submitted > deal.expense_deadline

  claim payout_cents(deal, after) == payout_cents(deal, before)

  a_bill_changes_only_its_category(deal, before, after, bill)
}

pub proof fn a_bill_past_the_cap_costs_the_company_nothing(
  deal: Deal,
  before: Books,
  after: Books,
  bill: Bill,
) {
  require adds_bill(before, after, bill)
  require deal.expenses.get(bill.category)?.cap is some(cap)
    and on_time_cents(deal, before.bills.values(), bill.category) >= cap.units

  claim payout_cents(deal, after) == payout_cents(deal, before)

  a_bill_changes_only_its_category(deal, before, after, bill)
}

// The company's side of the two reopenings is the same, and the venue has `cents` less in `actual`.
pub spec fn venue_alone_bears(cents: Int, baseline: Reopening, actual: Reopening) -> Bool {
  actual.payment == baseline.payment
    and actual.company == baseline.company
    and actual.venue.revised.units == baseline.venue.revised.units - cents
}

// How much of a category's cap the bills leave unused. It's none if the category has no cap.
pub spec fn room_cents(deal: Deal, books: Books, category: Text) -> Int? {
  cap = try deal.expenses.get(category)?.cap
  max(cap.units - on_time_cents(deal, books.bills.values(), category), 0)
}

// Compares a reopening with one that leaves out a new bill, wherever that is among the corrections.
pub proof fn a_new_bill_thats_late_or_past_the_cap_falls_on_the_venue(
  deal: Deal,
  signed: Signed,
  corrections: [Correction],
  at: Int,
  new: NewBill,
) {
  require corrections.get(at) == :new_bill(new)
  require reopen(deal, signed, corrections) succeeds
  require reopen(deal, signed, corrections.without(at)) succeeds

  spec actual = reopen(deal, signed, corrections)
  spec unbilled = reopen(deal, signed, corrections.without(at))
  spec before = unbilled.to_sign.books
  spec after = actual.to_sign.books

  claim adds_bill(before, after, as_bill(new))
  claim if new.submitted > deal.expense_deadline or room_cents(deal, before, new.category) == 0 {
    venue_alone_bears(new.amount.units, unbilled, actual)
  }

  leaving_out_a_new_bill(signed.books, corrections, at, new, before, after)
  a_bill_changes_only_its_category(deal, before, after, as_bill(new))
}

// If a new bill fills its cap and runs over it, the company gets just what it would if the bill had
// stopped at the cap.
pub proof fn the_part_of_a_new_bill_above_its_cap_falls_on_the_venue(
  deal: Deal,
  signed: Signed,
  corrections: [Correction],
  at: Int,
  new: NewBill,
  room: Amount,
) {
  require corrections.get(at) == :new_bill(new)

  spec trimmed_bill = NewBill { ..new, amount: room }
  spec trimmed_corrections = corrections.with_item_at(at, :new_bill(trimmed_bill))

  require reopen(deal, signed, corrections) succeeds
  require reopen(deal, signed, corrections.without(at)) succeeds
  require reopen(deal, signed, trimmed_corrections) succeeds

  spec actual = reopen(deal, signed, corrections)
  spec trimmed = reopen(deal, signed, trimmed_corrections)
  spec before = reopen(deal, signed, corrections.without(at)).to_sign.books

  require room_cents(deal, before, new.category) == room.units, room <= new.amount

  claim venue_alone_bears(new.amount.units - room.units, trimmed, actual)

  prove trimmed_corrections.without(at) == corrections.without(at)
  leaving_out_a_new_bill(signed.books, corrections, at, new, before, actual.to_sign.books)
  leaving_out_a_new_bill(
    signed.books, trimmed_corrections, at, trimmed_bill, before, trimmed.to_sign.books,
  )
  a_bill_changes_only_its_category(deal, before, actual.to_sign.books, as_bill(new))
  a_bill_changes_only_its_category(deal, before, trimmed.to_sign.books, as_bill(trimmed_bill))
}

// The corrections that neither add nor reduce the bill.
pub spec fn apart_from_bill(corrections: [Correction], name: Text) -> List<Correction> {
  corrections.filter(correction => not names_bill(correction, name))
}

// The two rules above also hold for a new bill that later corrections reduce, at its final amount.
pub proof fn a_reduced_bill_thats_late_or_past_the_cap_falls_on_the_venue(
  deal: Deal,
  signed: Signed,
  corrections: [Correction],
  name: Text,
  bill: Bill,
) {
  require reopen(deal, signed, corrections) succeeds
  require reopen(deal, signed, apart_from_bill(corrections, name)) succeeds

  spec actual = reopen(deal, signed, corrections)
  spec unbilled = reopen(deal, signed, apart_from_bill(corrections, name))
  spec before = unbilled.to_sign.books
  spec after = actual.to_sign.books

  require not signed.books.bills.has(name), after.bills.get(name) == bill

  claim if bill.submitted > deal.expense_deadline or room_cents(deal, before, bill.category) == 0 {
    venue_alone_bears(bill.amount.units, unbilled, actual)
  }

  leaving_out_a_reduced_bill(signed.books, corrections, name, bill, before, after)
  a_bill_changes_only_its_category(deal, before, after, bill)
}

// `trimmed_corrections` differ only in that they leave the bill at the room that's under its cap.
pub proof fn the_part_of_a_reduced_bill_above_its_cap_falls_on_the_venue(
  deal: Deal,
  signed: Signed,
  corrections: [Correction],
  trimmed_corrections: [Correction],
  name: Text,
  bill: Bill,
  room: Amount,
) {
  require apart_from_bill(trimmed_corrections, name) == apart_from_bill(corrections, name)
  require reopen(deal, signed, corrections) succeeds
  require reopen(deal, signed, apart_from_bill(corrections, name)) succeeds
  require reopen(deal, signed, trimmed_corrections) succeeds

  spec actual = reopen(deal, signed, corrections)
  spec trimmed = reopen(deal, signed, trimmed_corrections)
  spec before = reopen(deal, signed, apart_from_bill(corrections, name)).to_sign.books
  spec trimmed_bill = Bill { ..bill, amount: room }

  require not signed.books.bills.has(name), actual.to_sign.books.bills.get(name) == bill
  require trimmed.to_sign.books.bills.get(name) == trimmed_bill
  require room_cents(deal, before, bill.category) == room.units, room <= bill.amount

  claim venue_alone_bears(bill.amount.units - room.units, trimmed, actual)

  leaving_out_a_reduced_bill(signed.books, corrections, name, bill, before, actual.to_sign.books)
  leaving_out_a_reduced_bill(
    signed.books, trimmed_corrections, name, trimmed_bill, before, trimmed.to_sign.books,
  )
  a_bill_changes_only_its_category(deal, before, actual.to_sign.books, bill)
  a_bill_changes_only_its_category(deal, before, trimmed.to_sign.books, trimmed_bill)
}

// Whatever the terms are, a bill never earns the company anything, and never costs it more than the
// part that fits under the cap.
pub proof fn a_bill_costs_the_company_no_more_than_what_fits(
  deal: Deal,
  before: Books,
  after: Books,
  bill: Bill,
) {
  require adds_bill(before, after, bill)

  spec loss = payout_cents(deal, before) - payout_cents(deal, after)

  claim 0 <= loss <= bill.amount.units
  claim if room_cents(deal, before, bill.category) is some(room) { loss <= room }

  a_bill_changes_only_its_category(deal, before, after, bill)
}

// Books are equal if they have the same entries, in any order.
pub proof fn the_order_of_the_books_changes_nothing(deal: Deal, one: Books, other: Books) {
  require one == other

  claim payout_cents(deal, one) == payout_cents(deal, other)
  claim guarantee_cents(deal, one) == guarantee_cents(deal, other)
  claim takings_cents(one) == takings_cents(other)
  claim billed_cents(one.bills.values()) == billed_cents(other.bills.values())

  equal_books_have_equal_sums(deal, one, other)
}

// Neither party is ever left short by as much as the minimum. `signed` is any settlement at all, so
// balances can't pile up, however many reopenings came before.
pub proof fn nobody_is_left_short_by_the_minimum(
  deal: Deal,
  signed: Signed,
  corrections: [Correction],
) {
  require reopen(deal, signed, corrections) succeeds

  spec reopened = reopen(deal, signed, corrections)
  spec short = payout_cents(deal, reopened.to_sign.books) - received_cents(signed, reopened.payment)

  claim short == carried_cents(reopened.payment)
  claim short == 0 or short.abs() < minimum_cents(deal)
}

// Nobody makes a transfer that's under the minimum, except to make up the guarantee.
pub proof fn only_the_guarantee_forces_a_small_payment(
  deal: Deal,
  signed: Signed,
  corrections: [Correction],
) {
  require reopen(deal, signed, corrections) succeeds

  spec reopened = reopen(deal, signed, corrections)

  claim if reopened.payment is :company_repays(amount) { amount.units >= minimum_cents(deal) }
  claim if reopened.payment is :venue_pays(amount) and amount.units < minimum_cents(deal) {
    signed.paid_to_company.units < guarantee_cents(deal, reopened.to_sign.books)
  }
}

// The next reopening shows what was carried forward, and counts it once toward its own balance.
pub proof fn a_carried_balance_is_never_lost(
  deal: Deal,
  signed: Signed,
  corrections: [Correction],
  later: [Correction],
) {
  require reopen(deal, signed, corrections) succeeds

  spec first = reopen(deal, signed, corrections)

  require reopen(deal, first.to_sign, later) succeeds

  spec next = reopen(deal, first.to_sign, later)
  spec moved = received_cents(first.to_sign, next.payment) - first.to_sign.paid_to_company.units

  claim next.underpaid_at_signing.units == carried_cents(first.payment)
  claim moved + carried_cents(next.payment)
    == carried_cents(first.payment) + next.company.revised.units - first.company.revised.units
}

// A later reopening moves no money, and carries forward just what the first one did.
pub spec fn moves_no_more_money(first: Payment, again: Payment) -> Bool {
  again == if first is :venue_owes(_) | :company_owes(_) { first } else { :nothing }
}

// What a reopening gives to be signed opens with its own deal, and moves no more money.
pub proof fn what_was_signed_opens_with_its_own_deal(
  deal: Deal,
  signed: Signed,
  corrections: [Correction],
) {
  require reopen(deal, signed, corrections) succeeds

  spec first = reopen(deal, signed, corrections)

  claim reopen(deal, first.to_sign, []) returns again
    and moves_no_more_money(first.payment, again.payment)
}

// So does a settlement that holds no deal and was paid in full, which is what older signed files
// are.
pub proof fn a_paid_settlement_opens_without_a_signed_deal(deal: Deal, signed: Signed) {
  require signed.deal is none, can_settle(deal, signed.books)
  require signed.paid_to_company.units == payout_cents(deal, signed.books)

  claim reopen(deal, signed, []) returns again and again.payment == :nothing
}

// If the manager enters the same corrections again after paying, they're refused or move no money.
pub proof fn the_same_corrections_are_never_paid_twice(
  deal: Deal,
  signed: Signed,
  corrections: [Correction],
) {
  require reopen(deal, signed, corrections) succeeds

  spec first = reopen(deal, signed, corrections)
  spec paid = first.to_sign

  require reopen(deal, paid, corrections) succeeds

  spec again = reopen(deal, paid, corrections)

  claim again.to_sign.books == paid.books
  claim moves_no_more_money(first.payment, again.payment)
  claim again.venue.change.units == -carried_cents(first.payment)

  prove every name: Text {
    again.to_sign.books.performances.get(name) == paid.books.performances.get(name)
  } by {
    a_figure_is_set_or_kept(signed.books, paid.books, corrections, name)
  }

  prove every name: Text {
    again.to_sign.books.bills.get(name) == paid.books.bills.get(name)
  } by {
    a_bill_is_set_or_kept(signed.books, paid.books, corrections, name)
  }

  the_order_of_the_books_changes_nothing(deal, again.to_sign.books, paid.books)
}

// The rows of Corrections, from `As signed` down to these effects, add up to `total`'s revised
// figures.
pub spec fn rows_add_up_to(reopened: Reopening, effects: [Effect], total: Reopening) -> Bool {
  Reopening { before, company, venue, underpaid_at_signing, .. } = reopened
  before.takings.units + effects.sum(effect => effect.step.takings.units)
      == total.after.takings.units
    and before.expenses.total.billed().units + effects.sum(effect => effect.step.bills.units)
      == total.after.expenses.total.billed().units
    and company.signed.units
        + underpaid_at_signing.units
        + effects.sum(effect => effect.step.company.units)
      == total.company.revised.units
    and venue.signed.units
        - underpaid_at_signing.units
        + effects.sum(effect => effect.step.venue.units)
      == total.venue.revised.units
}

pub proof fn the_rows_add_up_to_revised(deal: Deal, signed: Signed, corrections: [Correction]) {
  require itemize(deal, signed, corrections) succeeds

  spec itemized = itemize(deal, signed, corrections)

  claim rows_add_up_to(itemized.reopening, itemized.effects, reopen(deal, signed, corrections))

  spec count = itemized.effects.size
  steps_add_up(itemized.reopening.before.totals(), itemized.effects, count)
  if count > 0 {
    an_outcome_is_a_reopening(
      itemized.effects[count - 1].now,
      deal,
      signed,
      corrections,
      corrections.size,
    )
  }
}

pub proof fn a_running_total_is_a_reopening_with_the_corrections_so_far(
  deal: Deal,
  signed: Signed,
  corrections: [Correction],
  at: Int,
) {
  require itemize(deal, signed, corrections) succeeds

  spec itemized = itemize(deal, signed, corrections)

  require 0 <= at < itemized.effects.size

  spec effect = itemized.effects[at]

  claim reopen(deal, signed, corrections[..effect.step.last]) returns so_far
    and rows_add_up_to(itemized.reopening, itemized.effects[..at + 1], so_far)
    and effect.step.basis == so_far.after.basis
    and effect.now == so_far.after.totals()

  steps_add_up(itemized.reopening.before.totals(), itemized.effects, at + 1)
  an_outcome_is_a_reopening(effect.now, deal, signed, corrections, effect.step.last)
}

// A correction goes without figures only if stopping there would be refused.
pub proof fn a_row_with_only_a_label_could_not_be_settled(
  deal: Deal,
  signed: Signed,
  corrections: [Correction],
  at: Int,
  number: Int,
) {
  require itemize(deal, signed, corrections) succeeds
  require itemize(deal, signed, corrections).effects.get(at) is some(effect)
    and effect.step.first <= number < effect.step.last

  claim not (reopen(deal, signed, corrections[..number]) succeeds)
}
