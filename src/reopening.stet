// Reopens a signed settlement, and returns a supplemental one for each party.

pub module

must not panic

import json { Json }
import ./books { Books }
import ./corrections { Correction, Draft, Refusal }
import ./deal { Deal, Term, first_difference, normalized }
import ./expenses { billed_cents }
import ./money { Usd, dollars, max_amount }
import ./payment { carried_cents, cents_to_carry, is_above_zero, pay_or_carry }
import ./problem { Problem, can_settle, has_problem }
import ./replay {
  adds_no_respelling, each_says_something, is_first_refused, is_replay, keeps_bills,
  no_audience_while_canceled, none_refused, replayed_bill_names,
}
import ./settlement {
  Payout, Settlement, guarantee_cents, is_settlement_of, payout_cents, settle, takings_cents,
}

// The books that both parties signed, and all that the company has been paid for the run so far.
// Without its `deal`, it can only be reopened under one that pays exactly that on those books.
pub data Signed { paid_to_company: Payout, books: Books, deal: Deal? = none }

// A deal that was lost on its way to the file mustn't pass for one that was never there.
pub Signed is Json { null_is_none = false }

// One party's supplemental settlement. `change` is `revised` less `signed`.
pub data Supplement { signed: Usd, revised: Usd, change: Usd }

// Callers of `reopen` can import this from here.
pub type Payment = payment.Payment

// Other modules can't change its fields, so its figures stay with the deal that they came from.
pub type Reopening {
  pub readonly payment: Payment,
  pub readonly company: Supplement,
  pub readonly venue: Supplement,
  // The part of the company's change that no correction caused, because what it was paid didn't
  // follow from the signed books. It's negative if the company was overpaid.
  pub readonly underpaid_at_signing: Usd,
  pub readonly before: Settlement,  // the signed books, settled again
  pub readonly after: Settlement,
  pub readonly to_sign: Signed,  // where a later reopening starts, once the payment is made
}
  claim @to_sign.deal is not none

pub fn Reopening.deal(self) -> read Deal { @to_sign.deal else never }

pub Reopening is Json

pub type ReopenError =
  | different_deal(Term)
  | in_signed_books(Problem)
  | unconfirmed_deal(paid: Payout, payout: Payout)
  | in_correction(index: Size, Refusal)
  | in_corrected_books(Problem)
  | in_new_bill(index: Size, Problem)  // a problem of the corrected books that this correction made

pub ReopenError is Shown {
  fn text(self) -> Text {
    match self {
      :different_deal(term) =>
        "the deal differs from the one in the signed settlement, in \"{term.name}\""
      :in_signed_books(problem) => "in the signed settlement, {problem}"
      :unconfirmed_deal(paid, payout) =>
        "the signed settlement holds no deal, and the company was paid {dollars(paid)} "
          + "where this deal pays {dollars(payout)}. "
          + "If it's the right one, add the deal to the signed file, as \"deal\""
      :in_correction(index, refusal) => "correction {index + 1}: {refusal}"
      :in_corrected_books(problem) => "after the corrections, {problem}"
      :in_new_bill(index, problem) =>
        "after the corrections, {problem}. See \"category\" in correction {index + 1}"
    }
  }
}

// What the company has in the end, in cents.
pub spec fn received_cents(signed: Signed, payment: Payment) -> Int {
  match payment {
    :nothing | :venue_owes(_) | :company_owes(_) => signed.paid_to_company.units
    :venue_pays(amount) => signed.paid_to_company.units + amount.units
    :company_repays(amount) => signed.paid_to_company.units - amount.units
  }
}

// The settlement holds this deal, or else it holds none and this one pays just what was paid.
pub spec fn was_signed_under(deal: Deal, signed: Signed) -> Bool {
  agreed = signed.deal else return signed.paid_to_company.units == payout_cents(deal, signed.books)
  normalized(agreed) == normalized(deal)
}

pub spec fn reconciles(books: Books, company: Usd, venue: Usd) -> Bool {
  company.units + venue.units + billed_cents(books.bills.values()) == takings_cents(books)
}

pub spec fn change_adds_up(party: Supplement) -> Bool {
  party.change.units == party.revised.units - party.signed.units
}

// Applies the corrections in order, and settles the whole run again. Either all of them are applied
// or the call fails. The claims are in the order of the rules in NOTES.md, and those that compare
// two calls are in proved.stet.
pub fn reopen(deal: Deal, signed: Signed, corrections: [Correction]) -> Reopening
    fails ReopenError {
  spec paid = signed.paid_to_company.units

  claim never panics
  claim terminates

  // Rule 1: the money that the company really has covers the guarantee.
  claim if succeeds {
    received_cents(signed, result.payment) >= guarantee_cents(deal, result.to_sign.books)
  }

  // Rules 2 and 3: every figure follows from the deal and the books.
  claim if succeeds {
    is_settlement_of(result.before, deal, signed.books)
      and is_settlement_of(result.after, deal, result.to_sign.books)
      and result.company.revised.units == payout_cents(deal, result.to_sign.books)
      and result.underpaid_at_signing.units == payout_cents(deal, signed.books) - paid
  }

  // Rule 4: both parties and the bills account for the takings, before and after.
  claim if succeeds {
    change_adds_up(result.company) and change_adds_up(result.venue)
  }

  claim if succeeds {
    result.company.signed == signed.paid_to_company
      and reconciles(signed.books, result.company.signed, result.venue.signed)
      and reconciles(result.to_sign.books, result.company.revised, result.venue.revised)
  }

  // Rule 5: nothing is paid twice. The company ends up with exactly its revised payout, but for
  // what's carried forward, and one invoice can't come in again with other capitals or spaces.
  claim if succeeds {
    received_cents(signed, result.payment) + carried_cents(result.payment)
      == payout_cents(deal, result.to_sign.books)
  }

  claim if succeeds { is_above_zero(result.payment) }
  claim if succeeds { adds_no_respelling(signed.books, result.to_sign.books) }
  claim if succeeds and corrections.is_empty() and paid == payout_cents(deal, signed.books) {
    result.payment == :nothing
  }

  // Rule 6: each correction is applied in its turn, or else the first bad one is named.
  claim if succeeds { is_replay(signed.books, corrections, result.to_sign.books) }
  claim if succeeds { keeps_bills(signed.books, result.to_sign.books) }
  claim if succeeds { each_says_something(corrections) }
  claim if succeeds { no_audience_while_canceled(signed.books, corrections) }
  claim if fails :in_correction(index, refusal) {
    is_first_refused(signed.books, corrections, index, refusal)
  }

  // Rule 7: nothing is settled under a deal that isn't the signed one. If none was signed, only the
  // corrections can move money. The deals are compared first, then the signed books are checked,
  // and then the signed amount.
  claim if succeeds and signed.deal is some(agreed) { normalized(agreed) == normalized(deal) }
  claim if succeeds and signed.deal is none { paid == payout_cents(deal, signed.books) }
  claim if signed.deal is some(agreed) and first_difference(agreed, deal) is some(term) {
    fails :different_deal(named) and named == term
  }

  claim if fails :different_deal(_) {
    signed.deal is some(agreed) and normalized(agreed) != normalized(deal)
  }

  claim (fails :unconfirmed_deal(_, _))
    == (signed.deal is none
      and can_settle(deal, signed.books)
      and not was_signed_under(deal, signed))
  claim if fails :unconfirmed_deal(stated, payout) {
    stated == signed.paid_to_company and payout.units == payout_cents(deal, signed.books)
  }

  // Rule 8: the next reopening starts from these books, this deal and the money that was received.
  claim if succeeds {
    identical(result.to_sign.books, corrected(signed.books, corrections))
      and result.to_sign.deal is some(kept)
      and identical(kept, normalized(deal))
      and result.to_sign.paid_to_company.units == received_cents(signed, result.payment)
  }

  // Rule 10: a balance under the minimum is carried forward, unless the guarantee is unpaid.
  claim if succeeds {
    carried_cents(result.payment) == cents_to_carry(deal, result.to_sign.books, paid)
  }

  // Nothing is refused without cause, and a problem is blamed on the books that have it.
  claim succeeds
    == (was_signed_under(deal, signed)
      and can_settle(deal, signed.books)
      and none_refused(signed.books, corrections)
      and can_settle(deal, corrected(signed.books, corrections)))
  claim if fails :in_signed_books(reason) { has_problem(deal, signed.books, reason) }
  claim if fails :in_corrected_books(reason) | :in_new_bill(_, reason) {
    can_settle(deal, signed.books)
      and has_problem(deal, corrected(signed.books, corrections), reason)
  }

  claim if fails :in_new_bill(index, reason) {
    reason is :unknown_category(bill, _)
      and corrections.get(index) is some(:new_bill(new))
      and new.bill == bill
  }

  if signed.deal is some(agreed) and first_difference(agreed, deal) is some(term) {
    fail :different_deal(term)
  }

  before = settle(deal, signed.books) catch problem { fail :in_signed_books(problem) }

  // With no deal to compare, a mistake in the signed amount can't be told from the wrong deal.
  if signed.deal is none and signed.paid_to_company != before.company {
    fail :unconfirmed_deal(signed.paid_to_company, before.company)
  }

  books = corrected(signed.books, corrections)
  after = settle(deal, books) catch problem { fail traced(problem, corrections) }

  // Each side starts from the money that it really has, even if the signed sums were wrong.
  underpaid_at_signing = before.company - signed.paid_to_company
  company = supplement(signed.paid_to_company, after.company)
  venue = supplement(before.venue + underpaid_at_signing, after.venue)

  (payment, paid_to_company) = pay_or_carry(signed.paid_to_company, after, deal.minimum())
  to_sign = Signed { paid_to_company, books, deal: deal.for_signing() }
  Reopening { payment, company, venue, underpaid_at_signing, before, after, to_sign }
}

fn corrected(signed: Books, corrections: [Correction]) -> Books fails ReopenError {
  claim if corrections.is_empty() { succeeds and identical(result, signed) }
  claim succeeds == none_refused(signed, corrections)
  claim if succeeds {
    is_replay(signed, corrections, result)
      and keeps_bills(signed, result)
      and adds_no_respelling(signed, result)
  }

  claim if fails error {
    error is :in_correction(at, reason) and is_first_refused(signed, corrections, at, reason)
  }

  var draft = Draft(signed)
  for index, correction in corrections {
    invariant is_replay(signed, corrections[..index], draft.books)
    invariant draft.books.bills.keys() == replayed_bill_names(signed, corrections[..index])

    draft.apply(correction) catch refusal { fail :in_correction(index, refusal) }
  }

  draft.into_books()
}

// No correction can change a bill's category, so a wrong one is the fault of the one that added it.
// Any other problem may come of several corrections together.
fn traced(take problem: Problem, corrections: [Correction]) -> ReopenError {
  if problem is :unknown_category(bill, _)
      and corrections.find_where(entry => entry is :new_bill(new) and new.bill == bill)
        is some(index) {
    return :in_new_bill(index, problem)
  }

  :in_corrected_books(problem)
}

// What a party is left with. The venue's worst case is no takings, the largest payout and the
// largest bills.
type Position = Usd where max_amount * -3 <= it <= max_amount * 2

fn supplement(signed: Position, revised: Position) -> Supplement {
  Supplement { signed, revised, change: revised - signed }
}
