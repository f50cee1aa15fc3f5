// Whether a balance is paid now, or is carried forward because it's under the minimum payment.

pub module

import ./books { Books }
import ./deal { Deal, minimum_cents }
import ./money { Amount, Usd }
import ./settlement { Payout, Settlement, guarantee_cents, payout_cents }

// The money that has to change hands now, or else the balance that a party owes, which is carried
// forward. Its amount is always above zero.
pub type Payment =
  | nothing
  | venue_pays(Usd)
  | company_repays(Usd)
  | venue_owes(Usd)
  | company_owes(Usd)

// The balance that's carried forward, in cents. It's negative if the company owes it.
pub spec fn carried_cents(payment: Payment) -> Int {
  match payment {
    :nothing | :venue_pays(_) | :company_repays(_) => 0
    :venue_owes(amount) => amount.units
    :company_owes(amount) => -amount.units
  }
}

// Who pays or owes is never left to the sign of the amount.
pub spec fn is_above_zero(payment: Payment) -> Bool {
  match payment {
    :nothing => true
    :venue_pays(amount) | :company_repays(amount) | :venue_owes(amount) | :company_owes(amount) =>
      amount > 0
  }
}

// A balance is carried forward, whole, just when it's under the minimum and the company already has
// its guarantee. Any other is paid whole.
pub spec fn cents_to_carry(deal: Deal, books: Books, paid_cents: Int) -> Int {
  balance = payout_cents(deal, books) - paid_cents
  waits = balance.abs() < minimum_cents(deal) and paid_cents >= guarantee_cents(deal, books)
  if waits { balance } else { 0 }
}

// Returns the payment, and all that the company will have been paid once it's made.
internal fn pay_or_carry(paid: Payout, revised: Settlement, minimum: Amount) -> (Payment, Payout) {
  balance = revised.company - paid
  if balance == 0 { return (:nothing, paid) }

  // A balance that's carried forward may never be paid, so the guarantee can't wait for it.
  if -minimum < balance < minimum and paid >= revised.guarantee {
    return (if balance > 0 { :venue_owes(balance) } else { :company_owes(-balance) }, paid)
  }

  (if balance > 0 { :venue_pays(balance) } else { :company_repays(-balance) }, revised.company)
}
