// What the venue and the company agreed before the run.

pub module

import json { Json }
import time
import ./money { Amount, Percent }

pub data Deal {
  show: Text,
  company: Text,
  venue: Text,
  performances: PerformanceCount,  // how many were scheduled
  guarantee: Amount,               // for the whole run
  share: Percent,                  // the company's share of takings after allowed expenses
  cancellation: CancellationTerms,
  expense_deadline: time.Date,  // the last day on which a bill is on time
  expenses: Map<Text, Category>,
  bonuses: List<Bonus> = [],
  // A smaller balance is carried forward. None equals 0, and is left out of the JSON.
  minimum_payment: Amount? = none,
}

pub Deal is Json { null_is_none = false }

pub fn Deal.minimum(self) -> Amount { @minimum_payment else 0 }

pub spec fn minimum_cents(deal: Deal) -> Int { deal.minimum_payment?.units else 0 }

// The deal as it's compared and signed, where a minimum of 0 is no minimum.
pub spec fn normalized(deal: Deal) -> Deal {
  if deal.minimum_payment == 0 { Deal { ..deal, minimum_payment: none } } else { deal }
}

// A minimum of 0 is dropped, so that a signed file doesn't print it.
internal fn Deal.for_signing(self) -> Deal {
  claim identical(result, normalized(self))

  Deal { ..self, minimum_payment: if @minimum() > 0 { @minimum_payment } else { none } }
}

pub type PerformanceCount = Int where it >= 1
pub type Attendance = Int where it >= 0

// Who or what is to blame for a canceled performance.
pub type Cause = venue | company | force_majeure

// How much of a canceled performance's part of the guarantee survives, for each cause.
pub data CancellationTerms { venue: Percent, company: Percent, force_majeure: Percent }

// A kind of expense that may come off the takings. Its cap covers all of its bills together.
pub data Category { cap: Amount? }

// A category as it's read and written, which tells `"cap": null` from a cap that was left out. If a
// forgotten cap were read as no cap, the company would share bills that should fall on the venue.
pub data WrittenCategory { cap: Amount?? }

pub Category is StandIn {
  rejection = `must have a "cap", or "cap": null for none`

  fn stand_in(self) -> WrittenCategory { WrittenCategory { cap: some(@cap) } }

  fn from_stand_in(take written: WrittenCategory) -> Category? { Category { cap: try written.cap } }
}

// Earned when the whole run's attendance is at least `attendance`.
pub data Bonus { attendance: Attendance, amount: Amount }

// The deal's fields, in the order in which two deals are compared.
pub type Term =
  | show
  | company
  | venue
  | performances
  | guarantee
  | share
  | cancellation
  | expense_deadline
  | expenses
  | bonuses
  | minimum_payment

pub fn first_difference(one: Deal, other: Deal) -> Term? {
  // A field that's added to Deal can't be forgotten here.
  claim (result is none) == (normalized(one) == normalized(other))

  if one.show != other.show { return :show }
  if one.company != other.company { return :company }
  if one.venue != other.venue { return :venue }
  if one.performances != other.performances { return :performances }
  if one.guarantee != other.guarantee { return :guarantee }
  if one.share != other.share { return :share }
  if one.cancellation != other.cancellation { return :cancellation }
  if one.expense_deadline != other.expense_deadline { return :expense_deadline }
  if one.expenses != other.expenses { return :expenses }
  if one.bonuses != other.bonuses { return :bonuses }
  if one.minimum() != other.minimum() { return :minimum_payment }
  none
}
