// What the venue and the company agreed before the run.

pub module

import json { Json }
import time
import ./money { Amount, Percent }

pub data Deal {
  show: Text,
  company: Text,
  venue: Text,
  performances: PerformanceCount,  // how many were scheduled
  guarantee: Amount,               // for the whole run
  share: Percent,                  // the company's share of takings after allowed expenses
  cancellation: CancellationTerms,
  expense_deadline: time.Date,  // the last day on which a bill is on time
  expenses: Map<Text, Category>,
  bonuses: List<Bonus> = [],
  minimum_payment: Amount = 0,  // a smaller balance is carried forward
}

pub Deal is Json

// A deal as it's read and written, which leaves out a minimum of 0. `omits_defaults` would leave
// out an empty list of bonuses too.
pub data WrittenDeal {
  show: Text,
  company: Text,
  venue: Text,
  performances: PerformanceCount,
  guarantee: Amount,
  share: Percent,
  cancellation: CancellationTerms,
  expense_deadline: time.Date,
  expenses: Map<Text, Category>,
  bonuses: List<Bonus> = [],
  minimum_payment: Amount? = none,
}

pub WrittenDeal is Json { null_is_none = false }

pub Deal is StandIn {
  fn stand_in(self) -> WrittenDeal {
    WrittenDeal {
      show: @show,
      company: @company,
      venue: @venue,
      performances: @performances,
      guarantee: @guarantee,
      share: @share,
      cancellation: @cancellation,
      expense_deadline: @expense_deadline,
      expenses: @expenses,
      bonuses: @bonuses,
      minimum_payment: if @minimum_payment > 0 { @minimum_payment } else { none },
    }
  }

  fn from_stand_in(take written: WrittenDeal) -> Deal? {
    Deal {
      show: take written.show,
      company: take written.company,
      venue: take written.venue,
      performances: written.performances,
      guarantee: written.guarantee,
      share: written.share,
      cancellation: written.cancellation,
      expense_deadline: written.expense_deadline,
      expenses: take written.expenses,
      bonuses: take written.bonuses,
      minimum_payment: written.minimum_payment else 0,
    }
  }
}

pub type PerformanceCount = Int where it >= 1
pub type Attendance = Int where it >= 0

// Who or what is to blame for a canceled performance.
pub type Cause = venue | company | force_majeure

// How much of a canceled performance's part of the guarantee survives, for each cause.
pub data CancellationTerms { venue: Percent, company: Percent, force_majeure: Percent }

// A kind of expense that may come off the takings. Its cap covers all of its bills together.
pub data Category { cap: Amount? }

// A category as it's read and written, which tells `"cap": null` from a cap that was left out. If a
// forgotten cap were read as no cap, the company would share bills that should fall on the venue.
pub data WrittenCategory { cap: Amount?? }

pub Category is StandIn {
  rejection = `must have a "cap", or "cap": null for none`

  fn stand_in(self) -> WrittenCategory { WrittenCategory { cap: some(@cap) } }

  fn from_stand_in(take written: WrittenCategory) -> Category? { Category { cap: try written.cap } }
}

// Earned when the whole run's attendance is at least `attendance`.
pub data Bonus { attendance: Attendance, amount: Amount }

// The deal's fields, in the order in which two deals are compared.
pub type Term =
  | show
  | company
  | venue
  | performances
  | guarantee
  | share
  | cancellation
  | expense_deadline
  | expenses
  | bonuses
  | minimum_payment

pub fn first_difference(one: Deal, other: Deal) -> Term? {
  // A field that's added to Deal can't be forgotten here.
  claim (result is none) == (one == other)

  if one.show != other.show { return :show }
  if one.company != other.company { return :company }
  if one.venue != other.venue { return :venue }
  if one.performances != other.performances { return :performances }
  if one.guarantee != other.guarantee { return :guarantee }
  if one.share != other.share { return :share }
  if one.cancellation != other.cancellation { return :cancellation }
  if one.expense_deadline != other.expense_deadline { return :expense_deadline }
  if one.expenses != other.expenses { return :expenses }
  if one.bonuses != other.bonuses { return :bonuses }
  if one.minimum_payment != other.minimum_payment { return :minimum_payment }
  none
}
