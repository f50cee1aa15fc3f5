// What the venue and the company agreed before the run.

pub module

import json { Json }
import time
import ./money { Amount, Percent }

pub data Deal {
  show: Text,
  company: Text,
  venue: Text,
  performances: PerformanceCount,  // how many were scheduled
  guarantee: Amount,               // for the whole run
  share: Percent,                  // the company's share of takings after allowed expenses
  cancellation: CancellationTerms,
  expense_deadline: time.Date,  // the last day on which a bill is on time
  expenses: Map<Text, Category>,
  bonuses: List<Bonus> = [],
}

pub Deal is Json

pub type PerformanceCount = Int where it >= 1
pub type Attendance = Int where it >= 0

// Who or what is to blame for a canceled performance.
pub type Cause = venue | company | force_majeure

// How much of a canceled performance's part of the guarantee survives, for each cause.
pub data CancellationTerms { venue: Percent, company: Percent, force_majeure: Percent }

// A kind of expense that may come off the takings. Its cap covers all of its bills together.
pub data Category { cap: Amount? }

// Earned when the whole run's attendance is at least `attendance`.
pub data Bonus { attendance: Attendance, amount: Amount }
