// What happened during the run.

pub module

import time
import ./deal { Attendance, Cause }
import ./money { Amount }

// Performances and bills are kept under names that the manager chooses, so none can appear twice.
pub data Books { performances: Map<Text, Performance>, bills: Map<Text, Bill> }

pub data Performance {
  sales: Amount,
  refunds: Amount = 0,
  attendance: Attendance,
  canceled: Cause? = none,
}

pub data Bill { category: Text, amount: Amount, submitted: time.Date }

// Two names are spellings of one bill if they have the same key: only the capitals A to Z, and the
// spaces at either end, may differ.
pub fn bill_key(name: Str) -> Text { name.trim_chars(" ").lower_ascii() }
