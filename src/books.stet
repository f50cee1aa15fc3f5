// What happened during the run.

pub module

import time
import ./deal { Attendance, Cause }
import ./money { Amount }

// Performances and bills are kept under names that the manager chooses, so none can appear twice.
pub data Books { performances: Map<Text, Performance>, bills: Map<Text, Bill> }

pub data Performance {
  sales: Amount,
  refunds: Amount = 0,
  attendance: Attendance,
  canceled: Cause? = none,
}

pub data Bill { category: Text, amount: Amount, submitted: time.Date }
