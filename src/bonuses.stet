// Finds the bonuses that an attendance earns, without going through them all.

import ./deal { Attendance, Bonus }
import ./money { Amount, max_amount }

// The bonuses are in order of threshold, and `totals[n]` is what the first n of them pay.
pub type Ladder { bonuses: List<Bonus>, totals: List<Amount> }

pub fn Ladder.new(bonuses: [Bonus]) -> Ladder {
  proved require bonuses.sum(bonus => bonus.amount.units) <= max_amount.units

  rising = bonuses.sorted_by(bonus => bonus.attendance)
  var totals: List<Amount> = [0]
  for at, bonus in rising { totals.push(totals[at] + bonus.amount) }
  Ladder { bonuses: rising, totals }
}

pub fn Ladder.earned(self, attendance: Attendance) -> Amount {
  @totals[@bonuses.partition_point(bonus => bonus.attendance <= attendance)]
}
