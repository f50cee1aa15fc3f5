// Finds the bonuses that an attendance earns, without going through them all.

import ./deal { Attendance, Bonus }
import ./money { Amount, max_amount }

// The bonuses are in order of threshold, and `totals[n]` is what the first n of them pay.
pub type Ladder { pub readonly bonuses: List<Bonus>, totals: List<Amount> }
  claim every i in 0..@bonuses.size {
    every j in i..@bonuses.size { @bonuses[i].attendance <= @bonuses[j].attendance }
  }
  claim @totals.size == @bonuses.size + 1
  claim every n, total in @totals {
    n <= @bonuses.size and total.units == @bonuses[..n].sum(bonus => bonus.amount.units)
  }

pub spec fn earned_cents(bonuses: [Bonus], attendance: Int) -> Int {
  bonuses.sum(bonus => if attendance >= bonus.attendance { bonus.amount.units } else { 0 })
}

pub fn Ladder.new(bonuses: [Bonus]) -> Ladder {
  proved require bonuses.sum(bonus => bonus.amount.units) <= max_amount.units

  claim is_permutation(result.bonuses, bonuses)

  rising = bonuses.sorted_by(bonus => bonus.attendance)
  var totals: List<Amount> = [0]
  for at, bonus in rising {
    invariant every n, total in totals { total.units == rising[..n].sum(done => done.amount.units) }

    totals.push(totals[at] + bonus.amount)
  }

  Ladder { bonuses: rising, totals }
}

pub fn Ladder.earned(self, attendance: Attendance) -> Amount {
  claim result.units == earned_cents(@bonuses, attendance)

  reached = @bonuses.partition_point(bonus => bonus.attendance <= attendance)
  @totals[reached]
}
