// How much of the guarantee survives the run's cancellations.

import ./books { Performance }
import ./deal { CancellationTerms }
import ./money { Amount, Percent, Usd, whole }

// The percentages of their parts of the guarantee that the performances keep, added up, in
// hundredths of a percent.
pub spec fn kept_parts(terms: CancellationTerms, performances: [Performance]) -> Int {
  performances.sum(performance => match performance.canceled {
    none => 10_000
    some(:venue) => terms.venue.units
    some(:company) => terms.company.units
    some(:force_majeure) => terms.force_majeure.units
  })
}

// Each performance carries an equal part of the guarantee. The total is rounded once, and up, so
// that rounding never takes the company below what the terms promise.
pub fn surviving_guarantee(
  guarantee: Amount,
  terms: CancellationTerms,
  performances: [Performance],
) -> Amount {
  require performances.size >= 1

  claim result.units
    == (guarantee.units * kept_parts(terms, performances)).ceil_div(10_000 * performances.size)
  claim result <= guarantee
  claim if performances.all(performance => performance.canceled is none) { result == guarantee }

  kept = performances.sum(performance => kept_percent(terms, performance).units)
  guarantee_for_parts(guarantee, kept, performances.size)
}

// `kept` is the total of the performances' `kept_percent`, in hundredths of a percent.
pub fn guarantee_for_parts(guarantee: Amount, kept: Int, performances: Int) -> Amount {
  proved require performances >= 1, 0 <= kept <= whole * performances <= Int.max_value()

  claim result.units == (guarantee.units * kept).ceil_div(10_000 * performances)
  claim result <= guarantee

  Usd(guarantee).mul_div(kept, whole * performances, :up) else never
}

pub fn kept_percent(terms: CancellationTerms, performance: Performance) -> Percent {
  cause = performance.canceled else return 100
  match cause {
    :venue => terms.venue
    :company => terms.company
    :force_majeure => terms.force_majeure
  }
}
