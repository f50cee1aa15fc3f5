// Explains a reopening: where each bill falls, and what each correction did.

pub module

import json { Json }
import ./corrections { Correction }
import ./deal { Deal }
import ./expenses { BillSplit, split_bills }
import ./money { Amount, Usd }
import ./reopening { ReopenError, Reopening, Signed, reopen }
import ./revisions { Revision, revisions_of }
import ./running { totals_after_each }
import ./settlement { Basis, Totals }

// Only `itemize` builds one, so its items stay with the deal and the corrections that were
// reopened.
pub type Itemized {
  pub readonly reopening: Reopening,
  pub readonly bills: List<BillSplit>,     // by date, and then in the books' order
  pub readonly revisions: List<Revision>,  // one for each correction
  pub readonly effects: List<Effect>,
}

// What corrections `first` to `last`, counted from 1, change once those before them are applied.
// It covers several if the books between them couldn't be settled.
pub data Step {
  first: Int,
  last: Int,
  takings: Usd,
  bills: Usd,  // all that's billed
  company: Usd,
  venue: Usd,
  basis: Basis,  // the one that wins afterward
}

// A step, and the run's totals on either side of it.
pub data Effect { step: Step, was: Totals, now: Totals }

// The items as they're written in JSON, in the tables' order.
pub data Items { bills: List<BillParts>, steps: List<Step> }
pub data BillParts { bill: Text, allowed: Amount, over_cap: Amount, late: Amount }

pub Items is Json

pub fn Itemized.items(self) -> Items {
  bills = @bills.map(line => BillParts {
    bill: line.name,
    allowed: line.split.allowed,
    over_cap: line.split.over_cap,
    late: line.split.late,
  })

  Items { bills, steps: @effects.map(effect => effect.step) }
}

// Reopens the settlement just as `reopen` does, and itemizes it.
pub fn itemize(deal: Deal, signed: Signed, corrections: [Correction]) -> Itemized
    fails ReopenError {
  reopening = reopen(deal, signed, corrections)
  bills = split_bills(deal, reopening.to_sign.books.bills)
  revisions = revisions_of(signed.books, corrections)
  outcomes = totals_after_each(deal, signed.books, corrections)
  effects = effects_of(reopening.before.totals(), outcomes)
  Itemized { reopening, bills, revisions, effects }
}

fn effects_of(signed: Totals, outcomes: [Totals?]) -> List<Effect> {
  var effects = List<Effect>(), was = signed, first = 1
  for at, outcome in outcomes {
    now = outcome else continue
    step = Step {
      first,
      last: at + 1,
      takings: now.takings - was.takings,
      bills: now.expenses.billed() - was.expenses.billed(),
      company: now.company - was.company,
      venue: now.venue - was.venue,
      basis: now.basis,
    }

    effects.push(Effect { step, was, now })
    was = now
    first = step.last + 1
  }

  effects
}
