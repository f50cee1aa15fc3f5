// Explains a reopening: where each bill falls, and what each correction did.

pub module

import json { Json }
import ./bill_splits {
  is_split_of_bills, is_total_of_category, split_bills, split_bills_match_the_expenses,
}
import ./books { Books }
import ./corrections { Correction }
import ./deal { Deal }
import ./expenses { BillSplit }
import ./money { Amount, Usd }
import ./reopening { ReopenError, Reopening, Signed, reopen }
import ./revisions { Revision, revisions_of }
import ./running { is_balanced, is_outcome_after, totals_after_each }
import ./settlement { Basis, Totals }

// Only `itemize` builds one, so its items stay with the deal and the corrections that were
// reopened.
pub type Itemized {
  pub readonly reopening: Reopening,
  pub readonly bills: List<BillSplit>,     // by date, and then in the books' order
  pub readonly revisions: List<Revision>,  // one for each correction
  pub readonly effects: List<Effect>,
}

// What corrections `first` to `last`, counted from 1, change once those before them are applied.
// It covers several if the books between them couldn't be settled.
pub data Step {
  first: Int,
  last: Int,
  takings: Usd,
  bills: Usd,  // all that's billed
  company: Usd,
  venue: Usd,
  basis: Basis,  // the one that wins afterward
}

// A step, and the run's totals on either side of it.
pub data Effect { step: Step, was: Totals, now: Totals }

// The items as they're written in JSON, in the tables' order.
pub data Items { bills: List<BillParts>, steps: List<Step> }
pub data BillParts { bill: Text, allowed: Amount, over_cap: Amount, late: Amount }

pub Items is Json

pub fn Itemized.items(self) -> Items {
  bills = @bills.map(line => BillParts {
    bill: line.name,
    allowed: line.split.allowed,
    over_cap: line.split.over_cap,
    late: line.split.late,
  })

  Items { bills, steps: @effects.map(effect => effect.step) }
}

// How many corrections the first `count` effects cover.
pub spec fn covered(effects: [Effect], count: Int) -> Int {
  effect = effects.get(count - 1) else return 0
  effect.step.last
}

// Each effect starts where the one before it ends, and its step is the change in its totals.
pub spec fn is_chain(signed: Totals, effects: [Effect]) -> Bool {
  every at, effect in effects {
    Effect { step, was, now } = effect
    step.first == covered(effects, at) + 1
      and 1 <= step.first <= step.last
      and was == (if at == 0 { signed } else { effects[at - 1].now })
      and step.takings.units == now.takings.units - was.takings.units
      and step.bills.units == now.expenses.billed().units - was.expenses.billed().units
      and step.company.units == now.company.units - was.company.units
      and step.venue.units == now.venue.units - was.venue.units
      and step.basis == now.basis
  }
}

// Its last correction leaves books with these totals, and its others leave books that can't be
// settled.
pub spec fn is_effect_of(
  effect: Effect,
  deal: Deal,
  signed: Books,
  corrections: [Correction],
) -> Bool {
  Step { first, last, .. } = effect.step
  1 <= first <= last <= corrections.size
    and is_outcome_after(effect.now, deal, signed, corrections[..last])
    and every count in first..last { is_outcome_after(none, deal, signed, corrections[..count]) }
}

// Reopens the settlement just as `reopen` does, and itemizes it.
pub fn itemize(deal: Deal, signed: Signed, corrections: [Correction]) -> Itemized
    fails ReopenError {
  claim never panics
  claim terminates

  // It changes no payment and no refusal.
  claim succeeds == (reopen(deal, signed, corrections) succeeds)
  claim if succeeds {
    identical(result.reopening, reopen(deal, signed, corrections))
  }

  claim if fails error {
    reopen(deal, signed, corrections) fails plain and plain == error
  }

  // Each bill is listed once. Its parts add up to it, and a category's bills to its expenses.
  claim if succeeds {
    is_split_of_bills(result.bills, deal, result.reopening.to_sign.books.bills)
  }

  claim if succeeds {
    every line in result.bills { line.split.billed() == line.bill.amount }
  }

  claim if succeeds {
    every row in result.reopening.after.expenses.by_category {
      is_total_of_category(result.bills, row.category, row.split)
    }
  }

  // Each correction is in just one step, which ends at the first books that can be settled.
  claim if succeeds {
    result.revisions.size == corrections.size
      and is_chain(result.reopening.before.totals(), result.effects)
      and covered(result.effects, result.effects.size) == corrections.size
  }

  claim if succeeds {
    every effect in result.effects { is_effect_of(effect, deal, signed.books, corrections) }
  }

  reopening = reopen(deal, signed, corrections)
  bills = split_bills(deal, reopening.to_sign.books.bills)
  proof split_bills_match_the_expenses(
    bills, deal, reopening.to_sign.books.bills, reopening.after.expenses,
  )

  revisions = revisions_of(signed.books, corrections)
  outcomes = totals_after_each(deal, signed.books, corrections)
  prove if outcomes.last() is some(last) { last is not none }
  effects = effects_of(reopening.before.totals(), outcomes)
  proof effects_follow_the_corrections(effects, outcomes, deal, signed.books, corrections)
  Itemized { reopening, bills, revisions, effects }
}

fn effects_of(signed: Totals, outcomes: [Totals?]) -> List<Effect> {
  proved require is_balanced(signed)
  proved require every outcome in outcomes {
    if outcome is some(totals) { is_balanced(totals) }
  }

  claim never panics
  claim is_chain(signed, result)
  claim every effect in result { is_read_from(effect, outcomes) }
  claim 0 <= covered(result, result.size) <= outcomes.size
  claim every at in covered(result, result.size)..outcomes.size { outcomes[at] is none }

  var effects = List<Effect>(), was = signed, first = 1
  for at, outcome in outcomes {
    invariant first == covered(effects, effects.size) + 1 and 1 <= first <= at + 1
    invariant every skipped in first - 1..at { outcomes[skipped] is none }

    // Each step starts from the last totals that could be settled.
    invariant was == (effects.last()?.now else signed) and is_balanced(was)

    now = outcome else continue
    step = Step {
      first,
      last: at + 1,
      takings: now.takings - was.takings,
      bills: now.expenses.billed() - was.expenses.billed(),
      company: now.company - was.company,
      venue: now.venue - was.venue,
      basis: now.basis,
    }

    effects.push(Effect { step, was, now })
    was = now
    first = step.last + 1
  }

  effects
}

spec fn is_read_from(effect: Effect, outcomes: [Totals?]) -> Bool {
  1 <= effect.step.first <= effect.step.last <= outcomes.size
    and outcomes[effect.step.last - 1] == effect.now
    and every at in effect.step.first - 1..effect.step.last - 1 { outcomes[at] is none }
}

proof fn effects_follow_the_corrections(
  effects: [Effect],
  outcomes: [Totals?],
  deal: Deal,
  signed: Books,
  corrections: [Correction],
) {
  require outcomes.size == corrections.size
  require every at, outcome in outcomes {
    is_outcome_after(outcome, deal, signed, corrections[..at + 1])
  }

  require every effect in effects { is_read_from(effect, outcomes) }

  claim every effect in effects { is_effect_of(effect, deal, signed, corrections) }

  prove every count in 1..=outcomes.size {
    is_outcome_after(outcomes[count - 1], deal, signed, corrections[..count])
  }
}
