// The steps from an itemized reopening's effects to the reopenings that stop at each of them.

part of proved

proof fn steps_add_up(signed: Totals, effects: [Effect], count: Int) {
  require is_chain(signed, effects), 0 <= count <= effects.size

  spec done = effects[..count]
  spec now = if count == 0 { signed } else { effects[count - 1].now }

  claim done.sum(effect => effect.step.takings.units) == now.takings.units - signed.takings.units
  claim done.sum(effect => effect.step.bills.units)
    == now.expenses.billed().units - signed.expenses.billed().units
  claim done.sum(effect => effect.step.company.units) == now.company.units - signed.company.units
  claim done.sum(effect => effect.step.venue.units) == now.venue.units - signed.venue.units

  if count > 0 { steps_add_up(signed, effects, count - 1) }
}

proof fn an_outcome_is_a_reopening(
  totals: Totals,
  deal: Deal,
  signed: Signed,
  corrections: [Correction],
  count: Int,
) {
  require reopen(deal, signed, corrections) succeeds, 0 <= count <= corrections.size
  require is_outcome_after(totals, deal, signed.books, corrections[..count])

  claim reopen(deal, signed, corrections[..count]) returns so_far
    and totals == so_far.after.totals()

  prove none_refused(signed.books, corrections[..count])
}
