import ./samples { closing_night, overtime, refunds, sample_deal }

fn steps(corrections: [Correction]) -> List<Step> {
  itemize(sample_deal(), closing_night(), corrections).effects.map(effect => effect.step)
}

test "a correction's figures depend on those before it" {
  (refund, bill) = (refunds("sat", 10_500), overtime(1_000, 9))
  expect steps([refund, bill]).map(step => (step.company, step.venue, step.basis))
    == [(-5_000, -5_000, :guarantee), (0, -1_000, :guarantee)]
  expect steps([bill, refund]).map(step => (step.company, step.venue, step.basis))
    == [(-700, -300, :share), (-4_300, -5_700, :guarantee)]
}

test "a step covers the corrections that left books which couldn't be settled" {
  expect steps([refunds("sun", 15_001), overtime(1_000, 9), refunds("sun", 100)]) == [
    Step {
      first: 1,
      last: 3,
      takings: -100,
      bills: 1_000,
      company: -770,
      venue: -330,
      basis: :share,
    },
  ]
}

test "a mistake at signing is no part of the first step" {
  signed = Signed { ..closing_night(), paid_to_company: 35_000, deal: sample_deal() }
  expect itemize(sample_deal(), signed, [refunds("sun", 100)]).effects[0].step.company == -70
}

test "itemizing changes no payment" {
  corrections = [refunds("sat", 1_500), overtime(1_000, 9, "ticketing")]
  expect itemize(sample_deal(), closing_night(), corrections).reopening
    == reopen(sample_deal(), closing_night(), corrections)
}

test "itemizing changes no refusal" {
  corrections = [
    refunds("sat", 1_500),
    each(refunds("mon", 1), refunds("sun", 15_001), overtime(1_000, 9, "tv")),
  ]
  deal = each(sample_deal(), Deal { ..sample_deal(), share: 71 })
  expect reopen(deal, closing_night(), corrections) fails plain
    and itemize(deal, closing_night(), corrections) fails itemized
    and itemized == plain
}
