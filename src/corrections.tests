import server/scenarios { CommandResult, run_command, write_file }
import ./example_files { example_corrections }
import ./main { expect_refusal, with_example }
import ./reopening { reopen }
import ./samples { bill, canceled, closing_night, overtime, refunds, sample_books, sample_deal }

pub fn corrected(corrections: [Correction]) -> Books fails Refusal {
  var draft = Draft(sample_books())
  for correction in corrections { draft.apply(correction) }
  draft.books
}

test "corrected takings replace the figures that are given, and keep the others" {
  expect corrected([refunds("sat", 800), refunds("sat", 800)]).performances["sat"]
    == Performance { sales: 25_500, refunds: 800, attendance: 500 }

  others = Correction.takings(NewTakings { performance: "sat", sales: 26_000, attendance: 0 })
  expect corrected([others]).performances["sat"]
    == Performance { sales: 26_000, refunds: 500, attendance: 0 }
}

test "corrected takings need a figure, even if it's the old one" {
  expect corrected([:takings(NewTakings { performance: "sat" })]) fails :no_figure("sat")

  unchanged = each(
    NewTakings { performance: "sat", sales: 25_500 },
    NewTakings { performance: "sat", refunds: 500 },
    NewTakings { performance: "sat", attendance: 500 },
  )
  expect corrected([:takings(unchanged)]) == sample_books()
}

test "a takings correction with no figure is refused in its turn" with scenarios {
  unchanged = `{"type": "takings", "performance": "fri", "attendance": 395}`
  empty = `{"type": "takings", "performance": "sat"}`
  unknown = `{"type": "takings", "performance": "mon"}`
  expect_refusal(
    "corrections",
    "[{unchanged}, {empty}, {unknown}]",
    `correction 2: no sales, refunds or attendance is given for performance "sat"`,
  )
}

test "correcting a canceled night's takings leaves it canceled" {
  storm = canceled("sun", :force_majeure)
  recount = NewTakings { performance: "sun", sales: 14_000, refunds: 900, attendance: 0 }
  expect corrected([storm, :takings(recount)]).performances["sun"]
    == Performance { sales: 14_000, refunds: 900, attendance: 0, canceled: :force_majeure }
}

test "corrected takings give no audience to a canceled night, even the one that's recorded" {
  cancellation = canceled("sun", each(Cause.all))
  recount = Correction.takings(NewTakings { performance: "sun", attendance: each(1, 300) })
  expect corrected([cancellation, recount]) fails :audience_while_canceled("sun")
  expect corrected([recount, cancellation]).performances["sun"].canceled is not none
}

test "a takings correction can't give an audience to a canceled night" with scenarios {
  recount = `{"type": "takings", "performance": "sun", "attendance": 300}`
  later = each("", `, {"type": "played", "performance": "sun", "attendance": 300}`)
  options = each("", " --itemize")
  with_example(() => {
    write_file("corrections", "[{recount}{later}]")
    expect run_command("deal signed corrections{options}") == CommandResult {
      exit_code: 1,
      stderr: `reopen: correction 1: performance "sun" is canceled, so enter its attendance as "played"`
        + "\n",
    }
  })
}

test "the last ruling on a performance stands" {
  storm = canceled("sun", :force_majeure)
  roof = canceled("sun", :venue)
  played = Correction.played(Played { performance: "sun", attendance: 250 })
  expect corrected([storm, roof]).performances["sun"].canceled == :venue
  expect corrected([storm, played]).performances["sun"]
    == Performance { sales: 15_000, attendance: 250 }
}

test "a bill can be reduced, but not raised" {
  expect corrected([:reduced_bill(ReducedBill { bill: "crew", amount: 4_000 })]).bills["crew"]
    == bill("stagehands", 4_000, 8)
  expect corrected([:reduced_bill(ReducedBill { bill: "crew", amount: 5_000 })]) == sample_books()
  expect corrected([
    :reduced_bill(ReducedBill { bill: "crew", amount: 5_000.01 }),
  ]) fails :bill_raised("crew")
}

test "a bill that was reduced can't be raised again, even by a cent" with scenarios {
  reduced = `{"type": "reduced_bill", "bill": "crew", "amount": 4000}`
  expect_refusal(
    "corrections",
    "[{reduced}, {reduced.replace("4000", "4000.01")}]",
    `correction 2: bill "crew" can't be raised, so enter the increase as a new bill`,
  )
}

test "a correction to something that isn't in the books is refused" {
  expect corrected([:takings(NewTakings { performance: "mon" })]) fails :unknown_performance("mon")
  expect corrected([canceled("mon", :venue)]) fails :unknown_performance("mon")
  expect corrected([
    :played(Played { performance: "mon", attendance: 1 }),
  ]) fails :unknown_performance("mon")
  expect corrected([:reduced_bill(ReducedBill { bill: "tv", amount: 0 })]) fails :unknown_bill("tv")
}

test "a correction sees the ones before it, and the first bad one is reported" {
  reduced = Correction.reduced_bill(ReducedBill { bill: "overtime", amount: 100 })
  added = overtime(800, 9)
  expect reopen(sample_deal(), closing_night(), [added, reduced]).payment == :company_repays(70)

  out_of_order = [reduced, added, added]
  expect reopen(sample_deal(), closing_night(), out_of_order) fails :in_correction(
    0,
    :unknown_bill("overtime"),
  )
}

test "the books only have to make sense after the last correction" {
  sales = Correction.takings(NewTakings { performance: "sun", sales: 16_000 })
  expect reopen(sample_deal(), closing_night(), [refunds("sun", 16_000), sales]).after.takings
    == 45_000
}

test "a bad correction is refused" with scenarios {
  (correction, message) = each(
    (
      `{"type": "takings", "performance": "sun", "refund": 1}`,
      `corrections: correction 1: "refund": line 1: refund isn't allowed here. Did you mean refunds?`,
    ),
    (
      `{"type": "takings", "performance": "mon", "refunds": 1}`,
      `correction 1: there's no performance "mon"`,
    ),
    (
      `{"type": "takings", "performance": "sun", "refunds": 15000.01}`,
      `after the corrections, performance "sun" refunds more than it sold`,
    ),
    (
      `{"type": "takings", "performance": "sun", "sales": 10000000000000000}`,
      "after the corrections, the total of the sales is too large to work with",
    ),
    (`{"type": "reduced_bill", "bill": "tv", "amount": 1}`, `correction 1: there's no bill "tv"`),
    (
      `{"type": "reduced_bill", "bill": "crew", "amount": 5001}`,
      `correction 1: bill "crew" can't be raised, so enter the increase as a new bill`,
    ),
  )
  expect_refusal("corrections", "[{correction}]", message)
}

test "a new bill in a category that the deal lacks is traced to its correction" with scenarios {
  options = each("", " --itemize")
  with_example(() => {
    write_file("corrections", example_corrections.replace("marketing", "print"))
    expect run_command("deal signed corrections{options}") == CommandResult {
      exit_code: 1,
      stderr: `reopen: after the corrections, bill "posters" is for "print", which isn't one of `
        + `the deal's expenses. See "category" in correction 5`
        + "\n",
    }
  })
}
