import ./samples { bill, canceled, overtime, refunds, sample_books }

fn corrected(corrections: [Correction]) -> Books {
  var draft = Draft(sample_books())
  for correction in corrections { draft.apply(correction) }
  draft.books
}

test "corrected takings replace the figures that are given, and keep the others" {
  expect corrected([refunds("sat", 800), refunds("sat", 800)]).performances["sat"]
    == Performance { sales: 25_500, refunds: 800, attendance: 500 }

  others = Correction.takings(NewTakings { performance: "sat", sales: 26_000, attendance: 0 })
  expect corrected([others]).performances["sat"]
    == Performance { sales: 26_000, refunds: 500, attendance: 0 }
}

test "corrected takings need a figure, even if it's the old one" {
  expect corrected([:takings(NewTakings { performance: "sat" })]) fails :no_figure("sat")

  unchanged = each(
    NewTakings { performance: "sat", sales: 25_500 },
    NewTakings { performance: "sat", refunds: 500 },
    NewTakings { performance: "sat", attendance: 500 },
  )
  expect corrected([:takings(unchanged)]) == sample_books()
}

test "correcting a canceled night's takings leaves it canceled" {
  storm = canceled("sun", :force_majeure)
  recount = NewTakings { performance: "sun", sales: 14_000, refunds: 900, attendance: 0 }
  expect corrected([storm, :takings(recount)]).performances["sun"]
    == Performance { sales: 14_000, refunds: 900, attendance: 0, canceled: :force_majeure }
}

test "corrected takings give no audience to a canceled night, even the one that's recorded" {
  cancellation = canceled("sun", each(Cause.all))
  recount = Correction.takings(NewTakings { performance: "sun", attendance: each(1, 300) })
  expect corrected([cancellation, recount]) fails :audience_while_canceled("sun")
  expect corrected([recount, cancellation]).performances["sun"].canceled is not none
}

test "the last ruling on a performance stands" {
  storm = canceled("sun", :force_majeure)
  roof = canceled("sun", :venue)
  played = Correction.played(Played { performance: "sun", attendance: 250 })
  expect corrected([storm, roof]).performances["sun"].canceled == :venue
  expect corrected([storm, played]).performances["sun"]
    == Performance { sales: 15_000, attendance: 250 }
}

test "a bill can be added only once" {
  added = overtime(900, 20)
  expect corrected([added]).bills["overtime"] == bill("stagehands", 900, 20)
  expect corrected([added, added]) fails :duplicate_bill("overtime")
}

test "a bill can be reduced, but not raised" {
  expect corrected([:reduced_bill(ReducedBill { bill: "crew", amount: 4_000 })]).bills["crew"]
    == bill("stagehands", 4_000, 8)
  expect corrected([:reduced_bill(ReducedBill { bill: "crew", amount: 5_000 })]) == sample_books()
  expect corrected([
    :reduced_bill(ReducedBill { bill: "crew", amount: 5_000.01 }),
  ]) fails :bill_raised("crew")
}

test "a correction to something that isn't in the books is refused" {
  expect corrected([:takings(NewTakings { performance: "mon" })]) fails :unknown_performance("mon")
  expect corrected([canceled("mon", :venue)]) fails :unknown_performance("mon")
  expect corrected([
    :played(Played { performance: "mon", attendance: 1 }),
  ]) fails :unknown_performance("mon")
  expect corrected([:reduced_bill(ReducedBill { bill: "tv", amount: 0 })]) fails :unknown_bill("tv")
}
