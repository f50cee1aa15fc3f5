import ./corrections { Canceled, NewBill, NewTakings, Played, ReducedBill }
import ./samples { march, sample_books }

test "a performance's figures start from what the earlier corrections left" {
  revisions = revisions_of(sample_books(), [
    :takings(NewTakings { performance: "sat", sales: 25_500, refunds: 0, attendance: 510 }),
    :canceled(Canceled { performance: "sat", cause: :venue }),
    :played(Played { performance: "sat", attendance: 520 }),
    :played(Played { performance: "sat", attendance: 520 }),
  ])
  expect revisions.all(revision => revision.name == "sat")
  expect revisions.map(revision => revision.figures) == [
    [:sales(25_500, 25_500), :refunds(500, 0), :attendance(500, 510)],
    [:cancellation(none, :venue)],
    [:cancellation(:venue, none), :attendance(510, 520)],
    [:cancellation(none, none), :attendance(520, 520)],
  ]
}

test "a bill's amount starts from what the earlier corrections left" {
  expect revisions_of(sample_books(), [
    :new_bill(NewBill { bill: "tv", category: "marketing", amount: 90, submitted: march(1) }),
    :reduced_bill(ReducedBill { bill: "tv", amount: 80 }),
    :reduced_bill(ReducedBill { bill: "tv", amount: 0 }),
  ])
    == [
      Revision { name: "tv", figures: [:new_bill(90)] },
      Revision { name: "tv", figures: [:bill(90, 80)] },
      Revision { name: "tv", figures: [:bill(80, 0)] },
    ]
}
