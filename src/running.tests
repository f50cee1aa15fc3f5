import ./corrections { Canceled, NewBill, NewTakings, Played, ReducedBill }
import ./deal { Attendance, Cause }
import ./money { Amount }
import ./samples { march, sample_books, sample_deal }
import ./settlement { settle }

// The names overlap, so that a bill can have a performance's.
type Name = fri | sat | sun | crew | fees
type Kind = stagehands | marketing | ticketing | unlisted
type Day = Int where 21 <= it <= 23  // The deadline is the 22nd.

// These take the sample's totals to their limits, and a cent or a seat past them.
table Figure | amount: Amount           | attendance: Attendance {
  zero       | 0                        | 0
  small      | 500.01                   | 200
  medium     | 21_000                   | 700
  all_sales  | 9_999_999_999_959_500    | 9_223_372_036_854_775_007
  more_sales | 9_999_999_999_959_500.01 | 9_223_372_036_854_775_008
  all_bills  | 9_999_999_999_990_000    | 199
  more_bills | 9_999_999_999_990_000.01 | 699
  most       | 10_000_000_000_000_000   | 9_223_372_036_854_775_807
}

type Draw =
  | takings(Name, sales: Figure?, refunds: Figure?, attendance: Figure?)
  | canceled(Name, Cause)
  | played(Name, Figure)
  | new_bill(Name, Kind, Figure, Day)
  | reduced_bill(Name, Figure)

fn Draw.correction(self) -> Correction {
  match self {
    :takings(night, sales, refunds, attendance) => :takings(NewTakings {
      performance: night.name,
      sales: sales?.amount,
      refunds: refunds?.amount,
      attendance: attendance?.attendance,
    })
    :canceled(night, cause) => :canceled(Canceled { performance: night.name, cause })
    :played(night, figure) =>
      :played(Played { performance: night.name, attendance: figure.attendance })
    :new_bill(bill, kind, figure, day) => :new_bill(NewBill {
      bill: bill.name,
      category: kind.name,
      amount: figure.amount,
      submitted: march(day),
    })
    :reduced_bill(bill, figure) =>
      :reduced_bill(ReducedBill { bill: bill.name, amount: figure.amount })
  }
}

fn settled_afresh(books: Books) -> Totals? {
  settled = settle(sample_deal(), books) catch _ { return none }
  settled.totals()
}

fn expect_as_settled_afresh(draws: [Draw]) {
  var draft = Draft(sample_books()), accepted = List<Correction>(), expected = List<Totals?>()
  for draw in draws {
    draft.apply(draw.correction()) catch _ { continue }
    accepted.push(draw.correction())
    expected.push(settled_afresh(draft.books))
  }

  expect totals_after_each(sample_deal(), sample_books(), accepted) == expected
}

test "the totals after each correction are those of the books, settled afresh" (draws: List<Draw>) {
  expect_as_settled_afresh(draws)
}

test "a total may reach its limit, pass it and come back" {
  figure = each(Figure.all)
  (there, back): (Draw, Draw) = each(
    (Draw.takings(:fri, figure, none, none), Draw.takings(:fri, :small, none, none)),
    (Draw.takings(:fri, none, figure, none), Draw.takings(:fri, none, :zero, none)),
    (Draw.takings(:fri, none, none, figure), Draw.played(:fri, :small)),
    (Draw.new_bill(:fri, :marketing, figure, 22), Draw.reduced_bill(:fri, :zero)),
  )
  expect_as_settled_afresh([there, :canceled(:fri, :company), back])
}

test "totals that pass 64 bits between two corrections come back exactly" {
  var corrections = List<Correction>()
  for at in 0..20 {
    corrections.push(:new_bill(NewBill {
      bill: "{at}",
      category: "ticketing",
      amount: max_amount,
      submitted: march(22),
    }))
  }

  for at in 0..20 {
    corrections.push(:reduced_bill(ReducedBill { bill: "{at}", amount: 0 }))
  }

  outcomes = totals_after_each(sample_deal(), sample_books(), corrections)
  expect outcomes[..39].all(totals => totals is none)
  expect outcomes[39] == settle(sample_deal(), sample_books()).totals()
}
