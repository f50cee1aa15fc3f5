import ./books { Books, Performance }
import ./corrections { Correction, NewBill, NewTakings, Played }
import ./deal { Bonus, Category }
import ./itemized { itemize }
import ./money { max_amount }
import ./reopening { Signed, reopen }
import ./samples { closing_night, march, sample_books, sample_deal, with_minimum }
import ./settlement { Payout }

// A statement's lines, with single spaces between the columns.
pub fn single_spaced(printed: Str) -> List<Text> {
  printed.lines().map(text => text.words().list().join(" "))
}

// The right payout is 36,000.
fn lines_after_paying(deal: Deal, paid_to_company: Payout) -> List<Text> {
  reopened = reopen(deal, Signed { paid_to_company, books: sample_books(), deal }, [])
  single_spaced(statement(reopened))
}

test "a correct settlement needs no payment" {
  lines = lines_after_paying(sample_deal(), 36_000)
  expect lines.last() == "No payment is due between Harbor Arts Center and Lantern Players."
  expect not lines.any(text => text.contains("at signing"))
}

test "an overpayment has a line of its own, and is repaid" {
  lines = lines_after_paying(sample_deal(), 37_250)
  expect lines.has("Overpaid at signing 1,250.00 0.00 -1,250.00")
  expect lines.last() == "Lantern Players repays Harbor Arts Center 1,250.00."
}

test "an underpayment has a line of its own, and is paid" {
  lines = lines_after_paying(sample_deal(), 35_999.99)
  expect lines.has("Underpaid at signing -0.01 0.00 0.01")
  expect lines.last() == "Harbor Arts Center pays Lantern Players 0.01."
}

test "a balance that's carried forward names the party that owes it first" {
  deal = with_minimum(2_500)
  reason = "which is carried forward, as the minimum payment is 2,500.00."
  expect lines_after_paying(deal, 37_250).last()
    == "Lantern Players owes Harbor Arts Center 1,250.00, {reason}"
  expect lines_after_paying(deal, 35_999.99).last()
    == "Harbor Arts Center owes Lantern Players 0.01, {reason}"
}

test "a statement has the names and the terms of the deal that was reopened" {
  reopened = reopen(sample_deal(), closing_night(), [])
  printed = statement(reopened)
  expect ["The Tempest", "Lantern Players", "Share at 70%"].all(text => printed.contains(text))
}

test "a percentage loses only the zeros after its point" {
  expect lines_after_paying(Deal { ..sample_deal(), share: 100 }, 0)
    .has("Share at 100% 50,000.00 50,000.00 0.00")
  expect lines_after_paying(Deal { ..sample_deal(), share: 62.5 }, 0)
    .has("Share at 62.5% 31,250.00 31,250.00 0.00")
}

test "a deal with no expenses has no table of them" {
  deal = Deal { ..sample_deal(), expenses: Map() }
  signed = Signed { paid_to_company: 0, books: Books { ..sample_books(), bills: Map() }, deal }
  expect not statement(reopen(deal, signed, [])).contains("Revised expenses")
}

test "a name can't add a line" {
  forged = Deal { ..sample_deal(), show: "a\nb", company: "c\nd", venue: "e\nf" }
  expect lines_after_paying(forged, 0).size == lines_after_paying(sample_deal(), 0).size
}

test "a name's invisible direction marks are left out wherever it's printed" {
  mark = each("\u{200E}", "\u{200F}", "\u{61C}")
  var pasted = sample_deal()
  pasted.show += mark
  pasted.company += mark
  pasted.venue += mark

  paid: Payout = each(0, 36_000, 40_000)
  expect lines_after_paying(pasted, paid) == lines_after_paying(sample_deal(), paid)
}

test "the widest swing that the limits allow is printed exactly" {
  var deal = Deal { ..sample_deal(), guarantee: max_amount, share: 0 }
  deal.bonuses = [Bonus { attendance: Int.max_value(), amount: max_amount }]
  deal.performances = 1
  night = Performance { sales: max_amount, attendance: 0, canceled: :company }
  books = Books { performances: Map.of_pairs([("fri", night)]), bills: Map() }
  signed = Signed { paid_to_company: 0, books, deal }
  corrections: List<Correction> = [
    :played(Played { performance: "fri", attendance: Int.max_value() }),
    :takings(NewTakings { performance: "fri", refunds: max_amount }),
    :new_bill(NewBill {
      bill: "all",
      category: "ticketing",
      amount: max_amount,
      submitted: march(1),
    }),
  ]

  reopened = reopen(deal, signed, corrections)
  expect reopened.payment == :venue_pays(max_amount * 2)
  expect statement(reopened).contains("-40,000,000,000,000,000.00")

  items = itemize(deal, signed, corrections)
  expect items.effects.sum(effect => effect.step.venue) == max_amount * -4
  expect itemized_statement(items).contains("attendance 0 to 9,223,372,036,854,775,807")
}

// An itemized statement in which a performance, a category and a new bill all have this name.
fn itemized_with_name(name: Str) -> Text {
  deal = Deal {
    ..sample_deal(),
    performances: 1,
    expenses: Map.of_pairs([(name, Category { cap: 1 })]),
  }

  night = Performance { sales: 10, attendance: 1 }
  books = Books { performances: Map.of_pairs([(name, night)]), bills: Map() }
  itemized_statement(itemize(deal, Signed { paid_to_company: 30_000, books }, [
    :takings(NewTakings { performance: name, refunds: 11 }),
    :new_bill(NewBill { bill: name, category: name, amount: 5, submitted: march(1) }),
    :takings(NewTakings { performance: name, refunds: 0 }),
  ]))
}

test "the itemized tables show names as the expenses table does" {
  expect itemized_with_name("a\nb") == itemized_with_name("a\u{FFFD}b")
  expect itemized_with_name("a\u{200E}b") == itemized_with_name("ab")
  expect itemized_with_name("劇場").replace("劇場", "QQQQ") == itemized_with_name("QQQQ")
}

test "a line under a row is never under the figures, even if it's wider than every label" {
  filling = NewBill { bill: "a", category: "marketing", amount: 500, submitted: march(22) }
  more = NewBill { ..filling, bill: "b", amount: 1 }
  printed = itemized_statement(itemize(sample_deal(), closing_night(), [
    :new_bill(filling),
    :new_bill(more),
  ]))
  expect printed.contains("""
    Corrections                    Takings      Bills    Company      Venue  Basis
      As signed                  60,000.00  10,000.00  36,000.00  14,000.00  share
      1. a: new bill 500.00           0.00     500.00    -350.00    -150.00  share
      2. b: new bill 1.00             0.00       1.00       0.00      -1.00  share
         above cap 0.00 to 1.00
      Revised                    60,000.00  10,501.00  35,650.00  13,849.00  share
    """)
}
