import ./corrections { NewBill, NewTakings, ReducedBill }
import ./money { Amount }
import ./samples {
  bill, canceled, closing_night, march, overtime, refunds, sample_books, sample_deal,
}

test "more refunds are shared, and the company repays its part" {
  reopened = reopen(sample_deal(), closing_night(), [refunds("sat", 1_500)])
  expect reopened.payment == :company_repays(700)
  expect reopened.company == Supplement { signed: 36_000, revised: 35_300, change: -700 }
  expect reopened.venue == Supplement { signed: 14_000, revised: 13_700, change: -300 }
}

test "a repayment stops at the guarantee" {
  reopened = reopen(sample_deal(), closing_night(), [refunds("sat", 25_500)])
  expect (reopened.before.basis, reopened.after.basis) == (:share, :guarantee)
  expect reopened.payment == :company_repays(5_000)
}

test "a late stagehand bill changes only the venue's side" {
  reopened = reopen(sample_deal(), closing_night(), [overtime(800, 23)])
  expect reopened.payment == :nothing
  expect reopened.venue.change == -800
}

test "a bill that's late or past the cap costs the company nothing, wherever it's entered" {
  var corrections: List<Correction> = [refunds("sat", 1_500), overtime(1_000, 9)]
  submitted = march(each(1, 23))
  corrections.insert(
    each(0..=2),
    :new_bill(NewBill { bill: "strike", category: "stagehands", amount: 800, submitted }),
  )
  reopened = reopen(sample_deal(), closing_night(), corrections)
  expect (reopened.payment, reopened.venue.change) == (:company_repays(1_400), -1_400)
}

test "a bill that runs over its cap is shared only as far as the cap" {
  excess: Amount = each(0, 0.01, 50_000)
  reopened = reopen(sample_deal(), closing_night(), [overtime(1_000 + excess, 9)])
  expect (reopened.payment, reopened.venue.change) == (:company_repays(700), -300 - excess)
}

test "a new bill that's then reduced costs the company only what's on time and under the cap" {
  reduced = Correction.reduced_bill(ReducedBill { bill: "overtime", amount: 1_500 })
  late = reopen(sample_deal(), closing_night(), [overtime(9_000, 23), reduced])
  expect (late.payment, late.venue.change) == (:nothing, -1_500)

  over_cap = reopen(sample_deal(), closing_night(), [overtime(9_000, 9), reduced])
  expect (over_cap.payment, over_cap.venue.change) == (:company_repays(700), -800)
}

test "a night that's later ruled the venue's fault brings back its part of the guarantee" {
  storm = [canceled("sat", :force_majeure), refunds("sat", 25_500)]
  first = reopen(sample_deal(), closing_night(), storm)
  expect first.payment == :company_repays(11_000)  // The bonus is lost too.

  second = reopen(sample_deal(), first.to_sign, [canceled("sat", :venue)])
  expect second.payment == :venue_pays(5_000)
  expect reopen(sample_deal(), second.to_sign, []).payment == :nothing
}

test "corrections that are entered again move no more money" {
  reduced = Correction.reduced_bill(ReducedBill { bill: "crew", amount: 4_000 })
  corrections = [refunds("sat", 3_000), canceled("sun", :venue), reduced]
  first = reopen(sample_deal(), closing_night(), corrections)
  expect first.payment == :company_repays(2_050)
  expect reopen(sample_deal(), first.to_sign, corrections).payment == :nothing
}

test "a mistake in the signed payment is reported and made good" {
  signed = Signed { ..closing_night(), paid_to_company: 35_900, deal: sample_deal() }
  reopened = reopen(sample_deal(), signed, [])
  expect (reopened.underpaid_at_signing, reopened.payment) == (100, :venue_pays(100))
  expect reopened.venue == Supplement { signed: 14_100, revised: 14_000, change: -100 }
}

test "a different deal is refused before the books are looked at" {
  signed = Signed { ..closing_night(), deal: sample_deal() }
  longer_run = Deal { ..sample_deal(), performances: 4 }
  expect reopen(longer_run, signed, []) fails :different_deal(:performances)
}

test "a deal that's amended in both places is made good" {
  amended = Deal { ..sample_deal(), share: 72 }
  expect reopen(amended, Signed { ..closing_night(), deal: amended }, []).payment
    == :venue_pays(1_000)
}

test "with no signed deal, an amount that's a cent off is refused before any correction" {
  paid: Payout = each(35_999.99, 36_000.01)
  signed = Signed { ..closing_night(), paid_to_company: paid }
  expect reopen(sample_deal(), signed, [refunds("mon", 1)]) fails :unconfirmed_deal(was, due)
    and (was, due) == (paid, 36_000)
}

test "the books only have to make sense after the last correction" {
  sales = Correction.takings(NewTakings { performance: "sun", sales: 16_000 })
  expect reopen(sample_deal(), closing_night(), [refunds("sun", 16_000), sales]).after.takings
    == 45_000
}

test "a correction sees the ones before it, and the first bad one is reported" {
  reduced = Correction.reduced_bill(ReducedBill { bill: "overtime", amount: 100 })
  added = overtime(800, 9)
  expect reopen(sample_deal(), closing_night(), [added, reduced]).payment == :company_repays(70)

  out_of_order = [reduced, added, added]
  expect reopen(sample_deal(), closing_night(), out_of_order) fails :in_correction(
    0,
    :unknown_bill("overtime"),
  )
}

test "a failure says where the problem is" {
  expect reopen(
    Deal { ..sample_deal(), performances: 4 },
    closing_night(),
    [],
  ) fails :in_signed_books(:wrong_performance_count(4, 3))
  expect reopen(sample_deal(), closing_night(), [
    overtime(1, 9),
    overtime(1, 9),
  ]) fails :in_correction(1, :duplicate_bill("overtime"))
  expect reopen(sample_deal(), closing_night(), [refunds("sun", 16_000)]) fails :in_corrected_books(
    :refunds_exceed_sales("sun")
  )
}

// Each row holds one invoice's names. No two rows are the same invoice, however alike they look.
const invoices: [[Str; 3]; 8] = [
  ["az fee", "AZ FEE", "aZ Fee"],
  ["az  fee", "AZ  FEE", "Az  fee"],
  ["\taz fee", "\tAZ FEE", "\tAz fee"],
  ["az fee\u{A0}", "AZ FEE\u{A0}", "Az fee\u{A0}"],
  ["café", "CAFé", "Café"],
  ["cafÉ", "CAFÉ", "CafÉ"],
  ["@a", "@A", "@a "],
  ["", " ", "  "],
]

type Invoice = Int where 0 <= it < 8
type Column = Int where 0 <= it < 3
type Spaces = Int where 0 <= it < 3
data Spelling { invoice: Invoice, capitals: Column, before: Spaces, after: Spaces }

fn Spelling.name(self) -> Text {
  " ".repeat(@before) + invoices[@invoice][@capitals] + " ".repeat(@after)
}

test "a new bill is refused just when its invoice is in the books, under any spelling" (
  in_signed: List<Spelling>,
  added: List<Spelling>,
) {
  var signed = closing_night()
  for spelling in in_signed {
    signed.books.bills[spelling.name()] = bill("ticketing", 0, 8)
  }

  var entered = in_signed, corrections = List<Correction>()
  for spelling in added {
    name = spelling.name()
    new = NewBill { bill: name, category: "ticketing", amount: 0, submitted: march(8) }
    longer = corrections + [:new_bill(new)]
    earlier = entered.filter(other => other.invoice == spelling.invoice).map(other => other.name())
    if earlier.first() is some(first) {
      taken = if earlier.has(name) { name } else { first }
      expect reopen(sample_deal(), signed, longer) fails :in_correction(at, refusal)
        and at == corrections.size
        and "{refusal}".contains("\"{taken}\"")
    } else {
      expect reopen(sample_deal(), signed, longer).to_sign.books.bills.keys().last() == name
      corrections = longer
      entered.push(spelling)
    }
  }
}

fn with_minimum(minimum_payment: Amount) -> Deal { Deal { ..sample_deal(), minimum_payment } }

test "a balance under the minimum is carried forward, and any other is paid whole" {
  (paid, payment, paid_afterward): (Payout, Payment, Payout) = each(
    (35_974.99, :venue_pays(25.01), 36_000),
    (35_975, :venue_pays(25), 36_000),
    (35_975.01, :venue_owes(24.99), 35_975.01),
    (35_999.99, :venue_owes(0.01), 35_999.99),
    (36_000, :nothing, 36_000),
    (36_000.01, :company_owes(0.01), 36_000.01),
    (36_024.99, :company_owes(24.99), 36_024.99),
    (36_025, :company_repays(25), 36_000),
  )
  deal = with_minimum(25)
  reopened = reopen(deal, Signed { paid_to_company: paid, books: sample_books(), deal }, [])
  expect (reopened.payment, reopened.to_sign.paid_to_company) == (payment, paid_afterward)
  expect reopened.company.revised == 36_000
}

test "small balances add up, and cancel out, until they reach the minimum" {
  var signed = closing_night(), payments = List<Payment>()
  totals: List<Amount> = [510, 530, 500, 490, 530, 540, 540, 550]
  for total in totals {
    reopened = reopen(with_minimum(25), signed, [refunds("sat", total)])
    payments.push(reopened.payment)
    signed = reopened.to_sign
  }

  expect payments == [
    :company_owes(7),
    :company_owes(21),
    :nothing,
    :venue_owes(7),
    :company_owes(21),
    :company_repays(28),
    :nothing,
    :company_owes(7),
  ]
}

test "a balance is paid whole, however small, if the company has less than its guarantee" {
  // The share is 35,000, and the bonus is 1,000.
  deal = Deal { ..with_minimum(max_amount), guarantee: 35_500 }
  (paid, payment): (Payout, Payment) =
    each((0, :venue_pays(36_500)), (35_499.99, :venue_pays(1_000.01)), (35_500, :venue_owes(1_000)))
  expect reopen(deal, Signed { paid_to_company: paid, books: sample_books(), deal }, []).payment
    == payment
}

test "a ruling that restores a little of the guarantee is paid, despite the minimum" {
  var deal = with_minimum(25)
  deal.cancellation.force_majeure = 99.9
  storm = reopen(deal, closing_night(), [canceled("sat", :force_majeure), refunds("sat", 25_500)])
  expect storm.to_sign.paid_to_company == 29_990

  ruled = reopen(deal, storm.to_sign, [canceled("sat", :venue)])
  expect (ruled.payment, ruled.to_sign.paid_to_company) == (:venue_pays(10), 30_000)
}

test "with no signed deal, an amount that's off by less than the minimum is still refused" {
  signed = Signed { ..closing_night(), paid_to_company: 35_999 }
  expect reopen(with_minimum(25), signed, []) fails :unconfirmed_deal(_, _)
}
