import ./corrections { NewBill, ReducedBill }
import ./example_files { example_reopening }
import ./money { Amount }
import ./samples { canceled, closing_night, march, overtime, refunds, sample_deal }

test "more refunds are shared, and the company repays its part" {
  reopened = reopen(sample_deal(), closing_night(), [refunds("sat", 1_500)])
  expect reopened.payment == :company_repays(700)
  expect reopened.company == Supplement { signed: 36_000, revised: 35_300, change: -700 }
  expect reopened.venue == Supplement { signed: 14_000, revised: 13_700, change: -300 }
}

test "a repayment stops at the guarantee" {
  reopened = reopen(sample_deal(), closing_night(), [refunds("sat", 25_500)])
  expect (reopened.before.basis, reopened.after.basis) == (:share, :guarantee)
  expect reopened.payment == :company_repays(5_000)
}

test "a late stagehand bill changes only the venue's side" {
  reopened = reopen(sample_deal(), closing_night(), [overtime(800, 23)])
  expect reopened.payment == :nothing
  expect reopened.venue.change == -800
}

test "a bill that's late or past the cap costs the company nothing, wherever it's entered" {
  var corrections: List<Correction> = [refunds("sat", 1_500), overtime(1_000, 9)]
  submitted = march(each(1, 23))
  corrections.insert(
    each(0..=2),
    :new_bill(NewBill { bill: "strike", category: "stagehands", amount: 800, submitted }),
  )
  reopened = reopen(sample_deal(), closing_night(), corrections)
  expect (reopened.payment, reopened.venue.change) == (:company_repays(1_400), -1_400)
}

test "a bill that runs over its cap is shared only as far as the cap" {
  excess: Amount = each(0, 0.01, 50_000)
  reopened = reopen(sample_deal(), closing_night(), [overtime(1_000 + excess, 9)])
  expect (reopened.payment, reopened.venue.change) == (:company_repays(700), -300 - excess)
}

test "a new bill that's then reduced costs the company only what's on time and under the cap" {
  reduced = Correction.reduced_bill(ReducedBill { bill: "overtime", amount: 1_500 })
  late = reopen(sample_deal(), closing_night(), [overtime(9_000, 23), reduced])
  expect (late.payment, late.venue.change) == (:nothing, -1_500)

  over_cap = reopen(sample_deal(), closing_night(), [overtime(9_000, 9), reduced])
  expect (over_cap.payment, over_cap.venue.change) == (:company_repays(700), -800)
}

test "a night that's later ruled the venue's fault brings back its part of the guarantee" {
  storm = [canceled("sat", :force_majeure), refunds("sat", 25_500)]
  first = reopen(sample_deal(), closing_night(), storm)
  expect first.payment == :company_repays(11_000)  // The bonus is lost too.

  second = reopen(sample_deal(), first.to_sign, [canceled("sat", :venue)])
  expect second.payment == :venue_pays(5_000)
  expect reopen(sample_deal(), second.to_sign, []).payment == :nothing
}

test "corrections that are entered again move no more money" {
  reduced = Correction.reduced_bill(ReducedBill { bill: "crew", amount: 4_000 })
  corrections = [refunds("sat", 3_000), canceled("sun", :venue), reduced]
  first = reopen(sample_deal(), closing_night(), corrections)
  expect first.payment == :company_repays(2_050)
  expect reopen(sample_deal(), first.to_sign, corrections).payment == :nothing
}

test "a failure says where the problem is" {
  expect reopen(
    Deal { ..sample_deal(), performances: 4 },
    closing_night(),
    [],
  ) fails :in_signed_books(:wrong_performance_count(4, 3))
  expect reopen(sample_deal(), closing_night(), [
    overtime(1, 9),
    overtime(1, 9),
  ]) fails :in_correction(1, :duplicate_bill("overtime"))
  expect reopen(sample_deal(), closing_night(), [refunds("sun", 16_000)]) fails :in_corrected_books(
    :refunds_exceed_sales("sun")
  )
}

test "a reopening isn't read back without its deal" {
  var document = json.parse(example_reopening).tree()
  var to_sign = copy (document.get("to_sign") else panic("the example has one"))
  _ = to_sign.remove("deal")
  _ = document.put("to_sign", to_sign)
  expect json.decode_strict<Reopening>(document.json()) fails json.Error { .. }
}
