// The minimum payment: when a balance is carried forward, and when it's paid whole. Whole
// statements with a carried balance are in wording.tests.
import server/scenarios { CommandResult, run_command, write_file }
import ./example_files {
  deal_with_minimum, example_deal, example_statement, new_bill_json, new_sales_json, signed_with,
}
import ./main { with_example }
import ./money { max_amount }
import ./reopening { Signed, reopen }
import ./samples { canceled, closing_night, refunds, sample_books, with_minimum }

test "a balance under the minimum is carried forward, and any other is paid whole" {
  (paid, payment, paid_afterward): (Payout, Payment, Payout) = each(
    (35_974.99, :venue_pays(25.01), 36_000),
    (35_975, :venue_pays(25), 36_000),
    (35_975.01, :venue_owes(24.99), 35_975.01),
    (35_999.99, :venue_owes(0.01), 35_999.99),
    (36_000, :nothing, 36_000),
    (36_000.01, :company_owes(0.01), 36_000.01),
    (36_024.99, :company_owes(24.99), 36_024.99),
    (36_025, :company_repays(25), 36_000),
  )
  deal = with_minimum(25)
  reopened = reopen(deal, Signed { paid_to_company: paid, books: sample_books(), deal }, [])
  expect (reopened.payment, reopened.to_sign.paid_to_company) == (payment, paid_afterward)
  expect reopened.company.revised == 36_000
}

test "small balances add up, and cancel out, until they reach the minimum" {
  var signed = closing_night(), payments = List<Payment>()
  totals: List<Amount> = [510, 530, 500, 490, 530, 540, 540, 550]
  for total in totals {
    reopened = reopen(with_minimum(25), signed, [refunds("sat", total)])
    payments.push(reopened.payment)
    signed = reopened.to_sign
  }

  expect payments == [
    :company_owes(7),
    :company_owes(21),
    :nothing,
    :venue_owes(7),
    :company_owes(21),
    :company_repays(28),
    :nothing,
    :company_owes(7),
  ]
}

test "a balance is paid whole, however small, if the company has less than its guarantee" {
  // The share is 35,000, and the bonus is 1,000.
  deal = Deal { ..with_minimum(max_amount), guarantee: 35_500 }
  (paid, payment): (Payout, Payment) =
    each((0, :venue_pays(36_500)), (35_499.99, :venue_pays(1_000.01)), (35_500, :venue_owes(1_000)))
  expect reopen(deal, Signed { paid_to_company: paid, books: sample_books(), deal }, []).payment
    == payment
}

test "a ruling that restores a little of the guarantee is paid, despite the minimum" {
  var deal = with_minimum(25)
  deal.cancellation.force_majeure = 99.9
  storm = reopen(deal, closing_night(), [canceled("sat", :force_majeure), refunds("sat", 25_500)])
  expect storm.to_sign.paid_to_company == 29_990

  ruled = reopen(deal, storm.to_sign, [canceled("sat", :venue)])
  expect (ruled.payment, ruled.to_sign.paid_to_company) == (:venue_pays(10), 30_000)
}

test "a balance under the minimum is paid whole if it includes part of the guarantee"
    with scenarios {
  with_example(() => {
    write_file("deal", deal_with_minimum("5000"))
    expect run_command("deal signed corrections") == CommandResult { stdout: example_statement }
  })
}

test "carrying a balance changes only the payment and what's to be signed" with scenarios {
  (correction, payout, pays, owes, paid_sentence, owed_sentence) = each(
    (
      new_bill_json("postage", 6),
      "26595.80",
      `"company_repays": 4.20`,
      `"company_owes": 4.20`,
      "Lantern Players repays Harbor Arts Center 4.20.",
      "Lantern Players owes Harbor Arts Center 4.20",
    ),
    (
      new_sales_json("fri", "20035.7"),
      "26624.99",
      `"venue_pays": 24.99`,
      `"venue_owes": 24.99`,
      "Harbor Arts Center pays Lantern Players 24.99.",
      "Harbor Arts Center owes Lantern Players 24.99",
    ),
  )
  output = each("statement", "json", "signed")
  command = "deal signed corrections --print {output}{each("", " --itemize")}"
  with_example(() => {
    write_file("corrections", "[{correction}]")
    without = run_command(command).stdout
    expected = if output == "statement" {
      reason = "which is carried forward, as the minimum payment is 25.00."
      without.replace(paid_sentence, "{owed_sentence}, {reason}")
    } else {
      indent = if output == "json" { "      " } else { "    " }
      last_bonus = "\"amount\": 500.00\n{indent}  }\n{indent}]"
      without
        .replace(pays, owes)
        .replace("\"paid_to_company\": {payout}", `"paid_to_company": 26600.00`)
        .replace(last_bonus, "{last_bonus},\n{indent}\"minimum_payment\": 25.00")
    }

    expect expected != without
    write_file("deal", deal_with_minimum("25"))
    expect run_command(command) == CommandResult { stdout: expected }
  })
}

test "a minimum of 0 equals none, and isn't printed" with scenarios {
  command = "deal signed corrections --print {each("statement", "json", "signed")}"
  with_example(() => {
    write_file("signed", signed_with(example_deal))
    write_file("corrections", "[{new_bill_json("postage", 6)}]")
    without = run_command(command)
    expect without.exit_code == 0 and not without.stdout.contains("minimum")

    write_file("deal", deal_with_minimum("0"))
    expect run_command(command) == without
  })
}
