// No money moves under a deal that isn't the signed one. deal.tests has which field is named.
import server/scenarios { CommandResult, run_command, write_file }
import ./deal { Deal }
import ./example_files { deal_with_minimum, example_deal, signed_with }
import ./main { expect_refusal, printed_json, with_example }
import ./reopening { Signed, Supplement, reopen }
import ./samples { closing_night, refunds, sample_deal, with_minimum }
import ./settlement { Payout }

fn swan_lake() -> Text {
  example_deal
    .replace("The Tempest", "Swan Lake")
    .replace("Lantern Players", "North Ballet")
    .replace("30000.00", "60000")
}

test "a deal that differs from the signed one is refused" with scenarios {
  expect_refusal(
    "signed",
    signed_with(example_deal.replace(`"venue": 100`, `"venue": 0`)),
    `the deal differs from the one in the signed settlement, in "cancellation"`,
  )
}

test "a minimum that the signed deal doesn't have is refused" with scenarios {
  with_example(() => {
    write_file("deal", deal_with_minimum("25"))
    write_file("signed", signed_with(each(Text(example_deal), deal_with_minimum("25.01"))))
    expect run_command("deal signed corrections") == CommandResult {
      exit_code: 1,
      stderr: "reopen: the deal differs from the one in the signed settlement, "
        + "in \"minimum_payment\"\n",
    }
  })
}

test "a different deal is refused before the books are looked at" {
  signed = Signed { ..closing_night(), deal: sample_deal() }
  longer_run = Deal { ..sample_deal(), performances: 4 }
  expect reopen(longer_run, signed, []) fails :different_deal(:performances)
}

test "a deal that's amended in both places is made good" {
  amended = Deal { ..sample_deal(), share: 72 }
  expect reopen(amended, Signed { ..closing_night(), deal: amended }, []).payment
    == :venue_pays(1_000)
}

test "a mistake in the signed payment is reported and made good" {
  signed = Signed { ..closing_night(), paid_to_company: 35_900, deal: sample_deal() }
  reopened = reopen(sample_deal(), signed, [])
  expect (reopened.underpaid_at_signing, reopened.payment) == (100, :venue_pays(100))
  expect reopened.venue == Supplement { signed: 14_100, revised: 14_000, change: -100 }
}

test "an edit to signed books that hold their deal is paid as a mistake at signing" {
  var signed = Signed { ..closing_night(), deal: sample_deal() }
  signed.books.performances["fri"].sales = 21_000
  reopened = reopen(sample_deal(), signed, [])
  expect (reopened.underpaid_at_signing, reopened.payment) == (700, :venue_pays(700))
}

test "a wrong signed amount is made good if the deals have the same values" with scenarios {
  reordered = example_deal
    .replace(`"stagehands": { "cap": 6000.00 },`, "")
    .replace(`"cap": null }`, `"cap": null }, "stagehands": { "cap": 6000 }`)
    .replace(`"share": 70`, `"share": 70.00`)
  with_example(() => {
    write_file("signed", signed_with(reordered).replace("26600.00", "26000"))
    write_file("corrections", "[]")
    reopened = printed_json("deal signed corrections")
    expect (reopened.underpaid_at_signing, reopened.payment) == (600, :venue_pays(600))

    // The categories are in the order of the deal that was given.
    expect reopened.to_sign.deal?.expenses.keys() == ["stagehands", "marketing", "ticketing"]
  })
}

test "a deal that leaves out its bonuses equals one with an empty list" with scenarios {
  (others, _) = example_deal.cut_text(`"bonuses"`)
  with_example(() => {
    write_file("deal", others.trim_end().trim_suffix(",") + "}")
    write_file("signed", signed_with(others + `"bonuses": []}`))
    expect printed_json("deal signed corrections").payment == :venue_pays(3_400)
  })
}

test "another show's deal is refused if it doesn't pay what was signed" with scenarios {
  with_example(() => {
    write_file("deal", swan_lake())
    write_file("corrections", "[]")
    expect run_command("deal signed corrections") == CommandResult {
      exit_code: 1,
      stderr: "reopen: the signed settlement holds no deal, and the company was paid 26,600.00 "
        + "where this deal pays 50,000.00. If it's the right one, add the deal to the signed "
        + "file, as \"deal\"\n",
    }
  })
}

test "with no signed deal, an amount that's a cent off is refused before any correction" {
  paid: Payout = each(35_999.99, 36_000.01)
  signed = Signed { ..closing_night(), paid_to_company: paid }
  expect reopen(sample_deal(), signed, [refunds("mon", 1)]) fails :unconfirmed_deal(was, due)
    and (was, due) == (paid, 36_000)
}

test "with no signed deal, an amount that's off by less than the minimum is still refused" {
  signed = Signed { ..closing_night(), paid_to_company: 35_999 }
  expect reopen(with_minimum(25), signed, []) fails :unconfirmed_deal(_, _)
}
