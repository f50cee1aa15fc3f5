// The command itself: its outputs, options and exit codes. Other files' tests also use the helpers
// here, to run the real main on a simulated machine.
import server/scenarios { CommandResult, run_command, start_command, write_file }
import ./deal { Bonus, Deal }
import ./example_files {
  deal_with_minimum, example_corrections, example_deal, example_itemized, example_reopening,
  example_signed, example_statement, new_bill_json, new_sales_json, signed_with,
}
import ./reopening { Signed }

// Runs the scene with the example's files, as "deal", "signed" and "corrections".
pub fn with_example(scene: fn()) {
  scenarios.run(main, autostart: false, () => {
    write_file("deal", example_deal)
    write_file("signed", example_signed)
    write_file("corrections", example_corrections)
    scene()
  })
}

pub fn printed_json(files: Str) -> reopening.Reopening {
  json.decode_strict<reopening.Reopening>(run_command("{files} --print json").stdout)
}

// Overwrites one of the example's files, and expects the command to refuse it.
pub fn expect_refusal(file: Str, contents: Str, message: Str) {
  with_example(() => {
    write_file(file, contents)
    expect run_command("deal signed corrections")
      == CommandResult { exit_code: 1, stderr: "reopen: {message}\n" }
  })
}

test "the example's statement is printed by default" with scenarios {
  with_example(() => {
    expect run_command("deal signed corrections") == CommandResult { stdout: example_statement }
  })
}

test "the example's figures are printed as JSON" with scenarios {
  with_example(() => {
    reopened = printed_json("deal signed corrections")
    expect reopened.payment == :venue_pays(4_400)
    expect (reopened.venue.signed, reopened.venue.revised) == (11_400, 2_589.50)

    // Decoding alone wouldn't notice a field that was renamed.
    expect run_command("deal signed corrections --print json")
      == CommandResult { stdout: example_reopening }
  })
}

test "a later reopening starts from what the first one printed" with scenarios {
  with_example(() => {
    write_file("next", run_command("deal signed corrections --print signed").stdout)
    write_file("more", `[{"type": "played", "performance": "sun", "attendance": 598}]`)
    expect printed_json("deal next more").payment == :venue_pays(500)

    // The same corrections can't be charged again.
    expect run_command("deal next corrections") == CommandResult {
      exit_code: 1,
      stderr: "reopen: correction 4: bill \"overtime\" is already in the books\n",
    }
  })
}

test "what's printed to be signed holds the deal that was given" with scenarios {
  with_example(() => {
    write_file("signed", each(Text(example_signed), signed_with(example_deal)))
    next = json.decode_strict<Signed>(run_command("deal signed corrections --print signed").stdout)
    expect next.deal == json.decode_strict<Deal>(example_deal)
    expect printed_json("deal signed corrections").to_sign == next
  })
}

fn swan_lake() -> Text {
  example_deal
    .replace("The Tempest", "Swan Lake")
    .replace("Lantern Players", "North Ballet")
    .replace("30000.00", "60000")
}

test "another show's deal is refused if it doesn't pay what was signed" with scenarios {
  with_example(() => {
    write_file("deal", swan_lake())
    write_file("corrections", "[]")
    expect run_command("deal signed corrections") == CommandResult {
      exit_code: 1,
      stderr: "reopen: the signed settlement holds no deal, and the company was paid 26,600.00 "
        + "where this deal pays 50,000.00. If it's the right one, add the deal to the signed "
        + "file, as \"deal\"\n",
    }
  })
}

test "a deal that differs from the signed one is refused" with scenarios {
  expect_refusal(
    "signed",
    signed_with(example_deal.replace(`"venue": 100`, `"venue": 0`)),
    `the deal differs from the one in the signed settlement, in "cancellation"`,
  )
}

test "a wrong signed amount is made good if the deals have the same values" with scenarios {
  reordered = example_deal
    .replace(`"stagehands": { "cap": 6000.00 },`, "")
    .replace(`"cap": null }`, `"cap": null }, "stagehands": { "cap": 6000 }`)
    .replace(`"share": 70`, `"share": 70.00`)
  with_example(() => {
    write_file("signed", signed_with(reordered).replace("26600.00", "26000"))
    write_file("corrections", "[]")
    reopened = printed_json("deal signed corrections")
    expect (reopened.underpaid_at_signing, reopened.payment) == (600, :venue_pays(600))

    // The categories are in the order of the deal that was given.
    expect reopened.to_sign.deal?.expenses.keys() == ["stagehands", "marketing", "ticketing"]
  })
}

test "a deal that leaves out its bonuses equals one with an empty list" with scenarios {
  (others, _) = example_deal.cut_text(`"bonuses"`)
  with_example(() => {
    write_file("deal", others.trim_end().trim_suffix(",") + "}")
    write_file("signed", signed_with(others + `"bonuses": []}`))
    expect printed_json("deal signed corrections").payment == :venue_pays(3_400)
  })
}

test "a reopening isn't read back without its deal" {
  var document = json.parse(example_reopening).tree()
  var to_sign = copy (document.get("to_sign") else panic("the example has one"))
  _ = to_sign.remove("deal")
  _ = document.put("to_sign", to_sign)
  expect json.decode_strict<reopening.Reopening>(document.json()) fails json.Error { .. }
}

test "any signed settlement reads back as it was printed" (signed: Signed) {
  expect read_signed(as_json(signed)) == signed
}

test "a bad correction is refused" with scenarios {
  (correction, message) = each(
    (
      `{"type": "takings", "performance": "sun", "refund": 1}`,
      `corrections: correction 1: "refund": line 1: refund isn't allowed here. Did you mean refunds?`,
    ),
    (
      `{"type": "takings", "performance": "mon", "refunds": 1}`,
      `correction 1: there's no performance "mon"`,
    ),
    (
      `{"type": "takings", "performance": "sun", "refunds": 15000.01}`,
      `after the corrections, performance "sun" refunds more than it sold`,
    ),
    (
      `{"type": "takings", "performance": "sun", "sales": 10000000000000000}`,
      "after the corrections, the total of the sales is too large to work with",
    ),
    (`{"type": "reduced_bill", "bill": "tv", "amount": 1}`, `correction 1: there's no bill "tv"`),
    (
      `{"type": "reduced_bill", "bill": "crew", "amount": 5001}`,
      `correction 1: bill "crew" can't be raised, so enter the increase as a new bill`,
    ),
  )
  expect_refusal("corrections", "[{correction}]", message)
}

test "a bill that's entered again with other capitals or spaces is refused" with scenarios {
  name = each("Fees", " FEES ", "fees  ")
  expect_refusal(
    "corrections",
    "[{new_bill_json(name, 1_500)}]",
    "correction 1: bill \"{name}\" is already in the books, as \"fees\"",
  )
}

test "so is one that respells a bill which the same list added and withdrew" with scenarios {
  withdrawal = `{"type": "reduced_bill", "bill": "INV-104", "amount": 0}`
  expect_refusal(
    "corrections",
    "[{new_bill_json("INV-104", 80)}, {withdrawal}, {new_bill_json("inv-104", 80)}]",
    `correction 3: bill "inv-104" is already in the books, as "INV-104"`,
  )
}

test "a signed file with two spellings of a bill still opens" with scenarios {
  twice = `"Fees": {"category": "ticketing", "amount": 1500, "submitted": "2026-03-08"}, "fees"`
  withdrawal = `{"type": "reduced_bill", "bill": "Fees", "amount": 0}`
  with_example(() => {
    write_file("signed", example_signed.replace(`"fees"`, twice).replace("26600.00", "25550"))
    write_file("corrections", "[{withdrawal}, {new_bill_json("fees 2", 100)}]")
    expect printed_json("deal signed corrections").payment == :venue_pays(980)
  })
}

test "a takings correction with no figure is refused in its turn" with scenarios {
  unchanged = `{"type": "takings", "performance": "fri", "attendance": 395}`
  empty = `{"type": "takings", "performance": "sat"}`
  unknown = `{"type": "takings", "performance": "mon"}`
  expect_refusal(
    "corrections",
    "[{unchanged}, {empty}, {unknown}]",
    `correction 2: no sales, refunds or attendance is given for performance "sat"`,
  )
}

test "a missing file exits with 2" with scenarios {
  with_example(() => {
    expect run_command("deal signed x")
      == CommandResult { exit_code: 2, stderr: "reopen: \"x\": no such file or folder\n" }
  })
}

test "a wrong option exits with 2" with scenarios {
  with_example(() => {
    expect run_command("deal signed corrections --print csv") == CommandResult {
      exit_code: 2,
      stderr: "reopen: --print has to be one of statement, json, signed (see --help)\n",
    }
  })
}

test "a reader that goes away ends the tool with 141" with scenarios {
  with_example(() => {
    process = start_command("deal signed corrections")
    process.close_output()
    expect process.wait_for_exit(1m) == 141
  })
}

test "the example's statement is itemized on request" with scenarios {
  with_example(() => {
    expect run_command("deal signed corrections --itemize")
      == CommandResult { stdout: example_itemized }
  })
}

test "itemizing adds one field to the JSON" with scenarios {
  recount = `{"type": "takings", "performance": "fri", "attendance": 400}`
  too_much = `{"type": "takings", "performance": "sun", "refunds": 16000}`
  mended = `{"type": "takings", "performance": "sun", "sales": 17000}`
  overtime = `{"type": "new_bill", "bill": "overtime", "category": "stagehands", "amount": 1600, "submitted": "2026-03-01"}`
  posters = `{"type": "new_bill", "bill": "posters", "category": "marketing", "amount": 240.5, "submitted": "2026-04-02"}`
  items = `
    {
      "bills": [
        {"bill": "overtime", "allowed": 1600.00, "over_cap": 0.00, "late": 0.00},
        {"bill": "radio", "allowed": 3500.00, "over_cap": 0.00, "late": 0.00},
        {"bill": "crew", "allowed": 4400.00, "over_cap": 600.00, "late": 0.00},
        {"bill": "fees", "allowed": 1500.00, "over_cap": 0.00, "late": 0.00},
        {"bill": "posters", "allowed": 0.00, "over_cap": 0.00, "late": 240.50}
      ],
      "steps": [
        {"first": 1, "last": 1, "takings": 0.00, "bills": 0.00, "company": 1000.00, "venue": -1000.00, "basis": "share"},
        {"first": 2, "last": 4, "takings": -2000.00, "bills": 240.50, "company": -1400.00, "venue": -840.50, "basis": "share"},
        {"first": 5, "last": 5, "takings": 0.00, "bills": 1600.00, "company": -200.00, "venue": -1400.00, "basis": "guarantee"}
      ]
    }
    `
  with_example(() => {
    write_file("corrections", "[{recount}, {too_much}, {posters}, {mended}, {overtime}]")
    plain = run_command("deal signed corrections --print json").stdout.trim_end().trim_suffix("}")
    expect run_command("deal signed corrections --print json --itemize")
      == CommandResult { stdout: json.pretty("{plain}, \"itemized\": {items}}") + "\n" }
  })
}

test "itemized lists that are empty are still written" {
  expect json.encode(Items { bills: [], steps: [] }) == `{"bills":[],"steps":[]}`
}

test "itemizing changes nothing in what's printed to be signed" with scenarios {
  with_example(() => {
    plain = run_command("deal signed corrections --print signed")
    expect plain.exit_code == 0
    expect run_command("deal signed corrections --itemize --print signed") == plain
  })
}

test "books that can't be settled after the last correction are refused, itemized or not"
    with scenarios {
  recount = `{"type": "takings", "performance": "fri", "attendance": 400}`
  too_much = `{"type": "takings", "performance": "sun", "refunds": 16000}`
  options = "--print {each("statement", "json", "signed")}{each("", " --itemize")}"
  with_example(() => {
    write_file("corrections", "[{recount}, {too_much}]")
    expect run_command("deal signed corrections {options}") == CommandResult {
      exit_code: 1,
      stderr: "reopen: after the corrections, performance \"sun\" refunds more than it sold\n",
    }
  })
}

test "a minimum that the signed deal doesn't have is refused" with scenarios {
  with_example(() => {
    write_file("deal", deal_with_minimum("25"))
    write_file("signed", signed_with(each(Text(example_deal), deal_with_minimum("25.01"))))
    expect run_command("deal signed corrections") == CommandResult {
      exit_code: 1,
      stderr: "reopen: the deal differs from the one in the signed settlement, "
        + "in \"minimum_payment\"\n",
    }
  })
}

test "a minimum of 0 equals none, and isn't printed" with scenarios {
  command = "deal signed corrections --print {each("statement", "json", "signed")}"
  with_example(() => {
    write_file("signed", signed_with(example_deal))
    write_file("corrections", "[{new_bill_json("postage", 6)}]")
    without = run_command(command)
    expect without.exit_code == 0 and not without.stdout.contains("minimum")

    write_file("deal", deal_with_minimum("0"))
    expect run_command(command) == without
  })
}

test "a balance under the minimum is paid whole if it includes part of the guarantee"
    with scenarios {
  with_example(() => {
    write_file("deal", deal_with_minimum("5000"))
    expect run_command("deal signed corrections") == CommandResult { stdout: example_statement }
  })
}

test "one more small bill is carried forward" with scenarios {
  expected = """
    Supplemental settlement: The Tempest

                                        Signed     Revised  Change
    Takings after allowed expenses   38,000.00   37,994.00   -6.00
    Share at 70%                     26,600.00   26,595.80   -4.20
    Surviving guarantee              25,000.00   25,000.00    0.00
    Payment basis                        share       share
    Attendance                             895         895       0

    Lantern Players
      Fee                            26,600.00   26,595.80   -4.20
      Attendance bonuses                  0.00        0.00    0.00
      Company's payout               26,600.00   26,595.80   -4.20

    Harbor Arts Center
      Takings                        48,000.00   48,000.00    0.00
      Allowed expenses              -10,000.00  -10,006.00   -6.00
      Expenses above their caps           0.00        0.00    0.00
      Late expenses                       0.00        0.00    0.00
      Company's payout              -26,600.00  -26,595.80    4.20
      Venue's share                  11,400.00   11,398.20   -1.80

    Revised expenses       Cap    Billed   Allowed  Above cap  Late
      stagehands      6,000.00  5,000.00  5,000.00       0.00  0.00
      marketing       4,000.00  3,500.00  3,500.00       0.00  0.00
      ticketing           none  1,506.00  1,506.00       0.00  0.00

    Lantern Players owes Harbor Arts Center 4.20, which is carried forward, as the minimum payment is 25.00.
    """
  with_example(() => {
    write_file("deal", deal_with_minimum("25"))
    write_file("corrections", "[{new_bill_json("postage", 6)}]")
    expect run_command("deal signed corrections") == CommandResult { stdout: expected + "\n" }
  })
}

test "carrying a balance changes only the payment and what's to be signed" with scenarios {
  (correction, payout, pays, owes, paid_sentence, owed_sentence) = each(
    (
      new_bill_json("postage", 6),
      "26595.80",
      `"company_repays": 4.20`,
      `"company_owes": 4.20`,
      "Lantern Players repays Harbor Arts Center 4.20.",
      "Lantern Players owes Harbor Arts Center 4.20",
    ),
    (
      new_sales_json("fri", "20035.7"),
      "26624.99",
      `"venue_pays": 24.99`,
      `"venue_owes": 24.99`,
      "Harbor Arts Center pays Lantern Players 24.99.",
      "Harbor Arts Center owes Lantern Players 24.99",
    ),
  )
  output = each("statement", "json", "signed")
  command = "deal signed corrections --print {output}{each("", " --itemize")}"
  with_example(() => {
    write_file("corrections", "[{correction}]")
    without = run_command(command).stdout
    expected = if output == "statement" {
      reason = "which is carried forward, as the minimum payment is 25.00."
      without.replace(paid_sentence, "{owed_sentence}, {reason}")
    } else {
      indent = if output == "json" { "      " } else { "    " }
      last_bonus = "\"amount\": 500.00\n{indent}  }\n{indent}]"
      without
        .replace(pays, owes)
        .replace("\"paid_to_company\": {payout}", `"paid_to_company": 26600.00`)
        .replace(last_bonus, "{last_bonus},\n{indent}\"minimum_payment\": 25.00")
    }

    expect expected != without
    write_file("deal", deal_with_minimum("25"))
    expect run_command(command) == CommandResult { stdout: expected }
  })
}

// Runs the scene once 24.99 has been carried forward into the signed file.
fn with_carried_balance(scene: fn()) {
  with_example(() => {
    write_file("deal", deal_with_minimum("25"))
    write_file("corrections", "[{new_sales_json("fri", "20035.7")}]")
    write_file("signed", run_command("deal signed corrections --print signed").stdout)
    scene()
  })
}

test "with no corrections, a carried balance is shown and carried again" with scenarios {
  expected = """
    Supplemental settlement: The Tempest

                                        Signed     Revised  Change
    Takings after allowed expenses   38,035.70   38,035.70    0.00
    Share at 70%                     26,624.99   26,624.99    0.00
    Surviving guarantee              25,000.00   25,000.00    0.00
    Payment basis                        share       share
    Attendance                             895         895       0

    Lantern Players
      Fee                            26,624.99   26,624.99    0.00
      Attendance bonuses                  0.00        0.00    0.00
      Underpaid at signing              -24.99        0.00   24.99
      Company's payout               26,600.00   26,624.99   24.99

    Harbor Arts Center
      Takings                        48,035.70   48,035.70    0.00
      Allowed expenses              -10,000.00  -10,000.00    0.00
      Expenses above their caps           0.00        0.00    0.00
      Late expenses                       0.00        0.00    0.00
      Company's payout              -26,600.00  -26,624.99  -24.99
      Venue's share                  11,435.70   11,410.71  -24.99

    Revised expenses       Cap    Billed   Allowed  Above cap  Late
      stagehands      6,000.00  5,000.00  5,000.00       0.00  0.00
      marketing       4,000.00  3,500.00  3,500.00       0.00  0.00
      ticketing           none  1,500.00  1,500.00       0.00  0.00

    Harbor Arts Center owes Lantern Players 24.99, which is carried forward, as the minimum payment is 25.00.
    """
  with_carried_balance(() => {
    write_file("corrections", "[]")
    expect run_command("deal signed corrections") == CommandResult { stdout: expected + "\n" }
  })
}

test "one more cent takes a carried balance to the minimum, and it's paid whole" with scenarios {
  expected = """
    Supplemental settlement: The Tempest

                                        Signed     Revised  Change
    Takings after allowed expenses   38,035.70   38,035.72    0.02
    Share at 70%                     26,624.99   26,625.00    0.01
    Surviving guarantee              25,000.00   25,000.00    0.00
    Payment basis                        share       share
    Attendance                             895         895       0

    Lantern Players
      Fee                            26,624.99   26,625.00    0.01
      Attendance bonuses                  0.00        0.00    0.00
      Underpaid at signing              -24.99        0.00   24.99
      Company's payout               26,600.00   26,625.00   25.00

    Harbor Arts Center
      Takings                        48,035.70   48,035.72    0.02
      Allowed expenses              -10,000.00  -10,000.00    0.00
      Expenses above their caps           0.00        0.00    0.00
      Late expenses                       0.00        0.00    0.00
      Company's payout              -26,600.00  -26,625.00  -25.00
      Venue's share                  11,435.70   11,410.72  -24.98

    Revised expenses       Cap    Billed   Allowed  Above cap  Late
      stagehands      6,000.00  5,000.00  5,000.00       0.00  0.00
      marketing       4,000.00  3,500.00  3,500.00       0.00  0.00
      ticketing           none  1,500.00  1,500.00       0.00  0.00

    Revised performances      Sales    Refunds    Takings  Attendance   Cancellation
      fri                 20,035.70       0.00  20,035.70         395           none
      sat                 25,500.02     500.00  25,000.02         500           none
      sun                 15,000.00  12,000.00   3,000.00           0  force_majeure

    Revised bills    Category   Submitted    Billed   Allowed  Above cap  Late
      radio         marketing  2026-03-02  3,500.00  3,500.00       0.00  0.00
      crew         stagehands  2026-03-08  5,000.00  5,000.00       0.00  0.00
      fees          ticketing  2026-03-08  1,500.00  1,500.00       0.00  0.00

    Corrections                               Takings      Bills    Company      Venue  Basis
      As signed                             48,035.70  10,000.00  26,600.00  11,435.70  share
      Underpaid at signing                       0.00       0.00      24.99     -24.99  share
      1. sat: sales 25,500.00 to 25,500.02       0.02       0.00       0.01       0.01  share
      Revised                               48,035.72  10,000.00  26,625.00  11,410.72  share

    Harbor Arts Center pays Lantern Players 25.00.
    """
  with_carried_balance(() => {
    write_file("corrections", "[{new_sales_json("sat", "25500.02")}]")
    expect run_command("deal signed corrections --itemize")
      == CommandResult { stdout: expected + "\n" }
  })
}

test "a takings correction can't give an audience to a canceled night" with scenarios {
  recount = `{"type": "takings", "performance": "sun", "attendance": 300}`
  later = each("", `, {"type": "played", "performance": "sun", "attendance": 300}`)
  options = each("", " --itemize")
  with_example(() => {
    write_file("corrections", "[{recount}{later}]")
    expect run_command("deal signed corrections{options}") == CommandResult {
      exit_code: 1,
      stderr: `reopen: correction 1: performance "sun" is canceled, so enter its attendance as "played"`
        + "\n",
    }
  })
}

test "a new bill in a category that the deal lacks is traced to its correction" with scenarios {
  expect_refusal(
    "corrections",
    example_corrections.replace("marketing", "print"),
    `after the corrections, bill "posters" is for "print", which isn't one of the deal's `
      + `expenses. See "category" in correction 5`,
  )
}
