// Whole statements, as the owner worded them. The example's own are in example/.
import server/scenarios { CommandResult, run_command, write_file }
import ./deal { Deal }
import ./example_files {
  deal_with_minimum, example_deal, example_signed, new_bill_json, new_sales_json, signed_with,
}
import ./itemized { itemize }
import ./main { with_example }
import ./reading { read_corrections, read_deal, read_signed }
import ./reopening { Signed, reopen }
import ./settlement { Payout }
import ./statement { itemized_statement, statement }

// The itemized statement is the plain one, with `ending` in place of its last sentence.
fn expect_ending(deal: Deal, signed: Signed, corrections_json: Str, ending: Str) {
  corrections = read_corrections(corrections_json)
  plain = statement(reopen(deal, signed, corrections))
  (start, _) = plain.trim_end().cut_last('\n')
  expect itemized_statement(itemize(deal, signed, corrections)) == "{start}\n{ending}\n"
}

// The right payout is 26,600.
fn expect_example_ending(paid_to_company: Payout, corrections_json: Str, ending: Str) {
  deal = read_deal(example_deal)
  signed = Signed { ..read_signed(example_signed), paid_to_company, deal }
  expect_ending(deal, signed, corrections_json, ending)
}

// Runs the scene once 24.99 has been carried forward into the signed file.
fn with_carried_balance(scene: fn()) {
  with_example(() => {
    write_file("deal", deal_with_minimum("25"))
    write_file("corrections", "[{new_sales_json("fri", "20035.7")}]")
    write_file("signed", run_command("deal signed corrections --print signed").stdout)
    scene()
  })
}

test "an underpayment at signing has a row, with no corrections" {
  corrections = "[]"
  ending = """
    Revised performances      Sales    Refunds    Takings  Attendance   Cancellation
      fri                 20,000.00       0.00  20,000.00         395           none
      sat                 25,500.00     500.00  25,000.00         500           none
      sun                 15,000.00  12,000.00   3,000.00           0  force_majeure

    Revised bills    Category   Submitted    Billed   Allowed  Above cap  Late
      radio         marketing  2026-03-02  3,500.00  3,500.00       0.00  0.00
      crew         stagehands  2026-03-08  5,000.00  5,000.00       0.00  0.00
      fees          ticketing  2026-03-08  1,500.00  1,500.00       0.00  0.00

    Corrections               Takings      Bills    Company      Venue  Basis
      As signed             48,000.00  10,000.00  26,000.00  12,000.00  share
      Underpaid at signing       0.00       0.00     600.00    -600.00  share
      Revised               48,000.00  10,000.00  26,600.00  11,400.00  share

    Harbor Arts Center pays Lantern Players 600.00.
    """
  expect_example_ending(26_000, corrections, ending)
}

test "an overpayment at signing has a row" {
  deal = read_deal(example_deal)
  signed = Signed { ..read_signed(example_signed), paid_to_company: 27_000, deal }
  expect itemized_statement(itemize(deal, signed, []))
    .contains("\n  Overpaid at signing       0.00       0.00    -400.00     400.00  share\n")
}

test "bills use up their caps by date, whenever they were entered" {
  corrections = `
    [
      {"type": "new_bill", "bill": "banner", "category": "marketing", "amount": 300, "submitted": "2026-03-02"},
      {"type": "new_bill", "bill": "ads", "category": "marketing", "amount": 900, "submitted": "2026-03-01"},
      {"type": "new_bill", "bill": "flyers", "category": "marketing", "amount": 100, "submitted": "2026-03-22"},
      {"type": "new_bill", "bill": "load-out", "category": "stagehands", "amount": 700, "submitted": "2026-03-23"},
      {"type": "reduced_bill", "bill": "radio", "amount": 2900},
      {"type": "reduced_bill", "bill": "fees", "amount": 0},
      {"type": "reduced_bill", "bill": "load-out", "amount": 650}
    ]
    `
  ending = """
    Revised performances      Sales    Refunds    Takings  Attendance   Cancellation
      fri                 20,000.00       0.00  20,000.00         395           none
      sat                 25,500.00     500.00  25,000.00         500           none
      sun                 15,000.00  12,000.00   3,000.00           0  force_majeure

    Revised bills    Category   Submitted    Billed   Allowed  Above cap    Late
      ads           marketing  2026-03-01    900.00    900.00       0.00    0.00
      radio         marketing  2026-03-02  2,900.00  2,900.00       0.00    0.00
      banner        marketing  2026-03-02    300.00    200.00     100.00    0.00
      crew         stagehands  2026-03-08  5,000.00  5,000.00       0.00    0.00
      fees          ticketing  2026-03-08      0.00      0.00       0.00    0.00
      flyers        marketing  2026-03-22    100.00      0.00     100.00    0.00
      load-out     stagehands  2026-03-23    650.00      0.00       0.00  650.00

    Corrections                              Takings      Bills    Company      Venue  Basis
      As signed                            48,000.00  10,000.00  26,600.00  11,400.00  share
      1. banner: new bill 300.00                0.00     300.00    -210.00     -90.00  share
      2. ads: new bill 900.00                   0.00     900.00    -140.00    -760.00  share
         above cap 0.00 to 700.00
      3. flyers: new bill 100.00                0.00     100.00       0.00    -100.00  share
         above cap 700.00 to 800.00
      4. load-out: new bill 700.00              0.00     700.00       0.00    -700.00  share
         late 0.00 to 700.00
      5. radio: bill 3,500.00 to 2,900.00       0.00    -600.00       0.00     600.00  share
         above cap 800.00 to 200.00
      6. fees: bill 1,500.00 to 0.00            0.00  -1,500.00   1,050.00     450.00  share
      7. load-out: bill 700.00 to 650.00        0.00     -50.00       0.00      50.00  share
         late 700.00 to 650.00
      Revised                              48,000.00   9,850.00  27,300.00  10,850.00  share

    Harbor Arts Center pays Lantern Players 700.00.
    """
  expect_example_ending(26_600, corrections, ending)
}

test "labels give each figure, from what was in the books just before" {
  corrections = `
    [
      {"type": "takings", "performance": "sun", "refunds": 11000.0, "attendance": 0},
      {"type": "played", "performance": "sun", "attendance": 1005},
      {"type": "takings", "performance": "sun", "attendance": 1000, "refunds": 0, "sales": 15500.00},
      {"type": "takings", "performance": "sat", "attendance": 510},
      {"type": "canceled", "performance": "sat", "cause": "company"},
      {"type": "takings", "performance": "fri", "sales": 20000},
      {"type": "new_bill", "bill": "21.000", "category": "ticketing", "amount": 21.0, "submitted": "2026-03-08"}
    ]
    `
  ending = """
    Revised performances      Sales  Refunds    Takings  Attendance  Cancellation
      fri                 20,000.00     0.00  20,000.00         395          none
      sat                 25,500.00   500.00  25,000.00           0       company
      sun                 15,500.00     0.00  15,500.00       1,000          none

    Revised bills    Category   Submitted    Billed   Allowed  Above cap  Late
      radio         marketing  2026-03-02  3,500.00  3,500.00       0.00  0.00
      crew         stagehands  2026-03-08  5,000.00  5,000.00       0.00  0.00
      fees          ticketing  2026-03-08  1,500.00  1,500.00       0.00  0.00
      21.000        ticketing  2026-03-08     21.00     21.00       0.00  0.00

    Corrections                                                                                     Takings      Bills    Company      Venue      Basis
      As signed                                                                                   48,000.00  10,000.00  26,600.00  11,400.00      share
      1. sun: refunds 12,000.00 to 11,000.00, attendance 40 to 0                                   1,000.00       0.00     700.00     300.00      share
      2. sun: cancellation force_majeure to none, attendance 0 to 1,005                                0.00       0.00   4,200.00  -4,200.00  guarantee
         guarantee 25,000.00 to 30,000.00
         bonuses 0.00 to 1,500.00
      3. sun: sales 15,000.00 to 15,500.00, refunds 11,000.00 to 0.00, attendance 1,005 to 1,000  11,500.00       0.00   5,350.00   6,150.00      share
      4. sat: attendance 500 to 510                                                                    0.00       0.00       0.00       0.00      share
      5. sat: cancellation none to company                                                             0.00       0.00    -500.00     500.00      share
         guarantee 30,000.00 to 20,000.00
         bonuses 1,500.00 to 1,000.00
      6. fri: sales 20,000.00 to 20,000.00                                                             0.00       0.00       0.00       0.00      share
      7. 21.000: new bill 21.00                                                                        0.00      21.00     -14.70      -6.30      share
      Revised                                                                                     60,500.00  10,021.00  36,335.30  14,143.70      share

    Harbor Arts Center pays Lantern Players 9,735.30.
    """
  var signed = read_signed(example_signed)
  signed.books.performances["sun"].attendance = 40
  expect_ending(read_deal(example_deal), signed, corrections, ending)
}

test "corrections that leave refunds above sales are counted with the next that doesn't" {
  corrections = `
    [
      {"type": "takings", "performance": "fri", "attendance": 400},
      {"type": "takings", "performance": "sun", "refunds": 16000},
      {"type": "new_bill", "bill": "posters", "category": "marketing", "amount": 240.5, "submitted": "2026-04-02"},
      {"type": "takings", "performance": "sun", "sales": 17000},
      {"type": "reduced_bill", "bill": "crew", "amount": 4000}
    ]
    `
  ending = """
    Revised performances      Sales    Refunds    Takings  Attendance   Cancellation
      fri                 20,000.00       0.00  20,000.00         400           none
      sat                 25,500.00     500.00  25,000.00         500           none
      sun                 17,000.00  16,000.00   1,000.00           0  force_majeure

    Revised bills    Category   Submitted    Billed   Allowed  Above cap    Late
      radio         marketing  2026-03-02  3,500.00  3,500.00       0.00    0.00
      crew         stagehands  2026-03-08  4,000.00  4,000.00       0.00    0.00
      fees          ticketing  2026-03-08  1,500.00  1,500.00       0.00    0.00
      posters       marketing  2026-04-02    240.50      0.00       0.00  240.50

    Corrections                                 Takings      Bills    Company      Venue  Basis
      As signed                               48,000.00  10,000.00  26,600.00  11,400.00  share
      1. fri: attendance 395 to 400                0.00       0.00   1,000.00  -1,000.00  share
         bonuses 0.00 to 1,000.00
      2. sun: refunds 12,000.00 to 16,000.00
      3. posters: new bill 240.50
      4. sun: sales 15,000.00 to 17,000.00    -2,000.00     240.50  -1,400.00    -840.50  share
         counted from correction 2
         late 0.00 to 240.50
      5. crew: bill 5,000.00 to 4,000.00           0.00  -1,000.00     700.00     300.00  share
      Revised                                 46,000.00   9,240.50  26,900.00   9,859.50  share

    Harbor Arts Center pays Lantern Players 300.00.
    """
  expect_example_ending(26_600, corrections, ending)
}

test "rows follow the rounding to the cent, and a run with no bills has no table of them" {
  deal = `
    {
      "show": "Solo", "company": "Mime Co", "venue": "Hall", "performances": 3,
      "guarantee": 100, "share": 33.33, "expense_deadline": "2026-03-22", "expenses": {},
      "cancellation": {"venue": 100, "company": 0, "force_majeure": 50}
    }
    `
  signed = `
    {"paid_to_company": 133.32, "books": {"bills": {}, "performances": {
      "c": {"sales": 150, "attendance": 10},
      "a": {"sales": 150.01, "attendance": 10},
      "b": {"sales": 100, "attendance": 10}
    }}}
    `
  corrections = `
    [
      {"type": "takings", "performance": "a", "sales": 150.02},
      {"type": "takings", "performance": "a", "sales": 150.03},
      {"type": "canceled", "performance": "b", "cause": "force_majeure"},
      {"type": "takings", "performance": "c", "sales": 10000000000000000},
      {"type": "takings", "performance": "c", "sales": 50},
      {"type": "takings", "performance": "b", "refunds": 100}
    ]
    `
  ending = """
    Revised performances   Sales  Refunds  Takings  Attendance   Cancellation
      c                    50.00     0.00    50.00          10           none
      a                   150.03     0.00   150.03          10           none
      b                   100.00   100.00     0.00           0  force_majeure

    Corrections                                        Takings  Bills  Company   Venue      Basis
      As signed                                         400.01   0.00   133.32  266.69      share
      1. a: sales 150.01 to 150.02                        0.01   0.00     0.01    0.00      share
      2. a: sales 150.02 to 150.03                        0.01   0.00     0.00    0.01      share
      3. b: cancellation none to force_majeure            0.00   0.00     0.00    0.00      share
         guarantee 100.00 to 83.34
      4. c: sales 150.00 to 10,000,000,000,000,000.00
      5. c: sales 10,000,000,000,000,000.00 to 50.00   -100.00   0.00   -33.33  -66.67      share
         counted from correction 4
      6. b: refunds 0.00 to 100.00                     -100.00   0.00   -16.66  -83.34  guarantee
      Revised                                           200.03   0.00    83.34  116.69  guarantee

    Mime Co repays Hall 49.98.
    """
  expect_ending(read_deal(deal), read_signed(signed), corrections, ending)
}

test "one more small bill is carried forward" with scenarios {
  expected = """
    Supplemental settlement: The Tempest

                                        Signed     Revised  Change
    Takings after allowed expenses   38,000.00   37,994.00   -6.00
    Share at 70%                     26,600.00   26,595.80   -4.20
    Surviving guarantee              25,000.00   25,000.00    0.00
    Payment basis                        share       share
    Attendance                             895         895       0

    Lantern Players
      Fee                            26,600.00   26,595.80   -4.20
      Attendance bonuses                  0.00        0.00    0.00
      Company's payout               26,600.00   26,595.80   -4.20

    Harbor Arts Center
      Takings                        48,000.00   48,000.00    0.00
      Allowed expenses              -10,000.00  -10,006.00   -6.00
      Expenses above their caps           0.00        0.00    0.00
      Late expenses                       0.00        0.00    0.00
      Company's payout              -26,600.00  -26,595.80    4.20
      Venue's share                  11,400.00   11,398.20   -1.80

    Revised expenses       Cap    Billed   Allowed  Above cap  Late
      stagehands      6,000.00  5,000.00  5,000.00       0.00  0.00
      marketing       4,000.00  3,500.00  3,500.00       0.00  0.00
      ticketing           none  1,506.00  1,506.00       0.00  0.00

    Lantern Players owes Harbor Arts Center 4.20, which is carried forward, as the minimum payment is 25.00.
    """
  with_example(() => {
    write_file("deal", deal_with_minimum("25"))
    write_file("corrections", "[{new_bill_json("postage", 6)}]")
    expect run_command("deal signed corrections") == CommandResult { stdout: expected + "\n" }
  })
}

test "with no corrections, a carried balance is shown and carried again" with scenarios {
  expected = """
    Supplemental settlement: The Tempest

                                        Signed     Revised  Change
    Takings after allowed expenses   38,035.70   38,035.70    0.00
    Share at 70%                     26,624.99   26,624.99    0.00
    Surviving guarantee              25,000.00   25,000.00    0.00
    Payment basis                        share       share
    Attendance                             895         895       0

    Lantern Players
      Fee                            26,624.99   26,624.99    0.00
      Attendance bonuses                  0.00        0.00    0.00
      Underpaid at signing              -24.99        0.00   24.99
      Company's payout               26,600.00   26,624.99   24.99

    Harbor Arts Center
      Takings                        48,035.70   48,035.70    0.00
      Allowed expenses              -10,000.00  -10,000.00    0.00
      Expenses above their caps           0.00        0.00    0.00
      Late expenses                       0.00        0.00    0.00
      Company's payout              -26,600.00  -26,624.99  -24.99
      Venue's share                  11,435.70   11,410.71  -24.99

    Revised expenses       Cap    Billed   Allowed  Above cap  Late
      stagehands      6,000.00  5,000.00  5,000.00       0.00  0.00
      marketing       4,000.00  3,500.00  3,500.00       0.00  0.00
      ticketing           none  1,500.00  1,500.00       0.00  0.00

    Harbor Arts Center owes Lantern Players 24.99, which is carried forward, as the minimum payment is 25.00.
    """
  with_carried_balance(() => {
    write_file("corrections", "[]")
    expect run_command("deal signed corrections") == CommandResult { stdout: expected + "\n" }
  })
}

test "one more cent takes a carried balance to the minimum, and it's paid whole" with scenarios {
  expected = """
    Supplemental settlement: The Tempest

                                        Signed     Revised  Change
    Takings after allowed expenses   38,035.70   38,035.72    0.02
    Share at 70%                     26,624.99   26,625.00    0.01
    Surviving guarantee              25,000.00   25,000.00    0.00
    Payment basis                        share       share
    Attendance                             895         895       0

    Lantern Players
      Fee                            26,624.99   26,625.00    0.01
      Attendance bonuses                  0.00        0.00    0.00
      Underpaid at signing              -24.99        0.00   24.99
      Company's payout               26,600.00   26,625.00   25.00

    Harbor Arts Center
      Takings                        48,035.70   48,035.72    0.02
      Allowed expenses              -10,000.00  -10,000.00    0.00
      Expenses above their caps           0.00        0.00    0.00
      Late expenses                       0.00        0.00    0.00
      Company's payout              -26,600.00  -26,625.00  -25.00
      Venue's share                  11,435.70   11,410.72  -24.98

    Revised expenses       Cap    Billed   Allowed  Above cap  Late
      stagehands      6,000.00  5,000.00  5,000.00       0.00  0.00
      marketing       4,000.00  3,500.00  3,500.00       0.00  0.00
      ticketing           none  1,500.00  1,500.00       0.00  0.00

    Revised performances      Sales    Refunds    Takings  Attendance   Cancellation
      fri                 20,035.70       0.00  20,035.70         395           none
      sat                 25,500.02     500.00  25,000.02         500           none
      sun                 15,000.00  12,000.00   3,000.00           0  force_majeure

    Revised bills    Category   Submitted    Billed   Allowed  Above cap  Late
      radio         marketing  2026-03-02  3,500.00  3,500.00       0.00  0.00
      crew         stagehands  2026-03-08  5,000.00  5,000.00       0.00  0.00
      fees          ticketing  2026-03-08  1,500.00  1,500.00       0.00  0.00

    Corrections                               Takings      Bills    Company      Venue  Basis
      As signed                             48,035.70  10,000.00  26,600.00  11,435.70  share
      Underpaid at signing                       0.00       0.00      24.99     -24.99  share
      1. sat: sales 25,500.00 to 25,500.02       0.02       0.00       0.01       0.01  share
      Revised                               48,035.72  10,000.00  26,625.00  11,410.72  share

    Harbor Arts Center pays Lantern Players 25.00.
    """
  with_carried_balance(() => {
    write_file("corrections", "[{new_sales_json("sat", "25500.02")}]")
    expect run_command("deal signed corrections --itemize")
      == CommandResult { stdout: expected + "\n" }
  })
}

test "a share that rounds to the guarantee is reported as the guarantee" with scenarios {
  expected = """
    Supplemental settlement: The Tempest

                                        Signed     Revised     Change
    Takings after allowed expenses   38,000.00   35,714.28  -2,285.72
    Share at 70%                     26,600.00   25,000.00  -1,600.00
    Surviving guarantee              25,000.00   25,000.00       0.00
    Payment basis                        share   guarantee
    Attendance                             895         895          0

    Lantern Players
      Fee                            26,600.00   25,000.00  -1,600.00
      Attendance bonuses                  0.00        0.00       0.00
      Company's payout               26,600.00   25,000.00  -1,600.00

    Harbor Arts Center
      Takings                        48,000.00   45,714.28  -2,285.72
      Allowed expenses              -10,000.00  -10,000.00       0.00
      Expenses above their caps           0.00        0.00       0.00
      Late expenses                       0.00        0.00       0.00
      Company's payout              -26,600.00  -25,000.00   1,600.00
      Venue's share                  11,400.00   10,714.28    -685.72

    Revised expenses       Cap    Billed   Allowed  Above cap  Late
      stagehands      6,000.00  5,000.00  5,000.00       0.00  0.00
      marketing       4,000.00  3,500.00  3,500.00       0.00  0.00
      ticketing           none  1,500.00  1,500.00       0.00  0.00

    Lantern Players repays Harbor Arts Center 1,600.00.
    """
  with_example(() => {
    write_file("corrections", "[{new_sales_json("fri", `"17714.28"`)}]")
    expect run_command("deal signed corrections") == CommandResult { stdout: expected + "\n" }
  })
}

test "bills above the takings leave no share, and an overpayment is still repaid" with scenarios {
  corrections = `
    [
      {"type": "new_bill", "bill": "chargebacks", "category": "ticketing", "amount": 40000, "submitted": "2026-03-22"},
      {"type": "takings", "performance": "fri", "attendance": 400}
    ]
    `
  expected = """
    Supplemental settlement: The Tempest

                                        Signed     Revised      Change
    Takings after allowed expenses   38,000.00   -2,000.00  -40,000.00
    Share at 70%                     26,600.00        0.00  -26,600.00
    Surviving guarantee              25,000.00   25,000.00        0.00
    Payment basis                        share   guarantee
    Attendance                             895         900           5

    Lantern Players
      Fee                            26,600.00   25,000.00   -1,600.00
      Attendance bonuses                  0.00    1,000.00    1,000.00
      Overpaid at signing               400.00        0.00     -400.00
      Company's payout               27,000.00   26,000.00   -1,000.00

    Harbor Arts Center
      Takings                        48,000.00   48,000.00        0.00
      Allowed expenses              -10,000.00  -50,000.00  -40,000.00
      Expenses above their caps           0.00        0.00        0.00
      Late expenses                       0.00        0.00        0.00
      Company's payout              -27,000.00  -26,000.00    1,000.00
      Venue's share                  11,000.00  -28,000.00  -39,000.00

    Revised expenses       Cap     Billed    Allowed  Above cap  Late
      stagehands      6,000.00   5,000.00   5,000.00       0.00  0.00
      marketing       4,000.00   3,500.00   3,500.00       0.00  0.00
      ticketing           none  41,500.00  41,500.00       0.00  0.00

    Revised performances      Sales    Refunds    Takings  Attendance   Cancellation
      fri                 20,000.00       0.00  20,000.00         400           none
      sat                 25,500.00     500.00  25,000.00         500           none
      sun                 15,000.00  12,000.00   3,000.00           0  force_majeure

    Revised bills    Category   Submitted     Billed    Allowed  Above cap  Late
      radio         marketing  2026-03-02   3,500.00   3,500.00       0.00  0.00
      crew         stagehands  2026-03-08   5,000.00   5,000.00       0.00  0.00
      fees          ticketing  2026-03-08   1,500.00   1,500.00       0.00  0.00
      chargebacks   ticketing  2026-03-22  40,000.00  40,000.00       0.00  0.00

    Corrections                             Takings      Bills    Company       Venue      Basis
      As signed                           48,000.00  10,000.00  27,000.00   11,000.00      share
      Overpaid at signing                      0.00       0.00    -400.00      400.00      share
      1. chargebacks: new bill 40,000.00       0.00  40,000.00  -1,600.00  -38,400.00  guarantee
      2. fri: attendance 395 to 400            0.00       0.00   1,000.00   -1,000.00  guarantee
         bonuses 0.00 to 1,000.00
      Revised                             48,000.00  50,000.00  26,000.00  -28,000.00  guarantee

    Lantern Players repays Harbor Arts Center 1,000.00.
    """
  with_example(() => {
    write_file("signed", signed_with(example_deal).replace("26600.00", "27000"))
    write_file("corrections", corrections)
    expect run_command("deal signed corrections --itemize")
      == CommandResult { stdout: expected + "\n" }
  })
}

test "a small payment that meets the guarantee has no word about the minimum" with scenarios {
  expected = """
    Supplemental settlement: The Tempest

                                        Signed     Revised  Change
    Takings after allowed expenses   38,000.00   38,000.00    0.00
    Share at 70%                     26,600.00   26,600.00    0.00
    Surviving guarantee              29,990.00   30,000.00   10.00
    Payment basis                    guarantee   guarantee
    Attendance                             895         895       0

    Lantern Players
      Fee                            29,990.00   30,000.00   10.00
      Attendance bonuses                  0.00        0.00    0.00
      Company's payout               29,990.00   30,000.00   10.00

    Harbor Arts Center
      Takings                        48,000.00   48,000.00    0.00
      Allowed expenses              -10,000.00  -10,000.00    0.00
      Expenses above their caps           0.00        0.00    0.00
      Late expenses                       0.00        0.00    0.00
      Company's payout              -29,990.00  -30,000.00  -10.00
      Venue's share                   8,010.00    8,000.00  -10.00

    Revised expenses       Cap    Billed   Allowed  Above cap  Late
      stagehands      6,000.00  5,000.00  5,000.00       0.00  0.00
      marketing       4,000.00  3,500.00  3,500.00       0.00  0.00
      ticketing           none  1,500.00  1,500.00       0.00  0.00

    Harbor Arts Center pays Lantern Players 10.00.
    """
  deal = deal_with_minimum("25").replace(`"force_majeure": 50`, `"force_majeure": 99.9`)
  with_example(() => {
    write_file("deal", deal)
    write_file("signed", signed_with(deal).replace("26600.00", "29990"))
    write_file("corrections", `[{"type": "canceled", "performance": "sun", "cause": "venue"}]`)
    expect run_command("deal signed corrections") == CommandResult { stdout: expected + "\n" }
  })
}
