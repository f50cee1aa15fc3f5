import server/scenarios { CommandResult, run_command, write_file }
import ./example_files { example_itemized }
import ./main { with_example }
import ./samples { closing_night, overtime, refunds, sample_deal }

fn steps(corrections: [Correction]) -> List<Step> {
  itemize(sample_deal(), closing_night(), corrections).effects.map(effect => effect.step)
}

test "a correction's figures depend on those before it" {
  (refund, bill) = (refunds("sat", 10_500), overtime(1_000, 9))
  expect steps([refund, bill]).map(step => (step.company, step.venue, step.basis))
    == [(-5_000, -5_000, :guarantee), (0, -1_000, :guarantee)]
  expect steps([bill, refund]).map(step => (step.company, step.venue, step.basis))
    == [(-700, -300, :share), (-4_300, -5_700, :guarantee)]
}

test "a step covers the corrections that left books which couldn't be settled" {
  expect steps([refunds("sun", 15_001), overtime(1_000, 9), refunds("sun", 100)]) == [
    Step {
      first: 1,
      last: 3,
      takings: -100,
      bills: 1_000,
      company: -770,
      venue: -330,
      basis: :share,
    },
  ]
}

test "a mistake at signing is no part of the first step" {
  signed = Signed { ..closing_night(), paid_to_company: 35_000, deal: sample_deal() }
  expect itemize(sample_deal(), signed, [refunds("sun", 100)]).effects[0].step.company == -70
}

test "itemizing changes no payment" {
  corrections = [refunds("sat", 1_500), overtime(1_000, 9, "ticketing")]
  expect itemize(sample_deal(), closing_night(), corrections).reopening
    == reopen(sample_deal(), closing_night(), corrections)
}

test "itemizing changes no refusal" {
  corrections = [
    refunds("sat", 1_500),
    each(refunds("mon", 1), refunds("sun", 15_001), overtime(1_000, 9, "tv")),
  ]
  deal = each(sample_deal(), Deal { ..sample_deal(), share: 71 })
  expect reopen(deal, closing_night(), corrections) fails plain
    and itemize(deal, closing_night(), corrections) fails itemized
    and itemized == plain
}

test "books that can't be settled after the last correction are refused, itemized or not"
    with scenarios {
  recount = `{"type": "takings", "performance": "fri", "attendance": 400}`
  too_much = `{"type": "takings", "performance": "sun", "refunds": 16000}`
  options = "--print {each("statement", "json", "signed")}{each("", " --itemize")}"
  with_example(() => {
    write_file("corrections", "[{recount}, {too_much}]")
    expect run_command("deal signed corrections {options}") == CommandResult {
      exit_code: 1,
      stderr: "reopen: after the corrections, performance \"sun\" refunds more than it sold\n",
    }
  })
}

test "itemizing changes nothing in what's printed to be signed" with scenarios {
  with_example(() => {
    plain = run_command("deal signed corrections --print signed")
    expect plain.exit_code == 0
    expect run_command("deal signed corrections --itemize --print signed") == plain
  })
}

test "the example's statement is itemized on request" with scenarios {
  with_example(() => {
    expect run_command("deal signed corrections --itemize")
      == CommandResult { stdout: example_itemized }
  })
}

test "itemizing adds one field to the JSON" with scenarios {
  recount = `{"type": "takings", "performance": "fri", "attendance": 400}`
  too_much = `{"type": "takings", "performance": "sun", "refunds": 16000}`
  mended = `{"type": "takings", "performance": "sun", "sales": 17000}`
  overtime = `{"type": "new_bill", "bill": "overtime", "category": "stagehands", "amount": 1600, "submitted": "2026-03-01"}`
  posters = `{"type": "new_bill", "bill": "posters", "category": "marketing", "amount": 240.5, "submitted": "2026-04-02"}`
  items = `
    {
      "bills": [
        {"bill": "overtime", "allowed": 1600.00, "over_cap": 0.00, "late": 0.00},
        {"bill": "radio", "allowed": 3500.00, "over_cap": 0.00, "late": 0.00},
        {"bill": "crew", "allowed": 4400.00, "over_cap": 600.00, "late": 0.00},
        {"bill": "fees", "allowed": 1500.00, "over_cap": 0.00, "late": 0.00},
        {"bill": "posters", "allowed": 0.00, "over_cap": 0.00, "late": 240.50}
      ],
      "steps": [
        {"first": 1, "last": 1, "takings": 0.00, "bills": 0.00, "company": 1000.00, "venue": -1000.00, "basis": "share"},
        {"first": 2, "last": 4, "takings": -2000.00, "bills": 240.50, "company": -1400.00, "venue": -840.50, "basis": "share"},
        {"first": 5, "last": 5, "takings": 0.00, "bills": 1600.00, "company": -200.00, "venue": -1400.00, "basis": "guarantee"}
      ]
    }
    `
  with_example(() => {
    write_file("corrections", "[{recount}, {too_much}, {posters}, {mended}, {overtime}]")
    plain = run_command("deal signed corrections --print json").stdout.trim_end().trim_suffix("}")
    expect run_command("deal signed corrections --print json --itemize")
      == CommandResult { stdout: json.pretty("{plain}, \"itemized\": {items}}") + "\n" }
  })
}

test "the itemized JSON follows the rounding, and a new bill that's dated before a signed one"
    with scenarios {
  corrections = `
    [
      {"type": "takings", "performance": "fri", "sales": 20000.05},
      {"type": "takings", "performance": "sun", "refunds": 15500},
      {"type": "takings", "performance": "sun", "sales": 18000},
      {"type": "new_bill", "bill": "get-in", "category": "stagehands", "amount": 1200, "submitted": "2026-03-05"}
    ]
    `
  expected = `
    {
      "payment": {"company_repays": 1049.96},
      "company": {"signed": 26600.00, "revised": 25550.04, "change": -1049.96},
      "venue": {"signed": 11400.00, "revised": 10750.01, "change": -649.99},
      "underpaid_at_signing": 0.00,
      "before": {
        "takings": 48000.00,
        "expenses": {
          "total": {"allowed": 10000.00, "over_cap": 0.00, "late": 0.00},
          "by_category": [
            {"category": "stagehands", "split": {"allowed": 5000.00, "over_cap": 0.00, "late": 0.00}},
            {"category": "marketing", "split": {"allowed": 3500.00, "over_cap": 0.00, "late": 0.00}},
            {"category": "ticketing", "split": {"allowed": 1500.00, "over_cap": 0.00, "late": 0.00}}
          ]
        },
        "attendance": 895,
        "guarantee": 25000.00,
        "share": 26600.00,
        "basis": "share",
        "bonuses": 0.00,
        "company": 26600.00,
        "venue": 11400.00
      },
      "after": {
        "takings": 47500.05,
        "expenses": {
          "total": {"allowed": 11000.00, "over_cap": 200.00, "late": 0.00},
          "by_category": [
            {"category": "stagehands", "split": {"allowed": 6000.00, "over_cap": 200.00, "late": 0.00}},
            {"category": "marketing", "split": {"allowed": 3500.00, "over_cap": 0.00, "late": 0.00}},
            {"category": "ticketing", "split": {"allowed": 1500.00, "over_cap": 0.00, "late": 0.00}}
          ]
        },
        "attendance": 895,
        "guarantee": 25000.00,
        "share": 25550.04,
        "basis": "share",
        "bonuses": 0.00,
        "company": 25550.04,
        "venue": 10750.01
      },
      "to_sign": {
        "paid_to_company": 25550.04,
        "books": {
          "performances": {
            "fri": {"sales": 20000.05, "refunds": 0.00, "attendance": 395},
            "sat": {"sales": 25500.00, "refunds": 500.00, "attendance": 500},
            "sun": {"sales": 18000.00, "refunds": 15500.00, "attendance": 0, "canceled": "force_majeure"}
          },
          "bills": {
            "crew": {"category": "stagehands", "amount": 5000.00, "submitted": "2026-03-08"},
            "radio": {"category": "marketing", "amount": 3500.00, "submitted": "2026-03-02"},
            "fees": {"category": "ticketing", "amount": 1500.00, "submitted": "2026-03-08"},
            "get-in": {"category": "stagehands", "amount": 1200.00, "submitted": "2026-03-05"}
          }
        },
        "deal": {
          "show": "The Tempest",
          "company": "Lantern Players",
          "venue": "Harbor Arts Center",
          "performances": 3,
          "guarantee": 30000.00,
          "share": 70.00,
          "cancellation": {"venue": 100.00, "company": 0.00, "force_majeure": 50.00},
          "expense_deadline": "2026-03-22",
          "expenses": {"stagehands": {"cap": 6000.00}, "marketing": {"cap": 4000.00}, "ticketing": {"cap": null}},
          "bonuses": [
            {"attendance": 900, "amount": 1000.00},
            {"attendance": 1500, "amount": 500.00}
          ]
        }
      },
      "itemized": {
        "bills": [
          {"bill": "radio", "allowed": 3500.00, "over_cap": 0.00, "late": 0.00},
          {"bill": "get-in", "allowed": 1200.00, "over_cap": 0.00, "late": 0.00},
          {"bill": "crew", "allowed": 4800.00, "over_cap": 200.00, "late": 0.00},
          {"bill": "fees", "allowed": 1500.00, "over_cap": 0.00, "late": 0.00}
        ],
        "steps": [
          {"first": 1, "last": 1, "takings": 0.05, "bills": 0.00, "company": 0.04, "venue": 0.01, "basis": "share"},
          {
            "first": 2,
            "last": 3,
            "takings": -500.00,
            "bills": 0.00,
            "company": -350.00,
            "venue": -150.00,
            "basis": "share"
          },
          {
            "first": 4,
            "last": 4,
            "takings": 0.00,
            "bills": 1200.00,
            "company": -700.00,
            "venue": -500.00,
            "basis": "share"
          }
        ]
      }
    }
    `
  with_example(() => {
    write_file("corrections", corrections)
    expect run_command("deal signed corrections --print json --itemize")
      == CommandResult { stdout: json.pretty(expected) + "\n" }
  })
}

test "itemized lists that are empty are still written" {
  expect json.encode(Items { bills: [], steps: [] }) == `{"bills":[],"steps":[]}`
}
