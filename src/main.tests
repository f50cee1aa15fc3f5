// The command itself: its outputs, options and exit codes. Other files' tests also use the helpers
// here, to run the real main on a simulated machine.
import server/scenarios { CommandResult, run_command, start_command, write_file }
import ./deal { Bonus, Deal }
import ./example_files {
  deal_with_minimum, example_corrections, example_deal, example_itemized, example_reopening,
  example_signed, example_statement, new_bill_json, new_sales_json, signed_with,
}
import ./reopening { Signed }

// Runs the scene with the example's files, as "deal", "signed" and "corrections".
pub fn with_example(scene: fn()) {
  scenarios.run(main, autostart: false, () => {
    write_file("deal", example_deal)
    write_file("signed", example_signed)
    write_file("corrections", example_corrections)
    scene()
  })
}

pub fn printed_json(files: Str) -> reopening.Reopening {
  json.decode_strict<reopening.Reopening>(run_command("{files} --print json").stdout)
}

// Overwrites one of the example's files, and expects the command to refuse it.
pub fn expect_refusal(file: Str, contents: Str, message: Str) {
  with_example(() => {
    write_file(file, contents)
    expect run_command("deal signed corrections")
      == CommandResult { exit_code: 1, stderr: "reopen: {message}\n" }
  })
}

test "the example's statement is printed by default" with scenarios {
  with_example(() => {
    expect run_command("deal signed corrections") == CommandResult { stdout: example_statement }
  })
}

test "the example's figures are printed as JSON" with scenarios {
  with_example(() => {
    reopened = printed_json("deal signed corrections")
    expect reopened.payment == :venue_pays(4_400)
    expect (reopened.venue.signed, reopened.venue.revised) == (11_400, 2_589.50)

    // Decoding alone wouldn't notice a field that was renamed.
    expect run_command("deal signed corrections --print json")
      == CommandResult { stdout: example_reopening }
  })
}

test "a later reopening starts from what the first one printed" with scenarios {
  with_example(() => {
    write_file("next", run_command("deal signed corrections --print signed").stdout)
    write_file("more", `[{"type": "played", "performance": "sun", "attendance": 598}]`)
    expect printed_json("deal next more").payment == :venue_pays(500)

    // The same corrections can't be charged again.
    expect run_command("deal next corrections") == CommandResult {
      exit_code: 1,
      stderr: "reopen: correction 4: bill \"overtime\" is already in the books\n",
    }
  })
}

test "what's printed to be signed holds the deal that was given" with scenarios {
  with_example(() => {
    write_file("signed", each(Text(example_signed), signed_with(example_deal)))
    next = json.decode_strict<Signed>(run_command("deal signed corrections --print signed").stdout)
    expect next.deal == json.decode_strict<Deal>(example_deal)
    expect printed_json("deal signed corrections").to_sign == next
  })
}

test "a reopening isn't read back without its deal" {
  var document = json.parse(example_reopening).tree()
  var to_sign = copy (document.get("to_sign") else panic("the example has one"))
  _ = to_sign.remove("deal")
  _ = document.put("to_sign", to_sign)
  expect json.decode_strict<reopening.Reopening>(document.json()) fails json.Error { .. }
}

test "any signed settlement reads back as it was printed" (signed: Signed) {
  expect read_signed(as_json(signed)) == signed
}

test "a bad correction is refused" with scenarios {
  (correction, message) = each(
    (
      `{"type": "takings", "performance": "sun", "refund": 1}`,
      `corrections: correction 1: "refund": line 1: refund isn't allowed here. Did you mean refunds?`,
    ),
    (
      `{"type": "takings", "performance": "mon", "refunds": 1}`,
      `correction 1: there's no performance "mon"`,
    ),
    (
      `{"type": "takings", "performance": "sun", "refunds": 15000.01}`,
      `after the corrections, performance "sun" refunds more than it sold`,
    ),
    (
      `{"type": "takings", "performance": "sun", "sales": 10000000000000000}`,
      "after the corrections, the total of the sales is too large to work with",
    ),
    (`{"type": "reduced_bill", "bill": "tv", "amount": 1}`, `correction 1: there's no bill "tv"`),
    (
      `{"type": "reduced_bill", "bill": "crew", "amount": 5001}`,
      `correction 1: bill "crew" can't be raised, so enter the increase as a new bill`,
    ),
  )
  expect_refusal("corrections", "[{correction}]", message)
}

test "a bill that's entered again with other capitals or spaces is refused" with scenarios {
  name = each("Fees", " FEES ", "fees  ")
  expect_refusal(
    "corrections",
    "[{new_bill_json(name, 1_500)}]",
    "correction 1: bill \"{name}\" is already in the books, as \"fees\"",
  )
}

test "so is one that respells a bill which the same list added and withdrew" with scenarios {
  withdrawal = `{"type": "reduced_bill", "bill": "INV-104", "amount": 0}`
  expect_refusal(
    "corrections",
    "[{new_bill_json("INV-104", 80)}, {withdrawal}, {new_bill_json("inv-104", 80)}]",
    `correction 3: bill "inv-104" is already in the books, as "INV-104"`,
  )
}

test "a signed file with two spellings of a bill still opens" with scenarios {
  twice = `"Fees": {"category": "ticketing", "amount": 1500, "submitted": "2026-03-08"}, "fees"`
  withdrawal = `{"type": "reduced_bill", "bill": "Fees", "amount": 0}`
  with_example(() => {
    write_file("signed", example_signed.replace(`"fees"`, twice).replace("26600.00", "25550"))
    write_file("corrections", "[{withdrawal}, {new_bill_json("fees 2", 100)}]")
    expect printed_json("deal signed corrections").payment == :venue_pays(980)
  })
}

test "a takings correction with no figure is refused in its turn" with scenarios {
  unchanged = `{"type": "takings", "performance": "fri", "attendance": 395}`
  empty = `{"type": "takings", "performance": "sat"}`
  unknown = `{"type": "takings", "performance": "mon"}`
  expect_refusal(
    "corrections",
    "[{unchanged}, {empty}, {unknown}]",
    `correction 2: no sales, refunds or attendance is given for performance "sat"`,
  )
}

test "a missing file exits with 2" with scenarios {
  with_example(() => {
    expect run_command("deal signed x")
      == CommandResult { exit_code: 2, stderr: "reopen: \"x\": no such file or folder\n" }
  })
}

test "a wrong option exits with 2" with scenarios {
  with_example(() => {
    expect run_command("deal signed corrections --print csv") == CommandResult {
      exit_code: 2,
      stderr: "reopen: --print has to be one of statement, json, signed (see --help)\n",
    }
  })
}

test "a reader that goes away ends the tool with 141" with scenarios {
  with_example(() => {
    process = start_command("deal signed corrections")
    process.close_output()
    expect process.wait_for_exit(1m) == 141
  })
}

test "the example's statement is itemized on request" with scenarios {
  with_example(() => {
    expect run_command("deal signed corrections --itemize")
      == CommandResult { stdout: example_itemized }
  })
}

test "itemizing adds one field to the JSON" with scenarios {
  recount = `{"type": "takings", "performance": "fri", "attendance": 400}`
  too_much = `{"type": "takings", "performance": "sun", "refunds": 16000}`
  mended = `{"type": "takings", "performance": "sun", "sales": 17000}`
  overtime = `{"type": "new_bill", "bill": "overtime", "category": "stagehands", "amount": 1600, "submitted": "2026-03-01"}`
  posters = `{"type": "new_bill", "bill": "posters", "category": "marketing", "amount": 240.5, "submitted": "2026-04-02"}`
  items = `
    {
      "bills": [
        {"bill": "overtime", "allowed": 1600.00, "over_cap": 0.00, "late": 0.00},
        {"bill": "radio", "allowed": 3500.00, "over_cap": 0.00, "late": 0.00},
        {"bill": "crew", "allowed": 4400.00, "over_cap": 600.00, "late": 0.00},
        {"bill": "fees", "allowed": 1500.00, "over_cap": 0.00, "late": 0.00},
        {"bill": "posters", "allowed": 0.00, "over_cap": 0.00, "late": 240.50}
      ],
      "steps": [
        {"first": 1, "last": 1, "takings": 0.00, "bills": 0.00, "company": 1000.00, "venue": -1000.00, "basis": "share"},
        {"first": 2, "last": 4, "takings": -2000.00, "bills": 240.50, "company": -1400.00, "venue": -840.50, "basis": "share"},
        {"first": 5, "last": 5, "takings": 0.00, "bills": 1600.00, "company": -200.00, "venue": -1400.00, "basis": "guarantee"}
      ]
    }
    `
  with_example(() => {
    write_file("corrections", "[{recount}, {too_much}, {posters}, {mended}, {overtime}]")
    plain = run_command("deal signed corrections --print json").stdout.trim_end().trim_suffix("}")
    expect run_command("deal signed corrections --print json --itemize")
      == CommandResult { stdout: json.pretty("{plain}, \"itemized\": {items}}") + "\n" }
  })
}

test "itemized lists that are empty are still written" {
  expect json.encode(Items { bills: [], steps: [] }) == `{"bills":[],"steps":[]}`
}

test "itemizing changes nothing in what's printed to be signed" with scenarios {
  with_example(() => {
    plain = run_command("deal signed corrections --print signed")
    expect plain.exit_code == 0
    expect run_command("deal signed corrections --itemize --print signed") == plain
  })
}

test "books that can't be settled after the last correction are refused, itemized or not"
    with scenarios {
  recount = `{"type": "takings", "performance": "fri", "attendance": 400}`
  too_much = `{"type": "takings", "performance": "sun", "refunds": 16000}`
  options = "--print {each("statement", "json", "signed")}{each("", " --itemize")}"
  with_example(() => {
    write_file("corrections", "[{recount}, {too_much}]")
    expect run_command("deal signed corrections {options}") == CommandResult {
      exit_code: 1,
      stderr: "reopen: after the corrections, performance \"sun\" refunds more than it sold\n",
    }
  })
}

test "a takings correction can't give an audience to a canceled night" with scenarios {
  recount = `{"type": "takings", "performance": "sun", "attendance": 300}`
  later = each("", `, {"type": "played", "performance": "sun", "attendance": 300}`)
  options = each("", " --itemize")
  with_example(() => {
    write_file("corrections", "[{recount}{later}]")
    expect run_command("deal signed corrections{options}") == CommandResult {
      exit_code: 1,
      stderr: `reopen: correction 1: performance "sun" is canceled, so enter its attendance as "played"`
        + "\n",
    }
  })
}

test "a new bill in a category that the deal lacks is traced to its correction" with scenarios {
  expect_refusal(
    "corrections",
    example_corrections.replace("marketing", "print"),
    `after the corrections, bill "posters" is for "print", which isn't one of the deal's `
      + `expenses. See "category" in correction 5`,
  )
}
