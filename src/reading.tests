// What the three files may hold, and that the library reads them just as the command does. The rule
// on decimals is in decimals.tests, and where a refusal says that a mistake is in mistakes.tests.
import server/scenarios { CommandResult, run_command, write_file }
import ./example_files {
  deal_with_minimum, example_corrections, example_deal, example_signed, new_sales_json, signed_with,
}
import ./main { expect_refusal, printed_json, with_example }

// What a caller of the library is told about one of the three files, or none if it's accepted.
pub fn library_refusal(file: Str, contents: Str) -> Text? {
  {
    match file {
      "deal" => _ = read_deal(contents)
      "signed" => _ = read_signed(contents)
      else => _ = read_corrections(contents)
    }
  } catch e {
    return "{e}"
  }

  none
}

pub type Spoiled = null | left_out | negative | misspelled

// Returns a copy of the document for each of its fields, at any depth, with that field spoiled.
// Each copy comes with the field's name.
pub fn with_each_field(how: Spoiled, document: json.Tree) -> List<(Text, json.Tree)> {
  var copies = List<(Text, json.Tree)>()
  match document {
    :list(items) => for item in items {
      for (field, changed) in with_each_field(how, item) { copies.push((field, :list([changed]))) }
    }
    :object(members) => for at, name in members.names {
      var spoiled = copy document
      match how {
        :null => _ = spoiled.put(name, :null)
        :left_out => _ = spoiled.remove(name)
        :negative => _ = spoiled.put(name, json.from_int(-1))
        :misspelled => _ = spoiled.put("{name}x", spoiled.remove(name) else never)
      }

      if how != :negative or members.values[at] is :number(_) { copies.push((name, spoiled)) }
      for (field, changed) in with_each_field(how, members.values[at]) {
        var parent = copy document
        _ = parent.put(name, changed)
        copies.push((field, parent))
      }
    }
    else => {}
  }

  copies
}

// The names of the fields that can be spoiled, and the file still be read.
fn fields_that_may_be(how: Spoiled, file: Str, contents: Str) -> Set<Text> {
  var fields = Set<Text>()
  for (field, document) in with_each_field(how, json.parse(contents).tree()) {
    if library_refusal(file, document.json()) is none { fields.add(field) }
  }

  fields
}

// The reasons for refusing each of the file's numbers, when it alone is negative.
fn reasons_against_negatives(file: Str, contents: Str) -> List<Text> {
  var reasons = List<Text>()
  for (_, document) in with_each_field(:negative, json.parse(contents).tree()) {
    explanation = library_refusal(file, document.json()) else "it was accepted"
    (_, reason) = explanation.cut_last(':')
    reasons.push((reason else explanation).trim_start())
  }

  reasons
}

// Each file, with every field that it can have.
fn full_files() -> List<(Text, Text)> {
  played = `[{"type": "played", "performance": "sun", "attendance": 598},`
  [
    ("deal", deal_with_minimum("25")),
    ("signed", signed_with(deal_with_minimum("25"))),
    ("corrections", example_corrections.replace("[", "{played} {new_sales_json("fri", "21000")},")),
  ]
}

pub fn expect_library_to_agree(file: Str, contents: Str) {
  write_file(file, contents)
  ran = run_command("deal signed corrections")
  if library_refusal(file, contents) is some(explanation) {
    expect ran == CommandResult { exit_code: 1, stderr: "reopen: {file}: {explanation}\n" }
  } else {
    expect not ran.stderr.starts_with("reopen: {file}: ")
  }
}

// Anywhere else, a figure that was lost on its way to the file would pass for one that's unchanged.
test "null is read only as no cap, or as not canceled" (
  deal: Deal,
  signed: Signed,
  corrections: List<Correction>,
) {
  expect fields_that_may_be(:null, "deal", json.encode(deal)).all(field => field == "cap")
  expect fields_that_may_be(:null, "signed", json.encode(signed))
    .all(field => field is "cap" | "canceled")
  expect fields_that_may_be(:null, "corrections", json.encode(corrections)).is_empty()
}

test "a signed file can still have null for no cap, and for not canceled" {
  expect fields_that_may_be(:null, "signed", signed_with(example_deal))
    == Set.of<Text>(["cap", "canceled"])
}

test "a signed deal that's null is refused" with scenarios {
  expect_refusal("signed", signed_with("null"), `signed: "deal": is null`)
}

test "a corrected figure that's null is refused" with scenarios {
  figure = each("refunds", "sales", "attendance")
  expect_refusal(
    "corrections",
    `[{"type": "takings", "performance": "sat", "FIGURE": null}]`.replace("FIGURE", figure),
    "corrections: correction 1: \"{figure}\": is null",
  )
}

// With a default for "paid_to_company", say, a file without it would pay for the whole run again.
// A whole category, performance or bill isn't a field, but the example's names look like them.
test "only the optional fields can be left out" {
  expect fields_that_may_be(:left_out, "deal", example_deal)
    == Set.of<Text>(["bonuses", "stagehands", "marketing", "ticketing"])
  expect fields_that_may_be(:left_out, "signed", example_signed)
    == Set.of<Text>(["refunds", "canceled", "fri", "sat", "sun", "crew", "radio", "fees"])
  expect fields_that_may_be(:left_out, "signed", signed_with(example_deal))
    == fields_that_may_be(:left_out, "signed", example_signed)
      .union(fields_that_may_be(:left_out, "deal", example_deal))
      .union(Set.of<Text>(["deal"]))
  expect fields_that_may_be(:left_out, "corrections", example_corrections)
    == Set.of<Text>(["refunds", "attendance"])

  played = `{"type": "played", "performance": "sun", "attendance": 598}`
  expect fields_that_may_be(:left_out, "corrections", "[{played}]").is_empty()
}

test "any number that's negative is refused with its range" (
  signed: Signed,
  corrections: List<Correction>,
) {
  in_signed = reasons_against_negatives("signed", json.encode(signed))
  in_corrections = reasons_against_negatives("corrections", json.encode(corrections))
  for reason in in_signed + in_corrections {
    expect reason.starts_with("must be 0 to ") or reason.starts_with("must be at least ")
  }
}

test "an amount may be written in quotes" {
  expect read_deal(deal_with_minimum(`"25"`)).minimum() == 25
}

test "a percentage of 1 is 1%" with scenarios {
  deal = example_deal.replace(`"share": 70`, `"share": 1`)
  with_example(() => {
    write_file("deal", deal)
    write_file("signed", signed_with(deal))
    expect printed_json("deal signed corrections").before.share == 380  // of 38,000
  })
}

test "a payment that's out of range is refused with the range" with scenarios {
  expect_refusal(
    "signed",
    example_signed.replace("26600.00", each("-1", "-0.01", "20000000000000000.01")),
    `signed: "paid_to_company": must be 0 to 20000000000000000`,
  )
}

test "a minimum that isn't an amount is refused" with scenarios {
  (minimum, reason) = each(
    ("-0.01", "must be 0 to 10000000000000000"),
    ("10000000000000000.01", "must be 0 to 10000000000000000"),
    ("25.001", "must have at most 2 digits after the point"),
    ("null", "is null"),
  )
  expect_refusal("deal", deal_with_minimum(minimum), "deal: \"minimum_payment\": {reason}")
}

test "a bill that's listed twice is refused" with scenarios {
  expect_refusal(
    "signed",
    example_signed.replace(`"radio"`, `"crew"`),
    `signed: "books.bills.crew, line 11": appears twice`,
  )
}

test "a bad deal is refused" with scenarios {
  (good, bad, message) = each(
    (
      `"cap": 6000`,
      `"cpa": 6000`,
      `deal: "expenses.stagehands.cpa": line 11: cpa isn't allowed here. Did you mean cap?`,
    ),
    (
      `"cap": 6000.00`,
      "",
      `deal: "expenses.stagehands, line 11": must have a "cap", or "cap": null for none`,
    ),
    (`"share": 70`, `"share": 100.01`, `deal: "share": must be 0 to 100`),
    ("30000.00", "30000.001", `deal: "guarantee": must have at most 2 digits after the point`),
    ("30000.00", "-1", `deal: "guarantee": must be 0 to 10000000000000000`),
    ("2026-03-22", "2026-02-30", `deal: "expense_deadline": must be a date, such as 2026-01-02`),
    (`"performances": 3`, `"performances": 0`, `deal: "performances": must be at least 1`),
    (
      `"performances": 3`,
      `"performances": 4`,
      "in the signed settlement, the deal schedules 4 performances, but the books list 3, counting canceled ones",
    ),
    (
      `"marketing"`,
      `"posters"`,
      `in the signed settlement, bill "radio" is for "marketing", which isn't one of the deal's expenses`,
    ),
  )
  expect_refusal("deal", example_deal.replace(good, bad), message)
}

test "a caller of the library is told of a misspelled figure" {
  misspelled = `[{"type": "takings", "performance": "fri", "sales": 21000, "refund": 400}]`
  expect library_refusal("corrections", misspelled) is some(explanation)
    and explanation.ends_with("refund isn't allowed here. Did you mean refunds?")
}

test "the library accepts and refuses a file just as the command does" with scenarios {
  (file, contents) = full_files()[each(0..3)]
  how = each(Spoiled.all)
  with_example(() => {
    for (_, document) in with_each_field(how, json.parse(contents).tree()) {
      expect_library_to_agree(file, json.pretty(document.json()))
    }
  })
}
