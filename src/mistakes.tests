// A refusal of a file leads to the mistake: names as the manager knows them, and places from 1.
import server/scenarios { run_command, write_file }
import ./corrections { Correction }
import ./deal { Bonus }
import ./example_files { example_corrections, example_deal, example_signed, signed_with }
import ./main { expect_refusal, with_example }
import ./reading { Spoiled, expect_library_to_agree, library_refusal, with_each_field }

// Pieces of a name that JSON escapes, that a terminal can't show, or that look like part of a path.
const name_pieces: [Str] = [
  "é",
  "🎭",
  "\"",
  `\`,
  `\u0041`,
  "/",
  "\n",
  "\t",
  "\u{0}",
  "\u{85}",
  "\u{200F}",
  "\u{2028}",
  ".",
  "[0]",
  "*",
  ", line 3",
  "\{\"",
  "]}",
  " ",
  "a name that's long enough to be cut short, if it's twice",
]

type Piece = Int where 0 <= it < 20

// As Python writes it, with an escape for all but the plainest characters.
fn in_escapes(name: Str) -> Text {
  "\"{name.to_utf16().map(unit => `\u` + Int(unit).hex(4)).join("")}\""
}

// How `there's no bill` shows the name.
fn shown_as_unknown_bill(name: Str) -> Text {
  reduction = `{"type": "reduced_bill", "amount": 0, "bill": ` + json.quote(name) + "}"
  write_file("corrections", "[{reduction}]")
  run_command("deal signed corrections").stderr
    .trim_prefix(`reopen: correction 1: there's no bill "`)
    .trim_suffix("\"\n")
}

// The file, the path to an entry, and one of its figures.
table Entry       | file: Str | path: Str            | key: Str    | field: Str {
  category        | "deal"    | "expenses"           | "marketing" | "cap"
  signed_category | "signed"  | "deal.expenses"      | "marketing" | "cap"
  performance     | "signed"  | "books.performances" | "sat"       | "sales"
  bill            | "signed"  | "books.bills"        | "radio"     | "amount"
}

type ShortList<T> = List<T> where it.size <= 4

// Copies of a correction or a bonus that each have one mistake, with the field that has it, if any.
fn with_each_mistake(item: json.Tree) -> List<(Text?, Text)> {
  var copies: List<(Text?, Text)> = [(none, "null"), (none, "[[1]]"), (none, "3")]
  for how in [Spoiled.null, Spoiled.negative] {
    for (field, spoiled) in with_each_field(how, item) { copies.push((field, spoiled.json())) }
  }

  :object(members) = item else panic("it's a record")
  start = item.json().trim_suffix("}")
  for field in members.names + ["x[0]", "é"] {
    copies.push((field, "{start}, {in_escapes(field)}: 1}"))  // It's repeated or unknown.
  }

  for (field, spoiled) in with_each_field(:left_out, item) {
    is_optional =
      item.at("type").as_text() == "takings" and field is "sales" | "refunds" | "attendance"
    if not is_optional { copies.push((field, spoiled.json())) }
  }

  copies
}

// `start` and `end` go around the list, and `place` is what a refusal calls any item of it.
fn expect_counted_from_one(texts: [Text], file: Str, start: Str, end: Str, place: Str) {
  for at, text in texts {
    for (field, mistake) in with_each_mistake(json.parse(text).tree()) {
      list = (texts[..at] + [mistake] + texts[at + 1..]).join(",")
      contents = "{start}[{list}]{end}"
      expected = "{place} {at + 1}: {if field is some(name) { "\"{name}\": " } else { "" }}"
      expect library_refusal(file, contents) is some(explanation)
        and explanation.starts_with(expected)
        and not explanation[expected.size..].has('[')
    }
  }
}

test "a missing cap is reported with its category" with scenarios {
  expect_refusal(
    "deal",
    example_deal.replace(`{ "cap": 4000.00 }`, `{}`),
    `deal: "expenses.marketing, line 12": must have a "cap", or "cap": null for none`,
  )
}

test "a mistake under a name of the manager's choice is reported with that name" with scenarios {
  (file, path) = each(
    ("deal", "expenses.ticketing"),
    ("signed", "deal.expenses.marketing"),
    ("signed", "books.performances.sat"),
    ("signed", "books.bills.radio"),
  )
  name = json.quote(path.split('.').last() else never)
  original = if file == "deal" { Text(example_deal) } else { signed_with(example_deal) }
  (start, rest) = original.cut_text(name + `: {`)
  (_, end) = (rest else panic("the example has that name")).cut('}')
  mistake = each(`{}`, `null`, `3`, `{"other": 1}`, `{"cap": -1, "sales": -1, "amount": -1}`)
  with_example(() => {
    // The reader may give the line of the next token, so that's kept on the same one.
    write_file(file, "{start}{name}: {mistake}{(end else "").trim_start()}")
    refused = run_command("deal signed corrections")
    expect (refused.exit_code, refused.stdout) == (1, "")
    expect refused.stderr.starts_with("reopen: {file}: \"{path}")
    expect refused.stderr.contains("line {start.count("\n") + 1}")
  })
}

test "a refusal shows a bill's name as the manager knows it" with scenarios {
  (written, shown) = each(
    (`caf\u00e9`, "café"),
    (`12\" monitor`, `12" monitor`),
    ("crew\u{200F}", `crew\xe2\x80\x8f`),
  )
  expect_refusal(
    "signed",
    example_signed.replace("crew", written).replace(`"amount": 5000.00`, `"amount": -5`),
    "signed: \"books.bills.{shown}.amount, line 10\": must be 0 to 10000000000000000",
  )
}

test "any name is shown in a file's refusal just as an unknown bill's is" (
  pieces: List<Piece>,
  entry: Entry,
  is_escaped: Bool,
) with scenarios {
  name = pieces.map(piece => Text(name_pieces[piece])).join("")
  written = if is_escaped { in_escapes(name) } else { json.quote(name) }
  original = if entry.file == "deal" { Text(example_deal) } else { signed_with(example_deal) }
  (start, some(rest)) = original.cut_text("\"{entry.key}\": \{") else panic("the example has it")
  (_, some(end)) = rest.cut('}') else panic("the entry ends")
  with_example(() => {
    place = "reopen: {entry.file}: \"{entry.path}.{shown_as_unknown_bill(name)}"
    for (mistake, after_name) in [
      ("\{\"{entry.field}\": -5}", ".{entry.field}, line "),
      (Text(`{"other": 1}`), Text(`.other": line `)),
      (Text("null"), Text(", line ")),
    ] {
      contents = "{start}{written}: {mistake}{end}"
      write_file(entry.file, contents)
      expect run_command("deal signed corrections").stderr.starts_with(place + after_name)
      expect_library_to_agree(entry.file, contents)
    }
  })
}

test "a mistake in the fifth correction is reported as correction 5" with scenarios {
  expect_refusal(
    "corrections",
    example_corrections.replace("240.50", "-240.50"),
    `corrections: correction 5: "amount": must be 0 to 10000000000000000`,
  )
}

test "a mistake in the second bonus is reported as bonus 2" with scenarios {
  deal = example_deal.replace(`"amount": 500.00`, `"amount": 500.000`)
  mistake = `bonus 2: "amount": must have at most 2 digits after the point`
  (file, contents, place) = each(("deal", deal, ""), ("signed", signed_with(deal), `"deal": `))
  expect_refusal(file, contents, "{file}: {place}{mistake}")
}

test "a negative threshold in the signed deal is reported with its bonus" with scenarios {
  expect_refusal(
    "signed",
    signed_with(example_deal.replace("1500", "-1500")),
    `signed: "deal": bonus 2: "attendance": must be at least 0`,
  )
}

test "any mistake in a correction or a bonus is reported with its field, and its place from 1" (
  corrections: ShortList<Correction>,
  bonuses: ShortList<Bonus>,
  has_byte_order_mark: Bool,
) {
  mark = if has_byte_order_mark { "\u{FEFF}" } else { "" }
  correction_texts = corrections.map(correction => json.encode(correction))
  expect_counted_from_one(correction_texts, "corrections", mark, "", "correction")

  bonus_texts =
    bonuses.map(bonus => "\{\"attendance\": {bonus.attendance}, \"amount\": {bonus.amount}}")
  (terms, _) = example_deal.cut_text(`"bonuses"`)
  deal = terms + `"bonuses":`
  expect_counted_from_one(bonus_texts, "deal", mark + deal, "}", "bonus")

  signed = signed_with(deal).trim_suffix("}")
  expect_counted_from_one(bonus_texts, "signed", mark + signed, "}}", `"deal": bonus`)
}

// The reader goes through all of a correction that has no "type", so it may stop inside any value.
test "a mistake inside a list that a correction shouldn't have is still refused" {
  expect library_refusal("corrections", `[{"sales": [1, {"\ud800": 1}]}]`)
    == "correction 1: bonus 2: has half of a surrogate pair"
}

test "a syntax error in a correction is reported by its line and column" with scenarios {
  expect_refusal(
    "corrections",
    example_corrections.replace("240.50", "240,50"),
    "corrections: must be JSON, but has a syntax error at line 6, column 83",
  )
}
