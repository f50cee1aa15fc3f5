// A figure that's written with more than two decimals is refused.
import json { Json }
import server/scenarios
import ./books { Performance }
import ./corrections { Correction, NewBill, NewTakings }
import ./deal { Category, Deal }
import ./example_files { example_deal, new_sales_json }
import ./main { expect_refusal }
import ./reading { ReadError, read_corrections, read_deal, read_signed }
import ./reopening { Signed }
import ./samples { bill, march, sample_books, sample_deal }

// One line for each field, with every amount and percentage written as in 21.00.
fn lines_of<T: Json + Owned>(value: T) -> List<Text> {
  json.pretty(json.encode(value)).lines().map(line => Text(line))
}

type Zeros = Int where 0 <= it <= 3
type Form = plain | exponent | quoted | escaped

// Returns none unless the line has an amount or a percentage.
fn with_figure_rewritten(line: Str, zeros: Zeros, form: Form) -> Text? {
  (start, last_word) = line.trim_suffix(",").cut_last(' ')
  figure = try last_word
  if figure.ends_with("\"") or not figure.has('.') { return none }

  padded = figure + "0".repeat(zeros)
  written = match form {
    :plain => padded
    :exponent => "{padded}e0"
    :quoted => json.quote(padded)
    :escaped => json.quote(padded).replace("0", `\u0030`).replace(".", `\u002e`)
  }

  "{start} {written}{if line.ends_with(",") { "," } else { "" }}"
}

fn expect_two_decimals_at_most<T: Json + Owned + Equal>(
  value: T,
  zeros: Zeros,
  form: Form,
  reader: fn([u8]) -> T fails ReadError,
) {
  lines = lines_of(value)
  for at, line in lines {
    var changed = copy lines
    changed[at] = with_figure_rewritten(line, zeros, form) else continue
    if zeros == 0 {
      expect reader(changed.join("\n")) == value
    } else {
      expect reader(changed.join("\n")) fails ReadError { explanation }
        and explanation.ends_with(": must have at most 2 digits after the point")
    }
  }
}

test "any amount or percentage is read with two decimals, and refused with more" (
  deal: Deal,
  signed: Signed,
  corrections: List<Correction>,
  zeros: Zeros,
  form: Form,
) {
  expect_two_decimals_at_most(deal, zeros, form, read_deal)
  expect_two_decimals_at_most(signed, zeros, form, read_signed)
  expect_two_decimals_at_most(corrections, zeros, form, read_corrections)
}

test "a figure may have fewer decimals, or an exponent" {
  sales = each("21", "21.0", "21.00", `"21"`, `"21.0"`, "2.1e1", "2100e-2", "0.21E+002")
  contents = `[{"type": "takings", "performance": "fri", "sales": ` + sales + "}]"
  expect read_corrections(contents) == [:takings(NewTakings { performance: "fri", sales: 21 })]
}

test "a name that looks like a figure is just a name" {
  name = each("21.000", "v1.2345", `": 21.000, "`, `21.000\`)
  deal = Deal {
    ..sample_deal(),
    show: name,
    company: name,
    venue: name,
    expenses: Map.of_pairs([(Text(name), Category { cap: 21 })]),
  }

  var signed = Signed { paid_to_company: 21, books: sample_books(), deal }
  signed.books.performances[name] = Performance { sales: 21, attendance: 21 }
  signed.books.bills[name] = bill(name, 21, 8)
  corrections: List<Correction> = [
    :takings(NewTakings { performance: name, sales: 21 }),
    :new_bill(NewBill { bill: name, category: name, amount: 21, submitted: march(8) }),
  ]

  zeros = each(0, 1)
  expect_two_decimals_at_most(deal, zeros, :quoted, read_deal)
  expect_two_decimals_at_most(signed, zeros, :quoted, read_signed)
  expect_two_decimals_at_most(corrections, zeros, :quoted, read_corrections)
}

test "sales with a dot between thousands are refused" with scenarios {
  expect_refusal(
    "corrections",
    "[{new_sales_json("fri", "21.000")}]",
    `corrections: correction 1: "sales": must have at most 2 digits after the point`,
  )
}

test "a guarantee in quotes with a dot between thousands is refused" with scenarios {
  expect_refusal(
    "deal",
    example_deal.replace("30000.00", `"30.000"`),
    `deal: "guarantee": must have at most 2 digits after the point`,
  )
}
