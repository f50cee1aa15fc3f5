// No bill is counted twice, under its own name or another spelling of it.
import server/scenarios { write_file }
import ./corrections { Correction, NewBill, corrected }
import ./example_files { example_signed, new_bill_json }
import ./main { expect_refusal, printed_json, with_example }
import ./reopening { reopen }
import ./samples { bill, closing_night, march, overtime, sample_deal }

test "a bill can be added only once" {
  added = overtime(900, 20)
  expect corrected([added]).bills["overtime"] == bill("stagehands", 900, 20)
  expect corrected([added, added]) fails :duplicate_bill("overtime")
}

test "a bill that's entered again with other capitals or spaces is refused" with scenarios {
  name = each("Fees", " FEES ", "fees  ")
  expect_refusal(
    "corrections",
    "[{new_bill_json(name, 1_500)}]",
    "correction 1: bill \"{name}\" is already in the books, as \"fees\"",
  )
}

test "a bill that respells one which the same list added and withdrew is refused" with scenarios {
  withdrawal = `{"type": "reduced_bill", "bill": "INV-104", "amount": 0}`
  expect_refusal(
    "corrections",
    "[{new_bill_json("INV-104", 80)}, {withdrawal}, {new_bill_json("inv-104", 80)}]",
    `correction 3: bill "inv-104" is already in the books, as "INV-104"`,
  )
}

test "a signed file with two spellings of a bill still opens" with scenarios {
  twice = `"Fees": {"category": "ticketing", "amount": 1500, "submitted": "2026-03-08"}, "fees"`
  withdrawal = `{"type": "reduced_bill", "bill": "Fees", "amount": 0}`
  with_example(() => {
    write_file("signed", example_signed.replace(`"fees"`, twice).replace("26600.00", "25550"))
    write_file("corrections", "[{withdrawal}, {new_bill_json("fees 2", 100)}]")
    expect printed_json("deal signed corrections").payment == :venue_pays(980)
  })
}

// Each row holds one invoice's names. No two rows are the same invoice, however alike they look.
const invoices: [[Str; 3]; 8] = [
  ["az fee", "AZ FEE", "aZ Fee"],
  ["az  fee", "AZ  FEE", "Az  fee"],
  ["\taz fee", "\tAZ FEE", "\tAz fee"],
  ["az fee\u{A0}", "AZ FEE\u{A0}", "Az fee\u{A0}"],
  ["café", "CAFé", "Café"],
  ["cafÉ", "CAFÉ", "CafÉ"],
  ["@a", "@A", "@a "],
  ["", " ", "  "],
]

type Invoice = Int where 0 <= it < 8
type Column = Int where 0 <= it < 3
type Spaces = Int where 0 <= it < 3
data Spelling { invoice: Invoice, capitals: Column, before: Spaces, after: Spaces }

fn Spelling.name(self) -> Text {
  " ".repeat(@before) + invoices[@invoice][@capitals] + " ".repeat(@after)
}

test "a new bill is refused just when its invoice is in the books, under any spelling" (
  in_signed: List<Spelling>,
  added: List<Spelling>,
) {
  var signed = closing_night()
  for spelling in in_signed {
    signed.books.bills[spelling.name()] = bill("ticketing", 0, 8)
  }

  var entered = in_signed, corrections = List<Correction>()
  for spelling in added {
    name = spelling.name()
    new = NewBill { bill: name, category: "ticketing", amount: 0, submitted: march(8) }
    longer = corrections + [:new_bill(new)]
    earlier = entered.filter(other => other.invoice == spelling.invoice).map(other => other.name())
    if earlier.first() is some(first) {
      taken = if earlier.has(name) { name } else { first }
      expect reopen(sample_deal(), signed, longer) fails :in_correction(at, refusal)
        and at == corrections.size
        and "{refusal}".contains("\"{taken}\"")
    } else {
      expect reopen(sample_deal(), signed, longer).to_sign.books.bills.keys().last() == name
      corrections = longer
      entered.push(spelling)
    }
  }
}
