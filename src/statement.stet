// Writes a reopening as a statement for both parties to read and sign.

pub module

import unicode
import ./books { Books }
import ./deal { Cause, Deal }
import ./expenses { BillSplit, CategorySplit }
import ./itemized { Effect, Itemized }
import ./money { Usd, dollars }
import ./payment { Payment }
import ./reopening { Reopening }
import ./revisions { Figure }
import ./settlement { Basis, Totals }

type Row = List<Text>

pub fn statement(reopened: Reopening) -> Text { statement_with(reopened, []) }

// The statement, with tables of the performances, the bills and what each correction did.
pub fn itemized_statement(itemized: Itemized) -> Text {
  var tables: List<Text> = [columns(performance_rows(itemized.reopening.to_sign.books))]
  if not itemized.bills.is_empty() { tables.push(columns(bill_rows(itemized.bills))) }
  tables.push(columns(correction_rows(itemized)))
  statement_with(itemized.reopening, tables)
}

// The tables go before the last sentence.
fn statement_with(reopened: Reopening, take tables: List<Text>) -> Text {
  deal = reopened.deal()
  heading: List<Row> = [["", "Signed", "Revised", "Change"]]
  comparison =
    heading + basis_rows(deal, reopened) + company_rows(deal, reopened) + venue_rows(deal, reopened)

  var sections: List<Text> = [line("Supplemental settlement: {deal.show}"), columns(comparison)]
  if not deal.expenses.is_empty() { sections.push(columns(expense_rows(deal, reopened))) }
  sections.append(tables)
  sections.push(line(payment_sentence(deal, reopened.payment)))
  sections.join("\n")
}

fn basis_rows(deal: Deal, reopened: Reopening) -> List<Row> {
  Reopening { before, after, .. } = reopened
  [
    amounts(
      "Takings after allowed expenses",
      before.takings - before.expenses.total.allowed,
      after.takings - after.expenses.total.allowed,
    ),
    amounts("Share at {deal.share.text().without_trailing_zeros()}%", before.share, after.share),
    amounts("Surviving guarantee", before.guarantee, after.guarantee),
    ["Payment basis", before.basis.name, after.basis.name],
    [
      "Attendance",
      before.attendance.with_commas(),
      after.attendance.with_commas(),
      (after.attendance - before.attendance).with_commas(),
    ],
  ]
}

fn company_rows(deal: Deal, reopened: Reopening) -> List<Row> {
  Reopening { before, after, company, underpaid_at_signing, .. } = reopened
  var rows: List<Row> = [
    [],
    [deal.company],
    amounts("  Fee", before.company - before.bonuses, after.company - after.bonuses),
    amounts("  Attendance bonuses", before.bonuses, after.bonuses),
  ]

  if underpaid_at_signing != 0 {
    rows.push(amounts(signing_label(underpaid_at_signing), -underpaid_at_signing, 0))
  }

  rows.push(amounts("  Company's payout", company.signed, company.revised))
  rows
}

fn signing_label(underpaid: Usd) -> Str {
  if underpaid > 0 { "  Underpaid at signing" } else { "  Overpaid at signing" }
}

fn venue_rows(deal: Deal, reopened: Reopening) -> List<Row> {
  Reopening { before, after, company, venue, .. } = reopened
  (was, now) = (before.expenses.total, after.expenses.total)
  [
    [],
    [deal.venue],
    amounts("  Takings", before.takings, after.takings),
    deduction("  Allowed expenses", was.allowed, now.allowed),
    deduction("  Expenses above their caps", was.over_cap, now.over_cap),
    deduction("  Late expenses", was.late, now.late),
    deduction("  Company's payout", company.signed, company.revised),
    amounts("  Venue's share", venue.signed, venue.revised),
  ]
}

fn expense_rows(deal: Deal, reopened: Reopening) -> List<Row> {
  var rows: List<Row> = [["Revised expenses", "Cap", "Billed", "Allowed", "Above cap", "Late"]]
  for CategorySplit { category, split } in reopened.after.expenses.by_category {
    cap = if deal.expenses[category].cap is some(amount) { dollars(amount) } else { "none" }
    figures: List<Usd> = [split.billed(), split.allowed, split.over_cap, split.late]
    rows.push(["  {category}", cap] + figures.map(dollars))
  }

  rows
}

fn performance_rows(books: Books) -> List<Row> {
  var rows: List<Row> = [
    ["Revised performances", "Sales", "Refunds", "Takings", "Attendance", "Cancellation"],
  ]
  for name, night in books.performances {
    attendance = if night.canceled is none { night.attendance } else { 0 }
    rows.push([
      "  {name}",
      dollars(night.sales),
      dollars(night.refunds),
      dollars(night.sales - night.refunds),
      attendance.with_commas(),
      cause_text(night.canceled),
    ])
  }

  rows
}

fn cause_text(canceled: Cause?) -> Text { canceled?.name else "none" }

fn bill_rows(bills: [BillSplit]) -> List<Row> {
  var rows: List<Row> = [
    ["Revised bills", "Category", "Submitted", "Billed", "Allowed", "Above cap", "Late"],
  ]
  for BillSplit { name, bill, split } in bills {
    figures: List<Usd> = [bill.amount, split.allowed, split.over_cap, split.late]
    rows.push(["  {name}", bill.category, "{bill.submitted}"] + figures.map(dollars))
  }

  rows
}

fn correction_rows(itemized: Itemized) -> List<Row> {
  Reopening { before, after, company, venue, underpaid_at_signing, .. } = itemized.reopening
  var rows: List<Row> = [
    ["Corrections", "Takings", "Bills", "Company", "Venue", "Basis"],
    with_figures(
      "  As signed",
      [before.takings, before.expenses.total.billed(), company.signed, venue.signed],
      before.basis,
    ),
  ]

  if underpaid_at_signing != 0 {
    moved: List<Usd> = [0, 0, underpaid_at_signing, -underpaid_at_signing]
    rows.push(with_figures(signing_label(underpaid_at_signing), moved, before.basis))
  }

  for Effect { step, was, now } in itemized.effects {
    for number in step.first..step.last { rows.push([correction_label(itemized, number)]) }
    changes = [step.takings, step.bills, step.company, step.venue]
    rows.push(with_figures(correction_label(itemized, step.last), changes, step.basis))
    if step.first < step.last { rows.push(["     counted from correction {step.first}"]) }
    rows.append(changed_total_rows(was, now))
  }

  revised: List<Usd> = [
    after.takings,
    after.expenses.total.billed(),
    company.revised,
    venue.revised,
  ]
  rows.push(with_figures("  Revised", revised, after.basis))
  rows
}

fn with_figures(label: Str, figures: [Usd], basis: Basis) -> Row {
  [Text(label)] + figures.map(dollars) + [basis.name]
}

// `number` counts from 1.
fn correction_label(itemized: Itemized, number: Int) -> Text {
  revision = itemized.revisions[number - 1]
  "  {number}. {revision.name}: {revision.figures.map(figure_text).join(", ")}"
}

fn figure_text(figure: Figure) -> Text {
  match figure {
    :cancellation(was, now) => "cancellation {cause_text(was)} to {cause_text(now)}"
    :sales(was, now) => from_to("sales", was, now)
    :refunds(was, now) => from_to("refunds", was, now)
    :attendance(was, now) => "attendance {was.with_commas()} to {now.with_commas()}"
    :new_bill(amount) => "new bill {dollars(amount)}"
    :bill(was, now) => from_to("bill", was, now)
  }
}

fn changed_total_rows(was: Totals, now: Totals) -> List<Row> {
  totals = [
    ("guarantee", was.guarantee, now.guarantee),
    ("bonuses", was.bonuses, now.bonuses),
    ("above cap", was.expenses.over_cap, now.expenses.over_cap),
    ("late", was.expenses.late, now.expenses.late),
  ]

  var rows = List<Row>()
  for (label, before, after) in totals {
    if before != after { rows.push(["     {from_to(label, before, after)}"]) }
  }

  rows
}

fn from_to(label: Str, was: Usd, now: Usd) -> Text { "{label} {dollars(was)} to {dollars(now)}" }

fn payment_sentence(deal: Deal, payment: Payment) -> Text {
  match payment {
    :nothing => "No payment is due between {deal.venue} and {deal.company}."
    :venue_pays(amount) => "{deal.venue} pays {deal.company} {dollars(amount)}."
    :company_repays(amount) => "{deal.company} repays {deal.venue} {dollars(amount)}."
    :venue_owes(amount) => carried_sentence(deal.venue, deal.company, amount, deal.minimum())
    :company_owes(amount) => carried_sentence(deal.company, deal.venue, amount, deal.minimum())
  }
}

fn carried_sentence(debtor: Str, creditor: Str, amount: Usd, minimum: Usd) -> Text {
  "{debtor} owes {creditor} {dollars(amount)}, which is carried forward, "
    + "as the minimum payment is {dollars(minimum)}."
}

fn amounts(label: Str, before: Usd, after: Usd) -> Row {
  [label, dollars(before), dollars(after), dollars(after - before)]
}

fn deduction(label: Str, before: Usd, after: Usd) -> Row { amounts(label, -before, -after) }

fn columns(rows: [Row]) -> Text {
  unicode.format_table(rows, [:left, :right, :right, :right, :right, :right, :right])
}

// This is a table of one cell, so that a name reads here as it does in the columns, and a line
// break in one can't add a line to the statement.
fn line(text: Str) -> Text { columns([[text]]) }
