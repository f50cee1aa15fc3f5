// Writes a reopening as a statement for both parties to read and sign.

pub module

import unicode
import ./deal { Deal }
import ./expenses { CategorySplit }
import ./money { Usd, dollars }
import ./reopening { Payment, Reopening }

type Row = List<Text>

pub fn statement(reopened: Reopening) -> Text {
  deal = reopened.deal()
  heading: List<Row> = [["", "Signed", "Revised", "Change"]]
  comparison =
    heading + basis_rows(deal, reopened) + company_rows(deal, reopened) + venue_rows(deal, reopened)

  var sections: List<Text> = [line("Supplemental settlement: {deal.show}"), columns(comparison)]
  if not deal.expenses.is_empty() { sections.push(columns(expense_rows(deal, reopened))) }
  sections.push(line(payment_sentence(deal, reopened.payment)))
  sections.join("\n")
}

fn basis_rows(deal: Deal, reopened: Reopening) -> List<Row> {
  Reopening { before, after, .. } = reopened
  [
    amounts(
      "Takings after allowed expenses",
      before.takings - before.expenses.total.allowed,
      after.takings - after.expenses.total.allowed,
    ),
    amounts("Share at {deal.share.text().without_trailing_zeros()}%", before.share, after.share),
    amounts("Surviving guarantee", before.guarantee, after.guarantee),
    ["Payment basis", before.basis.name, after.basis.name],
    [
      "Attendance",
      before.attendance.with_commas(),
      after.attendance.with_commas(),
      (after.attendance - before.attendance).with_commas(),
    ],
  ]
}

fn company_rows(deal: Deal, reopened: Reopening) -> List<Row> {
  Reopening { before, after, company, underpaid_at_signing, .. } = reopened
  var rows: List<Row> = [
    [],
    [deal.company],
    amounts("  Fee", before.company - before.bonuses, after.company - after.bonuses),
    amounts("  Attendance bonuses", before.bonuses, after.bonuses),
  ]

  if underpaid_at_signing != 0 {
    label = if underpaid_at_signing > 0 {
      "  Underpaid at signing"
    } else {
      "  Overpaid at signing"
    }

    rows.push(amounts(label, -underpaid_at_signing, 0))
  }

  rows.push(amounts("  Company's payout", company.signed, company.revised))
  rows
}

fn venue_rows(deal: Deal, reopened: Reopening) -> List<Row> {
  Reopening { before, after, company, venue, .. } = reopened
  (was, now) = (before.expenses.total, after.expenses.total)
  [
    [],
    [deal.venue],
    amounts("  Takings", before.takings, after.takings),
    deduction("  Allowed expenses", was.allowed, now.allowed),
    deduction("  Expenses above their caps", was.over_cap, now.over_cap),
    deduction("  Late expenses", was.late, now.late),
    deduction("  Company's payout", company.signed, company.revised),
    amounts("  Venue's share", venue.signed, venue.revised),
  ]
}

fn expense_rows(deal: Deal, reopened: Reopening) -> List<Row> {
  var rows: List<Row> = [["Revised expenses", "Cap", "Billed", "Allowed", "Above cap", "Late"]]
  for CategorySplit { category, split } in reopened.after.expenses.by_category {
    cap = if deal.expenses[category].cap is some(amount) { dollars(amount) } else { "none" }
    figures: List<Usd> = [split.billed(), split.allowed, split.over_cap, split.late]
    rows.push(["  {category}", cap] + figures.map(dollars))
  }

  rows
}

fn payment_sentence(deal: Deal, payment: Payment) -> Text {
  match payment {
    :nothing => "No payment is due between {deal.venue} and {deal.company}."
    :venue_pays(amount) => "{deal.venue} pays {deal.company} {dollars(amount)}."
    :company_repays(amount) => "{deal.company} repays {deal.venue} {dollars(amount)}."
  }
}

fn amounts(label: Str, before: Usd, after: Usd) -> Row {
  [label, dollars(before), dollars(after), dollars(after - before)]
}

fn deduction(label: Str, before: Usd, after: Usd) -> Row { amounts(label, -before, -after) }

fn columns(rows: [Row]) -> Text {
  unicode.format_table(rows, [:left, :right, :right, :right, :right, :right])
}

// This is a table of one cell, so that a name reads here as it does in the columns, and a line
// break in one can't add a line to the statement.
fn line(text: Str) -> Text { columns([[text]]) }
