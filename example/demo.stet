// Calls the library directly: settles a one-night show, and then reopens it for more refunds.
import time
import /src/books { Books, Performance }
import /src/corrections { NewTakings }
import /src/deal { CancellationTerms, Deal }
import /src/reopening { Signed, reopen }
import /src/settlement { settle }
import /src/statement { statement }

fn demo() -> Text {
  deal = Deal {
    show: "Giselle",
    company: "Northern Ballet Tour",
    venue: "Harbor Arts Center",
    performances: 1,
    guarantee: 5_000,
    share: 60,
    cancellation: CancellationTerms { venue: 100, company: 0, force_majeure: 50 },
    expense_deadline: time.Date.of(2026, 3, 22) else panic("that's a date"),
    expenses: Map(),
  }

  night = Performance { sales: 10_000, attendance: 250 }
  books = Books { performances: Map.of_pairs([("gala", night)]), bills: Map() }
  signed = Signed { paid_to_company: settle(deal, books).company, books }

  // The share falls from 6,000 to 4,200, but the company keeps its guarantee.
  reopened = reopen(deal, signed, [:takings(NewTakings { performance: "gala", refunds: 3_000 })])
  statement(reopened)
}

expect demo().ends_with("Northern Ballet Tour repays Harbor Arts Center 1,000.00.\n")

fn main() { Console.print(demo().trim_end()) }
