// A deal, its books and some corrections, for the other tests to vary.
import time
import ./books { Bill, Books, Performance }
import ./corrections { Canceled, Correction, NewBill, NewTakings }
import ./deal { Bonus, CancellationTerms, Category, Cause, Deal }
import ./money { Amount }
import ./reopening { Signed }

pub fn march(day: Int) -> time.Date { time.Date.of(2026, 3, day) else panic("not a day in March") }

pub fn sample_deal() -> Deal {
  Deal {
    show: "The Tempest",
    company: "Lantern Players",
    venue: "Harbor Arts Center",
    performances: 3,
    guarantee: 30_000,
    share: 70,
    cancellation: CancellationTerms { venue: 100, company: 0, force_majeure: 50 },
    expense_deadline: march(22),
    expenses: Map.of_pairs([
      ("stagehands", Category { cap: 6_000 }),
      ("marketing", Category { cap: 4_000 }),
      ("ticketing", Category { cap: none }),
    ]),
    bonuses: [Bonus { attendance: 1_000, amount: 1_000 }, Bonus { attendance: 1_500, amount: 500 }],
  }
}

pub fn with_minimum(minimum_payment: Amount) -> Deal { Deal { ..sample_deal(), minimum_payment } }

pub fn bill(category: Str, amount: Amount, day: Int) -> Bill {
  Bill { category, amount, submitted: march(day) }
}

// Takings of 60,000 less expenses of 10,000, so the company's share is 35,000.
pub fn sample_books() -> Books {
  Books {
    performances: Map.of_pairs([
      ("fri", Performance { sales: 20_000, attendance: 400 }),
      ("sat", Performance { sales: 25_500, refunds: 500, attendance: 500 }),
      ("sun", Performance { sales: 15_000, attendance: 300 }),
    ]),
    bills: Map.of_pairs([
      ("crew", bill("stagehands", 5_000, 8)),
      ("radio", bill("marketing", 3_500, 2)),
      ("fees", bill("ticketing", 1_500, 8)),
    ]),
  }
}

// The share and one bonus were paid.
pub fn closing_night() -> Signed { Signed { paid_to_company: 36_000, books: sample_books() } }

pub fn refunds(performance: Str, total: Amount) -> Correction {
  :takings(NewTakings { performance, refunds: total })
}

pub fn canceled(performance: Str, cause: Cause) -> Correction {
  :canceled(Canceled { performance, cause })
}

pub fn overtime(amount: Amount, day: Int, category: Str = "stagehands") -> Correction {
  :new_bill(NewBill { bill: "overtime", category, amount, submitted: march(day) })
}
