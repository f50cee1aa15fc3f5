// Compares whole reopenings with a slow model that's written from the README's words. It counts in
// cents, and calls nothing of the library's. The figures are small, so that caps, thresholds and
// ties come up often.
import ./books { Bill, Books, Performance }
import ./corrections { Canceled, Correction, NewBill, NewTakings, Played, ReducedBill }
import ./deal { Bonus, CancellationTerms, Category, Cause, Deal }
import ./money { Percent, Usd }
import ./reopening { Payment, Signed, reopen }
import ./samples { march, sample_deal }

type Cents = Int where 0 <= it <= 60
type Seats = Int where 0 <= it <= 5
type Day = Int where 1 <= it <= 3  // The deadline is day 2.
type Kind = crew | ads
type Slot = Int where 0 <= it <= 2

data Terms {
  guarantee: Cents,
  share: Percent,
  cancellation: CancellationTerms,
  caps: [Cents?; 2],
  bonuses: [(Seats, Cents); 2],
}

data Night { kept: Cents, refunds: Cents, seats: Seats, canceled: Cause? }
data Invoice { kind: Kind, cents: Cents, day: Day }
data Run { nights: [Night; 3], invoices: List<Invoice> }

type Step =
  | recount(Slot, kept: Cents, refunds: Cents)
  | cancel(Slot, Cause)
  | play(Slot, Seats)
  | invoice(Invoice)
  | halve(Slot)

// Returns the company's payout and the venue's share.
fn model_shares(terms: Terms, run: Run) -> (Int, Int) {
  var takings = 0, seats = 0, surviving = 0
  for night in run.nights {
    takings += night.kept
    if night.canceled is none { seats += night.seats }
    surviving += terms.guarantee * match night.canceled {
      none => 10_000
      some(:venue) => terms.cancellation.venue.units
      some(:company) => terms.cancellation.company.units
      some(:force_majeure) => terms.cancellation.force_majeure.units
    }
  }

  // Each bill is taken a cent at a time, until its cap is full.
  var deducted = [0, 0], billed = 0
  for invoice in run.invoices {
    kind = Int(invoice.kind)
    for _ in 0..invoice.cents {
      billed += 1
      if invoice.day <= 2 and terms.caps[kind] != deducted[kind] { deducted[kind] += 1 }
    }
  }

  // The fee rises until it covers the guarantee, and is less than half a cent short of the share.
  exact_share = (takings - deducted.sum()) * terms.share.units
  var company = 0
  while company * 30_000 < surviving or company * 10_000 + 5_000 <= exact_share { company += 1 }
  for (threshold, cents) in terms.bonuses {
    if seats >= threshold { company += cents }
  }

  (company, takings - billed - company)
}

fn real_deal(terms: Terms) -> Deal {
  Deal {
    ..sample_deal(),
    guarantee: Usd.units(terms.guarantee),
    share: terms.share,
    cancellation: terms.cancellation,
    expense_deadline: march(2),
    expenses: Map.of(Kind.all, kind => (Text(kind.name), real_category(terms.caps[Int(kind)]))),
    bonuses: terms.bonuses.map(((seats, cents)) => Bonus {
      attendance: seats,
      amount: Usd.units(cents),
    }),
  }
}

fn real_category(cap: Cents?) -> Category {
  if cap is some(cents) { Category { cap: Usd.units(cents) } } else { Category { cap: none } }
}

fn real_books(run: Run) -> Books {
  var books = Books { performances: Map(), bills: Map() }
  for at, night in run.nights {
    books.performances["{at}"] = Performance {
      sales: Usd.units(night.kept + night.refunds),
      refunds: Usd.units(night.refunds),
      attendance: night.seats,
      canceled: night.canceled,
    }
  }

  for at, Invoice { kind, cents, day } in run.invoices {
    books.bills["{at}"] = Bill {
      category: kind.name,
      amount: Usd.units(cents),
      submitted: march(day),
    }
  }

  books
}

// Takes the step in the model, and returns the correction that says the same.
fn take_step(edit run: Run, step: Step) -> Correction? {
  match step {
    :recount(at, kept, refunds) => {
      run.nights[at] = Night { ..run.nights[at], kept, refunds }
      sales = Usd.units(kept + refunds)
      :takings(NewTakings { performance: "{at}", sales, refunds: Usd.units(refunds) })
    }
    :cancel(at, cause) => {
      run.nights[at].canceled = cause
      :canceled(Canceled { performance: "{at}", cause })
    }
    :play(at, seats) => {
      run.nights[at] = Night { ..run.nights[at], seats, canceled: none }
      :played(Played { performance: "{at}", attendance: seats })
    }
    :invoice(invoice) => {
      bill = "{run.invoices.size}"
      run.invoices.push(invoice)
      amount = Usd.units(invoice.cents)
      :new_bill(NewBill {
        bill,
        category: invoice.kind.name,
        amount,
        submitted: march(invoice.day),
      })
    }
    :halve(at) => {
      edit invoice = run.invoices.get(at) else return none
      invoice.cents /= 2
      :reduced_bill(ReducedBill { bill: "{at}", amount: Usd.units(invoice.cents) })
    }
  }
}

test "a series of reopenings agrees with the model" (
  terms: Terms,
  closing_night: Run,
  first_payment: Cents,
  rounds: [List<Step>; 2],
) {
  deal = real_deal(terms)
  var run = closing_night, paid = Int(first_payment)
  var signed = Signed { paid_to_company: Usd.units(paid), books: real_books(run) }
  for steps in rounds {
    (company_before, venue_before) = model_shares(terms, run)
    corrections = steps.filter_map(step => take_step(edit run, step))
    (company, venue) = model_shares(terms, run)

    reopened = reopen(deal, signed, corrections)
    expect (reopened.company.revised.units, reopened.venue.revised.units) == (company, venue)
    expect reopened.underpaid_at_signing.units == company_before - paid
    expect reopened.venue.signed.units == company_before + venue_before - paid
    expect reopened.to_sign.books == real_books(run)

    match reopened.payment {
      :nothing => {}
      :venue_pays(amount) => {
        expect amount > 0
        paid += amount.units
      }
      :company_repays(amount) => {
        expect amount > 0
        paid -= amount.units
      }
    }

    expect paid == company
    signed = reopened.to_sign
  }
}
