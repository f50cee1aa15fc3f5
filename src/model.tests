// Compares whole reopenings with a slow model that's written from the README's words. It counts in
// cents, and calls nothing of the library's. The figures are small, so that caps, thresholds and
// ties come up often.
import ./books { Bill, Books, Performance }
import ./corrections { Canceled, Correction, NewBill, NewTakings, Played, ReducedBill }
import ./deal { Bonus, CancellationTerms, Category, Cause, Deal }
import ./itemized { itemize }
import ./money { Percent, Usd }
import ./reopening { Payment, Signed, reopen }
import ./samples { march, sample_deal }
import ./statement { itemized_statement, single_spaced, statement }

type Cents = Int where 0 <= it <= 60
type Seats = Int where 0 <= it <= 5
type Day = Int where 1 <= it <= 3  // The deadline is day 2.
type Kind = crew | ads
type Slot = Int where 0 <= it <= 2

data Terms {
  guarantee: Cents,
  share: Percent,
  cancellation: CancellationTerms,
  caps: [Cents?; 2],
  bonuses: [(Seats, Cents); 2],
  minimum: Cents?,
}

data Night { kept: Cents, refunds: Cents, seats: Seats, canceled: Cause? }
data Invoice { kind: Kind, cents: Cents, day: Day }
data Run { nights: [Night; 3], invoices: List<Invoice> }

type Step =
  | recount(Slot, kept: Cents, refunds: Cents)
  | count_heads(Slot, Seats)
  | cancel(Slot, Cause)
  | play(Slot, Seats)
  | invoice(Invoice)
  | halve(Slot)

// The arrays have a total for each Kind of bill.
data Figures {
  takings: Int,
  deducted: [Int; 2],
  over_cap: [Int; 2],
  late: [Int; 2],
  seats: Int,
  guarantee: Int,
  share: Int,
  bonuses: Int,
  company: Int,
  venue: Int,
}

fn model_figures(terms: Terms, run: Run) -> Figures {
  var takings = 0, seats = 0, surviving = 0
  for night in run.nights {
    takings += night.kept
    if night.canceled is none { seats += night.seats }
    surviving += terms.guarantee * match night.canceled {
      none => 10_000
      some(:venue) => terms.cancellation.venue.units
      some(:company) => terms.cancellation.company.units
      some(:force_majeure) => terms.cancellation.force_majeure.units
    }
  }

  // Each bill is taken a cent at a time, until its cap is full.
  var deducted = [0, 0], over_cap = [0, 0], late = [0, 0], billed = 0
  for invoice in run.invoices {
    kind = Int(invoice.kind)
    for _ in 0..invoice.cents {
      billed += 1
      if invoice.day > 2 {
        late[kind] += 1
      } else if terms.caps[kind] == deducted[kind] {
        over_cap[kind] += 1
      } else {
        deducted[kind] += 1
      }
    }
  }

  // One rises until it covers the guarantee, and one until it's under half a cent from the share.
  exact_share = (takings - deducted.sum()) * terms.share.units
  var guarantee = 0, share = 0, bonuses = 0
  while guarantee * 30_000 < surviving { guarantee += 1 }
  while share * 10_000 + 5_000 <= exact_share { share += 1 }
  for (threshold, cents) in terms.bonuses {
    if seats >= threshold { bonuses += cents }
  }

  company = max(guarantee, share) + bonuses
  venue = takings - billed - company
  Figures { takings, deducted, over_cap, late, seats, guarantee, share, bonuses, company, venue }
}

// A balance that isn't zero and is under the minimum waits, unless the guarantee is still unpaid.
fn is_carried(terms: Terms, now: Figures, paid: Int) -> Bool {
  minimum = terms.minimum else return false
  if paid < now.guarantee { return false }
  1 <= (now.company - paid).abs() < minimum
}

// The statement's lines that aren't blank, with single spaces between the columns.
fn model_statement(terms: Terms, was: Figures, now: Figures, paid: Int) -> List<Text> {
  percent = dollars(terms.share.units).trim_suffix("0").trim_suffix(".0")
  var lines: List<Text> = [
    "Supplemental settlement: The Tempest",
    "Signed Revised Change",
    row(
      "Takings after allowed expenses",
      was.takings - was.deducted.sum(),
      now.takings - now.deducted.sum(),
    ),
    row("Share at {percent}%", was.share, now.share),
    row("Surviving guarantee", was.guarantee, now.guarantee),
    "Payment basis {basis(was)} {basis(now)}",
    "Attendance {was.seats} {now.seats} {now.seats - was.seats}",
    "Lantern Players",
    row("Fee", max(was.guarantee, was.share), max(now.guarantee, now.share)),
    row("Attendance bonuses", was.bonuses, now.bonuses),
  ]

  if paid < was.company {
    lines.push(row("Underpaid at signing", paid - was.company, 0))
  }

  if paid > was.company {
    lines.push(row("Overpaid at signing", paid - was.company, 0))
  }

  lines.append([
    row("Company's payout", paid, now.company),
    "Harbor Arts Center",
    row("Takings", was.takings, now.takings),
    row("Allowed expenses", -was.deducted.sum(), -now.deducted.sum()),
    row("Expenses above their caps", -was.over_cap.sum(), -now.over_cap.sum()),
    row("Late expenses", -was.late.sum(), -now.late.sum()),
    row("Company's payout", -paid, -now.company),
    row("Venue's share", was.venue + was.company - paid, now.venue),
    "Revised expenses Cap Billed Allowed Above cap Late",
  ])

  for at, kind in Kind.all {
    cap = if terms.caps[at] is some(cents) { dollars(cents) } else { "none" }
    parts = [now.deducted[at], now.over_cap[at], now.late[at]]
    lines.push("{kind.name} {cap} {dollars(parts.sum())} {parts.map(dollars).join(" ")}")
  }

  owed = "{dollars((now.company - paid).abs())}, which is carried forward, "
    + "as the minimum payment is {dollars(terms.minimum else 0)}."
  lines.push(
    if is_carried(terms, now, paid) and paid < now.company {
      "Harbor Arts Center owes Lantern Players {owed}"
    } else if is_carried(terms, now, paid) {
      "Lantern Players owes Harbor Arts Center {owed}"
    } else if paid < now.company {
      "Harbor Arts Center pays Lantern Players {dollars(now.company - paid)}."
    } else if paid > now.company {
      "Lantern Players repays Harbor Arts Center {dollars(paid - now.company)}."
    } else {
      "No payment is due between Harbor Arts Center and Lantern Players."
    }
  )

  lines
}

fn basis(figures: Figures) -> Text {
  if figures.share > figures.guarantee { "share" } else { "guarantee" }
}

fn row(label: Str, was: Int, now: Int) -> Text {
  "{label} {dollars(was)} {dollars(now)} {dollars(now - was)}"
}

fn dollars(cents: Int) -> Text {
  sign = if cents < 0 { "-" } else { "" }
  "{sign}{(cents.abs() / 100).with_commas()}.{(cents.abs() % 100).zero_pad(2)}"
}

fn real_deal(terms: Terms) -> Deal {
  Deal {
    ..sample_deal(),
    guarantee: Usd.units(terms.guarantee),
    share: terms.share,
    cancellation: terms.cancellation,
    expense_deadline: march(2),
    expenses: Map.of(Kind.all, kind => (Text(kind.name), real_category(terms.caps[Int(kind)]))),
    bonuses: terms.bonuses.map(((seats, cents)) => Bonus {
      attendance: seats,
      amount: Usd.units(cents),
    }),
    minimum_payment: Usd.units(terms.minimum else 0),
  }
}

fn real_category(cap: Cents?) -> Category {
  if cap is some(cents) { Category { cap: Usd.units(cents) } } else { Category { cap: none } }
}

fn real_books(run: Run) -> Books {
  var books = Books { performances: Map(), bills: Map() }
  for at, night in run.nights {
    books.performances["{at}"] = Performance {
      sales: Usd.units(night.kept + night.refunds),
      refunds: Usd.units(night.refunds),
      attendance: night.seats,
      canceled: night.canceled,
    }
  }

  for at, Invoice { kind, cents, day } in run.invoices {
    books.bills["{at}"] = Bill {
      category: kind.name,
      amount: Usd.units(cents),
      submitted: march(day),
    }
  }

  books
}

fn head_count(at: Slot, seats: Seats) -> Correction {
  :takings(NewTakings { performance: "{at}", attendance: seats })
}

// Only `play` can give an audience to a night that's canceled.
fn is_refused(run: Run, step: Step) -> Bool {
  step is :count_heads(at, seats) and seats > 0 and run.nights[at].canceled is not none
}

// Takes the step in the model, and returns the correction that says the same.
fn take_step(edit run: Run, step: Step) -> Correction? {
  match step {
    :recount(at, kept, refunds) => {
      run.nights[at] = Night { ..run.nights[at], kept, refunds }
      sales = Usd.units(kept + refunds)
      :takings(NewTakings { performance: "{at}", sales, refunds: Usd.units(refunds) })
    }
    :count_heads(at, seats) => {
      run.nights[at].seats = seats
      head_count(at, seats)
    }
    :cancel(at, cause) => {
      run.nights[at].canceled = cause
      :canceled(Canceled { performance: "{at}", cause })
    }
    :play(at, seats) => {
      run.nights[at] = Night { ..run.nights[at], seats, canceled: none }
      :played(Played { performance: "{at}", attendance: seats })
    }
    :invoice(invoice) => {
      bill = "{run.invoices.size}"
      run.invoices.push(invoice)
      amount = Usd.units(invoice.cents)
      :new_bill(NewBill {
        bill,
        category: invoice.kind.name,
        amount,
        submitted: march(invoice.day),
      })
    }
    :halve(at) => {
      edit invoice = run.invoices.get(at) else return none
      invoice.cents /= 2
      :reduced_bill(ReducedBill { bill: "{at}", amount: Usd.units(invoice.cents) })
    }
  }
}

test "a series of reopenings agrees with the model" (
  terms: Terms,
  closing_night: Run,
  first_payment: Cents,
  rounds: [List<Step>; 3],
  holds_deal: Bool,
) {
  deal = real_deal(terms)
  var run = closing_night, paid = Int(first_payment)
  var signed = Signed { paid_to_company: Usd.units(paid), books: real_books(run) }

  // Without its deal, only the right amount opens. The manager then adds the deal.
  due = model_figures(terms, run).company
  if not holds_deal and paid != due {
    expect reopen(deal, signed, []) fails :unconfirmed_deal(stated, payout)
      and (stated.units, payout.units) == (paid, due)
  }

  if holds_deal or paid != due { signed.deal = deal }

  for steps in rounds {
    was = model_figures(terms, run)
    var corrections = List<Correction>()
    for step in steps {
      if is_refused(run, step) and step is :count_heads(at, seats) {
        expect reopen(deal, signed, corrections + [head_count(at, seats)]) fails :in_correction(
          index,
          :audience_while_canceled(name),
        ) and (index, name) == (corrections.size, "{at}")
      } else if take_step(edit run, step) is some(correction) {
        corrections.push(correction)
      }
    }

    now = model_figures(terms, run)

    reopened = reopen(deal, signed, corrections)
    expect (reopened.company.revised.units, reopened.venue.revised.units)
      == (now.company, now.venue)
    expect reopened.underpaid_at_signing.units == was.company - paid
    expect reopened.venue.signed.units == was.company + was.venue - paid
    expect reopened.to_sign.books == real_books(run)

    printed = single_spaced(statement(reopened))
    expect printed.filter(text => not text.is_empty()) == model_statement(terms, was, now, paid)

    expected_carry = if is_carried(terms, now, paid) { now.company - paid } else { 0 }
    var carried = 0
    match reopened.payment {
      :nothing => {}
      :venue_pays(amount) => {
        expect amount > 0
        paid += amount.units
      }
      :company_repays(amount) => {
        expect amount > 0
        paid -= amount.units
      }
      :venue_owes(amount) => {
        expect amount > 0
        carried = amount.units
      }
      :company_owes(amount) => {
        expect amount > 0
        carried = -amount.units
      }
    }

    expect carried == expected_carry
    expect paid + carried == now.company and paid >= now.guarantee
    expect reopened.to_sign.paid_to_company.units == paid
    signed = reopened.to_sign
  }
}

fn model_performances(run: Run) -> List<Text> {
  var lines: List<Text> = ["Revised performances Sales Refunds Takings Attendance Cancellation"]
  for at, Night { kept, refunds, seats, canceled } in run.nights {
    money = [kept + refunds, refunds, kept].map(dollars).join(" ")
    lines.push("{at} {money} {if canceled is none { seats } else { 0 }} {cause(canceled)}")
  }

  lines
}

fn cause(canceled: Cause?) -> Text { canceled?.name else "none" }

fn model_bills(terms: Terms, run: Run) -> List<Text> {
  if run.invoices.is_empty() { return [] }

  var lines: List<Text> = ["Revised bills Category Submitted Billed Allowed Above cap Late"]
  var deducted = [0, 0]
  for day in 1..=3 {
    for at, invoice in run.invoices {
      if invoice.day != day { continue }
      kind = Int(invoice.kind)
      var allowed = 0, over_cap = 0, late = 0
      for _ in 0..invoice.cents {
        if day > 2 {
          late += 1
        } else if terms.caps[kind] == deducted[kind] {
          over_cap += 1
        } else {
          deducted[kind] += 1
          allowed += 1
        }
      }

      parts = [invoice.cents, allowed, over_cap, late].map(dollars).join(" ")
      lines.push("{at} {invoice.kind.name} 2026-03-0{day} {parts}")
    }
  }

  lines
}

// `over_refund` makes a night's refunds a cent more than its sales, until it's recounted.
type Move = step(Step) | over_refund(Slot)

// The model's corrections so far, and their rows. `shown` is as of the last row with figures.
data Account {
  run: Run,
  shown: Figures,
  over_refunded: [Bool; 3] = [false; 3],
  waiting: Int = 0,  // how many rows since then have only a label
  corrections: List<Correction> = [],
  lines: List<Text> = [],
}

fn Account.refunds(self, at: Slot) -> Int {
  night = @run.nights[at]
  if @over_refunded[at] { night.kept + night.refunds + 1 } else { night.refunds }
}

fn from_to(label: Str, was: Int, now: Int) -> Text { "{label} {dollars(was)} to {dollars(now)}" }

fn Account.label(self, move: Move) -> Text? {
  match move {
    :over_refund(at) => {
      sales = @run.nights[at].kept + @run.nights[at].refunds
      "{at}: {from_to("refunds", @refunds(at), sales + 1)}"
    }
    :step(:recount(at, kept, refunds)) => {
      sales = from_to("sales", @run.nights[at].kept + @run.nights[at].refunds, kept + refunds)
      "{at}: {sales}, {from_to("refunds", @refunds(at), refunds)}"
    }
    :step(:count_heads(at, seats)) => "{at}: attendance {@run.nights[at].seats} to {seats}"
    :step(:cancel(at, now)) => "{at}: cancellation {cause(@run.nights[at].canceled)} to {now.name}"
    :step(:play(at, seats)) => {
      was = @run.nights[at]
      "{at}: cancellation {cause(was.canceled)} to none, attendance {was.seats} to {seats}"
    }
    :step(:invoice(invoice)) => "{@run.invoices.size}: new bill {dollars(invoice.cents)}"
    :step(:halve(at)) => {
      cents = try @run.invoices.get(at)?.cents
      "{at}: {from_to("bill", cents, cents / 2)}"
    }
  }
}

fn Figures.billed(self) -> Int { @deducted.sum() + @over_cap.sum() + @late.sum() }

fn correction_row(label: Str, cents: [Int], now: Figures) -> Text {
  "{label} {cents.map(dollars).join(" ")} {basis(now)}"
}

fn Account.enter(edit self, terms: Terms, move: Move) {
  if move is :step(step) and is_refused(@run, step) { return }
  label = "{@corrections.size + 1}. {@label(move) else return}"
  match move {
    :step(step) => {
      @corrections.push(take_step(edit @run, step) else panic("it has a label"))
      if step is :recount(at, _, _) { @over_refunded[at] = false }
    }
    :over_refund(at) => {
      @over_refunded[at] = true
      refunds = Usd.units(@refunds(at))
      @corrections.push(:takings(NewTakings { performance: "{at}", refunds }))
    }
  }

  if @over_refunded.has(true) {
    @lines.push(label)
    @waiting += 1
    return
  }

  (was, now) = (@shown, model_figures(terms, @run))
  changes = [
    now.takings - was.takings,
    now.billed() - was.billed(),
    now.company - was.company,
    now.venue - was.venue,
  ]

  @lines.push(correction_row(label, changes, now))
  if @waiting > 0 {
    @lines.push("counted from correction {@corrections.size - @waiting}")
  }

  for (total, before, after) in [
    ("guarantee", was.guarantee, now.guarantee),
    ("bonuses", was.bonuses, now.bonuses),
    ("above cap", was.over_cap.sum(), now.over_cap.sum()),
    ("late", was.late.sum(), now.late.sum()),
  ] {
    if before != after { @lines.push(from_to(total, before, after)) }
  }

  @shown = now
  @waiting = 0
}

test "an itemized statement agrees with the model" (
  terms: Terms,
  closing_night: Run,
  wrong_payment: Cents?,
  moves: List<Move>,
) {
  was = model_figures(terms, closing_night)
  paid: Int = wrong_payment else was.company
  owed = was.company - paid
  var account = Account { run: closing_night, shown: was }
  account.lines = [
    "Corrections Takings Bills Company Venue Basis",
    correction_row("As signed", [was.takings, was.billed(), paid, was.venue + owed], was),
  ]

  if owed > 0 {
    account.lines.push(correction_row("Underpaid at signing", [0, 0, owed, -owed], was))
  }

  if owed < 0 {
    account.lines.push(correction_row("Overpaid at signing", [0, 0, owed, -owed], was))
  }

  for move in moves { account.enter(terms, move) }

  // The last correction has to leave books that can be settled.
  for at in 0..3 {
    if account.over_refunded[at] { account.enter(terms, :step(:recount(at, 20, 1))) }
  }

  now = model_figures(terms, account.run)
  plain = model_statement(terms, was, now, paid)
  expected = plain[..plain.size - 1]
    + model_performances(account.run)
    + model_bills(terms, account.run)
    + account.lines
    + [correction_row("Revised", [now.takings, now.billed(), now.company, now.venue], now)]
    + plain.last_items(1)

  deal = real_deal(terms)
  signed = Signed { paid_to_company: Usd.units(paid), books: real_books(closing_night), deal }
  printed = single_spaced(itemized_statement(itemize(deal, signed, account.corrections)))
  expect printed.filter(text => not text.is_empty()) == expected
}
