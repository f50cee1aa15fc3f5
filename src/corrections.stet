// Changes to the books that come to light after a settlement is signed. The terms in their claims
// are in replay.stet.

pub module

import json { Json }
import time
import ./books { Bill, Books, Performance, bill_key }
import ./deal { Attendance, Cause }
import ./money { Amount }
import ./replay {
  adds_no_respelling, apart_from, audience_given, bill_after, bill_names_after, expected_target,
  first_spelling, keeps_bills, names_bill, names_performance, performance_after, refusal_for,
}

// A correction gives the new figure and not a difference, so entering it twice can't double it.
pub type Correction =
  | takings(NewTakings)
  | canceled(Canceled)
  | played(Played)
  | new_bill(NewBill)
  | reduced_bill(ReducedBill)

pub Correction is Json { tag = :member("type") }

// A figure that's left out stays as it was, but at least one has to be given.
pub data NewTakings {
  performance: Text,
  sales: Amount? = none,
  refunds: Amount? = none,
  attendance: Attendance? = none,
}

// `"refunds": null` could mean no refunds, or no change to them, so it's refused.
pub NewTakings is Json { null_is_none = false }

// Records a cancellation, or a new ruling on the cause of one.
pub data Canceled { performance: Text, cause: Cause }

// Withdraws a cancellation.
pub data Played { performance: Text, attendance: Attendance }

pub data NewBill { bill: Text, category: Text, amount: Amount, submitted: time.Date }

// `amount` is what's still owed, and 0 withdraws the bill.
pub data ReducedBill { bill: Text, amount: Amount }

// The name of the performance or the bill that it corrects.
pub fn Correction.target(self) -> Str {
  claim result == expected_target(self)

  match self {
    :takings(change) => change.performance
    :canceled(change) => change.performance
    :played(change) => change.performance
    :new_bill(change) => change.bill
    :reduced_bill(change) => change.bill
  }
}

pub type Refusal =
  | unknown_performance(Text)
  | no_figure(performance: Text)
  | audience_while_canceled(performance: Text)
  | unknown_bill(Text)
  | duplicate_bill(Text)
  | respelled_bill(entered: Text, in_books: Text)
  | bill_raised(Text)

pub Refusal is Shown {
  fn text(self) -> Text {
    match self {
      :unknown_performance(name) => "there's no performance \"{name}\""
      :no_figure(name) => "no sales, refunds or attendance is given for performance \"{name}\""
      :audience_while_canceled(name) =>
        "performance \"{name}\" is canceled, so enter its attendance as \"played\""
      :unknown_bill(name) => "there's no bill \"{name}\""
      :duplicate_bill(name) => "bill \"{name}\" is already in the books"
      :respelled_bill(entered, in_books) =>
        "bill \"{entered}\" is already in the books, as \"{in_books}\""
      :bill_raised(name) => "bill \"{name}\" can't be raised, so enter the increase as a new bill"
    }
  }
}

// Books that are being corrected. `spellings` finds a bill's name by its key, so that a new bill
// isn't compared with every other.
pub type Draft { pub readonly books: Books, spellings: Map<Text, Text> }
  claim every key: Text {
    @spellings.get(key) == first_spelling(@books.bills.keys(), key)
  }

// The books may already have several spellings of one name.
pub fn Draft.new(take books: Books) -> Draft {
  claim identical(result.books, books)

  names = books.bills.keys()
  var spellings = Map<Text, Text>()
  for at, name in names {
    invariant every key: Text { spellings.get(key) == first_spelling(names[..at], key) }

    _ = spellings.get_or_insert(bill_key(name), name)
  }

  Draft { books, spellings }
}

pub fn Draft.into_books(take self) -> Books { take @books }

pub fn Draft.apply(edit self, correction: Correction) fails Refusal {
  spec was = old @books
  spec named = expected_target(correction)
  spec due =
    refusal_for(correction, was.performances.get(named), was.bills.get(named), was.bills.keys())

  // It's refused exactly when it has to be, and for the right reason.
  claim succeeds == (due is none)
  claim if fails refusal { due == refusal }

  // It sets every figure that it gives, and keeps the others.
  claim if succeeds {
    every name: Text {
      @books.performances.get(name)
        == performance_after(correction, name, was.performances.get(name))
    }
  }

  claim if succeeds {
    every name: Text {
      @books.bills.get(name) == bill_after(correction, name, was.bills.get(name))
    }
  }

  claim if succeeds {
    @books.bills.keys() == bill_names_after(correction, was.bills.keys())
  }

  claim apart_from(@books.performances, named) == apart_from(was.performances, named)
  claim apart_from(@books.bills, named) == apart_from(was.bills, named)
  claim @books.performances.size == was.performances.size

  // Whatever the rules above say, it does none of these harms.
  claim if fails { identical(@books, was) }
  claim keeps_bills(was, @books)
  claim adds_no_respelling(was, @books)
  claim if succeeds and audience_given(correction) > 0 {
    @books.performances.get(named) is some(night)
      and night.canceled is none
      and night.attendance == audience_given(correction)
  }

  claim if correction is :new_bill(new) {
    fails == any name in was.bills.keys() { bill_key(name) == bill_key(new.bill) }
  }

  claim every name: Text {
    names_performance(correction, name)
      or @books.performances.get(name) == was.performances.get(name)
  }

  claim every name: Text {
    names_bill(correction, name) or @books.bills.get(name) == was.bills.get(name)
  }

  match correction {
    :takings(change) => {
      edit performance = find_performance(edit @books, change.performance)
      if change.sales is none and change.refunds is none and change.attendance is none {
        fail :no_figure(change.performance)
      }

      if performance.canceled is not none and change.attendance is some(people) and people > 0 {
        fail :audience_while_canceled(change.performance)
      }

      performance.sales = change.sales else performance.sales
      performance.refunds = change.refunds else performance.refunds
      performance.attendance = change.attendance else performance.attendance
    }
    :canceled(change) => find_performance(edit @books, change.performance).canceled = change.cause
    :played(change) => {
      edit performance = find_performance(edit @books, change.performance)
      performance.canceled = none
      performance.attendance = change.attendance
    }
    :new_bill(NewBill { bill, category, amount, submitted }) => {
      if @books.bills.has(bill) { fail :duplicate_bill(bill) }
      key = bill_key(bill)
      if @spellings.get(key) is some(in_books) { fail :respelled_bill(bill, in_books) }
      @spellings[key] = bill
      @books.bills[bill] = Bill { category, amount, submitted }
    }
    :reduced_bill(change) => {
      edit bill = @books.bills.get(change.bill) else fail :unknown_bill(change.bill)

      // An increase would borrow the old bill's date, and so get around the deadline.
      if change.amount > bill.amount { fail :bill_raised(change.bill) }
      bill.amount = change.amount
    }
  }
}

fn find_performance(edit books: Books, name: Text) -> edit Performance fails Refusal {
  books.performances.get(name) else fail :unknown_performance(name)
}
