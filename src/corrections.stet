// Changes to the books that come to light after a settlement is signed.

pub module

import json { Json }
import time
import ./books { Bill, Books, Performance, bill_key }
import ./deal { Attendance, Cause }
import ./money { Amount }

// A correction gives the new figure and not a difference, so entering it twice can't double it.
pub type Correction =
  | takings(NewTakings)
  | canceled(Canceled)
  | played(Played)
  | new_bill(NewBill)
  | reduced_bill(ReducedBill)

pub Correction is Json { tag = :member("type") }

// A figure that's left out stays as it was, but at least one has to be given.
pub data NewTakings {
  performance: Text,
  sales: Amount? = none,
  refunds: Amount? = none,
  attendance: Attendance? = none,
}

// `"refunds": null` could mean no refunds, or no change to them, so it's refused.
pub NewTakings is Json { null_is_none = false }

// Records a cancellation, or a new ruling on the cause of one.
pub data Canceled { performance: Text, cause: Cause }

// Withdraws a cancellation.
pub data Played { performance: Text, attendance: Attendance }

pub data NewBill { bill: Text, category: Text, amount: Amount, submitted: time.Date }

// `amount` is what's still owed, and 0 withdraws the bill.
pub data ReducedBill { bill: Text, amount: Amount }

// The name of the performance or the bill that it corrects.
pub fn Correction.target(self) -> Str {
  claim result == subject(self)

  match self {
    :takings(change) => change.performance
    :canceled(change) => change.performance
    :played(change) => change.performance
    :new_bill(change) => change.bill
    :reduced_bill(change) => change.bill
  }
}

pub type Refusal =
  | unknown_performance(Text)
  | no_figure(performance: Text)
  | audience_while_canceled(performance: Text)
  | unknown_bill(Text)
  | duplicate_bill(Text)
  | respelled_bill(entered: Text, in_books: Text)
  | bill_raised(Text)

pub Refusal is Shown {
  fn text(self) -> Text {
    match self {
      :unknown_performance(name) => "there's no performance \"{name}\""
      :no_figure(name) => "no sales, refunds or attendance is given for performance \"{name}\""
      :audience_while_canceled(name) =>
        "performance \"{name}\" is canceled, so enter its attendance as \"played\""
      :unknown_bill(name) => "there's no bill \"{name}\""
      :duplicate_bill(name) => "bill \"{name}\" is already in the books"
      :respelled_bill(entered, in_books) =>
        "bill \"{entered}\" is already in the books, as \"{in_books}\""
      :bill_raised(name) => "bill \"{name}\" can't be raised, so enter the increase as a new bill"
    }
  }
}

pub spec fn names_performance(correction: Correction, name: Text) -> Bool {
  match correction {
    :takings(change) => change.performance == name
    :canceled(change) => change.performance == name
    :played(change) => change.performance == name
    :new_bill(_) | :reduced_bill(_) => false
  }
}

pub spec fn names_bill(correction: Correction, name: Text) -> Bool {
  match correction {
    :new_bill(change) => change.bill == name
    :reduced_bill(change) => change.bill == name
    :takings(_) | :canceled(_) | :played(_) => false
  }
}

// Only a `takings` correction can leave out all of its figures.
pub spec fn says_something(correction: Correction) -> Bool {
  correction is not :takings(NewTakings { sales: none, refunds: none, attendance: none, .. })
}

// How many people a correction says were at its performance. It's 0 if it doesn't say.
pub spec fn audience_given(correction: Correction) -> Int {
  match correction {
    :takings(change) => change.attendance else 0
    :played(change) => change.attendance
    :canceled(_) | :new_bill(_) | :reduced_bill(_) => 0
  }
}

// No bill is dropped, raised, given another date or moved to another category.
pub spec fn keeps_bills(before: Books, after: Books) -> Bool {
  every name, bill in before.bills {
    after.bills.get(name) is some(kept)
      and kept.amount <= bill.amount
      and kept.submitted == bill.submitted
      and kept.category == bill.category
  }
}

// No bill that was added is a spelling of any other, old or new.
pub spec fn adds_no_respelling(before: Books, after: Books) -> Bool {
  every name, _ in after.bills {
    before.bills.has(name)
      or every other, _ in after.bills { other == name or bill_key(other) != bill_key(name) }
  }
}

// The name of the performance or the bill that a correction is about.
pub spec fn subject(correction: Correction) -> Text {
  match correction {
    :takings(change) => change.performance
    :canceled(change) => change.performance
    :played(change) => change.performance
    :new_bill(change) => change.bill
    :reduced_bill(change) => change.bill
  }
}

// The first of the names that has this key.
pub spec fn first_spelling(names: [Text], key: Text) -> Text? {
  claim if result is some(found) { names.has(found) and bill_key(found) == key }
  claim if result is none {
    every name in names { bill_key(name) != key }
  }

  last = names.last() else return none
  if first_spelling(names[..names.size - 1], key) is some(found) { return found }
  if bill_key(last) == key { last } else { none }
}

// Why a correction has to be refused, given what the books hold under its subject's name, and the
// names of all their bills.
pub spec fn refusal_for(
  correction: Correction,
  performance: Performance?,
  bill: Bill?,
  bill_names: [Text],
) -> Refusal? {
  name = subject(correction)
  match correction {
    :takings(_) | :canceled(_) | :played(_) => {
      night = performance else return :unknown_performance(name)
      if correction is :takings(_)
          and audience_given(correction) > 0
          and night.canceled is not none {
        return :audience_while_canceled(name)
      }

      if says_something(correction) { none } else { :no_figure(name) }
    }
    :new_bill(_) => {
      if bill is not none { return :duplicate_bill(name) }
      :respelled_bill(name, try first_spelling(bill_names, bill_key(name)))
    }
    :reduced_bill(change) => {
      was = bill else return :unknown_bill(name)
      if change.amount <= was.amount { none } else { :bill_raised(name) }
    }
  }
}

// What a correction that's accepted leaves under a performance's name.
pub spec fn performance_after(
  correction: Correction,
  name: Text,
  entry: Performance?,
) -> Performance? {
  if not names_performance(correction, name) { return entry }
  was = try entry
  match correction {
    :takings(change) => Performance {
      sales: change.sales else was.sales,
      refunds: change.refunds else was.refunds,
      attendance: change.attendance else was.attendance,
      canceled: was.canceled,
    }
    :canceled(change) => Performance { ..was, canceled: change.cause }
    :played(change) => Performance { ..was, attendance: change.attendance, canceled: none }
    :new_bill(_) | :reduced_bill(_) => was
  }
}

pub spec fn as_bill(new: NewBill) -> Bill {
  Bill { category: new.category, amount: new.amount, submitted: new.submitted }
}

// What a correction that's accepted leaves under a bill's name.
pub spec fn bill_after(correction: Correction, name: Text, entry: Bill?) -> Bill? {
  if not names_bill(correction, name) { return entry }
  match correction {
    :new_bill(new) => as_bill(new)
    :reduced_bill(change) => {
      was = try entry
      Bill { ..was, amount: change.amount }
    }
    :takings(_) | :canceled(_) | :played(_) => entry
  }
}

// The bills' names, in order, after a correction that's accepted.
pub spec fn bill_names_after(correction: Correction, names: [Text]) -> [Text] {
  if correction is :new_bill(new) { names + [new.bill] } else { names }
}

// All the entries but the named one, in order.
pub spec fn apart_from<T: Copy>(entries: Map<Text, T>, name: Text) -> [T] {
  at = entries.position(name) else return entries.values()
  entries.values().without(at)
}

// Books that are being corrected. `spellings` finds a bill's name by its key, so that a new bill
// isn't compared with every other.
pub type Draft { pub readonly books: Books, spellings: Map<Text, Text> }
  claim every key: Text {
    @spellings.get(key) == first_spelling(@books.bills.keys(), key)
  }

// The books may already have several spellings of one name.
pub fn Draft.new(take books: Books) -> Draft {
  claim identical(result.books, books)

  names = books.bills.keys()
  var spellings = Map<Text, Text>()
  for at, name in names {
    invariant every key: Text { spellings.get(key) == first_spelling(names[..at], key) }

    _ = spellings.get_or_insert(bill_key(name), name)
  }

  Draft { books, spellings }
}

pub fn Draft.into_books(take self) -> Books { take @books }

pub fn Draft.apply(edit self, correction: Correction) fails Refusal {
  spec was = old @books
  spec named = subject(correction)
  spec due =
    refusal_for(correction, was.performances.get(named), was.bills.get(named), was.bills.keys())

  // It's refused exactly when it has to be, and for the right reason.
  claim succeeds == (due is none)
  claim if fails refusal { due == refusal }

  // It sets every figure that it gives, and keeps the others.
  claim if succeeds {
    every name: Text {
      @books.performances.get(name)
        == performance_after(correction, name, was.performances.get(name))
    }
  }

  claim if succeeds {
    every name: Text {
      @books.bills.get(name) == bill_after(correction, name, was.bills.get(name))
    }
  }

  claim if succeeds {
    @books.bills.keys() == bill_names_after(correction, was.bills.keys())
  }

  claim apart_from(@books.performances, named) == apart_from(was.performances, named)
  claim apart_from(@books.bills, named) == apart_from(was.bills, named)
  claim @books.performances.size == was.performances.size

  // Whatever the rules above say, it does none of these harms.
  claim if fails { identical(@books, was) }
  claim keeps_bills(was, @books)
  claim adds_no_respelling(was, @books)
  claim if succeeds and audience_given(correction) > 0 {
    @books.performances.get(named) is some(night)
      and night.canceled is none
      and night.attendance == audience_given(correction)
  }

  claim if correction is :new_bill(new) {
    fails == any name in was.bills.keys() { bill_key(name) == bill_key(new.bill) }
  }

  claim every name: Text {
    names_performance(correction, name)
      or @books.performances.get(name) == was.performances.get(name)
  }

  claim every name: Text {
    names_bill(correction, name) or @books.bills.get(name) == was.bills.get(name)
  }

  match correction {
    :takings(change) => {
      edit performance = find_performance(edit @books, change.performance)
      if change.sales is none and change.refunds is none and change.attendance is none {
        fail :no_figure(change.performance)
      }

      if performance.canceled is not none and change.attendance is some(people) and people > 0 {
        fail :audience_while_canceled(change.performance)
      }

      performance.sales = change.sales else performance.sales
      performance.refunds = change.refunds else performance.refunds
      performance.attendance = change.attendance else performance.attendance
    }
    :canceled(change) => find_performance(edit @books, change.performance).canceled = change.cause
    :played(change) => {
      edit performance = find_performance(edit @books, change.performance)
      performance.canceled = none
      performance.attendance = change.attendance
    }
    :new_bill(NewBill { bill, category, amount, submitted }) => {
      if @books.bills.has(bill) { fail :duplicate_bill(bill) }
      key = bill_key(bill)
      if @spellings.get(key) is some(in_books) { fail :respelled_bill(bill, in_books) }
      @spellings[key] = bill
      @books.bills[bill] = Bill { category, amount, submitted }
    }
    :reduced_bill(change) => {
      edit bill = @books.bills.get(change.bill) else fail :unknown_bill(change.bill)

      // An increase would borrow the old bill's date, and so get around the deadline.
      if change.amount > bill.amount { fail :bill_raised(change.bill) }
      bill.amount = change.amount
    }
  }
}

fn find_performance(edit books: Books, name: Text) -> edit Performance fails Refusal {
  books.performances.get(name) else fail :unknown_performance(name)
}
