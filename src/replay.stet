// What corrections mean, for the claims of `Draft.apply` and `reopen`. None of this runs, and it's
// kept apart from the code that it checks. One correction comes first, and then a list of them.

pub module

import ./books { Bill, Books, Performance, bill_key }
import ./corrections { Correction, NewBill, NewTakings, Refusal }

// What `Correction.target` has to return: the name of the performance or the bill that it's about.
pub spec fn expected_target(correction: Correction) -> Text {
  match correction {
    :takings(change) => change.performance
    :canceled(change) => change.performance
    :played(change) => change.performance
    :new_bill(change) => change.bill
    :reduced_bill(change) => change.bill
  }
}

pub spec fn names_performance(correction: Correction, name: Text) -> Bool {
  match correction {
    :takings(change) => change.performance == name
    :canceled(change) => change.performance == name
    :played(change) => change.performance == name
    :new_bill(_) | :reduced_bill(_) => false
  }
}

pub spec fn names_bill(correction: Correction, name: Text) -> Bool {
  match correction {
    :new_bill(change) => change.bill == name
    :reduced_bill(change) => change.bill == name
    :takings(_) | :canceled(_) | :played(_) => false
  }
}

// Only a `takings` correction can leave out all of its figures.
pub spec fn says_something(correction: Correction) -> Bool {
  correction is not :takings(NewTakings { sales: none, refunds: none, attendance: none, .. })
}

// How many people a correction says were at its performance. It's 0 if it doesn't say.
pub spec fn audience_given(correction: Correction) -> Int {
  match correction {
    :takings(change) => change.attendance else 0
    :played(change) => change.attendance
    :canceled(_) | :new_bill(_) | :reduced_bill(_) => 0
  }
}

// The first of the names that has this key.
pub spec fn first_spelling(names: [Text], key: Text) -> Text? {
  claim if result is some(found) { names.has(found) and bill_key(found) == key }
  claim if result is none {
    every name in names { bill_key(name) != key }
  }

  last = names.last() else return none
  if first_spelling(names[..names.size - 1], key) is some(found) { return found }
  if bill_key(last) == key { last } else { none }
}

// Why a correction has to be refused, given what the books hold under its target's name, and the
// names of all their bills.
pub spec fn refusal_for(
  correction: Correction,
  performance: Performance?,
  bill: Bill?,
  bill_names: [Text],
) -> Refusal? {
  name = expected_target(correction)
  match correction {
    :takings(_) | :canceled(_) | :played(_) => {
      night = performance else return :unknown_performance(name)
      if correction is :takings(_)
          and audience_given(correction) > 0
          and night.canceled is not none {
        return :audience_while_canceled(name)
      }

      if says_something(correction) { none } else { :no_figure(name) }
    }
    :new_bill(_) => {
      if bill is not none { return :duplicate_bill(name) }
      :respelled_bill(name, try first_spelling(bill_names, bill_key(name)))
    }
    :reduced_bill(change) => {
      was = bill else return :unknown_bill(name)
      if change.amount <= was.amount { none } else { :bill_raised(name) }
    }
  }
}

// What a correction that's accepted leaves under a performance's name.
pub spec fn performance_after(
  correction: Correction,
  name: Text,
  entry: Performance?,
) -> Performance? {
  if not names_performance(correction, name) { return entry }
  was = try entry
  match correction {
    :takings(change) => Performance {
      sales: change.sales else was.sales,
      refunds: change.refunds else was.refunds,
      attendance: change.attendance else was.attendance,
      canceled: was.canceled,
    }
    :canceled(change) => Performance { ..was, canceled: change.cause }
    :played(change) => Performance { ..was, attendance: change.attendance, canceled: none }
    :new_bill(_) | :reduced_bill(_) => was
  }
}

pub spec fn as_bill(new: NewBill) -> Bill {
  Bill { category: new.category, amount: new.amount, submitted: new.submitted }
}

// What a correction that's accepted leaves under a bill's name.
pub spec fn bill_after(correction: Correction, name: Text, entry: Bill?) -> Bill? {
  if not names_bill(correction, name) { return entry }
  match correction {
    :new_bill(new) => as_bill(new)
    :reduced_bill(change) => {
      was = try entry
      Bill { ..was, amount: change.amount }
    }
    :takings(_) | :canceled(_) | :played(_) => entry
  }
}

// The bills' names, in order, after a correction that's accepted.
pub spec fn bill_names_after(correction: Correction, names: [Text]) -> [Text] {
  if correction is :new_bill(new) { names + [new.bill] } else { names }
}

// No bill is dropped, raised, given another date or moved to another category.
pub spec fn keeps_bills(before: Books, after: Books) -> Bool {
  every name, bill in before.bills {
    after.bills.get(name) is some(kept)
      and kept.amount <= bill.amount
      and kept.submitted == bill.submitted
      and kept.category == bill.category
  }
}

// No bill that was added is a spelling of any other, old or new.
pub spec fn adds_no_respelling(before: Books, after: Books) -> Bool {
  every name, _ in after.bills {
    before.bills.has(name)
      or every other, _ in after.bills { other == name or bill_key(other) != bill_key(name) }
  }
}

// All the entries but the named one, in order.
pub spec fn apart_from<T: Copy>(entries: Map<Text, T>, name: Text) -> [T] {
  at = entries.position(name) else return entries.values()
  entries.values().without(at)
}

// Each performance and each bill is followed on its own, from the signed books through the
// corrections in order.

pub spec fn replayed_performance(
  signed: Books,
  corrections: [Correction],
  name: Text,
) -> Performance? {
  last = corrections.last() else return signed.performances.get(name)
  performance_after(
    last,
    name,
    replayed_performance(signed, corrections[..corrections.size - 1], name),
  )
}

pub spec fn replayed_bill(signed: Books, corrections: [Correction], name: Text) -> Bill? {
  last = corrections.last() else return signed.bills.get(name)
  bill_after(last, name, replayed_bill(signed, corrections[..corrections.size - 1], name))
}

pub spec fn replayed_bill_names(signed: Books, corrections: [Correction]) -> [Text] {
  last = corrections.last() else return signed.bills.keys()
  bill_names_after(last, replayed_bill_names(signed, corrections[..corrections.size - 1]))
}

// `books` hold just what all of the corrections leave, and nothing else.
pub spec fn is_replay(signed: Books, corrections: [Correction], books: Books) -> Bool {
  every name: Text {
    books.performances.get(name) == replayed_performance(signed, corrections, name)
      and books.bills.get(name) == replayed_bill(signed, corrections, name)
  }
}

// Why `correction` has to be refused, when it comes after `earlier`.
pub spec fn refusal_after(
  signed: Books,
  earlier: [Correction],
  correction: Correction,
) -> Refusal? {
  name = expected_target(correction)
  refusal_for(
    correction,
    replayed_performance(signed, earlier, name),
    replayed_bill(signed, earlier, name),
    replayed_bill_names(signed, earlier),
  )
}

pub spec fn none_refused(signed: Books, corrections: [Correction]) -> Bool {
  every at, correction in corrections {
    refusal_after(signed, corrections[..at], correction) is none
  }
}

pub spec fn is_first_refused(
  signed: Books,
  corrections: [Correction],
  at: Int,
  refusal: Refusal,
) -> Bool {
  corrections.get(at) is some(correction)
    and none_refused(signed, corrections[..at])
    and refusal_after(signed, corrections[..at], correction) == refusal
}

// A figure that was forgotten can't pass for one that's unchanged.
pub spec fn each_says_something(corrections: [Correction]) -> Bool {
  every correction in corrections { says_something(correction) }
}

// No audience is entered for a night that's canceled at the time, where it wouldn't count.
pub spec fn no_audience_while_canceled(signed: Books, corrections: [Correction]) -> Bool {
  every at, correction in corrections {
    if correction is :takings(change) and audience_given(correction) > 0 {
      replayed_performance(signed, corrections[..at], change.performance) is some(night)
        and night.canceled is none
    }
  }
}
