// What a list of corrections means, for the claims of `reopen`. Each performance and each bill is
// followed on its own, from the signed books through the corrections in order.

pub module

import ./books { Bill, Books, Performance }
import ./corrections {
  Correction, Refusal, bill_after, bill_names_after, performance_after, refusal_for, subject,
}

pub spec fn replayed_performance(
  signed: Books,
  corrections: [Correction],
  name: Text,
) -> Performance? {
  last = corrections.last() else return signed.performances.get(name)
  performance_after(
    last,
    name,
    replayed_performance(signed, corrections[..corrections.size - 1], name),
  )
}

pub spec fn replayed_bill(signed: Books, corrections: [Correction], name: Text) -> Bill? {
  last = corrections.last() else return signed.bills.get(name)
  bill_after(last, name, replayed_bill(signed, corrections[..corrections.size - 1], name))
}

pub spec fn replayed_bill_names(signed: Books, corrections: [Correction]) -> [Text] {
  last = corrections.last() else return signed.bills.keys()
  bill_names_after(last, replayed_bill_names(signed, corrections[..corrections.size - 1]))
}

// `books` hold just what all of the corrections leave, and nothing else.
pub spec fn is_replay(signed: Books, corrections: [Correction], books: Books) -> Bool {
  every name: Text {
    books.performances.get(name) == replayed_performance(signed, corrections, name)
      and books.bills.get(name) == replayed_bill(signed, corrections, name)
  }
}

// Why `correction` has to be refused, when it comes after `earlier`.
pub spec fn refusal_after(
  signed: Books,
  earlier: [Correction],
  correction: Correction,
) -> Refusal? {
  name = subject(correction)
  refusal_for(
    correction,
    replayed_performance(signed, earlier, name),
    replayed_bill(signed, earlier, name),
    replayed_bill_names(signed, earlier),
  )
}

pub spec fn none_refused(signed: Books, corrections: [Correction]) -> Bool {
  every at, correction in corrections {
    refusal_after(signed, corrections[..at], correction) is none
  }
}

pub spec fn is_first_refused(
  signed: Books,
  corrections: [Correction],
  at: Int,
  refusal: Refusal,
) -> Bool {
  corrections.get(at) is some(correction)
    and none_refused(signed, corrections[..at])
    and refusal_after(signed, corrections[..at], correction) == refusal
}
