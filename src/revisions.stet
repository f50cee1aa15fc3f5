// What each correction says, beside what was in the books just before it.

pub module

import ./books { Books }
import ./corrections { Correction, Draft }
import ./deal { Attendance, Cause }
import ./money { Amount }
import ./replay { is_replay, none_refused, replayed_bill_names }

// `name` is the performance's or the bill's. Each figure that's given is listed, changed or not.
pub data Revision { name: Text, figures: List<Figure> }

pub type Figure =
  | cancellation(was: Cause?, now: Cause?)
  | sales(was: Amount, now: Amount)
  | refunds(was: Amount, now: Amount)
  | attendance(was: Attendance, now: Attendance)
  | new_bill(Amount)
  | bill(was: Amount, now: Amount)

internal fn revisions_of(signed: Books, corrections: [Correction]) -> List<Revision> {
  proved require none_refused(signed, corrections)

  claim never panics
  claim result.size == corrections.size

  var draft = Draft(signed), revisions = List<Revision>()
  for at, correction in corrections {
    invariant is_replay(signed, corrections[..at], draft.books)
    invariant draft.books.bills.keys() == replayed_bill_names(signed, corrections[..at])

    figures = figures_of(draft.books, correction)
    revisions.push(Revision { name: correction.target(), figures })
    draft.apply(correction) catch _ { never }
  }

  revisions
}

inline fn figures_of(books: Books, correction: Correction) -> List<Figure> {
  match correction {
    :takings(change) => {
      was = books.performances[change.performance]
      var figures = List<Figure>()
      if change.sales is some(now) { figures.push(:sales(was.sales, now)) }
      if change.refunds is some(now) { figures.push(:refunds(was.refunds, now)) }
      if change.attendance is some(now) { figures.push(:attendance(was.attendance, now)) }
      figures
    }
    :canceled(change) => [
      :cancellation(books.performances[change.performance].canceled, change.cause),
    ]
    :played(change) => {
      was = books.performances[change.performance]
      [:cancellation(was.canceled, none), :attendance(was.attendance, change.attendance)]
    }
    :new_bill(new) => [:new_bill(new.amount)]
    :reduced_bill(change) => [:bill(books.bills[change.bill].amount, change.amount)]
  }
}
