// Two facts about the deal's figures, which both proved.stet and the running sums rely on.

import ./books { Bill, Books }
import ./deal { Deal }
import ./expenses { allowed_cents, on_time_cents, within_cap }

// One more bill changes only its own category's part of the allowed expenses.
pub proof fn allowed_with_one_more_bill(deal: Deal, before: [Bill], after: [Bill], bill: Bill) {
  require is_permutation(after, before + [bill])

  spec used = on_time_cents(deal, before, bill.category)

  claim every name: Text {
    on_time_cents(deal, after, name) == on_time_cents(deal, before + [bill], name)
  }

  claim allowed_cents(deal, after) - allowed_cents(deal, before)
    == if bill.submitted <= deal.expense_deadline
        and deal.expenses.get(bill.category) is some(category) {
          within_cap(used + bill.amount.units, category) - within_cap(used, category)
        } else {
          0
        }

  prove every name: Text {
    on_time_cents(deal, after, name) == on_time_cents(deal, before + [bill], name)
  }

  if deal.expenses.position(bill.category) is some(at) {
    sum_differs_at(
      deal.expenses.entry_list(),
      at,
      entry => within_cap(on_time_cents(deal, after, entry.key), entry.value),
      entry => within_cap(on_time_cents(deal, before, entry.key), entry.value),
    )
  }
}

// Books that are equal may list their entries in another order, which changes no sum over them.
pub proof fn equal_books_have_equal_sums(deal: Deal, one: Books, other: Books) {
  require one == other

  claim is_permutation(one.performances.values(), other.performances.values())
  claim is_permutation(one.bills.values(), other.bills.values())
  claim allowed_cents(deal, one.bills.values()) == allowed_cents(deal, other.bills.values())

  permutation_of_equal_maps(one.performances, other.performances)
  permutation_of_equal_maps(one.bills, other.bills)
}
