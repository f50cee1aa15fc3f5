// The steps from a `new_bill` among the corrections to its effect on the payout.

part of proved

proof fn leaving_out_a_new_bill(
  signed: Books,
  corrections: [Correction],
  at: Int,
  new: NewBill,
  before: Books,
  after: Books,
) {
  require corrections.get(at) == :new_bill(new)
  require none_refused(signed, corrections), is_replay(signed, corrections, after)
  require none_refused(signed, corrections.without(at)),
    is_replay(signed, corrections.without(at), before)

  claim adds_bill(before, after, as_bill(new))

  prove every name: Text {
    after.performances.get(name) == before.performances.get(name)
      and (name == new.bill or after.bills.get(name) == before.bills.get(name))
  } by {
    other_names_replay_alike(signed, corrections, at, new, name)
  }

  its_name_is_used_once(signed, corrections, at, new)
  one_more_entry(before.bills, after.bills, new.bill, as_bill(new))
}

proof fn other_names_replay_alike(
  signed: Books,
  corrections: [Correction],
  at: Int,
  new: NewBill,
  name: Text,
) {
  require corrections.get(at) == :new_bill(new)

  claim replayed_performance(signed, corrections, name)
    == replayed_performance(signed, corrections.without(at), name)
  claim name == new.bill
    or replayed_bill(signed, corrections, name)
      == replayed_bill(signed, corrections.without(at), name)

  earlier = corrections[..corrections.size - 1]
  if at < earlier.size { other_names_replay_alike(signed, earlier, at, new, name) }
}

// Another bill of that name would be refused in one list, and a reduction of it in the other.
proof fn its_name_is_used_once(signed: Books, corrections: [Correction], at: Int, new: NewBill) {
  require corrections.get(at) == :new_bill(new)
  require none_refused(signed, corrections), none_refused(signed, corrections.without(at))

  claim replayed_bill(signed, corrections, new.bill) == as_bill(new)
  claim replayed_bill(signed, corrections.without(at), new.bill) is none

  earlier = corrections[..corrections.size - 1]
  last_is_accepted(signed, corrections)
  if at < earlier.size { its_name_is_used_once(signed, earlier, at, new) }
}

proof fn last_is_accepted(signed: Books, corrections: [Correction]) {
  require corrections.size > 0, none_refused(signed, corrections)

  spec last = corrections.size - 1
  claim none_refused(signed, corrections[..last])
  claim refusal_after(signed, corrections[..last], corrections[last]) is none
}

proof fn leaving_out_a_reduced_bill(
  signed: Books,
  corrections: [Correction],
  name: Text,
  bill: Bill,
  before: Books,
  after: Books,
) {
  require is_replay(signed, corrections, after)
  require is_replay(signed, apart_from_bill(corrections, name), before)
  require not signed.bills.has(name), after.bills.get(name) == bill

  claim adds_bill(before, after, bill)

  prove every other: Text {
    after.performances.get(other) == before.performances.get(other)
      and (other == name or after.bills.get(other) == before.bills.get(other))
  } by {
    only_that_bill_replays_differently(signed, corrections, name, other)
  }

  only_that_bill_replays_differently(signed, corrections, name, name)
  one_more_entry(before.bills, after.bills, name, bill)
}

proof fn only_that_bill_replays_differently(
  signed: Books,
  corrections: [Correction],
  name: Text,
  other: Text,
) {
  spec rest = apart_from_bill(corrections, name)

  claim replayed_performance(signed, rest, other)
    == replayed_performance(signed, corrections, other)
  claim replayed_bill(signed, rest, other)
    == if other == name {
      signed.bills.get(name)
    } else {
      replayed_bill(signed, corrections, other)
    }

  if corrections.last() is some(last) {
    earlier = corrections[..corrections.size - 1]
    only_that_bill_replays_differently(signed, earlier, name, other)
  }
}

proof fn one_more_entry(before: Map<Text, Bill>, after: Map<Text, Bill>, name: Text, bill: Bill) {
  require not before.has(name), after.get(name) == bill
  require every other: Text { other == name or after.get(other) == before.get(other) }

  claim is_permutation(after.values(), before.values() + [bill])

  permutation_of_equal_maps(without_bill(after, name), before)
}

spec fn without_bill(bills: Map<Text, Bill>, name: Text) -> Map<Text, Bill> {
  var rest = bills
  rest.swap_remove(name)
  rest
}

// A bill reaches the payout only through the allowed expenses.
proof fn a_bill_changes_only_its_category(deal: Deal, before: Books, after: Books, bill: Bill) {
  require adds_bill(before, after, bill)

  spec was = before.bills.values()
  spec now = after.bills.values()
  spec used = on_time_cents(deal, was, bill.category)

  claim takings_cents(after) == takings_cents(before)
  claim guarantee_cents(deal, after) == guarantee_cents(deal, before)
  claim bonus_cents(deal, after) == bonus_cents(deal, before)
  claim billed_cents(now) == billed_cents(was) + bill.amount.units
  claim allowed_cents(deal, now) - allowed_cents(deal, was)
    == if bill.submitted <= deal.expense_deadline
        and deal.expenses.get(bill.category) is some(category) {
          within_cap(used + bill.amount.units, category) - within_cap(used, category)
        } else {
          0
        }

  permutation_of_equal_maps(after.performances, before.performances)
  allowed_with_one_more_bill(deal, was, now, bill)
}
