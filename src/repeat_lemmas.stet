// The steps that show that corrections which are entered again leave the books as they were.

part of proved

// Each of a performance's figures is either set by the corrections, whatever it was, or left alone.
proof fn a_figure_is_set_or_kept(one: Books, other: Books, corrections: [Correction], name: Text) {
  spec from_one = replayed_performance(one, corrections, name)
  spec from_other = replayed_performance(other, corrections, name)
  spec in_one = one.performances.get(name)
  spec in_other = other.performances.get(name)

  claim (from_one is none) == (in_one is none) and (from_other is none) == (in_other is none)
  claim if (in_one, in_other, from_one, from_other)
      is (some(a), some(b), some(new_a), some(new_b)) {
    is_set_or_kept(a.sales, new_a.sales, b.sales, new_b.sales)
      and is_set_or_kept(a.refunds, new_a.refunds, b.refunds, new_b.refunds)
      and is_set_or_kept(a.attendance, new_a.attendance, b.attendance, new_b.attendance)
      and is_set_or_kept(a.canceled, new_a.canceled, b.canceled, new_b.canceled)
  }
}

spec fn is_set_or_kept<T: Exact>(a: T, new_a: T, b: T, new_b: T) -> Bool {
  identical(new_a, new_b) or (identical(new_a, a) and identical(new_b, b))
}

// Either the corrections add the whole bill, or they can set only its amount.
proof fn a_bill_is_set_or_kept(one: Books, other: Books, corrections: [Correction], name: Text) {
  spec from_one = replayed_bill(one, corrections, name)
  spec from_other = replayed_bill(other, corrections, name)
  spec in_one = one.bills.get(name)
  spec in_other = other.bills.get(name)

  claim if from_one != from_other {
    from_one?.category == in_one?.category
      and from_other?.category == in_other?.category
      and from_other?.submitted == in_other?.submitted
  }

  claim if in_one is not none and in_other is not none {
    is_set_or_kept(in_one?.amount, from_one?.amount, in_other?.amount, from_other?.amount)
  }
}
