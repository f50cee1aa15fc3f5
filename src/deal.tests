import ./samples { march, sample_deal }

test "a deal that's written as JSON reads back, with its caps and its uncapped category" {
  expect json.decode_strict<Deal>(json.encode(sample_deal())) == sample_deal()
}

test "a minimum is written last, and only if there is one, but no bonuses are still written" {
  deal = Deal { ..sample_deal(), bonuses: [] }
  expect json.encode(deal).ends_with(`,"bonuses":[]}`)
  expect json.encode(Deal { ..deal, minimum_payment: 0.01 })
    .ends_with(`,"bonuses":[],"minimum_payment":0.01}`)
}

test "a minimum of 0 doesn't differ from none" {
  zero = Deal { ..sample_deal(), minimum_payment: 0 }
  expect first_difference(zero, sample_deal()) is none
  expect first_difference(sample_deal(), zero) is none
}

test "the first field that differs is named, for every set of fields" {
  changed = List.filled_by(11, _ => each(false, true))
  var other = sample_deal()
  if changed[0] { other.show = "the tempest" }
  if changed[1] { other.company += " " }
  if changed[2] { other.venue = "" }
  if changed[3] { other.performances = 4 }
  if changed[4] { other.guarantee = 30_000.01 }
  if changed[5] { other.share = 70.01 }
  if changed[6] { other.cancellation.force_majeure = 0 }
  if changed[7] { other.expense_deadline = march(23) }
  if changed[8] { other.expenses["ticketing"].cap = 0 }
  if changed[9] { other.bonuses.reverse() }
  if changed[10] { other.minimum_payment = 0.01 }

  order = "show company venue performances guarantee share cancellation expense_deadline expenses "
    + "bonuses minimum_payment"
  expect first_difference(sample_deal(), other)?.name
    == order.words().get(changed.find(true) else 11)
}
