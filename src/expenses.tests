import ./samples { bill, sample_deal }

fn total(bills: [Bill]) -> Split { split_expenses(sample_deal(), bills).total }

test "a cap covers all of a category's bills together" {
  expect total([bill("stagehands", 4_000, 8), bill("stagehands", 2_000, 9)])
    == Split { allowed: 6_000, over_cap: 0, late: 0 }
  expect total([bill("stagehands", 4_000, 8), bill("stagehands", 2_000.01, 9)])
    == Split { allowed: 6_000, over_cap: 0.01, late: 0 }
}

test "a bill is on time on the day of the deadline, and late on the next" {
  expect total([bill("ticketing", 50, 22)]) == Split { allowed: 50, over_cap: 0, late: 0 }
  expect total([bill("ticketing", 50, 23)]) == Split { allowed: 0, over_cap: 0, late: 50 }
}

test "a late bill uses up none of the cap, even if it's listed first" {
  expect total([bill("marketing", 9_000, 30), bill("marketing", 3_000, 1)])
    == Split { allowed: 3_000, over_cap: 0, late: 9_000 }
}

test "room under one cap isn't lent to another, and every category is listed" {
  expenses =
    split_expenses(sample_deal(), [bill("ticketing", 99_000, 8), bill("marketing", 5_000, 8)])
  expect expenses.by_category.map(line => (line.category, line.split)) == [
    ("stagehands", Split { allowed: 0, over_cap: 0, late: 0 }),
    ("marketing", Split { allowed: 4_000, over_cap: 1_000, late: 0 }),
    ("ticketing", Split { allowed: 99_000, over_cap: 0, late: 0 }),
  ]
}

test "a late bill is listed under its own category" {
  bills = [bill("ticketing", 30, 23), bill("stagehands", 7_000, 31), bill("ticketing", 5, 24)]
  expect split_expenses(sample_deal(), bills).by_category.map(line => line.split.late)
    == [7_000, 0, 35]
}
