import ./samples { bill, sample_deal }

fn total(bills: [Bill]) -> Split { split_expenses(sample_deal(), bills).total }

test "a cap covers all of a category's bills together" {
  expect total([bill("stagehands", 4_000, 8), bill("stagehands", 2_000, 9)])
    == Split { allowed: 6_000, over_cap: 0, late: 0 }
  expect total([bill("stagehands", 4_000, 8), bill("stagehands", 2_000.01, 9)])
    == Split { allowed: 6_000, over_cap: 0.01, late: 0 }
}

test "a bill is on time on the day of the deadline, and late on the next" {
  expect total([bill("ticketing", 50, 22)]) == Split { allowed: 50, over_cap: 0, late: 0 }
  expect total([bill("ticketing", 50, 23)]) == Split { allowed: 0, over_cap: 0, late: 50 }
}

test "a late bill uses up none of the cap, even if it's listed first" {
  expect total([bill("marketing", 9_000, 30), bill("marketing", 3_000, 1)])
    == Split { allowed: 3_000, over_cap: 0, late: 9_000 }
}

test "room under one cap isn't lent to another, and every category is listed" {
  expenses =
    split_expenses(sample_deal(), [bill("ticketing", 99_000, 8), bill("marketing", 5_000, 8)])
  expect expenses.by_category.map(line => (line.category, line.split)) == [
    ("stagehands", Split { allowed: 0, over_cap: 0, late: 0 }),
    ("marketing", Split { allowed: 4_000, over_cap: 1_000, late: 0 }),
    ("ticketing", Split { allowed: 99_000, over_cap: 0, late: 0 }),
  ]
}

test "a late bill is listed under its own category" {
  bills = [bill("ticketing", 30, 23), bill("stagehands", 7_000, 31), bill("ticketing", 5, 24)]
  expect split_expenses(sample_deal(), bills).by_category.map(line => line.split.late)
    == [7_000, 0, 35]
}

// Each bill is named by its position in the books, and comes with its three parts.
fn parts(bills: [Bill]) -> List<(Text, Usd, Usd, Usd)> {
  var named = Map<Text, Bill>()
  for at, listed in bills { named["{at}"] = listed }
  split_bills(sample_deal(), named).map(
    line => (line.name, Usd(line.split.allowed), Usd(line.split.over_cap), Usd(line.split.late))
  )
}

test "bills use up their cap by date, and on one date in the books' order" {
  expect parts([
    bill("marketing", 100, 22),
    bill("marketing", 2_900, 2),
    bill("stagehands", 5_000, 2),
    bill("marketing", 300, 2),
    bill("marketing", 900, 1),
  ])
    == [
      ("4", 900, 0, 0),
      ("1", 2_900, 0, 0),
      ("2", 5_000, 0, 0),
      ("3", 200, 100, 0),
      ("0", 0, 100, 0),
    ]
}

test "late, withdrawn and uncapped bills are listed too" {
  expect parts([
    bill("marketing", 9_000, 23),
    bill("marketing", 0, 8),
    bill("ticketing", max_amount, 8),
  ]) == [("1", 0, 0, 0), ("2", max_amount, 0, 0), ("0", 0, 0, 9_000)]
}

// A short list might be sorted another way than a long one.
test "many bills of one date stay in the books' order" {
  bills = List.filled_by(200, at => bill("ticketing", 1, 2 - at % 2))
  expect parts(bills).map(line => line.0)
    == List.filled_by(100, at => "{at * 2 + 1}") + List.filled_by(100, at => "{at * 2}")
}
