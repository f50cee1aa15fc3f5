import ./money { Usd, max_amount }
import ./samples { bill, sample_deal }

// Each bill is named by its position in the books, and comes with its three parts.
fn parts(bills: [Bill]) -> List<(Text, Usd, Usd, Usd)> {
  var named = Map<Text, Bill>()
  for at, listed in bills { named["{at}"] = listed }
  split_bills(sample_deal(), named).map(
    line => (line.name, Usd(line.split.allowed), Usd(line.split.over_cap), Usd(line.split.late))
  )
}

test "bills use up their cap by date, and on one date in the books' order" {
  expect parts([
    bill("marketing", 100, 22),
    bill("marketing", 2_900, 2),
    bill("stagehands", 5_000, 2),
    bill("marketing", 300, 2),
    bill("marketing", 900, 1),
  ])
    == [
      ("4", 900, 0, 0),
      ("1", 2_900, 0, 0),
      ("2", 5_000, 0, 0),
      ("3", 200, 100, 0),
      ("0", 0, 100, 0),
    ]
}

test "late, withdrawn and uncapped bills are listed too" {
  expect parts([
    bill("marketing", 9_000, 23),
    bill("marketing", 0, 8),
    bill("ticketing", max_amount, 8),
  ]) == [("1", 0, 0, 0), ("2", max_amount, 0, 0), ("0", 0, 0, 9_000)]
}

// A short list might be sorted another way than a long one.
test "many bills of one date stay in the books' order" {
  bills = List.filled_by(200, at => bill("ticketing", 1, 2 - at % 2))
  expect parts(bills).map(line => line.0)
    == List.filled_by(100, at => "{at * 2 + 1}") + List.filled_by(100, at => "{at * 2}")
}
