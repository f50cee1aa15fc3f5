import server/scenarios
import ./example_files { example_signed }
import ./main { expect_refusal }
import ./samples { bill, sample_books, sample_deal }

expect find_problem(sample_deal(), sample_books()) is none

test "every scheduled performance has to be in the books" {
  expect find_problem(Deal { ..sample_deal(), performances: 4 }, sample_books())
    == :wrong_performance_count(4, 3)
}

test "a performance can refund all that it sold, and no more" {
  var books = sample_books()
  books.performances["sun"].refunds = 15_000
  expect find_problem(sample_deal(), books) is none
  books.performances["sun"].refunds = 15_000.01
  expect find_problem(sample_deal(), books) == :refunds_exceed_sales("sun")
}

test "a bill has to be for one of the deal's expenses" {
  var books = sample_books()
  books.bills["overtime"] = bill("Stagehands", 100, 8)
  expect find_problem(sample_deal(), books) == :unknown_category("overtime", "Stagehands")
}

test "a total that would overflow is refused" {
  total = each(Total.all)
  var deal = sample_deal(), books = sample_books()
  match total {
    :sales => books.performances["fri"].sales = max_amount
    :bills => books.bills["crew"].amount = max_amount
    :bonuses => deal.bonuses[0].amount = max_amount
    :attendance => books.performances["fri"].attendance = Int.max_value()
  }

  expect find_problem(deal, books) == :too_large(total)
}

test "a canceled night counts toward the limit on the total attendance" with scenarios {
  // The other two nights had 895 people, so this is one too many.
  expect_refusal(
    "signed",
    example_signed.replace(`"attendance": 0`, `"attendance": 9223372036854774913`),
    "in the signed settlement, the total of the attendance is too large to work with",
  )
}

test "the total attendance may reach its limit" {
  var books = sample_books()
  books.performances["sun"].attendance = 9_223_372_036_854_775_807 - 900
  expect find_problem(sample_deal(), books) is none
}
