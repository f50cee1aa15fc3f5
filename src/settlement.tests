import ./books { Performance }
import ./samples { bill, sample_books, sample_deal }

fn outcome(books: Books) -> (Basis, Usd, Usd) {
  settled = settle(sample_deal(), books)
  (settled.basis, settled.company, settled.venue)
}

test "a good run pays the share and the bonus" {
  expect outcome(sample_books()) == (:share, 36_000, 14_000)
}

test "a poor run pays the guarantee and the bonus" {
  var books = sample_books()
  books.performances["sat"].refunds = 20_500
  expect outcome(books) == (:guarantee, 31_000, -1_000)
}

test "the guarantee wins a tie" {
  expect settle(Deal { ..sample_deal(), guarantee: 35_000 }, sample_books()).basis == :guarantee
  expect settle(Deal { ..sample_deal(), guarantee: 34_999.99 }, sample_books()).basis == :share
}

test "the company doesn't share a loss" {
  var books = sample_books()
  books.bills["fees"].amount = 100_000
  expect settle(sample_deal(), books).share == 0
  expect outcome(books) == (:guarantee, 31_000, -79_500)
}

test "late and over-cap expenses come out of the venue's side alone" {
  var books = sample_books()
  books.bills["overtime"] = bill("stagehands", 1_600, 22)  // Only 1,000 fits under the cap.
  books.bills["posters"] = bill("marketing", 200, 23)
  expect outcome(books) == (:share, 35_300, 12_900)
}

test "a bonus is earned at its threshold, and bonuses add up" {
  (friday, expected) = each((199, 0), (200, 1_000), (699, 1_000), (700, 1_500))
  var books = sample_books()
  books.performances["fri"].attendance = friday
  expect settle(sample_deal(), books).bonuses == Usd(expected)
}

test "a canceled night has no audience, but its unrefunded sales are still takings" {
  var books = sample_books()
  books.performances["sun"] = Performance {
    sales: 15_000,
    refunds: 14_000,
    attendance: 300,
    canceled: :company,
  }

  settled = settle(sample_deal(), books)
  expect (settled.takings, settled.attendance, settled.guarantee) == (46_000, 900, 20_000)
  expect outcome(books) == (:share, 25_200, 10_800)
}

test "books with a problem aren't settled" {
  expect settle(
    Deal { ..sample_deal(), performances: 2 },
    sample_books(),
  ) fails :wrong_performance_count(2, 3)
}
