// Why a deal and its books can't be settled.

pub module

import ./books { Books }
import ./deal { Deal }
import ./money { max_amount }

pub type Problem =
  | wrong_performance_count(scheduled: Int, listed: Int)
  | refunds_exceed_sales(performance: Text)
  | unknown_category(bill: Text, category: Text)
  | too_large(Total)

pub type Total = sales | bills | bonuses | attendance

pub Problem is Shown {
  fn text(self) -> Text {
    match self {
      :wrong_performance_count(scheduled, listed) =>
        "the deal schedules {scheduled.with_noun("performance", "performances")}, "
          + "but the books list {listed}, counting canceled ones"
      :refunds_exceed_sales(performance) =>
        "performance \"{performance}\" refunds more than it sold"
      :unknown_category(bill, category) =>
        "bill \"{bill}\" is for \"{category}\", which isn't one of the deal's expenses"
      :too_large(total) => "the total of the {total.name} is too large to work with"
    }
  }
}

pub spec fn can_settle(deal: Deal, books: Books) -> Bool {
  performances = books.performances.values()
  bills = books.bills.values()
  performances.size == deal.performances
    and performances.all(performance => performance.refunds <= performance.sales)
    and bills.all(bill => deal.expenses.has(bill.category))
    and performances.sum(performance => performance.sales.units) <= max_amount.units
    and bills.sum(bill => bill.amount.units) <= max_amount.units
    and deal.bonuses.sum(bonus => bonus.amount.units) <= max_amount.units
    and performances.sum(performance => performance.attendance) <= Int.max_value()
}

// What the problem says is true of this deal and these books.
pub spec fn has_problem(deal: Deal, books: Books, problem: Problem) -> Bool {
  performances = books.performances.values()
  match problem {
    :wrong_performance_count(scheduled, listed) =>
      scheduled == deal.performances and listed == performances.size and listed != scheduled
    :refunds_exceed_sales(name) =>
      books.performances.get(name) is some(night) and night.refunds > night.sales
    :unknown_category(name, category) =>
      books.bills.get(name)?.category == category and not deal.expenses.has(category)
    :too_large(:sales) => performances.sum(night => night.sales.units) > max_amount.units
    :too_large(:bills) => books.bills.values().sum(bill => bill.amount.units) > max_amount.units
    :too_large(:bonuses) => deal.bonuses.sum(bonus => bonus.amount.units) > max_amount.units
    :too_large(:attendance) => performances.sum(night => night.attendance) > Int.max_value()
  }
}

// Returns the first thing that would make a settlement wrong.
internal fn find_problem(deal: Deal, books: Books) -> Problem? {
  claim (result is none) == can_settle(deal, books)
  claim if result is some(problem) { has_problem(deal, books, problem) }

  performances = books.performances.values()
  bills = books.bills.values()

  // A canceled night that was left out would keep its whole part of the guarantee.
  if performances.size != deal.performances {
    return :wrong_performance_count(deal.performances, performances.size)
  }

  if performances.find_where(performance => performance.refunds > performance.sales) is some(at) {
    return :refunds_exceed_sales(books.performances.key_at(at))
  }

  // A misspelled category would otherwise slip past its cap.
  if bills.find_where(bill => not deal.expenses.has(bill.category)) is some(at) {
    return :unknown_category(books.bills.key_at(at), bills[at].category)
  }

  if exceeds(performances, max_amount.units, performance => performance.sales.units) {
    return :too_large(:sales)
  }

  if exceeds(bills, max_amount.units, bill => bill.amount.units) { return :too_large(:bills) }
  if exceeds(deal.bonuses, max_amount.units, bonus => bonus.amount.units) {
    return :too_large(:bonuses)
  }

  if exceeds(performances, Int.max_value(), performance => performance.attendance) {
    return :too_large(:attendance)
  }

  none
}

// Adds up in 128 bits, where no list of Ints can overflow.
fn exceeds<T>(items: [T], limit: Int, value: fn(T) -> Int) -> Bool {
  var total: i128 = 0
  for item in items { total += value(item) }
  total > limit
}
