// Exact amounts of money, and percentages of them.

pub module

// Dollars and cents. It's negative for a loss or a decrease.
pub type Usd = Decimal(2)

// The most that an amount or a total can be. This isn't a business rule: it leaves room to add and
// subtract a few totals in 64 bits of cents.
pub const max_amount: Usd = 10_000_000_000_000_000

pub type Amount = Usd where 0 <= it <= max_amount

pub type Hundredths = Decimal(2)
pub type Percent = Hundredths where 0 <= it <= 100

// 100%, in a Percent's units.
pub const whole = 10_000

// An amount as people read it, such as 26,600.00.
internal fn dollars(amount: Usd) -> Text { amount.text().with_commas() }

// Rounds to the nearest cent, and up from half a cent.
pub fn percent_of(amount: Amount, percent: Percent) -> Amount {
  claim result.units == (amount.units * percent.units + 5_000) / 10_000
  claim result <= amount

  Usd(amount).mul_div(percent.units, whole, :half_up) else never
}

expect percent_of(1000, 62.5) == 625
expect percent_of(0.01, 50) == 0.01
expect percent_of(0.01, 49.99) == 0
expect percent_of(max_amount, 100) == max_amount
