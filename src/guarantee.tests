import ./deal { Cause }

const terms = CancellationTerms { venue: 100, company: 0, force_majeure: 50 }

fn surviving(guarantee: Amount, cancellations: [Cause?]) -> Amount {
  run = cancellations.map(canceled => Performance { sales: 0, attendance: 0, canceled })
  surviving_guarantee(guarantee, terms, run)
}

test "each cause keeps its own percentage of one performance's part" {
  expect surviving(30_000, [none, none, none]) == 30_000
  expect surviving(30_000, [none, none, :venue]) == 30_000
  expect surviving(30_000, [none, none, :force_majeure]) == 25_000
  expect surviving(30_000, [none, none, :company]) == 20_000
  expect surviving(30_000, [:company, :company, :company]) == 0
}

test "a guarantee that doesn't divide evenly is rounded once, in the company's favor" {
  expect surviving(100, [none, :company, :company]) == 33.34
  expect surviving(100, [none, none, :company]) == 66.67
  expect surviving(100, [none, :venue, none]) == 100
}

test "the largest guarantee doesn't overflow" {
  expect surviving(money.max_amount, [none, :company]) == 5_000_000_000_000_000
}
