test "a bonus is earned from its threshold on, in whatever order the deal lists them" {
  ladder = Ladder([
    Bonus { attendance: 900, amount: 1 },
    Bonus { attendance: Int.max_value(), amount: 10 },
    Bonus { attendance: 0, amount: 100 },
    Bonus { attendance: 900, amount: 1_000 },
  ])
  expect [0, 899, 900, 901, Int.max_value()].map(attendance => ladder.earned(attendance))
    == [100, 100, 1_101, 1_101, 1_111]
}

expect Ladder([]).earned(900) == 0
