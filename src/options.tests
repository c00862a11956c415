test "each option reaches the simulation" {
  options = Options {
    banks: 7,
    rounds: 9,
    dishonest: 2,
    tactics: [:snub, :forge],
    delay: 30,
    timeout: 70,
    slow: ["c", "G"],
    orders: 5,
    seed: -4,
  }

  expect options.setup() == Setup {
    committee: Committee { size: 7 },
    kind: :made_up(MadeUp { rounds: 9, orders: 5 }),
    delay: 30,
    timeout: 70,
    slow: [2, 6],
    dishonest: [5, 6],
    tactics: [:snub, :forge],
    seed: -4,
  }
}

test "by default the last bank cheats, unless it would be a third of them" {
  banks = each(1..=8)
  setup = Options { banks: BankCount(banks), dishonest: none, tactics: [], slow: [] }.setup()
  expect setup.dishonest == if banks < 4 { [] } else { [banks - 1] }
  expect setup.tactics == [:silent, :equivocate, :withhold, :snub, :forge]
}
