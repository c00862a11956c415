import server/scenarios { run_command, write_file }
import ./helpers { book_header }
import ./main { expect_refusal, one_order, run_book, with_tool }

test "each option reaches the simulation" {
  options = Options {
    banks: 7,
    rounds: 9,
    dishonest: 2,
    tactics: [:snub, :forge],
    delay: 30,
    timeout: 70,
    slow: ["c", "G"],
    orders: 5,
    seed: -4,
  }

  expect options.setup() == Setup {
    committee: Committee { size: 7 },
    kind: :made_up(MadeUp { rounds: 9, orders: 5 }),
    delay: 30,
    timeout: 70,
    slow: [2, 6],
    dishonest: [5, 6],
    tactics: [:snub, :forge],
    seed: -4,
  }
}

test "by default the last bank cheats, unless it would be a third of them" {
  banks = each(1..=8)
  setup = Options { banks: BankCount(banks), dishonest: none, tactics: [], slow: [] }.setup()
  expect setup.dishonest == if banks < 4 { [] } else { [banks - 1] }
  expect setup.tactics == [:silent, :equivocate, :withhold, :snub, :forge]
}

test "the report is for the run and the issue that the options ask for" with scenarios {
  with_tool(() => {
    options = "--banks 7 --dishonest 2 --tactic snub --tactic forge --slow c --seed 5 --issue 45"
    text = run_command(options).stdout
    expect text.starts_with("""
      Banks: 7. Quorum: 5. Votes to commit an anchor: 3. Seed: 5.
      Dishonest: F, G (snub, forge).
      Slow: C.

      """)
    expect text.contains("for an issue of 45m\n") and text.contains("Allotted: 45m,")
  })
}

test "a wrong option is refused before anything is printed" with scenarios {
  with_tool(() => {
    for wrong in [
      "--banks 0", "--rounds 0", "--dishonest 4", "--slow E", "--tactic bribe", "--delay -1",
      "--issue 0",
    ] {
      result = run_command(wrong)
      expect result.exit_code == 2 and result.stdout == ""
      expect result.stderr.contains(wrong.cut(' ').0)
    }
  })
}

test "options that need a book, or can't go with one, are refused" with scenarios {
  with_tool(() => {
    for option in ["--close 5", "--target 100", "--allotments", "--tactic replay"] {
      expect_refusal(run_command(option), 2, "needs --book")
    }

    expect_refusal(run_book("--rounds 11", one_order), 2, "--rounds can't go")
    expect_refusal(run_book("--orders 12", one_order), 2, "--orders can't go")
    expect_refusal(run_book("--close 0", one_order), 2, "--close")
  })
}

test "options at the ends of their ranges" with scenarios {
  with_tool(() => {
    for options in [
      "--banks 1 --rounds 1 --orders 0 --issue 1",
      "--delay 0 --timeout 0",
      "--delay 4294967295 --timeout 4294967295 --slow A --issue 4294967295",
      "--seed=-9223372036854775808",
    ] {
      expect run_command(options).exit_code == 0
    }
  })
}

test "a target has the range of an issue" with scenarios {
  with_tool(() => {
    for wrong in ["0", "-1", "1.5", "150m", "4294967296", ""] {
      expect_refusal(run_book("--target {wrong}", "1,A,X1,Elm Assurance,60,4.15"), 2, "--target")
    }

    largest = "1,A,X1,Elm,4294967294,4\n3,A,X2,Ivy,4294967295,99.99"
    expect run_book("--banks 1 --target 4294967295", largest).stdout
      .contains("\nClosed with A4, where the live orders met the target of 4294967295m.\n")
  })
}

test "a refused number isn't answered with a range that begins too low" with scenarios {
  with_tool(() => {
    for option in ["--rounds", "--issue"] {
      expect run_command("{option} 0").exit_code == 2
      expect not run_command("{option} -1").stderr.contains(" 0 to ")
    }
  })
}

test "each option accepts the lowest number that its error offers" with scenarios {
  with_tool(() => {
    write_file("book.csv", book_header)
    var tried = 0
    for option in run_command("--help").stdout.words().filter(word => word.starts_with("--")) {
      offered = run_command("{option} -1").stderr.words().filter_map(word => word.to_u64())
      lowest = offered.min() else continue
      needed = if option is "--close" | "--target" { " --book book.csv" } else { "" }
      expect run_command("{option} {lowest}{needed}").exit_code == 0
      tried += 1
    }

    expect tried >= 8
  })
}
