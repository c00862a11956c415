// Closing a book early, with --target. ledger.tests has cases on a graph that's built by hand.
import server/scenarios { CommandResult }
import ./helpers { SmallCount, hostile_book, random_lines }
import ./main { expect_allotments, one_order, run_book, with_tool }
import ./simulation { RealBook, Setup, run }
import ./terms { Millions }

const rising_demand = """
  1,A,X1,Elm Assurance,80,4.15
  3,A,X2,Birch Life,90,4.50
  4,A,X3,Cedar Capital,30,4.10
  5,A,X4,Fir Partners,100,4.00
  """

test "the book has everything up to the anchor that meets the target" with scenarios {
  with_tool(() => expect_allotments("--banks 1 --issue 100 --target 150", rising_demand, [
    "2,X1,Elm Assurance,live,70,4.15",
    "3,X2,Birch Life,live,0,",
    "4,X3,Cedar Capital,live,30,4.15",
    "5,X4,Fir Partners,missed,0,",
  ]))
}

test "a target may be under the issue, and met exactly" with scenarios {
  body = """
    1,A,X1,Elm Assurance,60,4.15
    2,A,X2,Birch Life,40,4.20
    3,A,X3,Cedar Capital,30,4.10
    """
  with_tool(() => expect_allotments("--banks 1 --issue 300 --target 100", body, [
    "2,X1,Elm Assurance,live,60,4.20",
    "3,X2,Birch Life,live,40,4.20",
    "4,X3,Cedar Capital,missed,0,",
  ]))
}

test "lines that are replaced or withdrawn don't count towards the target" with scenarios {
  body = """
    1,A,X1,Elm Assurance,40,4.15
    1,A,X2,Birch Life,50,4.10
    2,A,X2,Birch Life,0,
    2,A,X1,Elm Assurance,99,4.15
    3,A,X3,Cedar Capital,1,4.20
    5,A,X4,Fir Partners,20,4.00
    """
  with_tool(() => expect_allotments("--banks 1 --issue 100 --target 100", body, [
    "2,X1,Elm Assurance,replaced,0,",
    "3,X2,Birch Life,replaced,0,",
    "4,X2,Birch Life,withdrawn,0,",
    "5,X1,Elm Assurance,live,99,4.20",
    "6,X3,Cedar Capital,live,1,4.20",
    "7,X4,Fir Partners,missed,0,",
  ]))
}

test "copies, replays and phantom orders don't count towards the target" with scenarios {
  body = """
    1,A B C D,X1,Elm Assurance,60,4.15
    1,A B,X2,Birch Life,30,4.10
    15,A B C,X3,Cedar Capital,20,4.05
    40,A B C,X4,Fir Partners,50,4.00
    """
  options = "--tactic replay --tactic equivocate --issue 80 --target 100"
  with_tool(() => expect_allotments(options, body, [
    "2,X1,Elm Assurance,live,30,4.15",
    "3,X2,Birch Life,live,30,4.15",
    "4,X3,Cedar Capital,live,20,4.15",
    "5,X4,Fir Partners,missed,0,",
  ]))
}

test "an instruction that a cheat carries ahead of its round can meet the target" with scenarios {
  body = "1,A,X1,Elm,100,4\n9,A B C,X2,Birch,250,3.9\n10,A,X3,Cedar,50,3.8"
  with_tool(() => expect_allotments("--tactic replay --seed 192 --target 300", body, [
    "2,X1,Elm,live,50,4.00",
    "3,X2,Birch,live,250,4.00",
    "4,X3,Cedar,missed,0,",
  ]))
}

test "a book that's short of its target closes at --close" with scenarios {
  body = """
    1,A,X1,Elm Assurance,60,4.15
    4,A,X2,Birch Life,50,4.10
    5,A,X3,Cedar Capital,200,4.05
    """
  with_tool(() => expect_allotments("--banks 1 --issue 100 --target 200 --close 3", body, [
    "2,X1,Elm Assurance,live,60,4.15",
    "3,X2,Birch Life,missed,0,",
    "4,X3,Cedar Capital,missed,0,",
  ]))
}

test "a target that's never met changes nothing, however the run ends" with scenarios {
  options = each(
    "",
    "--dishonest 2 --tactic silent",
    "--dishonest 2 --tactic equivocate",
    "--dishonest 3 --tactic snub --close 5",
  )
  with_tool(() => {
    expect run_book("{options} --target 66", one_order) == run_book(options, one_order)
  })
}

test "the closing line names the target just when the closing anchor meets it" with scenarios {
  with_tool(() => {
    for (options, line) in [
      ("--target 150", "A4, where the live orders met the target of 150m."),
      ("--target 150 --close 4294967295", "A4, where the live orders met the target of 150m."),
      ("--target 200 --close 4", "A4, where the live orders met the target of 200m."),
      ("--target 201 --close 4", "A4, the first committed anchor of round 4 or later."),
      ("--target 200 --close 3", "A4, the first committed anchor of round 3 or later."),
      ("--target 301", "A26, the first committed anchor of round 25 or later."),
    ] {
      result = run_book("--banks 1 {options}", rising_demand)
      expect result.exit_code == 0 and result.stdout.contains("\nClosed with {line}\n")
    }
  })
}

test "an early close is reported as --close in its round would be, but for the closing line"
    with scenarios {
  with_tool(() => {
    body = "1,A B C,X1,Elm Assurance,80,4.15\n4,B,X2,Birch Life,70,4.50\n5,A,X1,Elm Assurance,0,"
    stdout = run_book("--close 4", body).stdout.replace(
      "Closed with B4, the first committed anchor of round 4 or later.",
      "Closed with B4, where the live orders met the target of 150m.",
    )
    stderr = "warning: line 2 is allotted 80m, but line 4 for the same order was missed\n"
    expect run_book("--target 150", body) == CommandResult { stdout, stderr }
  })
}

test "a run that closes early has its target, and the batches of one with --close in that round" (
  seed: Int,
  size: SmallCount,
  timeout: u8,
  above_one: u8,
) {
  target = Millions(1 + Int(above_one))
  setup = hostile_book(seed, size, timeout, 20, target)
  early = run(setup)
  rounds = early.honest.filter_map(bank => bank.ledger.closing_anchor()?.round)
  round = rounds.first_where(closed => closed < 20) else 20
  same_lines = RealBook {
    lines: random_lines(setup.committee, seed),
    close: Close { deadline: round },
    rounds_to_give_up: 120 - round,
  }

  named = run(Setup { ..setup, kind: :real(same_lines) })
  expect early.messages_sent == named.messages_sent
  for at, bank in early.honest {
    bids = bank.ledger.register().bids()
    batches = named.honest[at].ledger.counted_batches()
    expect bids == Register(timely_genuine_copies(batches, deadline: 20)).bids()
    expect round == 20 or bids.sum(bid => bid.order.terms.amount) >= target
  }
}

test "an early close doesn't move the deadline" {
  // C cheats, and copies an instruction for round 7 into its anchor of round 6.
  setup = hostile_book(-3534, 10, 0, 20, 184)
  ledger = run(setup).honest[0].ledger
  anchor = Slot { round: 6, author: 2 }
  expect ledger.closing_anchor() == anchor and setup.dishonest.has(2)
  expect ledger.register().entries
    .any(entry => entry.batch == anchor and entry.instruction.round == 7)
}
