// When a book closes, and its deadline. demand.tests has the target.
import server/scenarios
import ./committee { Slot }
import ./helpers { SmallCount, hostile_book }
import ./ledger { Ledger }
import ./main { expect_allotments, one_order, run_book, with_tool }
import ./simulation { run }

test "by default a book closes 20 rounds after its highest" with scenarios {
  with_tool(() => {
    expect run_book("--banks 1", "").stdout.contains(
      "Closed with A20, the first committed anchor of round 20 or later.\nNo order is live.\n"
    )
    expect run_book("--banks 1", "7,A,X2,Ivy,1,4\n{one_order}").stdout
      .contains("Closed with A28, the first committed anchor of round 27 or later.")
  })
}

test "banks give up 100 rounds after the close" with scenarios {
  with_tool(() => {
    result = run_book("--dishonest 3 --tactic snub --close 5", one_order)
    expect result.exit_code == 3
    expect result.stdout.contains(" A105 ") and not result.stdout.contains("A106")
  })
}

const amended_at_the_close = """
  1,A,X1,Elm Assurance,60,4.10
  1,A,X2,Birch Life,60,4.10
  4,A,X1,Elm Assurance,70,4.10
  5,A,X2,Birch Life,0,
  """

test "the report names the closing anchor, and what became of each line" with scenarios {
  with_tool(() => {
    result = run_book("--banks 1 --close 4 --issue 100", amended_at_the_close)
    expect result.exit_code == 0 and not result.stdout.contains("undecided")
    expect result.stdout.contains("""
      BOOK of bank A, for an issue of 100m
      Closed with A4, the first committed anchor of round 4 or later.
      yield  order  batch  investor       bid  allotted
      4.10%      2  A1     Birch Life     60m       60m
      4.10%      3  A4     Elm Assurance  70m       40m
      Bid: 130m. Allotted: 100m, at 4.10%.

      INSTRUCTIONS, with the batch of each one's first copy
      line  order  investor       status    batch
         2  X1     Elm Assurance  replaced  A1
         3  X2     Birch Life     live      A1
         4  X1     Elm Assurance  live      A4
         5  X2     Birch Life     missed    -

      AGREEMENT
      """)
  })
}

test "an amendment in the closing anchor goes to the back, and a later one is missed"
    with scenarios {
  with_tool(
    () => expect_allotments(
      "--banks 1 --close 4 --issue 100",
      amended_at_the_close,
      [
        "2,X1,Elm Assurance,replaced,0,",
        "3,X2,Birch Life,live,60,4.10",
        "4,X1,Elm Assurance,live,40,4.10",
        "5,X2,Birch Life,missed,0,",
      ],
      ["line 3 is allotted 60m, but line 5 for the same order was missed"],
    )
  )
}

test "an odd close is a deadline too, though its anchor comes a round later" with scenarios {
  with_tool(
    () => expect_allotments(
      "--banks 1 --close 3 --issue 100",
      amended_at_the_close,
      [
        "2,X1,Elm Assurance,live,60,4.10",
        "3,X2,Birch Life,live,40,4.10",
        "4,X1,Elm Assurance,missed,0,",
        "5,X2,Birch Life,missed,0,",
      ],
      [
        "line 2 is allotted 60m, but line 4 for the same order was missed",
        "line 3 is allotted 40m, but line 5 for the same order was missed",
      ],
    )
  )
}

test "a cheat can't let in an order from after the close" with scenarios {
  body = "1,A,X1,Elm,300,4\n9,A B C,X2,Birch,300,3.9"
  options = "--close 8 --tactic {each("silent", "replay --seed 192")}"
  with_tool(() => expect_allotments(options, body, [
    "2,X1,Elm,live,300,4.00",
    "3,X2,Birch,missed,0,",
  ]))
}

test "honest banks close on one book, which stays the same if they go on" (
  seed: Int,
  size: SmallCount,
  timeout: u8,
  deadline: SmallCount,
) {
  setup = hostile_book(seed, size, timeout, deadline)
  stopped = run(setup).honest.filter(bank => bank.ledger.has_closed())
  went_on = run(hostile_book(seed, size, timeout, deadline + 8)).honest
  for further in went_on {
    var later = Ledger(setup.committee, Close { deadline })
    for _, signed in further.ledger.graph.certificates { expect later.add(signed) }
    for bank in stopped {
      expect bank.ledger.closing_anchor() == later.closing_anchor()
      expect bank.ledger.register() == later.register()
    }
  }
}

test "the run stops once every honest bank has closed, and no sooner" (
  seed: Int,
  deadline: SmallCount,
) {
  for bank in run(hostile_book(seed, each(1, 4, 7), 1_000_000, deadline)).honest {
    expect bank.ledger.closing_anchor() is some(anchor) and deadline <= anchor.round <= deadline + 5
    expect bank.ledger.sequence.last_anchor < deadline + 50
  }
}

test "an anchor that's only reached closes the book, and one that's skipped doesn't" {
  var reached = false, skipped = false
  for seed in 0..60 {
    ledger = run(hostile_book(seed, 4, 0, 4)).honest[0].ledger
    anchor = ledger.closing_anchor() else panic("these runs close")
    basis = ledger.committed.get(Slot { round: 4, author: 1 })
    expect (anchor.round == 4) == (basis is not none)
    expect ledger.counted_batches().last()?.slot == anchor
    if basis == :reached { reached = true }
    if basis is none { skipped = true }
  }

  expect reached and skipped
}
