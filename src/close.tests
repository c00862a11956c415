// When a book closes, and its deadline. demand.tests has the target.
import server/scenarios
import ./main { expect_allotments, one_order, run_book, with_tool }

test "by default a book closes 20 rounds after its highest" with scenarios {
  with_tool(() => {
    expect run_book("--banks 1", "").stdout.contains(
      "Closed with A20, the first committed anchor of round 20 or later.\nNo order is live.\n"
    )
    expect run_book("--banks 1", "7,A,X2,Ivy,1,4\n{one_order}").stdout
      .contains("Closed with A28, the first committed anchor of round 27 or later.")
  })
}

test "banks give up 100 rounds after the close" with scenarios {
  with_tool(() => {
    result = run_book("--dishonest 3 --tactic snub --close 5", one_order)
    expect result.exit_code == 3
    expect result.stdout.contains(" A105 ") and not result.stdout.contains("A106")
  })
}

const amended_at_the_close = """
  1,A,X1,Elm Assurance,60,4.10
  1,A,X2,Birch Life,60,4.10
  4,A,X1,Elm Assurance,70,4.10
  5,A,X2,Birch Life,0,
  """

test "the report names the closing anchor, and what became of each line" with scenarios {
  with_tool(() => {
    result = run_book("--banks 1 --close 4 --issue 100", amended_at_the_close)
    expect result.exit_code == 0 and not result.stdout.contains("undecided")
    expect result.stdout.contains("""
      BOOK of bank A, for an issue of 100m
      Closed with A4, the first committed anchor of round 4 or later.
      yield  order  batch  investor       bid  allotted
      4.10%      2  A1     Birch Life     60m       60m
      4.10%      3  A4     Elm Assurance  70m       40m
      Bid: 130m. Allotted: 100m, at 4.10%.

      INSTRUCTIONS, with the batch of each one's first copy
      line  order  investor       status    batch
         2  X1     Elm Assurance  replaced  A1
         3  X2     Birch Life     live      A1
         4  X1     Elm Assurance  live      A4
         5  X2     Birch Life     missed    -

      AGREEMENT
      """)
  })
}

test "an amendment in the closing anchor goes to the back, and a later one is missed"
    with scenarios {
  with_tool(
    () => expect_allotments(
      "--banks 1 --close 4 --issue 100",
      amended_at_the_close,
      [
        "2,X1,Elm Assurance,replaced,0,",
        "3,X2,Birch Life,live,60,4.10",
        "4,X1,Elm Assurance,live,40,4.10",
        "5,X2,Birch Life,missed,0,",
      ],
      ["line 3 is allotted 60m, but line 5 for the same order was missed"],
    )
  )
}

test "an odd close is a deadline too, though its anchor comes a round later" with scenarios {
  with_tool(
    () => expect_allotments(
      "--banks 1 --close 3 --issue 100",
      amended_at_the_close,
      [
        "2,X1,Elm Assurance,live,60,4.10",
        "3,X2,Birch Life,live,40,4.10",
        "4,X1,Elm Assurance,missed,0,",
        "5,X2,Birch Life,missed,0,",
      ],
      [
        "line 2 is allotted 60m, but line 4 for the same order was missed",
        "line 3 is allotted 40m, but line 5 for the same order was missed",
      ],
    )
  )
}

test "a cheat can't let in an order from after the close" with scenarios {
  body = "1,A,X1,Elm,300,4\n9,A B C,X2,Birch,300,3.9"
  options = "--close 8 --tactic {each("silent", "replay --seed 192")}"
  with_tool(() => expect_allotments(options, body, [
    "2,X1,Elm,live,300,4.00",
    "3,X2,Birch,missed,0,",
  ]))
}
