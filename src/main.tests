import random
import server/scenarios { CommandResult, run_command, write_file }
import ./helpers { book_header }

pub fn with_tool(scene: fn()) { scenarios.run(main, autostart: false, scene) }

pub fn run_book(options: Str, body: Str) -> CommandResult {
  write_file("book.csv", "{book_header}{body}\n")
  run_command("--book book.csv {options}")
}

pub const one_order = "1,A,X1,Elm Assurance,65,4.15"

pub fn expect_refusal(result: CommandResult, exit_code: Int, reason: Str) {
  expect result.exit_code == exit_code and result.stdout == ""
  expect result.stderr.contains(reason)
}

pub fn expect_allotments(options: Str, body: Str, rows: [Str], warnings: [Str] = []) {
  stdout = "line,order,investor,status,allotted,yield\n" + rows.map(row => "{row}\n").join("")
  stderr = warnings.map(warning => "warning: {warning}\n").join("")
  expect run_book("--allotments {options}", body) == CommandResult { stdout, stderr }
}

test "the exit code says whether the honest banks agree" with scenarios {
  with_tool(() => {
    expect run_command("--tactic equivocate --slow b").exit_code == 0

    split = run_command("--tactic equivocate --dishonest 2")
    expect split.exit_code == 1
    expect split.stdout.contains("A third or more are dishonest")
    expect split.stdout.contains("\nBROKEN: banks ") and not split.stdout.contains("\nOK")
  })
}

const amended_at_the_close = """
  1,A,X1,Elm Assurance,60,4.10
  1,A,X2,Birch Life,60,4.10
  4,A,X1,Elm Assurance,70,4.10
  5,A,X2,Birch Life,0,
  """

test "the report names the closing anchor, and what became of each line" with scenarios {
  with_tool(() => {
    result = run_book("--banks 1 --close 4 --issue 100", amended_at_the_close)
    expect result.exit_code == 0 and not result.stdout.contains("undecided")
    expect result.stdout.contains("""
      BOOK of bank A, for an issue of 100m
      Closed with A4, the first committed anchor of round 4 or later.
      yield  order  batch  investor       bid  allotted
      4.10%      2  A1     Birch Life     60m       60m
      4.10%      3  A4     Elm Assurance  70m       40m
      Bid: 130m. Allotted: 100m, at 4.10%.

      INSTRUCTIONS, with the batch of each one's first copy
      line  order  investor       status    batch
         2  X1     Elm Assurance  replaced  A1
         3  X2     Birch Life     live      A1
         4  X1     Elm Assurance  live      A4
         5  X2     Birch Life     missed    -

      AGREEMENT
      """)
  })
}

test "by default a book closes 20 rounds after its highest" with scenarios {
  with_tool(() => {
    expect run_book("--banks 1", "").stdout.contains(
      "Closed with A20, the first committed anchor of round 20 or later.\nNo order is live.\n"
    )
    expect run_book("--banks 1", "7,A,X2,Ivy,1,4\n{one_order}").stdout
      .contains("Closed with A28, the first committed anchor of round 27 or later.")
  })
}

test "a book that stalls exits with 3, and one that splits with 1" with scenarios {
  with_tool(() => {
    stalled = run_book("--dishonest 2 --tactic silent --close 4294967295", one_order)
    expect stalled.exit_code == 3 and stalled.stdout.contains("\nStill open, ")
    expect stalled.stdout.ends_with("\nNOT CLOSED: the book is still open at A, B.\n")

    split = run_book("--dishonest 2 --tactic equivocate", one_order)
    expect split.exit_code == 1 and split.stdout.contains("\nBROKEN: ")
  })
}

test "banks give up 100 rounds after the close" with scenarios {
  with_tool(() => {
    result = run_book("--dishonest 3 --tactic snub --close 5", one_order)
    expect result.exit_code == 3
    expect result.stdout.contains(" A105 ") and not result.stdout.contains("A106")
  })
}

test "a book that stalls or splits has no allotments, and its verdict is an error" with scenarios {
  with_tool(() => {
    options = "--allotments --dishonest 2 --tactic"
    expect_refusal(run_book("{options} silent", one_order), 3, "NOT CLOSED")
    expect_refusal(run_book("{options} equivocate", one_order), 1, "BROKEN")
  })
}

test "an amendment in the closing anchor goes to the back, and a later one is missed"
    with scenarios {
  with_tool(
    () => expect_allotments(
      "--banks 1 --close 4 --issue 100",
      amended_at_the_close,
      [
        "2,X1,Elm Assurance,replaced,0,",
        "3,X2,Birch Life,live,60,4.10",
        "4,X1,Elm Assurance,live,40,4.10",
        "5,X2,Birch Life,missed,0,",
      ],
      ["line 3 is allotted 60m, but line 5 for the same order was missed"],
    )
  )
}

test "an odd close is a deadline too, though its anchor comes a round later" with scenarios {
  with_tool(
    () => expect_allotments(
      "--banks 1 --close 3 --issue 100",
      amended_at_the_close,
      [
        "2,X1,Elm Assurance,live,60,4.10",
        "3,X2,Birch Life,live,40,4.10",
        "4,X1,Elm Assurance,missed,0,",
        "5,X2,Birch Life,missed,0,",
      ],
      [
        "line 2 is allotted 60m, but line 4 for the same order was missed",
        "line 3 is allotted 40m, but line 5 for the same order was missed",
      ],
    )
  )
}

test "a cheat can't let in an order from after the close" with scenarios {
  body = "1,A,X1,Elm,300,4\n9,A B C,X2,Birch,300,3.9"
  options = "--close 8 --tactic {each("silent", "replay --seed 192")}"
  with_tool(() => expect_allotments(options, body, [
    "2,X1,Elm,live,300,4.00",
    "3,X2,Birch,missed,0,",
  ]))
}

const rising_demand = """
  1,A,X1,Elm Assurance,80,4.15
  3,A,X2,Birch Life,90,4.50
  4,A,X3,Cedar Capital,30,4.10
  5,A,X4,Fir Partners,100,4.00
  """

test "the book has everything up to the anchor that meets the target" with scenarios {
  with_tool(() => expect_allotments("--banks 1 --issue 100 --target 150", rising_demand, [
    "2,X1,Elm Assurance,live,70,4.15",
    "3,X2,Birch Life,live,0,",
    "4,X3,Cedar Capital,live,30,4.15",
    "5,X4,Fir Partners,missed,0,",
  ]))
}

test "a target may be under the issue, and met exactly" with scenarios {
  body = """
    1,A,X1,Elm Assurance,60,4.15
    2,A,X2,Birch Life,40,4.20
    3,A,X3,Cedar Capital,30,4.10
    """
  with_tool(() => expect_allotments("--banks 1 --issue 300 --target 100", body, [
    "2,X1,Elm Assurance,live,60,4.20",
    "3,X2,Birch Life,live,40,4.20",
    "4,X3,Cedar Capital,missed,0,",
  ]))
}

test "lines that are replaced or withdrawn don't count towards the target" with scenarios {
  body = """
    1,A,X1,Elm Assurance,40,4.15
    1,A,X2,Birch Life,50,4.10
    2,A,X2,Birch Life,0,
    2,A,X1,Elm Assurance,99,4.15
    3,A,X3,Cedar Capital,1,4.20
    5,A,X4,Fir Partners,20,4.00
    """
  with_tool(() => expect_allotments("--banks 1 --issue 100 --target 100", body, [
    "2,X1,Elm Assurance,replaced,0,",
    "3,X2,Birch Life,replaced,0,",
    "4,X2,Birch Life,withdrawn,0,",
    "5,X1,Elm Assurance,live,99,4.20",
    "6,X3,Cedar Capital,live,1,4.20",
    "7,X4,Fir Partners,missed,0,",
  ]))
}

test "--close still sets the latest close" with scenarios {
  body = """
    1,A,X1,Elm Assurance,60,4.15
    4,A,X2,Birch Life,50,4.10
    5,A,X3,Cedar Capital,200,4.05
    """
  with_tool(() => expect_allotments("--banks 1 --issue 100 --target 200 --close 3", body, [
    "2,X1,Elm Assurance,live,60,4.15",
    "3,X2,Birch Life,missed,0,",
    "4,X3,Cedar Capital,missed,0,",
  ]))
}

test "copies, replays and phantom orders don't count towards the target" with scenarios {
  body = """
    1,A B C D,X1,Elm Assurance,60,4.15
    1,A B,X2,Birch Life,30,4.10
    15,A B C,X3,Cedar Capital,20,4.05
    40,A B C,X4,Fir Partners,50,4.00
    """
  options = "--tactic replay --tactic equivocate --issue 80 --target 100"
  with_tool(() => expect_allotments(options, body, [
    "2,X1,Elm Assurance,live,30,4.15",
    "3,X2,Birch Life,live,30,4.15",
    "4,X3,Cedar Capital,live,20,4.15",
    "5,X4,Fir Partners,missed,0,",
  ]))
}

test "the closing line names the target just when the closing anchor meets it" with scenarios {
  with_tool(() => {
    for (options, line) in [
      ("--target 150", "A4, where the live orders met the target of 150m."),
      ("--target 150 --close 4294967295", "A4, where the live orders met the target of 150m."),
      ("--target 200 --close 4", "A4, where the live orders met the target of 200m."),
      ("--target 201 --close 4", "A4, the first committed anchor of round 4 or later."),
      ("--target 200 --close 3", "A4, the first committed anchor of round 3 or later."),
      ("--target 301", "A26, the first committed anchor of round 25 or later."),
    ] {
      result = run_book("--banks 1 {options}", rising_demand)
      expect result.exit_code == 0 and result.stdout.contains("\nClosed with {line}\n")
    }
  })
}

test "apart from that line, an early close is reported as any other there" with scenarios {
  with_tool(() => {
    body = "1,A B C,X1,Elm Assurance,80,4.15\n4,B,X2,Birch Life,70,4.50\n5,A,X1,Elm Assurance,0,"
    stdout = run_book("--close 4", body).stdout.replace(
      "Closed with B4, the first committed anchor of round 4 or later.",
      "Closed with B4, where the live orders met the target of 150m.",
    )
    stderr = "warning: line 2 is allotted 80m, but line 4 for the same order was missed\n"
    expect run_book("--target 150", body) == CommandResult { stdout, stderr }
  })
}

test "a target that's never met changes nothing, however the run ends" with scenarios {
  options = each(
    "",
    "--dishonest 2 --tactic silent",
    "--dishonest 2 --tactic equivocate",
    "--dishonest 3 --tactic snub --close 5",
  )
  with_tool(() => {
    expect run_book("{options} --target 66", one_order) == run_book(options, one_order)
  })
}

test "the desk is warned when an investor who withdrew gets bonds" with scenarios {
  (options, withdrawal) = each(("--target 100", "1,B,X1,Elm,0,"), ("--seed 7", "2,D,X1,Elm,0,"))
  rows = ["2,X1,Elm,live,100,4.00", "3,X1,Elm,missed,0,"]
  warning = "line 2 is allotted 100m, but line 3 for the same order was missed"
  with_tool(() => expect_allotments(options, "1,A,X1,Elm,100,4\n{withdrawal}", rows, [warning]))
}

test "a warning names the last line that was missed" with scenarios {
  body = """
    1,A,X1,Elm,60,4.10
    1,A,X2,Birch,60,4.10
    4,A,X1,Elm,70,4.10
    5,A,X2,Birch,20,4.10
    6,A,X2,Birch,0,
    """
  with_tool(
    () => expect_allotments(
      "--banks 1 --close 4 --issue 100",
      body,
      [
        "2,X1,Elm,replaced,0,",
        "3,X2,Birch,live,60,4.10",
        "4,X1,Elm,live,40,4.10",
        "5,X2,Birch,missed,0,",
        "6,X2,Birch,missed,0,",
      ],
      ["line 3 is allotted 60m, but line 6 for the same order was missed"],
    )
  )
}

test "the desk is warned when sorting the file has undone an amendment" with scenarios {
  rows = ["2,X1,Elm,replaced,0,", "3,X1,Elm,live,100,4.00"]
  warning = "line 3 is allotted 100m, but line 2 for the same order has a later round"
  with_tool(() => expect_allotments("", "9,A,X1,Elm,10,4\n1,A,X1,Elm,100,4", rows, [warning]))
}

test "a line gets one warning of each kind, and a later round counts even if it's missed"
    with scenarios {
  body = """
    9,A,X1,Elm,10,4
    5,A,X1,Elm,20,4
    1,A,X1,Elm,30,4
    1,A,X1,Elm,40,4
    7,A,X1,Elm,0,
    """
  stderr = """
    warning: line 5 is allotted 40m, but line 6 for the same order was missed
    warning: line 5 is allotted 40m, but line 3 for the same order has a later round

    """
  with_tool(() => {
    expect run_book("--banks 1 --close 4", body).stderr == stderr
  })
}

data PrintedRow { line: Text, round: Int, order: Text, status: Text, allotted: Text }

// The rules for warnings are written out again here, from the file's rounds and the printed CSV.
fn expected_warnings(rounds: [Int], printed: Str) -> Text {
  rows = List.filled_by(rounds.size, at => {
    cells = printed.lines()[at + 1].split(',').list()
    PrintedRow {
      line: cells[0],
      round: rounds[at],
      order: cells[1],
      status: cells[3],
      allotted: cells[4],
    }
  })

  var text = ""
  for at, row in rows {
    if row.allotted == "0" { continue }
    start = "warning: line {row.line} is allotted {row.allotted}m, but line"
    missed = rows[at + 1..].filter(below => below.order == row.order and below.status == "missed")
    if missed.last() is some(below) {
      text += "{start} {below.line} for the same order was missed\n"
    }

    later = rows[..at].filter(above => above.order == row.order and above.round > row.round)
    if later.last() is some(above) {
      text += "{start} {above.line} for the same order has a later round\n"
    }
  }

  text
}

test "a drawn book gets just the warnings of a plain model, with either output" (seed: Int)
    with scenarios {
  var rng = random.new(seed), placed = Set<Int>(), body = ""
  rounds = List.filled_by(rng.below(15), _ => 1 + rng.below(8))
  for round in rounds {
    (order, bank) = (rng.below(4), ["A", "B", "C", "D"][rng.below(4)])
    amount = if placed.add(order) or rng.below(4) > 0 { 1 + rng.below(90) } else { 0 }
    body += "{round},{bank},X{order},Elm,{amount},4.{rng.below(3)}" + "\n".repeat(1 + rng.below(2))
  }

  options = "--seed={seed} --dishonest {rng.below(3)} --issue {1 + rng.below(200)} "
    + "--close {1 + rng.below(12)} --target {1 + rng.below(400)}"
  with_tool(() => {
    result = run_book("--allotments {options}", body)
    expect result.exit_code != 2

    expected = if result.exit_code == 0 { expected_warnings(rounds, result.stdout) } else { "" }
    expect run_book(options, body).stderr == expected
    expect if result.exit_code == 0 {
      result.stderr == expected
    } else {
      not result.stderr.contains("warning")
    }
  })
}

test "an instruction that a cheat carries ahead of its round can meet the target" with scenarios {
  body = "1,A,X1,Elm,100,4\n9,A B C,X2,Birch,250,3.9\n10,A,X3,Cedar,50,3.8"
  with_tool(() => expect_allotments("--tactic replay --seed 192 --target 300", body, [
    "2,X1,Elm,live,50,4.00",
    "3,X2,Birch,live,250,4.00",
    "4,X3,Cedar,missed,0,",
  ]))
}

test "a live line that's allotted nothing gets no warning" with scenarios {
  body = """
    5,A,X1,Elm,10,4
    1,A,X1,Elm,80,4
    7,A,X1,Elm,0,
    1,A,X2,Birch,40,4.5
    8,A,X2,Birch,0,
    """
  with_tool(
    () => expect_allotments(
      "--banks 1 --close 6 --issue 50",
      body,
      [
        "2,X1,Elm,replaced,0,",
        "3,X1,Elm,live,50,4.00",
        "4,X1,Elm,missed,0,",
        "5,X2,Birch,live,0,",
        "6,X2,Birch,missed,0,",
      ],
      [
        "line 3 is allotted 50m, but line 4 for the same order was missed",
        "line 3 is allotted 50m, but line 2 for the same order has a later round",
      ],
    )
  )
}

test "a split book's verdict says where the banks differ" with scenarios {
  stderr = "BROKEN: banks B and A have different batches at #16.\n"
  with_tool(() => {
    expect run_book("--allotments --dishonest 2 --tactic equivocate", "1,A,X1,Elm,60,4")
      == CommandResult { exit_code: 1, stderr }
  })
}
