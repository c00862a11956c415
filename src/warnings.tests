import random
import server/scenarios
import ./main { expect_allotments, run_book, with_tool }

test "the desk is warned when an investor who withdrew gets bonds" with scenarios {
  (options, withdrawal) = each(("--target 100", "1,B,X1,Elm,0,"), ("--seed 7", "2,D,X1,Elm,0,"))
  rows = ["2,X1,Elm,live,100,4.00", "3,X1,Elm,missed,0,"]
  warning = "line 2 is allotted 100m, but line 3 for the same order was missed"
  with_tool(() => expect_allotments(options, "1,A,X1,Elm,100,4\n{withdrawal}", rows, [warning]))
}

test "a warning names the last line that was missed" with scenarios {
  body = """
    1,A,X1,Elm,60,4.10
    1,A,X2,Birch,60,4.10
    4,A,X1,Elm,70,4.10
    5,A,X2,Birch,20,4.10
    6,A,X2,Birch,0,
    """
  with_tool(
    () => expect_allotments(
      "--banks 1 --close 4 --issue 100",
      body,
      [
        "2,X1,Elm,replaced,0,",
        "3,X2,Birch,live,60,4.10",
        "4,X1,Elm,live,40,4.10",
        "5,X2,Birch,missed,0,",
        "6,X2,Birch,missed,0,",
      ],
      ["line 3 is allotted 60m, but line 6 for the same order was missed"],
    )
  )
}

test "the desk is warned when sorting the file has undone an amendment" with scenarios {
  rows = ["2,X1,Elm,replaced,0,", "3,X1,Elm,live,100,4.00"]
  warning = "line 3 is allotted 100m, but line 2 for the same order has a later round"
  with_tool(() => expect_allotments("", "9,A,X1,Elm,10,4\n1,A,X1,Elm,100,4", rows, [warning]))
}

test "a line gets one warning of each kind, and a later round counts even if it's missed"
    with scenarios {
  body = """
    9,A,X1,Elm,10,4
    5,A,X1,Elm,20,4
    1,A,X1,Elm,30,4
    1,A,X1,Elm,40,4
    7,A,X1,Elm,0,
    """
  stderr = """
    warning: line 5 is allotted 40m, but line 6 for the same order was missed
    warning: line 5 is allotted 40m, but line 3 for the same order has a later round

    """
  with_tool(() => {
    expect run_book("--banks 1 --close 4", body).stderr == stderr
  })
}

test "a live line that's allotted nothing gets no warning" with scenarios {
  body = """
    5,A,X1,Elm,10,4
    1,A,X1,Elm,80,4
    7,A,X1,Elm,0,
    1,A,X2,Birch,40,4.5
    8,A,X2,Birch,0,
    """
  with_tool(
    () => expect_allotments(
      "--banks 1 --close 6 --issue 50",
      body,
      [
        "2,X1,Elm,replaced,0,",
        "3,X1,Elm,live,50,4.00",
        "4,X1,Elm,missed,0,",
        "5,X2,Birch,live,0,",
        "6,X2,Birch,missed,0,",
      ],
      [
        "line 3 is allotted 50m, but line 4 for the same order was missed",
        "line 3 is allotted 50m, but line 2 for the same order has a later round",
      ],
    )
  )
}

data PrintedRow { line: Text, round: Int, order: Text, status: Text, allotted: Text }

// The rules for warnings are written out again here, from the file's rounds and the printed CSV.
fn expected_warnings(rounds: [Int], printed: Str) -> Text {
  rows = List.filled_by(rounds.size, at => {
    cells = printed.lines()[at + 1].split(',').list()
    PrintedRow {
      line: cells[0],
      round: rounds[at],
      order: cells[1],
      status: cells[3],
      allotted: cells[4],
    }
  })

  var text = ""
  for at, row in rows {
    if row.allotted == "0" { continue }
    start = "warning: line {row.line} is allotted {row.allotted}m, but line"
    missed = rows[at + 1..].filter(below => below.order == row.order and below.status == "missed")
    if missed.last() is some(below) {
      text += "{start} {below.line} for the same order was missed\n"
    }

    later = rows[..at].filter(above => above.order == row.order and above.round > row.round)
    if later.last() is some(above) {
      text += "{start} {above.line} for the same order has a later round\n"
    }
  }

  text
}

test "a drawn book gets just the warnings of a plain model, with either output" (seed: Int)
    with scenarios {
  var rng = random.new(seed), placed = Set<Int>(), body = ""
  rounds = List.filled_by(rng.below(15), _ => 1 + rng.below(8))
  for round in rounds {
    (order, bank) = (rng.below(4), ["A", "B", "C", "D"][rng.below(4)])
    amount = if placed.add(order) or rng.below(4) > 0 { 1 + rng.below(90) } else { 0 }
    body += "{round},{bank},X{order},Elm,{amount},4.{rng.below(3)}" + "\n".repeat(1 + rng.below(2))
  }

  options = "--seed={seed} --dishonest {rng.below(3)} --issue {1 + rng.below(200)} "
    + "--close {1 + rng.below(12)} --target {1 + rng.below(400)}"
  with_tool(() => {
    result = run_book("--allotments {options}", body)
    expect result.exit_code != 2

    expected = if result.exit_code == 0 { expected_warnings(rounds, result.stdout) } else { "" }
    expect run_book(options, body).stderr == expected
    expect if result.exit_code == 0 {
      result.stderr == expected
    } else {
      not result.stderr.contains("warning")
    }
  })
}
