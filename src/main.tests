// Helpers that run the whole command, and the tests of its exit codes. Any other test of the
// command is beside the module that has its rule.
import server/scenarios { CommandResult, run_command, write_file }
import ./helpers { book_header }

pub fn with_tool(scene: fn()) { scenarios.run(main, autostart: false, scene) }

pub fn run_book(options: Str, body: Str) -> CommandResult {
  write_file("book.csv", "{book_header}{body}\n")
  run_command("--book book.csv {options}")
}

pub const one_order = "1,A,X1,Elm Assurance,65,4.15"

pub fn expect_refusal(result: CommandResult, exit_code: Int, reason: Str) {
  expect result.exit_code == exit_code and result.stdout == ""
  expect result.stderr.contains(reason)
}

pub fn expect_allotments(options: Str, body: Str, rows: [Str], warnings: [Str] = []) {
  stdout = "line,order,investor,status,allotted,yield\n" + rows.map(row => "{row}\n").join("")
  stderr = warnings.map(warning => "warning: {warning}\n").join("")
  expect run_book("--allotments {options}", body) == CommandResult { stdout, stderr }
}

test "the exit code says whether the honest banks agree" with scenarios {
  with_tool(() => {
    expect run_command("--tactic equivocate --slow b").exit_code == 0

    split = run_command("--tactic equivocate --dishonest 2")
    expect split.exit_code == 1
    expect split.stdout.contains("A third or more are dishonest")
    expect split.stdout.contains("\nBROKEN: banks ") and not split.stdout.contains("\nOK")
  })
}

test "a book that stalls exits with 3, and one that splits with 1" with scenarios {
  with_tool(() => {
    stalled = run_book("--dishonest 2 --tactic silent --close 4294967295", one_order)
    expect stalled.exit_code == 3 and stalled.stdout.contains("\nStill open, ")
    expect stalled.stdout.ends_with("\nNOT CLOSED: the book is still open at A, B.\n")

    split = run_book("--dishonest 2 --tactic equivocate", one_order)
    expect split.exit_code == 1 and split.stdout.contains("\nBROKEN: ")
  })
}

test "a book that stalls or splits has no allotments, and its verdict is an error" with scenarios {
  with_tool(() => {
    options = "--allotments --dishonest 2 --tactic"
    expect_refusal(run_book("{options} silent", one_order), 3, "NOT CLOSED")
    expect_refusal(run_book("{options} equivocate", one_order), 1, "BROKEN")
  })
}

test "a split book's verdict says where the banks differ" with scenarios {
  stderr = "BROKEN: banks B and A have different batches at #16.\n"
  with_tool(() => {
    expect run_book("--allotments --dishonest 2 --tactic equivocate", "1,A,X1,Elm,60,4")
      == CommandResult { exit_code: 1, stderr }
  })
}
