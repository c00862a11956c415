// Examples of the report. report_model.tests checks it on drawn runs.
import server/scenarios { CommandResult, run_command }
import ./helpers { slot_named }
import ./main { run_book, with_tool }

const skipped_anchor_report: [u8] = embed "../test/skipped_anchor.out"

test "the whole report of a run with a skipped anchor" with scenarios {
  with_tool(() => {
    expect run_command("--seed 256 --rounds 7 --orders 8")
      == CommandResult { stdout: skipped_anchor_report.utf8_lossy() }
  })
}

test "a run that's too short or has no quorum says what's missing" with scenarios {
  with_tool(() => {
    short = run_command("--rounds 2 --dishonest 0").stdout
    expect short.contains("undecided") and short.contains("No anchor has committed.")
    expect short.contains("not in the book: 12 placed with honest banks, 0 with dishonest")
    expect run_command("--dishonest 2 --tactic silent").stdout.contains("No batch was certified.")
  })
}

// The whole report of one bank that stops at round 3, around the given BOOK and INSTRUCTIONS.
fn lone_bank_report(book: Str) -> Text {
  """
    Banks: 1. Quorum: 1. Votes to commit an anchor: 1. Seed: 1.

    GRAPH, as bank A holds it
    |  A1  . #1
    | [A2] A #2
    |  A3  A
    [A2] is an anchor. AB.D points to A, B and D in the round before, and +C1 to an older batch.
    #5 is fifth in the sequence, and a batch with no number isn't ordered yet.

    ANCHORS, and what each honest bank did with them
    anchor  votes  A
    A2          1  committed

    SEQUENCE of bank A, with a line for each committed anchor
    A1 [A2]

    {book}

    AGREEMENT, after 0 messages
    bank  batches held  ordered  rivals refused  forgeries refused
    A                3        2               0                  0
    OK: each honest bank's sequence is a prefix of the longest,
    and has each batch at most once, after all its ancestors.

    """
}

test "the whole report of a run with no orders" with scenarios {
  stdout = lone_bank_report("BOOK of bank A, for an issue of 300m\nNo order is in the sequence.")
  with_tool(() => {
    expect run_command("--banks 1 --rounds 3 --orders 0") == CommandResult { stdout }
  })
}

test "the whole report of a book that meets its target" with scenarios {
  body = "1,A,X1,Elm,60,4.2\n1,A,X2,Birch,50,4.1\n2,A,X1,Elm,70,4.2\n3,A,X2,Birch,0,"
  stdout = lone_bank_report("""
    BOOK of bank A, for an issue of 100m
    Closed with A2, where the live orders met the target of 120m.
    yield  order  batch  investor  bid  allotted
    4.10%      2  A1     Birch     50m       50m
    4.20%      3  A2     Elm       70m       50m
    Bid: 120m. Allotted: 100m, at 4.20%.

    INSTRUCTIONS, with the batch of each one's first copy
    line  order  investor  status    batch
       2  X1     Elm       replaced  A1
       3  X2     Birch     live      A1
       4  X1     Elm       live      A2
       5  X2     Birch     missed    -
    """)
  stderr = "warning: line 3 is allotted 50m, but line 5 for the same order was missed\n"
  with_tool(() => {
    expect run_book("--banks 1 --issue 100 --target 120", body) == CommandResult { stdout, stderr }
  })
}

test "the whole report of a book that closes with no live order" with scenarios {
  body = "1,A,X1,Elm,60,4\n1,A,X1,Elm,0,\n2,A,X2,Birch,100,4"
  stdout = lone_bank_report("""
    BOOK of bank A, for an issue of 300m
    Closed with A2, the first committed anchor of round 1 or later.
    No order is live.

    INSTRUCTIONS, with the batch of each one's first copy
    line  order  investor  status     batch
       2  X1     Elm       replaced   A1
       3  X1     Elm       withdrawn  A1
       4  X2     Birch     missed     -
    """)
  with_tool(() => {
    expect run_book("--banks 1 --close 1 --target 100", body) == CommandResult { stdout }
  })
}

expect [0, 5, 410, 1000, 65_535].map(points => percent(u16(points))).join(" ")
  == "0.00% 0.05% 4.10% 10.00% 655.35%"

test verdict_text {
  :broken(:split(0, 2, 4))                       => "BROKEN: banks A and C have different batches at #5."
  :broken(:repeated(1, slot_named("C3")))        => "BROKEN: bank B ordered C3 twice."
  :broken(:ahead_of_parent(1, slot_named("C3"))) => "BROKEN: bank B ordered C3 ahead of one of its parents."
}
