import random
import server/scenarios
import ./cheat { Tactic }
import ./committee { Committee }
import ./close { Close }
import ./helpers { draw_hostile, four_banks, patient_setup, random_lines }
import ./ledger { Ledger }
import ./main { expect_allotments, run_book, with_tool }
import ./simulation { RealBook, Setup, run }

test "the README's example gives the output that it shows" with scenarios {
  body = """
    1,A D,X1,Elm Assurance,65,4.15
    1,B C,X2,Birch Life,50,4.10
    3,B,X1,Elm Assurance,70,4.20
    9,A C,X3,Cedar Capital,40,4.05
    """
  with_tool(() => {
    expect_allotments("--issue 100", body, [
      "2,X1,Elm Assurance,replaced,0,",
      "3,X2,Birch Life,live,50,4.20",
      "4,X1,Elm Assurance,live,10,4.20",
      "5,X3,Cedar Capital,live,40,4.20",
    ])
    expect_allotments("--issue 100 --target 120", body, [
      "2,X1,Elm Assurance,replaced,0,",
      "3,X2,Birch Life,live,50,4.20",
      "4,X1,Elm Assurance,live,50,4.20",
      "5,X3,Cedar Capital,missed,0,",
    ])
    expect run_book("--issue 100 --allotments --close 2", body).stderr
      == "warning: line 2 is allotted 50m, but line 4 for the same order was missed\n"
  })
}

test "allotments are at the clearing yield, and quoted only where needed" with scenarios {
  body = """
    1,A D,X1,Elm Assurance,65,4.15
    1,B C,X2,Birch Life,50,4.1
    2,A B C D,X3,"Fir, Gorse & Co",40,4.20
    """
  with_tool(() => {
    expect_allotments("--issue 100", "", [])
    expect_allotments("--issue 100", body, [
      "2,X1,Elm Assurance,live,50,4.15",
      "3,X2,Birch Life,live,50,4.15",
      `4,X3,"Fir, Gorse & Co",live,0,`,
    ])
  })
}

test "lines that only a silent bank was given are missed, but not a slow bank's" with scenarios {
  body = """
    1,A D,X1,Elm Assurance,65,4.15
    1,D,X2,Birch Life,50,4.10
    3,D,X1,Elm Assurance,0,
    6,A,X3,Elm Assurance,10,4.30
    """
  with_tool(
    () => expect_allotments(
      "--tactic silent --slow A",
      body,
      [
        "2,X1,Elm Assurance,live,65,4.30",
        "3,X2,Birch Life,missed,0,",
        "4,X1,Elm Assurance,missed,0,",
        "5,X3,Elm Assurance,live,10,4.30",
      ],
      ["line 2 is allotted 65m, but line 4 for the same order was missed"],
    )
  )
}

test "replays don't undo an amendment, a withdrawal or a revival" with scenarios {
  body = """
    9,A,X1,Elm Assurance,100,4.10
    1,B D,X1,Elm Assurance,30,4.20
    1,A D,X2,Birch Life,80,4.05
    4,C,X2,Birch Life,0,
    2,C,X3,Cedar Capital,20,4
    3,C,X3,Cedar Capital,0,
    5,B,X3,Cedar Capital,25,4.25
    """
  with_tool(
    () => expect_allotments(
      "--tactic replay",
      body,
      [
        "2,X1,Elm Assurance,replaced,0,",
        "3,X1,Elm Assurance,live,30,4.25",
        "4,X2,Birch Life,replaced,0,",
        "5,X2,Birch Life,withdrawn,0,",
        "6,X3,Cedar Capital,replaced,0,",
        "7,X3,Cedar Capital,replaced,0,",
        "8,X3,Cedar Capital,live,25,4.25",
      ],
      ["line 3 is allotted 30m, but line 2 for the same order has a later round"],
    )
  )
}

// The rules of a real book are written out again below, so that a slip in the code isn't repeated.
// This model ignores signatures, and counts only what it finds in the file.

// The instructions that were given and ordered by the close, in the order of their first copies.
fn ordered_by_close(real: RealBook, ledger: Ledger) -> List<Instruction> {
  var ordered = List<Instruction>()
  for slot in ledger.sequence.slots {
    for signed in ledger.graph.batch(slot).instructions {
      carried = signed.instruction.value
      if carried.round > real.close.deadline { continue }
      if real.lines.any(line => line.instruction == carried) { ordered.push_unique(carried) }
    }

    if not ledger.committed.has(slot) { continue }
    if slot.round >= real.close.deadline or meets_target(real, ordered) { break }
  }

  ordered
}

fn meets_target(real: RealBook, ordered: [Instruction]) -> Bool {
  live = ordered.filter(given => status_of(given, ordered) == "live")
  real.close.target is some(target)
    and live.filter_map(given => given.terms?.amount).sum() >= target
}

fn status_of(given: Instruction, ordered: [Instruction]) -> Text {
  if not ordered.has(given) { return "missed" }
  if ordered.any(other => other.order_name == given.order_name and other.line > given.line) {
    return "replaced"
  }

  if given.terms is none { "withdrawn" } else { "live" }
}

fn expected_csv(real: RealBook, ledger: Ledger, issue: Int) -> Text {
  ordered = ordered_by_close(real, ledger)
  var shares = Map<Int, Int>(), left = issue, clearing = ""
  for (points, percentage) in [(400, "4.00"), (405, "4.05"), (410, "4.10")] {
    for given in ordered {
      terms = given.terms else continue
      if left == 0 or terms.yield_basis_points != points { continue }
      if status_of(given, ordered) != "live" { continue }
      shares[given.line] = min(left, terms.amount)
      left -= shares[given.line]
      clearing = percentage
    }
  }

  var text = "line,order,investor,status,allotted,yield\n"
  for given in real.lines.map(line => line.instruction) {
    text += "{given.line},{given.order_name},{given.investor},{status_of(given, ordered)},"
    text += if shares.get(given.line) is some(share) { "{share},{clearing}\n" } else { "0,\n" }
  }

  text
}

// The close often comes before the last instructions. Returns the CSV.
fn check_allotments(seed: Int, target: Millions?) -> Text {
  var rng = random.new(seed)
  size = rng.choice([1, 3, 4, 4, 4, 7]) else panic("there's a choice")
  lines = random_lines(Committee { size }, seed)
  real = RealBook { lines, close: Close { deadline: 1 + rng.below(18), target } }
  timeout = u32(rng.below(200))
  hostile = draw_hostile(edit rng, seed, size, timeout, max_slow: 1)
  setup = Setup { ..hostile, kind: :real(real), tactics: rng.sample(Tactic.all, 1 + rng.below(3)) }

  outcome = run(setup)
  expect outcome.verdict(setup) == :agreed

  issue = Millions(1 + rng.below(300))
  expected = expected_csv(real, outcome.honest[0].ledger, issue)
  for bank in outcome.honest {
    expect Allotments(real.lines, bank, issue).to_csv() == expected
  }

  expected
}

test "every honest bank's allotments are those of a plain model" (seed: Int) {
  _ = check_allotments(seed, none)
}

test "every honest bank's allotments are the model's with a target too" (seed: Int, above_one: u8) {
  _ = check_allotments(seed, Millions(1 + Int(above_one)))
}

test "a target changes many of the drawn runs, and leaves many alone" {
  changed = List.filled_by(60, seed => check_allotments(seed, 100) != check_allotments(seed, none))
  expect 10 <= changed.count(is_changed => is_changed) <= 50
}

test "the drawn runs lead to every kind of row" {
  all = List.filled_by(60, seed => check_allotments(seed, none)).join("")
  for ending in ["missed,0,", "replaced,0,", "withdrawn,0,", "live,0,", ",4.00", ",4.10"] {
    expect all.contains("{ending}\n")
  }
}

test "banks that agree have the same allotments, even if too many cheat" (seed: Int, target: u8) {
  close = Close { deadline: 1 + seed.floor_mod(8), target: Millions.of(target) }
  lines = random_lines(four_banks, seed)
  setup = Setup {
    ..patient_setup(seed),
    kind: :real(RealBook { lines, close, rounds_to_give_up: 10 }),
    timeout: 20,
    dishonest: [2, 3],
    tactics: [:equivocate, :withhold, :replay],
  }

  outcome = run(setup)
  if outcome.verdict(setup) is not :agreed { return }

  shown = Allotments(lines, outcome.furthest_ahead(), 100).to_csv()
  for bank in outcome.honest { expect Allotments(lines, bank, 100).to_csv() == shown }
}
