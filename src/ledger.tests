import ./committee { RoundCount }
import ./helpers { batch_of, certificate_of, four_banks, names_of, signed_by, signed_instruction }

// Adds batches that are separated by commas or lines.
fn Ledger.add_all(edit self, batches: Str) {
  for names in batches.replace("\n", ",").split(',') { expect @add(certificate_of(names)) }
}

fn ledger_of(batches: Str) -> Ledger {
  var ledger = Ledger(four_banks)
  ledger.add_all("A1, B1, C1, D1, A2 A1 B1 C1, B2 A1 B1 D1, C2 A1 B1 C1, D2 A1 B1 C1")
  ledger.add_all(batches)
  ledger
}

fn Ledger.anchors(self) -> Text {
  @committed.map((anchor, basis) => "{anchor.name()} {basis.name}").join(", ")
}

fn Ledger.names(self) -> Text { names_of(@sequence.slots) }

test "an anchor commits with its second vote, and more votes change nothing" {
  var ledger = ledger_of("A3 A2 B2 C2, B3 B2 C2 D2")
  expect ledger.names() == ""

  ledger.add_all("C3 A2 B2 C2")
  expect ledger.names() == "B1 C1 A1 A2"

  ledger.add_all("D3 A2 B2 C2")
  expect not ledger.add(certificate_of("D3 A2 B2 C2"))
  expect ledger.names() == "B1 C1 A1 A2" and ledger.anchors() == "A2 votes"
}

test "a skipped anchor goes first if the next committed anchor reaches it" {
  ledger = ledger_of("""
    A3 A2 B2 C2, B3 B2 C2 D2, C3 B2 C2 D2
    A4 A3 B3 C3, B4 A3 B3 C3, C4 A3 B3 C3
    A5 A4 B4 C4, B5 A4 B4 C4
    """)
  expect ledger.anchors() == "A2 reached, B4 votes"
  expect ledger.names() == "B1 C1 A1 A2 D1 C2 D2 B2 A3 B3 C3 B4"
}

test "a skipped anchor stays out if the next committed anchor doesn't reach it" {
  ledger = ledger_of("""
    A3 A2 B2 C2, B3 B2 C2 D2, C3 B2 C2 D2, D3 B2 C2 D2
    A4 A3 B3 C3, B4 B3 C3 D3, C4 A3 B3 C3
    A5 A4 B4 C4, B5 A4 B4 C4
    """)
  expect ledger.anchors() == "B4 votes"
  expect ledger.names() == "B1 C1 D1 A1 C2 D2 B2 D3 B3 C3 B4"
}

// C6 reaches both B4 and A2. If that put A2 first, it would split these two banks.
test "a bank that missed an anchor's votes agrees with one that saw them" {
  common = """
    A3 A2 B2 C2, B3 B2 C2 D2, C3 B2 C2 D2, D3 B2 C2 D2
    A4 A3 B3 C3, B4 B3 C3 D3, C4 A3 B3 C3, D4 A3 B3 C3
    A5 A4 B4 C4, C5 A4 C4 D4, D5 A4 C4 D4
    """
  later = "A6 A5 C5 D5, C6 A5 C5 D5, D6 A5 C5 D5, A7 A6 C6 D6, C7 A6 C6 D6"
  saw = ledger_of("{common}, B5 A4 B4 C4, {later}")
  missed = ledger_of("{common}, {later}, B5 A4 B4 C4")

  expect saw.anchors() == "B4 votes, C6 votes"
  expect missed.anchors() == "B4 reached, C6 votes"
  expect saw.names() == "B1 C1 D1 A1 C2 D2 B2 D3 B3 C3 B4 A2 A3 A4 C4 D4 C5 D5 A5 C6"
  expect missed.names() == saw.names()
}

// B5 commits both A2 and B4. The sequence is B1 C1 A1 [A2] D1 C2 D2 B2 A3 B3 C3 [B4].
const two_anchors_at_once = """
  A1, B1, C1, D1, A2 A1 B1 C1, B2 A1 B1 D1, C2 A1 B1 C1, D2 A1 B1 C1,
  A3 A2 B2 C2, B3 B2 C2 D2, C3 B2 C2 D2, A4 A3 B3 C3, B4 A3 B3 C3, C4 A3 B3 C3,
  A5 A4 B4 C4, B5 A4 B4 C4
  """

// The target is 100m, and each batch that's listed carries the next amount for one order. They
// are all signed for `round`.
fn closing(deadline: Int, amounts: [(Str, Int)], round: RoundCount = 1) -> Text {
  var ledger = Ledger(four_banks, Close { deadline, target: 100 })
  for names in two_anchors_at_once.split(',') {
    var batch = batch_of(names)
    for line, (name, amount) in amounts {
      if name == batch.slot.name() {
        batch.instructions.push(signed_instruction(line, "X1", amount, round))
      }
    }

    expect not ledger.has_closed()
    expect ledger.add(Frozen.of(signed_by([0, 1, 2, 3], batch)))
  }

  anchor = ledger.closing_anchor()
  expect ledger.has_closed() == (anchor is not none)
  expect (ledger.target_met() == 100) == (ledger.register().live_total >= 100)
  "{anchor?.name() else "open"} {ledger.register().live_total}m"
}

test "an anchor that's only reached meets the target, whatever the next one brings" {
  expect closing(9, [("A2", 100), ("A3", each(0, 200))]) == "A2 100m"
}

test "the total is judged only at anchors" {
  expect closing(9, [("B1", 100), ("A2", 99)]) == "open 99m"
  expect closing(9, [("B1", 99), ("D1", 100), ("B4", 150), ("A4", 200)]) == "B4 150m"
}

test "a target that's met after the latest close changes nothing" {
  expect closing(2, [("A1", 99), ("B4", 100)]) == "A2 99m"
}

test "an instruction for a round after the close meets no target, even in an early batch" {
  expect closing(3, [("A2", 100)], round: 3) == "A2 100m"
  expect closing(3, [("A2", 100)], round: 4) == "B4 0m"
}
