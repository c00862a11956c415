// A short way to write batches in tests.
import random
import ./batch { Batch }
import ./book_file { Line }
import ./committee { BankId, Committee, Slot }
import ./graph { Graph }
import ./instruction { Instruction, Terms }
import ./signing { Signed, issue_key }
import ./simulation { MadeUp, RunKind, Setup }

pub const four_banks = Committee { size: 4 }
pub const book_header = "round,banks,order,investor,amount,yield\n"

// Reads a name such as "B2".
pub fn slot_named(name: Str) -> Slot {
  Slot { round: name[1..].to_int() else panic("not a slot"), author: Int(name[0]) - 'A' }
}

// Reads a slot and then its parents, as in "B2 A1 B1 C1".
pub fn batch_of(names: Str) -> Batch {
  slots = names.words().map(slot_named)
  Batch { slot: slots[0], parents: Set.of(slots[1..]), orders: [] }
}

pub fn signed_by(signers: [BankId], batch: Batch) -> Signed {
  frozen = Frozen.of(batch)
  var signed = issue_key(signers[0]).sign(frozen)
  for bank in signers[1..] { signed.add_signatures(issue_key(bank).sign(frozen)) }
  signed
}

pub fn certificate_of(names: Str) -> Frozen<Signed> {
  Frozen.of(signed_by([0, 1, 2, 3], batch_of(names)))
}

pub fn names_of(slots: [Slot]) -> Text { slots.map(slot => slot.name()).join(" ") }

pub fn graph_of(batches: [Str]) -> Graph {
  var graph = Graph(four_banks)
  for names in batches {
    if not graph.add(certificate_of(names)) { panic("the graph refused a batch") }
  }

  graph
}

// The timeout is so long that no bank gives up on an anchor that's on its way.
pub fn patient_setup(seed: Int, rounds: Int = 15, orders: u32 = 30) -> Setup {
  kind: RunKind = :made_up(MadeUp { rounds, orders })
  Setup { committee: four_banks, kind, delay: 50, timeout: 100_000, seed }
}

// A few orders with tied yields, which are amended, withdrawn and revived in any of 12 rounds.
pub fn random_lines(committee: Committee, seed: Int) -> List<Line> {
  var rng = random.new(seed)
  banks = List.filled_by(committee.size, bank => bank)
  List.filled_by(rng.below(25), index => {
    order = rng.below(6)
    terms = Terms { amount: 1 + rng.below(90), yield_basis_points: u16(400 + 5 * rng.below(3)) }
    round = 1 + rng.below(12)
    Line {
      banks: Set.of(rng.sample(banks, 1 + rng.below(min(3, banks.size)))),
      instruction: Instruction {
        line: 2 * index + 2,
        round,
        order: "X{order}",
        investor: "Fund {order / 2}",
        terms: if rng.below(4) == 0 { none } else { terms },
      },
    }
  })
}
