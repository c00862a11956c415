// What the tests share: short ways to write batches and instructions, and runs to simulate.
import random
import ./batch { Batch }
import ./book_file { Line }
import ./cheat { Tactic }
import ./close { Close }
import ./committee { BankCount, BankId, Committee, RoundCount, Slot }
import ./graph { Graph }
import ./instruction { Instruction, SignedInstruction, sign }
import ./network { Milliseconds }
import ./signing { Signed, issue_key }
import ./simulation { MadeUp, RealBook, RunKind, Setup }
import ./terms { Millions, Terms }

pub const four_banks = Committee { size: 4 }
pub const book_header = "round,banks,order,investor,amount,yield\n"

pub type SmallCount = Int where 1 <= it <= 10

// Reads a name such as "B2".
pub fn slot_named(name: Str) -> Slot {
  Slot { round: name[1..].to_int() else panic("not a slot"), author: Int(name[0]) - 'A' }
}

// Reads a slot and then its parents, as in "B2 A1 B1 C1".
pub fn batch_of(names: Str) -> Batch {
  slots = names.words().map(slot_named)
  Batch { slot: slots[0], parents: Set.of(slots[1..]), orders: [] }
}

pub fn signed_by(signers: [BankId], batch: Batch) -> Signed {
  frozen = Frozen.of(batch)
  var signed = issue_key(signers[0]).sign(frozen)
  for bank in signers[1..] { signed.add_signatures(issue_key(bank).sign(frozen)) }
  signed
}

pub fn certificate_of(names: Str) -> Frozen<Signed> {
  Frozen.of(signed_by([0, 1, 2, 3], batch_of(names)))
}

pub fn names_of(slots: [Slot]) -> Text { slots.map(slot => slot.name()).join(" ") }

pub fn graph_of(batches: [Str]) -> Graph {
  var graph = Graph(four_banks)
  for names in batches {
    if not graph.add(certificate_of(names)) { panic("the graph refused a batch") }
  }

  graph
}

// Elm's instruction for an amount at 4.10%, or its withdrawal if the amount is 0.
pub fn signed_instruction(
  line: Int,
  order_name: Str,
  amount: Int,
  round: RoundCount = 1,
) -> SignedInstruction {
  terms: Terms? = if amount == 0 { none } else { Terms { amount, yield_basis_points: 410 } }
  sign(Instruction { line, round, order_name, investor: "Elm", terms })
}

// The timeout is so long that no bank gives up on an anchor that's on its way.
pub fn patient_setup(seed: Int, rounds: Int = 15, orders: u32 = 30) -> Setup {
  kind: RunKind = :made_up(MadeUp { rounds, orders })
  Setup { committee: four_banks, kind, delay: 50, timeout: 100_000, seed }
}

// Draws which banks are slow, and which are dishonest. As many are dishonest as can be tolerated,
// or in an attack, any number that leaves one honest.
pub fn draw_hostile(
  edit rng: random.Rng,
  seed: Int,
  size: BankCount,
  timeout: Milliseconds,
  max_slow: Int,
  is_attack: Bool = false,
) -> Setup {
  banks = List.filled_by(size, bank => bank)
  slow = rng.sample(banks, rng.below(max_slow + 1))
  dishonest = rng.sample(banks, if is_attack { rng.below(size) } else { (size - 1) / 3 })
  Setup { ..patient_setup(seed), committee: Committee { size }, timeout, slow, dishonest }
}

// All but one of the banks may be slow.
pub fn hostile_setup(
  seed: Int,
  size: BankCount,
  timeout: Milliseconds,
  tactics: [Tactic],
) -> Setup {
  var rng = random.new(seed)
  Setup { ..draw_hostile(edit rng, seed, size, timeout, size - 1), tactics }
}

// The banks of `hostile_setup` share a drawn book, against every tactic.
pub fn hostile_book(
  seed: Int,
  size: BankCount,
  timeout: Milliseconds,
  deadline: Int,
  target: Millions? = none,
) -> Setup {
  book = RealBook {
    lines: random_lines(Committee { size }, seed),
    close: Close { deadline, target },
  }

  Setup { ..hostile_setup(seed, size, timeout, Tactic.all), kind: :real(book) }
}

// A few orders with tied yields, which are amended, withdrawn and revived in any of 12 rounds.
pub fn random_lines(committee: Committee, seed: Int) -> List<Line> {
  var rng = random.new(seed)
  banks = List.filled_by(committee.size, bank => bank)
  List.filled_by(rng.below(25), index => {
    order = rng.below(6)
    terms = Terms { amount: 1 + rng.below(90), yield_basis_points: u16(400 + 5 * rng.below(3)) }
    round = 1 + rng.below(12)
    Line {
      banks: Set.of(rng.sample(banks, 1 + rng.below(min(3, banks.size)))),
      instruction: Instruction {
        line: 2 * index + 2,
        round,
        order_name: "X{order}",
        investor: "Fund {order / 2}",
        terms: if rng.below(4) == 0 { none } else { terms },
      },
    }
  })
}
