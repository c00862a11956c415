import random
import ./helpers { batch_of, four_banks, random_lines, signed_instruction, slot_named }
import ./instruction { SignedInstruction }
import ./terms { Terms }

fn carrying(name: Str, instructions: [SignedInstruction]) -> Batch {
  Batch { ..batch_of(name), instructions }
}

fn register_of(batches: [Batch]) -> Register {
  Register(timely_genuine_copies(batches.map(batch => Frozen.of(batch)), deadline: 1))
}

fn Register.queue(self) -> Text {
  @bids().map(bid => "#{bid.position} {bid.batch.name()} {bid.order.terms.amount}m").join(", ")
}

test "only an instruction's first copy takes a number" {
  register = register_of([
    carrying("B1", [signed_instruction(2, "X1", 10), signed_instruction(2, "X1", 10)]),
    carrying("A1", [signed_instruction(2, "X1", 10), signed_instruction(3, "X2", 10)]),
  ])
  expect register.queue() == "#1 B1 10m, #2 A1 10m"
  expect register.first_batch(2) == slot_named("B1") and register.first_batch(4) is none
}

test "the latest line stands under its own number, whichever was ordered first" {
  (first, amended, other) = (
    signed_instruction(2, "X1", 10),
    signed_instruction(4, "X1", 30),
    signed_instruction(3, "X2", 20),
  )
  expect register_of([carrying("A1", [first, other, amended])]).queue() == "#2 A1 20m, #3 A1 30m"
  expect register_of([carrying("A1", [amended, other, first])]).queue() == "#1 A1 30m, #2 A1 20m"
}

test "a replayed line doesn't revive an order, but a later one does" {
  withdrawal = carrying("A1", [
    signed_instruction(2, "X1", 10),
    signed_instruction(3, "X1", 0),
    signed_instruction(2, "X1", 10),
  ])
  withdrawn = register_of([withdrawal])
  expect withdrawn.queue() == ""
  expect [2, 3, 4].map(line => withdrawn.status(line)) == [:replaced, :withdrawn, :missed]

  revived = register_of([withdrawal, carrying("B1", [signed_instruction(4, "X1", 10)])])
  expect revived.queue() == "#3 B1 10m"
  expect [2, 3, 4].map(line => revived.status(line)) == [:replaced, :replaced, :live]
}

test "what a bank invents or alters counts for nothing, but the rest of its batch counts" {
  given = signed_instruction(2, "X1", 10)
  altered = SignedInstruction {
    ..given,
    instruction: signed_instruction(each(2, 9), "X1", 99).instruction,
  }

  phantom = Order {
    investor: "Phantom Holdings",
    terms: Terms { amount: 50, yield_basis_points: 410 },
  }

  cheating = Batch {
    ..carrying("D1", [altered, signed_instruction(3, "X2", 20)]),
    orders: [phantom],
  }

  expect register_of([cheating, carrying("A1", [given])]).queue() == "#1 D1 20m, #2 A1 10m"
}

test "the live total is that of the bids, whatever order lines come in, and however often" (
  seed: Int,
) {
  lines = random_lines(four_banks, seed)
  var copies = lines + lines, rng = random.new(seed), register = Register([])
  rng.shuffle(edit copies)
  for line in copies {
    register.add(Carried { batch: slot_named("A1"), instruction: Frozen.of(line.instruction) })
    expect register.live_total == register.bids().sum(bid => bid.order.terms.amount)
  }
}
