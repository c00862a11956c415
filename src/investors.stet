// Demand for the issue, which is either made up or from a desk's file.
import random
import ./batch { Order }
import ./book_file { Line }
import ./committee { BankId, Committee, Slot }
import ./instruction { SignedInstruction, sign }
import ./terms { Millions, Terms }

const names: List<Text> = [
  "Alder Pension", "Birch Life", "Cedar Capital", "Dogwood Mutual", "Elm Assurance", "Fir Partners",
  "Gorse Trust", "Hazel Savings", "Ivy Endowment", "Juniper Re", "Kapok Treasury", "Larch Income",
]

// Each order has an investor of its own, and is listed under the first batch that could carry it.
// They all come in the first half of the rounds, which leaves time for them to be ordered.
pub fn plan_orders(
  committee: Committee,
  rounds: Int,
  count: Int,
  seeded: random.Rng,
) -> Map<Slot, List<Order>> {
  require rounds >= 1

  var plan = Map<Slot, List<Order>>(), rng = seeded
  for number in 0..count {
    name = names[number % names.size]
    slot = Slot { round: 1 + rng.below(rounds.ceil_div(2)), author: rng.below(committee.size) }
    plan.get_or_insert(slot, []).push(Order {
      investor: if number < names.size { name } else { "{name} {number / names.size + 1}" },
      terms: Terms {
        amount: Millions(10 + 5 * rng.below(19)),
        yield_basis_points: u16(410 + 5 * rng.below(4)),
      },
    })
  }

  plan
}

// The signed instructions that each bank is given for each round, in the order of the file.
pub fn hand_out(committee: Committee, lines: [Line]) -> List<Map<Int, List<SignedInstruction>>> {
  var given = List.filled(committee.size, Map<Int, List<SignedInstruction>>())
  for line in lines {
    signed = sign(line.instruction)
    for bank in line.banks {
      given[bank].get_or_insert(line.instruction.round, []).push(signed)
    }
  }

  given
}
