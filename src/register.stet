// Works out which instructions in a sequence count, and which one stands for each order.
import ./batch { Batch, Order }
import ./book { Bid }
import ./committee { Slot }
import ./instruction { Instruction, Terms }

pub type Status = missed | replaced | withdrawn | live

// An instruction as its investor signed it, and a batch that carries it.
pub data Carried { batch: Slot, instruction: Instruction }

pub type Register {
  // The first copy of each instruction, in sequence. Its number is its place here, from 1.
  pub readonly entries: List<Carried> = [],
  places: Map<Int, Int> = Map(),     // each line's index in `entries`
  standing: Map<Text, Int> = Map(),  // each order's latest line
}

pub fn genuine_copies(batches: [Frozen<Batch>]) -> List<Carried> {
  batches.flat_map(
    batch => batch.instructions
      .filter(signed => signed.is_genuine())
      .map(signed => Carried { batch: batch.slot, instruction: signed.instruction.value })
  )
}

pub fn Register.new(copies: [Carried]) -> Register {
  var register = Register {}
  for carried in copies { register.add(carried) }
  register
}

fn Register.add(edit self, carried: Carried) {
  Instruction { line, order, .. } = carried.instruction
  if @places.has(line) { return }

  @places[line] = @entries.size
  @entries.push(carried)
  @standing[order] = max(line, @standing.get(order) else line)
}

pub fn Register.first_batch(self, line: Int) -> Slot? { @entries[try @places.get(line)].batch }

pub fn Register.status(self, line: Int) -> Status {
  instruction = @entries[@places.get(line) else return :missed].instruction
  if @standing[instruction.order] > line { return :replaced }
  if instruction.terms is none { :withdrawn } else { :live }
}

pub fn Register.instruction_of(self, bid: Bid) -> read Instruction {
  @entries[bid.position - 1].instruction
}

// The live instructions, each under its own number.
pub fn Register.bids(self) -> List<Bid> {
  var bids = List<Bid>()
  for at, entry in @entries {
    Instruction { line, order, investor, terms } = entry.instruction
    if @standing[order] == line and terms is some(Terms { amount, yield_basis_points }) {
      bids.push(Bid {
        position: at + 1,
        batch: entry.batch,
        order: Order { investor, amount, yield_basis_points },
      })
    }
  }

  bids
}
