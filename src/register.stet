// Works out which instructions in a sequence count, and which one stands for each order.
import ./batch { Batch, Order, begins_with }
import ./book { Bid }
import ./committee { Slot }
import ./instruction { Instruction, SignedInstruction }

part proofs/register

pub type Status = missed | replaced | withdrawn | live

// An instruction as its investor signed it, and a batch that carries it.
pub data Carried { batch: Slot, instruction: Frozen<Instruction> }

pub type Register {
  // The first copy of each instruction, in sequence. Its number is its place here, from 1.
  pub readonly entries: List<Carried> = [],
  pub readonly live_total: Int = 0,  // the millions that the live orders add up to
  places: Map<Int, Int> = Map(),     // each line's index in `entries`
  standing: Map<Text, Int> = Map(),  // each order's latest line
}
  claim every at, entry in @entries { @places.get(entry.instruction.line) == at }
  claim every line, at in @places {
    @entries.get(at) is some(entry) and entry.instruction.line == line
  }
  claim every entry in @entries {
    @standing.get(entry.instruction.order_name) is some(latest) and latest >= entry.instruction.line
  }
  claim every order_name, line in @standing {
    @places.get(line) is some(at)
      and @entries.get(at) is some(entry)
      and entry.instruction.order_name == order_name
  }
  claim @live_total == live_total_of(@entries)

// No later line for its order was ordered.
pub spec fn stands(entries: [Carried], instruction: Instruction) -> Bool {
  every other in entries {
    if other.instruction.order_name == instruction.order_name {
      other.instruction.line <= instruction.line
    }
  }
}

spec fn live_amount(entries: [Carried], entry: Carried) -> Int {
  if stands(entries, entry.instruction) { entry.instruction.amount() } else { 0 }
}

pub spec fn live_total_of(entries: [Carried]) -> Int {
  entries.sum(entry => live_amount(entries, entry))
}

spec fn Register.is_live(self, instruction: Instruction) -> Bool {
  stands(@entries, instruction) and instruction.terms is not none
}

// The bid is the live instruction that has its number, on that one's terms.
spec fn Register.backs(self, bid: Bid) -> Bool {
  if not (1 <= bid.position <= @entries.size) { return false }

  Carried { batch, instruction } = @entries[bid.position - 1]
  @is_live(instruction)
    and bid.batch == batch
    and bid.order.investor == instruction.investor
    and instruction.terms == bid.order.terms
}

spec fn has_line(copies: [Carried], line: Int) -> Bool {
  any carried in copies { carried.instruction.line == line }
}

pub spec fn first_copies(copies: [Carried]) -> [Carried] {
  claim every line: Int { has_line(result, line) == has_line(copies, line) }

  last = copies.last() else return []
  earlier = copies[..copies.size - 1]
  first_copies(earlier) + if has_line(earlier, last.instruction.line) { [] } else { [last] }
}

// Each instruction in the batches, in turn, that's just as its investor signed it, for a round no
// later than the deadline. The round of the batch doesn't matter, since a cheat can choose that.
pub spec fn timely_signed_in(batches: [Frozen<Batch>], deadline: Int) -> [Carried] {
  batches.flat_map(batch => timely_signed_among(batch.slot, batch.instructions, deadline))
}

pub spec fn timely_signed_among(
  batch: Slot,
  instructions: [SignedInstruction],
  deadline: Int,
) -> [Carried] {
  instructions
    .filter(
      signed => signed.instruction == signed.signature.covers
        and signed.instruction.round <= deadline
    )
    .map(signed => Carried { batch, instruction: signed.instruction })
}

pub fn timely_genuine_copies(batches: [Frozen<Batch>], deadline: Int) -> List<Carried> {
  claim result == timely_signed_in(batches, deadline)

  batches.flat_map(
    batch => batch.instructions
      .filter(signed => signed.is_genuine() and signed.instruction.round <= deadline)
      .map(signed => Carried { batch: batch.slot, instruction: signed.instruction })
  )
}

pub fn Register.new(copies: [Carried]) -> Register {
  claim result.entries == first_copies(copies)
  claim every entry in result.entries { copies.has(entry) }

  var register = Register {}
  for carried in copies { register.add(carried) }

  register
}

pub fn Register.add(edit self, carried: Carried) {
  claim @entries
    == old @entries + if has_line(old @entries, carried.instruction.line) { [] } else { [carried] }

  Instruction { line, order_name, .. } = carried.instruction
  if @places.has(line) { return }

  proof total_after_a_new_line(self, carried)
  @places[line] = @entries.size
  @entries.push(carried)
  if @standing.get(order_name) is some(latest) {
    if latest > line { return }
    @live_total -= @entries[@places[latest]].instruction.amount()
  }

  @standing[order_name] = line
  @live_total += carried.instruction.amount()
}

pub fn Register.first_batch(self, line: Int) -> Slot? { @entries[try @places.get(line)].batch }

pub fn Register.status(self, line: Int) -> Status {
  claim (result is :missed) == not has_line(@entries, line)
  claim every entry in @entries {
    if entry.instruction.line == line {
      (result is :replaced) == not stands(@entries, entry.instruction)
        and (result is :live) == @is_live(entry.instruction)
    }
  }

  instruction = @entries[@places.get(line) else return :missed].instruction
  if @standing[instruction.order_name] > line { return :replaced }
  if instruction.terms is none { :withdrawn } else { :live }
}

pub fn Register.instruction_of(self, bid: Bid) -> read Instruction {
  @entries[bid.position - 1].instruction
}

// The live instructions, each under its own number.
pub fn Register.bids(self) -> List<Bid> {
  claim every bid in result { @backs(bid) }
  claim result.sum(bid => bid.order.terms.amount) == @live_total
  claim every at, entry in @entries {
    if @is_live(entry.instruction) {
      any bid in result { bid.position == at + 1 }
    }
  }

  // No order is in the book twice.
  claim every j, later in result {
    every earlier in result[..j] {
      @instruction_of(earlier).order_name != @instruction_of(later).order_name
    }
  }

  var bids = List<Bid>()
  for at, entry in @entries {
    invariant every bid in bids { @backs(bid) and bid.position <= at }
    invariant bids.sum(bid => bid.order.terms.amount)
      == @entries[..at].sum(each => live_amount(@entries, each))

    Instruction { line, round: _, order_name, investor, terms } = entry.instruction
    if @standing[order_name] == line and terms is some(offered) {
      bids.push(Bid {
        position: at + 1,
        batch: entry.batch,
        order: Order { investor, terms: offered },
      })
    }
  }

  bids
}
