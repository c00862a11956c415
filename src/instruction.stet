// What an investor tells the banks about an order.
import ./committee { RoundCount }
import ./terms { Terms }

// `line` is its line in the desk's file, which identifies it, and says which of an order's
// instructions is the latest. One with no terms withdraws its order.
pub data Instruction {
  line: Int,
  round: RoundCount,
  order_name: Text,
  investor: Text,
  terms: Terms?,
}

pub fn Instruction.amount(self) -> Int {
  if @terms is some(terms) { terms.amount } else { 0 }
}

// A simulated signature. Only `sign` can make one, and package.stet lets only src/investors call
// it. That no bank gets one made through that module is only tested.
pub type InvestorSignature { pub readonly covers: Frozen<Instruction> }

// A bank can put any instruction beside a signature that it has seen.
pub data SignedInstruction { instruction: Frozen<Instruction>, signature: InvestorSignature }

pub fn sign(instruction: Instruction) -> SignedInstruction {
  claim result.instruction.value == instruction and result.signature.covers.value == instruction

  frozen = Frozen.of(instruction)
  SignedInstruction { instruction: frozen, signature: InvestorSignature { covers: frozen } }
}

pub fn SignedInstruction.is_genuine(self) -> Bool { @instruction == @signature.covers }
