// What an investor tells the banks about an order.
import ./batch { Millions }

pub data Terms { amount: Millions, yield_basis_points: u16 }

// `line` is its line in the desk's file, which identifies it, and says which of an order's
// instructions is the latest. One with no terms withdraws its order.
pub data Instruction { line: Int, order: Text, investor: Text, terms: Terms? }
