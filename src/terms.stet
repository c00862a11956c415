// An amount at a yield, which made-up orders and a desk's instructions both hold.

pub type Millions = Int where 1 <= it <= 4_294_967_295

// An offer to buy this much of the issue, if it pays at least this yield.
pub data Terms { amount: Millions, yield_basis_points: u16 }
