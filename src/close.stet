// When a real book closes, and which instructions are in time for it.
import ./terms { Millions }

// An instruction for a round after the deadline never counts. The book closes with the first
// committed anchor of the deadline's round or later, unless an earlier one meets the target. Such
// an early close doesn't move the deadline.
pub data Close { deadline: Int, target: Millions? = none } where deadline >= 1

// For made-up orders, whose book has no close.
pub const stays_open = Close { deadline: Int.max_value() }
