// Adds up a bank's live orders as its anchors commit, until they meet the desk's target.
import ./batch { Millions }
import ./committee { Slot }
import ./graph { Graph }
import ./register { Register, genuine_copies }

pub type Demand {
  pub readonly target: Millions?,
  pub readonly met_at: Slot? = none,  // the first committed anchor that met the target
  register: Register,
}

pub fn Demand.new(target: Millions?) -> Demand { Demand { target, register: Register([]) } }

// Judges the round's anchor, which has just added `slots` to the sequence. Withdrawals lower the
// total, so each anchor has to be judged in its turn, even if several commit at once.
pub fn Demand.judge(edit self, graph: Graph, round: Int, slots: [Slot]) {
  target = @target else return
  if @met_at is not none { return }

  for carried in genuine_copies(slots.map(slot => graph.batch(slot))) { @register.add(carried) }
  if @register.live_total >= target { @met_at = graph.committee.anchor(round) }
}
