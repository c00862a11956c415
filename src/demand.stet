// Adds up a bank's live orders as its anchors commit, until they meet the desk's target.
import ./anchors { commits, history_is_held, history_is_shared, holds_anchor, previous_anchor }
import ./batch { Batch }
import ./close { Close }
import ./committee { Slot }
import ./graph { Graph }
import ./register {
  Carried, Register, first_copies, timely_genuine_copies, live_total_of, timely_signed_among,
  timely_signed_in,
}
import ./sequence { order_is_history, order_is_shared, order_through }

part proofs/demand

// As `timely_signed_in`, for the graph's batches in these slots.
pub spec fn timely_signed_at(graph: Graph, slots: [Slot], deadline: Int) -> [Carried] {
  slots.flat_map(slot => if graph.certificates.get(slot) is some(signed) {
    timely_signed_among(slot, signed.batch.instructions, deadline)
  } else {
    []
  })
}

// What the live orders would add up to, if the book closed with this round's anchor.
pub spec fn total_through(graph: Graph, round: Int, deadline: Int) -> Int {
  live_total_of(first_copies(timely_signed_at(graph, order_through(graph, round), deadline)))
}

// The first anchor whose total meets the target, among this round's and those that it commits.
pub spec fn first_to_meet(graph: Graph, round: Int, close: Close) -> Slot? {
  decreases max(round, 0)

  wanted = try close.target
  if not holds_anchor(graph, round) { return none }
  if first_to_meet(graph, previous_anchor(graph, round), close) is some(earlier) { return earlier }
  if total_through(graph, round, close.deadline) >= wanted {
    graph.committee.anchor(round)
  } else {
    none
  }
}

pub type Demand {
  pub readonly met_at: Slot? = none,  // the first committed anchor that met the target
  register: Register,
}

pub fn Demand.new() -> Demand { Demand { register: Register([]) } }

// It has judged each anchor that the one of round `last` commits.
pub spec fn Demand.follows(self, graph: Graph, last: Int, close: Close) -> Bool {
  @met_at == first_to_meet(graph, last, close)
    and if close.target is not none and @met_at is none {
      @register.entries
        == first_copies(timely_signed_at(graph, order_through(graph, last), close.deadline))
    }
}

// Judges the round's anchor, which has just added `slots` to the sequence. Withdrawals lower the
// total, so each anchor has to be judged in its turn, even if several commit at once.
pub fn Demand.judge(edit self, graph: Graph, round: Int, slots: [Slot], close: Close) {
  proved require holds_anchor(graph, round)
    and @follows(graph, previous_anchor(graph, round), close)
  proved require order_through(graph, round)
    == order_through(graph, previous_anchor(graph, round)) + slots
  claim @follows(graph, round, close)

  target = close.target else return
  if @met_at is not none { return }

  batches = slots.map(slot => graph.batch(slot))
  copies = timely_genuine_copies(batches, close.deadline)
  spec earlier =
    timely_signed_at(graph, order_through(graph, previous_anchor(graph, round)), close.deadline)
  proof slots_carry_their_batches(graph, slots, batches, close.deadline)
  prove timely_signed_at(graph, order_through(graph, round), close.deadline) == earlier + copies
  for at, carried in copies {
    invariant @register.entries == first_copies(earlier + copies[..at])

    @register.add(carried)
  }

  if @register.live_total >= target { @met_at = graph.committee.anchor(round) }
}
