// The order that an anchor fixes: `order_through` defines it, and a Sequence builds it.
import ./anchors {
  anchor_reaches, commits, history_is_held, history_is_shared, holds_anchor, in_history,
  previous_anchor,
}
import ./committee { Committee, Slot, has_anchor }
import ./graph { Graph, reach_goes_back, reach_is_transitive }

part proofs/sequence

// Within a round the banks take turns to go first, so that none of them wins every tie.
fn first_bank(committee: Committee, round: Int) -> Int { round.floor_mod(committee.size) }

fn comes_before(committee: Committee, a: Slot, b: Slot) -> Bool {
  if a.round != b.round { return a.round < b.round }
  first = first_bank(committee, a.round)
  if (a.author < first) == (b.author < first) { a.author < b.author } else { a.author >= first }
}

// Every slot up to the end of a round, in the fixed order.
spec fn slots_through(committee: Committee, round: Int) -> [Slot] {
  decreases max(round, 0)

  if not (1 <= round <= Int.max_value()) { return [] }
  first = first_bank(committee, round)
  authors = range_list(first, committee.size) + range_list(0, first)
  slots_through(committee, round - 1) + authors.map(author => Slot { round, author })
}

// The latest anchor that this one reaches is ordered first, whether or not it was skipped. The rest
// of this anchor's history follows, in the fixed order. Votes play no part in this.
pub spec fn order_through(graph: Graph, round: Int) -> [Slot] {
  decreases max(round, 0)

  if not holds_anchor(graph, round) { return [] }
  order_through(graph, previous_anchor(graph, round)) + pulled_in(graph, round)
}

spec fn pulled_in(graph: Graph, round: Int) -> [Slot] {
  slots_through(graph.committee, round).filter(
    slot => in_history(graph, round, slot)
      and not in_history(graph, previous_anchor(graph, round), slot)
  )
}

// No slot is there twice, and each comes after all its ancestors.
pub spec fn is_causal(graph: Graph, slots: [Slot]) -> Bool {
  every at, slot in slots {
    not slots[..at].has(slot) and every ancestor: Slot {
      if graph.reaches(slot, ancestor) and ancestor != slot { slots[..at].has(ancestor) }
    }
  }
}

pub type Sequence {
  pub readonly slots: List<Slot> = [],
  members: Set<Slot> = Set(),
  pub readonly last_anchor: Int = 0,
}

pub fn Sequence.new() -> Sequence { Sequence {} }

pub spec fn Sequence.follows(self, graph: Graph) -> Bool {
  (@last_anchor == 0 or holds_anchor(graph, @last_anchor))
    and @slots == order_through(graph, @last_anchor)
    and every slot: Slot { @members.has(slot) == in_history(graph, @last_anchor, slot) }
}

// The round's anchor is a later one that builds on this sequence.
pub spec fn Sequence.leads_to(self, graph: Graph, round: Int) -> Bool {
  holds_anchor(graph, round)
    and round > @last_anchor
    and (@last_anchor == 0 or anchor_reaches(graph, round, @last_anchor))
}

// Finds the latest earlier anchor that this round's anchor reaches.
pub fn Sequence.anchor_before(self, graph: Graph, round: Int) -> Int {
  proved require @follows(graph) and @leads_to(graph, round)
  claim result == previous_anchor(graph, round)

  reached = @unordered_history(graph, round)
  for earlier in reverse @last_anchor + 1..round {
    proof history_is_held(graph, @last_anchor)
    if has_anchor(earlier) and reached.has(graph.committee.anchor(earlier)) { return earlier }
  }

  @last_anchor
}

// Adds an anchor, after those of its ancestors that aren't here yet.
pub fn Sequence.append(edit self, graph: Graph, round: Int) {
  proved require @follows(graph) and holds_anchor(graph, round)
  proved require previous_anchor(graph, round) == @last_anchor
  claim @follows(graph) and @last_anchor == round

  history = @unordered_history(graph, round)
  var new = history.keys()
  new.sort_with((a, b) => comes_before(graph.committee, a, b))
  proof sorted_history_is_pulled_in(graph, round, new)
  proof history_includes_previous(graph, round)

  @slots.extend(new)
  @members.add_all(history)
  @last_anchor = round
}

fn Sequence.unordered_history(self, graph: Graph, round: Int) -> Set<Slot> {
  proved require @follows(graph) and holds_anchor(graph, round) and round > @last_anchor
  claim every slot: Slot {
    result.has(slot)
      == (in_history(graph, round, slot) and not in_history(graph, @last_anchor, slot))
  }

  proof history_is_held(graph, @last_anchor)
  proof history_is_closed(graph, @last_anchor, @members)
  graph.reached_outside(graph.committee.anchor(round), @members)
}
