// The commit rule: a bank's graph, and the sequence that it derives from it.
import ./anchors {
  anchor_reaches, commits, commits_are_shared, has_enough_votes, history_is_held, holds_anchor,
  later_anchors_reach_a_supported_one, previous_anchor, supported, supported_anchor_is_held,
  votes_only_grow,
}
import ./batch { Batch }
import ./book { Bid, are_bids_of, bids_in }
import ./close { Close, stays_open }
import ./committee { Committee, Slot }
import ./demand { Demand, demand_is_shared, first_to_meet_is_first }
import ./graph { Graph }
import ./register { Register, first_copies, timely_genuine_copies, timely_signed_in }
import ./sequence { Sequence, order_is_history, order_through, sequence_survives_growth }
import ./signing { Signature, Signed }
import ./terms { Millions }

// Banks may differ on whether they saw the votes for an anchor, or skipped it and reached it later.
pub type Basis = votes | reached

pub type Ledger {
  pub readonly graph: Graph,
  pub readonly sequence: Sequence,
  pub readonly committed: Map<Slot, Basis> = Map(),
  pub readonly close: Close,
  pub readonly demand: Demand,
}
  // The sequence is the order of the latest anchor that has enough votes.
  claim @sequence.follows(@graph)
  claim @sequence.last_anchor == 0 or supported(@graph, @sequence.last_anchor)
  claim every round: Int {
    if supported(@graph, round) { round <= @sequence.last_anchor }
  }
  claim every slot in @sequence.slots { @graph.has(slot) }
  // `committed` has just the anchors that the sequence is built on.
  claim every slot: Slot {
    @committed.has(slot)
      == (@graph.committee.is_anchor(slot) and commits(@graph, @sequence.last_anchor, slot.round))
  }
  claim every anchor, basis in @committed {
    if basis is :votes { supported(@graph, anchor.round) }
  }
  // Each committed anchor has been judged against the target, and the close never changes.
  claim @demand.follows(@graph, @sequence.last_anchor, @close)
  claim if @demand.met_at is some(anchor) { @committed.has(anchor) }
  claim every method { @close == old @close }
  claim every method {
    every anchor, basis in old @committed { @committed.get(anchor) == basis }
  }
  // What is ordered stays ordered, and no batch is dropped or replaced.
  claim every method { (old @sequence.slots).is_prefix_of(@sequence.slots) }
  claim every method { @graph.extends(old @graph) }

pub fn Ledger.new(committee: Committee, close: Close = stays_open) -> Ledger {
  Ledger { graph: Graph(committee), sequence: Sequence(), close, demand: Demand() }
}

pub spec fn Ledger.batches_in_order(self) -> [Frozen<Batch>] {
  @sequence.slots.map(slot => @graph.certificates[slot].batch)
}

pub fn Ledger.ordered_batches(self) -> List<Frozen<Batch>> {
  claim identical(result, @batches_in_order())

  @sequence.slots.map(slot => @graph.batch(slot))
}

pub fn Ledger.bids(self) -> List<Bid> {
  claim are_bids_of(result, @batches_in_order())

  bids_in(@ordered_batches())
}

// A real book closes with the first committed anchor that meets its target, or is of its deadline's
// round or later.
pub fn Ledger.closing_anchor(self) -> Slot? {
  claim if result is some(first) {
    @committed.has(first) and (first.round >= @close.deadline or @demand.met_at == first)
  }

  claim every anchor, _ in @committed {
    if anchor.round >= @close.deadline or @demand.met_at == anchor {
      result is some(first) and first.round <= anchor.round
    }
  }

  @committed.keys()
    .filter(anchor => anchor.round >= @close.deadline or @demand.met_at == anchor)
    .min_by(anchor => anchor.round)
}

// The target, if the closing anchor met it. One that's only met after the close counts for nothing.
pub fn Ledger.target_met(self) -> Millions? {
  anchor = try @demand.met_at
  if @closing_anchor() == anchor { @close.target } else { none }
}

pub fn Ledger.has_closed(self) -> Bool {
  claim result == (@closing_anchor() is not none)

  @sequence.last_anchor >= @close.deadline or @demand.met_at is not none
}

// The sequence as far as the closing anchor, or all of it while the book is open.
pub fn Ledger.counted_batches(self) -> List<Frozen<Batch>> {
  claim result.is_prefix_of(@batches_in_order())
  claim match @closing_anchor() {
    some(anchor) => @sequence.slots.find(anchor) is some(last) and result.size == last + 1
    none => result.size == @sequence.slots.size
  }

  batches = @ordered_batches()
  anchor = @closing_anchor() else return batches
  at = @sequence.slots.find(anchor) else panic("a committed anchor is in the sequence")
  batches[..at + 1]
}

pub fn Ledger.register(self) -> Register {
  claim result.entries == first_copies(timely_signed_in(@counted_batches(), @close.deadline))

  Register(timely_genuine_copies(@counted_batches(), @close.deadline))
}

// Returns false if the graph refuses the certificate.
pub fn Ledger.add(edit self, signed: Frozen<Signed>) -> Bool {
  claim result == (old @graph).accepts(signed.value)
  claim @graph.extends(old @graph) and if result { @graph.has(signed.batch.slot) }
  claim every signature: Signature {
    if @graph.holds(signature) { (old @graph).holds(signature) or signed.carries(signature) }
  }

  // An anchor is only said to be reached if it lacks the votes at the time.
  claim every anchor, basis in @committed {
    (old @committed).has(anchor) or (basis is :votes) == supported(@graph, anchor.round)
  }

  spec earlier = @graph
  if not @graph.add(signed) { return false }

  // Only the previous round's anchor can have gained a vote.
  round = signed.batch.slot.round - 1
  proof sequence_survives_growth(@sequence, earlier, @graph)
  proof demand_is_shared(earlier, @graph, @sequence.last_anchor, @close)
  proof commits_are_shared(earlier, @graph, @sequence.last_anchor)
  prove every other: Int {
    (if supported(earlier, other) { supported(@graph, other) })
      and if other != round and supported(@graph, other) { supported(earlier, other) }
  } by {
    votes_only_grow(earlier, @graph, signed.batch.slot, other)
  }

  if round > @sequence.last_anchor and has_enough_votes(@graph, round) {
    proof supported_anchor_is_held(@graph, round)
    spec before = @committed
    anchors = commit(edit @sequence, edit @demand, @graph, round, @close)
    for at, anchor in anchors {
      invariant every slot: Slot {
        @committed.get(slot)
          == if @graph.committee.is_anchor(slot) and anchors[..at].has(slot.round) {
            some(if slot.round == round { Basis.votes } else { Basis.reached })
          } else {
            before.get(slot)
          }
      }

      @committed[@graph.committee.anchor(anchor)] = if anchor == round { :votes } else { :reached }
    }
  }

  proof order_is_history(@graph, @sequence.last_anchor)
  proof history_is_held(@graph, @sequence.last_anchor)
  proof first_to_meet_is_first(@graph, @sequence.last_anchor, @close)
  true
}

// Orders the round's anchor, after the skipped anchors that it reaches. Returns all their rounds.
fn commit(
  edit sequence: Sequence,
  edit demand: Demand,
  graph: Graph,
  round: Int,
  close: Close,
) -> List<Int> {
  proved require sequence.follows(graph)
    and holds_anchor(graph, round)
    and round > sequence.last_anchor
  proved require sequence.last_anchor == 0 or supported(graph, sequence.last_anchor)
  proved require demand.follows(graph, sequence.last_anchor, close)
  claim sequence.follows(graph) and sequence.last_anchor == round
  claim demand.follows(graph, round, close)
  claim (old sequence.slots).is_prefix_of(sequence.slots)
  claim every anchor in result { anchor > old sequence.last_anchor }
  claim every anchor: Int {
    commits(graph, round, anchor)
      == (commits(graph, old sequence.last_anchor, anchor) or result.has(anchor))
  }

  // The walk back can't pass over the last anchor, because that one had enough votes.
  last = sequence.last_anchor
  prove every later in last + 1..round + 1 {
    if last > 0 and holds_anchor(graph, later) { anchor_reaches(graph, later, last) }
  } by {
    later_anchors_reach_a_supported_one(graph, graph, last, later)
  }

  var chain = List<Int>(), next = round
  while next > last {
    invariant if chain.is_empty() { next == round } else { chain[chain.size - 1] == round }
    invariant is_chain(graph, next, chain)
    invariant every anchor: Int {
      commits(graph, round, anchor) == (commits(graph, next, anchor) or chain.has(anchor))
    }

    proof history_is_held(graph, next)
    chain.insert(0, next)
    next = sequence.anchor_before(graph, next)
  }

  for at, anchor in chain {
    invariant sequence.last_anchor == if at == 0 { last } else { chain[at - 1] }

    start = sequence.slots.size
    sequence.append(graph, anchor)
    demand.judge(graph, anchor, sequence.slots[start..], close)
  }

  chain
}

// Each anchor is the latest that the next one reaches, beginning with `start`.
spec fn is_chain(graph: Graph, start: Int, chain: [Int]) -> Bool {
  every at, round in chain {
    holds_anchor(graph, round)
      and previous_anchor(graph, round) == if at == 0 { start } else { chain[at - 1] }
  }
}
