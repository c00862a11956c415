// The lemmas behind the promises.
part of guarantees

proof fn sequences_agree(a: Ledger, b: Ledger) {
  require agree(a, b)
  claim a.sequence.slots.is_prefix_of(b.sequence.slots)
    or b.sequence.slots.is_prefix_of(a.sequence.slots)

  (last_a, last_b) = (a.sequence.last_anchor, b.sequence.last_anchor)
  if 0 < last_a <= last_b { later_order_extends(a.graph, b.graph, last_a, last_b) }

  // The same argument holds with the banks swapped.
  if 0 < last_b < last_a { later_order_extends(b.graph, a.graph, last_b, last_a) }
}

proof fn later_order_extends(mine: Graph, theirs: Graph, round: Int, later: Int) {
  require mine.agrees_with(theirs),
    supported(mine, round),
    holds_anchor(theirs, later),
    round <= later
  claim order_through(mine, round).is_prefix_of(order_through(theirs, later))

  later_anchors_commit_a_supported_one(mine, theirs, round, later)
  committed_order_is_prefix(theirs, later, round)
  supported_anchor_is_held(mine, round)
  order_is_shared(mine, theirs, round)
}

proof fn closing_anchor_is_shared(a: Ledger, b: Ledger) {
  require agree(a, b), a.has_closed(), b.has_closed()
  require a.close == b.close
  claim if a.sequence.last_anchor <= b.sequence.last_anchor {
    a.closing_anchor() == b.closing_anchor()
  }

  if a.sequence.last_anchor > b.sequence.last_anchor { return }
  target_is_met_at_one_anchor(a, b)
  prove every anchor: Slot {
    if anchor.round <= a.sequence.last_anchor { a.committed.has(anchor) == b.committed.has(anchor) }
  } by {
    banks_commit_the_same_anchors(a, b, anchor)
  }
}

// As far as both banks have committed, they agree on where the target was met.
proof fn target_is_met_at_one_anchor(a: Ledger, b: Ledger) {
  require agree(a, b), a.close == b.close
  require a.sequence.last_anchor <= b.sequence.last_anchor
  claim a.demand.met_at == b.demand.met_at
    or (a.demand.met_at is none
      and b.demand.met_at is some(anchor)
      and anchor.round > a.sequence.last_anchor)

  close = a.close
  first_to_meet_is_first(a.graph, a.sequence.last_anchor, close)
  first_to_meet_is_first(b.graph, b.sequence.last_anchor, close)
  if a.demand.met_at is some(mine) {
    banks_commit_the_same_anchors(a, b, mine)
    demand_is_shared(a.graph, b.graph, mine.round, close)
  }

  if b.demand.met_at is some(theirs) and theirs.round <= a.sequence.last_anchor {
    banks_commit_the_same_anchors(a, b, theirs)
    demand_is_shared(a.graph, b.graph, theirs.round, close)
  }
}

proof fn judged_total_is_the_books(ledger: Ledger, anchor: Slot) {
  require ledger.closing_anchor() == anchor
  claim if ledger.register() returns closed {
    closed.live_total == total_through(ledger.graph, anchor.round, ledger.close.deadline)
  }

  order = order_through(ledger.graph, anchor.round)
  committed_anchor_ends_its_history(ledger, anchor)
  each_batch_is_once_after_its_ancestors(ledger)
  prove ledger.sequence.slots[order.size - 1] == anchor
  prove ledger.sequence.slots.find(anchor) == order.size - 1
  slots_carry_their_batches(ledger.graph, order, ledger.counted_batches(), ledger.close.deadline)
}
