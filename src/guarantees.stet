// The spec's promises, proved of any ledgers that banks can have, whatever order their certificates
// arrived in.
import ./anchors {
  anchor_reaches, history_is_held, holds_anchor, in_history, later_anchors_reach_a_supported_one,
  previous_anchor, supported, supported_anchor_is_held,
}
import ./committee { BankId, Slot }
import ./graph { Graph }
import ./ledger { Ledger }
import ./notary { Notary, one_batch_for_each_slot, under_a_third_dishonest, unforged }
import ./sequence { is_causal, order_is_causal, order_is_history, order_is_shared, order_through }

// With fewer than a third dishonest, one of any two sequences is a prefix of the other.
pub proof fn there_is_one_book(honest: Map<BankId, Notary>, a: Ledger, b: Ledger) {
  require a.graph.committee == b.graph.committee, under_a_third_dishonest(a.graph.committee, honest)
  require every _, signed in a.graph.certificates { unforged(honest, signed.value) }
  require every _, signed in b.graph.certificates { unforged(honest, signed.value) }
  claim a.sequence.slots.is_prefix_of(b.sequence.slots)
    or b.sequence.slots.is_prefix_of(a.sequence.slots)

  prove every slot, mine in a.graph.certificates {
    if b.graph.certificates.get(slot) is some(theirs) { mine.batch == theirs.batch }
  } by {
    one_batch_for_each_slot(a.graph.committee, honest, mine.value, b.graph.certificates[slot].value)
  }

  prove a.graph.agrees_with(b.graph) and b.graph.agrees_with(a.graph)

  (last_a, last_b) = (a.sequence.last_anchor, b.sequence.last_anchor)
  if 0 < last_a <= last_b { later_order_extends(a.graph, b.graph, last_a, last_b) }

  // The same argument holds with the banks swapped.
  if 0 < last_b < last_a { later_order_extends(b.graph, a.graph, last_b, last_a) }
}

proof fn later_order_extends(mine: Graph, theirs: Graph, round: Int, later: Int) {
  require mine.agrees_with(theirs),
    supported(mine, round),
    holds_anchor(theirs, later),
    round <= later
  claim order_through(mine, round).is_prefix_of(order_through(theirs, later))
  decreases later

  if later == round {
    supported_anchor_is_held(mine, round)
    order_is_shared(mine, theirs, round)
  } else {
    later_anchors_reach_a_supported_one(mine, theirs, round, later)
    history_is_held(theirs, later)
    later_order_extends(mine, theirs, round, previous_anchor(theirs, later))
  }
}

// Every batch appears at most once, after all its ancestors, however many banks are dishonest.
pub proof fn each_batch_is_once_after_its_ancestors(ledger: Ledger) {
  claim is_causal(ledger.graph, ledger.sequence.slots)

  order_is_causal(ledger.graph, ledger.sequence.last_anchor)
}

// The sequence begins with this anchor's history, so only its own ancestors are ahead of it.
pub spec fn is_ordered_first(ledger: Ledger, round: Int) -> Bool {
  order = order_through(ledger.graph, round)
  holds_anchor(ledger.graph, round)
    and order.is_prefix_of(ledger.sequence.slots)
    and every slot: Slot { order.has(slot) == in_history(ledger.graph, round, slot) }
}

// An anchor is ordered as soon as it has enough votes.
pub proof fn enough_votes_commit(ledger: Ledger, round: Int) {
  require supported(ledger.graph, round)
  claim is_ordered_first(ledger, round)

  supported_anchor_is_held(ledger.graph, round)
  order_is_history(ledger.graph, round)
  later_order_extends(ledger.graph, ledger.graph, round, ledger.sequence.last_anchor)
}

// A skipped anchor is ordered first if the next committed anchor reaches it.
pub proof fn skipped_anchor_keeps_its_place(ledger: Ledger, skipped: Int, next: Int) {
  require is_ordered_first(ledger, next),
    skipped < next,
    anchor_reaches(ledger.graph, next, skipped)
  require every between in skipped + 1..next { not anchor_reaches(ledger.graph, next, between) }
  claim is_ordered_first(ledger, skipped)

  history_is_held(ledger.graph, next)
  order_is_history(ledger.graph, skipped)
}
