part of demand

pub proof fn slots_carry_their_batches(
  graph: Graph,
  slots: [Slot],
  batches: [Frozen<Batch>],
  deadline: Int,
) {
  require batches.size == slots.size
  require every at, slot in slots {
    graph.has(slot) and identical(batches[at], graph.batch(slot))
  }

  claim timely_signed_in(batches, deadline) == timely_signed_at(graph, slots, deadline)
}

pub proof fn first_to_meet_is_first(graph: Graph, last: Int, close: Close) {
  claim if first_to_meet(graph, last, close) is some(first) {
    graph.committee.is_anchor(first)
      and commits(graph, last, first.round)
      and close.target is some(wanted)
      and total_through(graph, first.round, close.deadline) >= wanted
  }

  claim every round: Int {
    if commits(graph, last, round)
        and close.target is some(wanted)
        and total_through(graph, round, close.deadline) >= wanted {
      first_to_meet(graph, last, close) is some(first) and first.round <= round
    }
  }

  decreases max(last, 0)

  if holds_anchor(graph, last) {
    first_to_meet_is_first(graph, previous_anchor(graph, last), close)
  }
}

// An anchor has the same instructions behind it in every graph that holds it.
pub proof fn demand_is_shared(a: Graph, b: Graph, round: Int, close: Close) {
  require a.agrees_with(b), round == 0 or (holds_anchor(a, round) and holds_anchor(b, round))
  claim timely_signed_at(a, order_through(a, round), close.deadline)
    == timely_signed_at(b, order_through(b, round), close.deadline)
  claim first_to_meet(a, round, close) == first_to_meet(b, round, close)
  decreases round

  if round == 0 { return }
  order_is_shared(a, b, round)
  order_is_history(a, round)
  history_is_shared(a, b, round)
  history_is_held(a, round)
  history_is_held(b, round)
  prove every slot in order_through(a, round) { a.has(slot) and b.has(slot) }
  prove timely_signed_at(a, order_through(a, round), close.deadline)
    == timely_signed_at(b, order_through(a, round), close.deadline)
  demand_is_shared(a, b, previous_anchor(a, round), close)
}
