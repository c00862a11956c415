part of sequence

spec fn in_fixed_order(committee: Committee, slots: [Slot]) -> Bool {
  every j in 0..slots.size {
    every i in 0..j { comes_before(committee, slots[i], slots[j]) }
  }
}

proof fn slots_are_all_listed(committee: Committee, round: Int) {
  require round <= Int.max_value()
  claim in_fixed_order(committee, slots_through(committee, round))
  claim every slot: Slot {
    slots_through(committee, round).has(slot)
      == (1 <= slot.round <= round and committee.has(slot.author))
  }

  decreases max(round, 0)

  if round >= 1 {
    slots_are_all_listed(committee, round - 1)
    first = first_bank(committee, round)
    start = slots_through(committee, round - 1).size
    prove every author in 0..committee.size {
      slots_through(committee, round).has(Slot { round, author })
    } by {
      turn = if author >= first { author - first } else { author - first + committee.size }
      prove slots_through(committee, round)[start + turn] == Slot { round, author }
    }
  }
}

proof fn what_is_pulled_in(graph: Graph, round: Int) {
  require holds_anchor(graph, round)
  claim in_fixed_order(graph.committee, pulled_in(graph, round))
  claim every slot: Slot {
    pulled_in(graph, round).has(slot)
      == (in_history(graph, round, slot)
        and not in_history(graph, previous_anchor(graph, round), slot))
  }

  slots_are_all_listed(graph.committee, round)
  history_is_held(graph, round)
}

proof fn sorted_history_is_pulled_in(graph: Graph, round: Int, sorted: [Slot]) {
  require holds_anchor(graph, round), in_fixed_order(graph.committee, sorted)
  require every slot: Slot {
    sorted.has(slot)
      == (in_history(graph, round, slot)
        and not in_history(graph, previous_anchor(graph, round), slot))
  }

  claim sorted == pulled_in(graph, round)

  what_is_pulled_in(graph, round)
  same_members_sorted(
    sorted,
    pulled_in(graph, round),
    (a, b) => comes_before(graph.committee, a, b),
  )
}

proof fn history_includes_previous(graph: Graph, round: Int) {
  require holds_anchor(graph, round)
  claim every slot: Slot {
    if in_history(graph, previous_anchor(graph, round), slot) { in_history(graph, round, slot) }
  } by {
    previous = graph.committee.anchor(previous_anchor(graph, round))
    reach_is_transitive(graph, graph.committee.anchor(round), previous, slot)
  }
}

proof fn history_is_closed(graph: Graph, round: Int, history: Set<Slot>) {
  require round == 0 or holds_anchor(graph, round)
  require every slot: Slot { history.has(slot) == in_history(graph, round, slot) }
  claim graph.is_closed(history)

  prove every child in history {
    every parent: Slot {
      if graph.points_to(child, parent) { history.has(parent) }
    }
  } by {
    reach_is_transitive(graph, graph.committee.anchor(round), child, parent)
  }
}

// An anchor fixes the same order in every graph that holds it.
pub proof fn order_is_shared(a: Graph, b: Graph, round: Int) {
  require a.agrees_with(b), round == 0 or (holds_anchor(a, round) and holds_anchor(b, round))
  claim order_through(a, round) == order_through(b, round)
  decreases round

  if round == 0 { return }
  previous = previous_anchor(a, round)
  history_is_shared(a, b, round)
  history_is_held(a, round)
  history_is_held(b, round)
  if previous > 0 { history_is_shared(a, b, previous) }
  order_is_shared(a, b, previous)
  prove pulled_in(a, round) == pulled_in(b, round)
}

pub proof fn sequence_survives_growth(sequence: Sequence, earlier: Graph, graph: Graph) {
  require sequence.follows(earlier), graph.extends(earlier)
  claim sequence.follows(graph)

  order_is_shared(earlier, graph, sequence.last_anchor)
  if sequence.last_anchor > 0 { history_is_shared(earlier, graph, sequence.last_anchor) }
}

pub proof fn order_is_history(graph: Graph, round: Int) {
  require round == 0 or holds_anchor(graph, round)
  claim every slot: Slot {
    order_through(graph, round).has(slot) == in_history(graph, round, slot)
  }

  decreases round

  if round == 0 { return }
  history_is_held(graph, round)
  order_is_history(graph, previous_anchor(graph, round))
  what_is_pulled_in(graph, round)
  history_includes_previous(graph, round)
}

pub proof fn order_is_causal(graph: Graph, round: Int) {
  require round == 0 or holds_anchor(graph, round)
  claim is_causal(graph, order_through(graph, round))
  decreases round

  if round == 0 { return }
  previous = previous_anchor(graph, round)
  history_is_held(graph, round)
  order_is_causal(graph, previous)
  order_is_history(graph, previous)
  what_is_pulled_in(graph, round)
  prove every slot in pulled_in(graph, round) {
    every ancestor: Slot {
      if graph.reaches(slot, ancestor) { in_history(graph, round, ancestor) }
    }
  } by {
    reach_is_transitive(graph, graph.committee.anchor(round), slot, ancestor)
  }

  joining_stays_causal(graph, order_through(graph, previous), pulled_in(graph, round))
}

proof fn joining_stays_causal(graph: Graph, done: [Slot], new: [Slot]) {
  require is_causal(graph, done), in_fixed_order(graph.committee, new)
  require every slot in new { not done.has(slot) }
  require every slot in new {
    every ancestor: Slot {
      if graph.reaches(slot, ancestor) { done.has(ancestor) or new.has(ancestor) }
    }
  }

  claim is_causal(graph, done + new)

  prove every at, slot in new {
    every ancestor: Slot {
      if graph.reaches(slot, ancestor) and ancestor != slot {
        done.has(ancestor) or new[..at].has(ancestor)
      }
    }
  } by {
    reach_goes_back(graph, slot, ancestor)
  }
}

pub proof fn committed_order_is_prefix(graph: Graph, last: Int, round: Int) {
  require commits(graph, last, round)
  claim order_through(graph, round).is_prefix_of(order_through(graph, last))
  decreases last

  if last != round {
    committed_order_is_prefix(graph, previous_anchor(graph, last), round)
  }
}

pub proof fn anchor_is_last(graph: Graph, round: Int) {
  require holds_anchor(graph, round)
  claim order_through(graph, round).last() == graph.committee.anchor(round)

  anchor = graph.committee.anchor(round)
  new = pulled_in(graph, round)
  what_is_pulled_in(graph, round)
  history_is_held(graph, round)
  history_is_held(graph, previous_anchor(graph, round))
  prove new.has(anchor)
  reach_goes_back(graph, anchor, new[new.size - 1])
}
