part of anchors

pub proof fn supported_anchor_is_held(graph: Graph, round: Int) {
  require supported(graph, round)
  claim holds_anchor(graph, round)
}

proof fn later_batches_reach_it(mine: Graph, theirs: Graph, round: Int, from: Slot) {
  require mine.agrees_with(theirs),
    supported(mine, round),
    theirs.has(from),
    from.round >= round + 2
  claim theirs.reaches(from, mine.committee.anchor(round))
  decreases from.round

  anchor = mine.committee.anchor(round)
  banks = mine.committee.banks()
  parents = theirs.certificates[from].batch.parents
  if from.round == round + 2 {
    // Its quorum of parents includes a voter.
    counts_overlap(
      banks,
      author => mine.points_to(Slot { round: round + 1, author }, anchor),
      author => parents.has(Slot { round: from.round - 1, author }),
    )
    prove any parent in parents { mine.points_to(parent, anchor) }
    prove every parent in parents {
      if mine.points_to(parent, anchor) { theirs.reaches(parent, anchor) }
    } by {
      prove mine.reaches(anchor, anchor)
      reach_is_shared(mine, theirs, parent, anchor)
    }
  } else {
    count_range(banks, author => parents.has(Slot { round: from.round - 1, author }))

    // It has a parent in the round before, and that one reaches the anchor.
    prove any parent in parents { parent.round == from.round - 1 }
    prove every parent in parents {
      if parent.round == from.round - 1 { theirs.reaches(parent, anchor) }
    } by {
      later_batches_reach_it(mine, theirs, round, parent)
    }
  }
}

pub proof fn history_is_shared(a: Graph, b: Graph, round: Int) {
  require a.agrees_with(b), holds_anchor(a, round), holds_anchor(b, round)
  claim every slot: Slot { in_history(a, round, slot) == in_history(b, round, slot) }
  claim previous_anchor(a, round) == previous_anchor(b, round)

  prove every slot: Slot { in_history(a, round, slot) == in_history(b, round, slot) } by {
    reach_is_shared(a, b, a.committee.anchor(round), slot)
  }
}

pub proof fn history_is_held(graph: Graph, round: Int) {
  require round == 0 or holds_anchor(graph, round)
  claim every slot: Slot {
    if in_history(graph, round, slot) { graph.has(slot) and slot.round <= round }
  } by {
    reach_goes_back(graph, graph.committee.anchor(round), slot)
  }
}

pub proof fn votes_are_kept(earlier: Graph, graph: Graph, round: Int) {
  require graph.extends(earlier), supported(earlier, round)
  claim supported(graph, round)

  prove every child: Slot {
    every parent: Slot {
      if earlier.points_to(child, parent) { graph.points_to(child, parent) }
    }
  }
}

pub proof fn votes_only_grow(earlier: Graph, graph: Graph, added: Slot, round: Int) {
  require graph.extends(earlier),
    every slot: Slot {
      if graph.has(slot) { earlier.has(slot) or slot == added }
    }

  claim if supported(earlier, round) { supported(graph, round) }
  claim if round != added.round - 1 and supported(graph, round) { supported(earlier, round) }

  prove every child: Slot {
    every parent: Slot {
      earlier.points_to(child, parent) == (earlier.has(child) and graph.points_to(child, parent))
    }
  }
}

// An anchor commits the same ones in every graph that holds it.
pub proof fn commits_are_shared(a: Graph, b: Graph, last: Int) {
  require a.agrees_with(b), last == 0 or (holds_anchor(a, last) and holds_anchor(b, last))
  claim every round: Int { commits(a, last, round) == commits(b, last, round) }
  decreases last

  if last == 0 { return }
  history_is_shared(a, b, last)
  history_is_held(a, last)
  history_is_held(b, last)
  commits_are_shared(a, b, previous_anchor(a, last))
}

// Behind a committed anchor, it makes no difference which later one committed it.
pub proof fn commits_behind(graph: Graph, last: Int, middle: Int) {
  require commits(graph, last, middle)
  claim every round: Int {
    if round <= middle { commits(graph, last, round) == commits(graph, middle, round) }
  }

  decreases last

  if last != middle { commits_behind(graph, previous_anchor(graph, last), middle) }
}

pub proof fn later_anchors_commit_a_supported_one(
  mine: Graph,
  theirs: Graph,
  round: Int,
  later: Int,
) {
  require mine.agrees_with(theirs),
    supported(mine, round),
    holds_anchor(theirs, later),
    round <= later
  claim commits(theirs, later, round)
  decreases later

  if later == round { return }
  later_anchors_reach_a_supported_one(mine, theirs, round, later)
  history_is_held(theirs, later)
  later_anchors_commit_a_supported_one(mine, theirs, round, previous_anchor(theirs, later))
}
