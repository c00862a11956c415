// Facts about paths in the graph.
part of graph

pub proof fn reach_goes_back(graph: Graph, from: Slot, to: Slot) {
  claim if graph.reaches(from, to) and from != to { to.round < from.round and graph.has(to) }
  decreases max(from.round, 0)

  if graph.certificates.get(from) is some(signed) {
    prove every parent in signed.batch.parents {
      if graph.reaches(parent, to) { to.round < from.round and graph.has(to) }
    } by {
      reach_goes_back(graph, parent, to)
    }
  }
}

pub proof fn reach_is_transitive(graph: Graph, from: Slot, middle: Slot, to: Slot) {
  claim if graph.reaches(from, middle) and graph.reaches(middle, to) { graph.reaches(from, to) }
  decreases max(from.round, 0)

  if graph.certificates.get(from) is some(signed) {
    prove every parent in signed.batch.parents {
      if graph.reaches(parent, middle) and graph.reaches(middle, to) { graph.reaches(parent, to) }
    } by {
      reach_is_transitive(graph, parent, middle, to)
    }
  }
}

// Two banks that hold a batch see the same history behind it.
pub proof fn reach_is_shared(a: Graph, b: Graph, from: Slot, to: Slot) {
  require a.agrees_with(b), a.has(from), b.has(from)
  claim a.reaches(from, to) == b.reaches(from, to)
  decreases max(from.round, 0)

  prove every parent in a.certificates[from].batch.parents {
    a.reaches(parent, to) == b.reaches(parent, to)
  } by {
    reach_is_shared(a, b, parent, to)
  }
}

spec fn Graph.has_parents_in(self, child: Slot, found: Set<Slot>, known: Set<Slot>) -> Bool {
  every parent: Slot {
    if @points_to(child, parent) { found.has(parent) or known.has(parent) }
  }
}

proof fn reach_stays_inside(
  graph: Graph,
  found: Set<Slot>,
  known: Set<Slot>,
  from: Slot,
  to: Slot,
) {
  require graph.is_closed(known), every slot in found { graph.has_parents_in(slot, found, known) }
  require found.has(from) or known.has(from)
  claim if graph.reaches(from, to) { found.has(to) or known.has(to) }
  decreases max(from.round, 0)

  if graph.certificates.get(from) is some(signed) {
    prove every parent in signed.batch.parents {
      if graph.reaches(parent, to) { found.has(to) or known.has(to) }
    } by {
      reach_stays_inside(graph, found, known, parent, to)
    }
  }
}
