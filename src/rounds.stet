// When a bank moves on to its next round, and what its new batch points to.
import ./anchors { has_enough_votes, supported, votes }
import ./committee { Slot, has_anchor }
import ./graph { Graph }

spec fn held_in(graph: Graph, round: Int) -> Int {
  graph.committee.banks().count(author => graph.has(Slot { round, author }))
}

fn batches_in(graph: Graph, round: Int) -> Int {
  graph.committee.count(author => graph.has(Slot { round, author }))
}

// A bank always waits for a quorum of its round. Until its timer runs out, it also waits for the
// anchor or its votes, unless an honest bank is known to have moved on. That second wait only helps
// anchors to commit sooner, and agreement doesn't depend on it.
pub fn may_leave(graph: Graph, round: Int, timed_out: Bool) -> Bool {
  spec size = graph.committee.size
  spec held = held_in(graph, round)
  spec ahead = held_in(graph, round + 1)

  // It never leaves without a quorum, and nothing else keeps it past its timeout.
  claim if result { held >= graph.committee.quorum() }
  claim if timed_out and held >= graph.committee.quorum() { result }

  // Fewer than a third of the banks can't hurry it past an anchor, or votes that may still come.
  claim if result and not timed_out and 3 * ahead < size {
    (if has_anchor(round) { graph.has(graph.committee.anchor(round)) })
      and if has_anchor(round - 1) and not supported(graph, round - 1) {
        votes(graph, round - 1) + (size - held) < graph.committee.votes_needed()
      }
  }

  committee = graph.committee
  if batches_in(graph, round) < committee.quorum() { return false }
  if timed_out or batches_in(graph, round + 1) > committee.tolerated() { return true }
  if has_anchor(round) { return graph.has(committee.anchor(round)) }
  not has_anchor(round - 1) or is_vote_settled(graph, round - 1)
}

// The anchor has enough votes, or too few banks are left for it to get them.
fn is_vote_settled(graph: Graph, round: Int) -> Bool {
  has_enough_votes(graph, round)
    or batches_in(graph, round + 1) - votes(graph, round) >= graph.committee.quorum()
}

// Chooses parents that lead to every batch in `unreached`, which are those from earlier rounds that
// none of the bank's own batches reach yet. So they include all that it has of the previous round.
pub fn choose_parents(graph: Graph, unreached: Set<Slot>) -> Set<Slot> {
  unreached.filter(
    slot => not unreached.any(child => child.round > slot.round and graph.points_to(child, slot))
  )
}
