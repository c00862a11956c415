// What a graph says about its anchors: which have enough votes, and which reach each other.
// An anchor is named by its round here, and round 0 stands for none.
import ./committee { Slot, has_anchor }
import ./graph { Graph, reach_goes_back, reach_is_shared }

part proofs/anchors

// A batch votes for the previous round's anchor just by pointing to it.
pub spec fn supported(graph: Graph, round: Int) -> Bool {
  committee = graph.committee
  has_anchor(round)
    and committee.banks().count(
      author => graph.points_to(Slot { round: round + 1, author }, committee.anchor(round))
    ) >= committee.votes_needed()
}

pub fn votes(graph: Graph, round: Int) -> Int {
  anchor = graph.committee.anchor(round)
  graph.committee.count(author => graph.points_to(Slot { round: round + 1, author }, anchor))
}

pub fn has_enough_votes(graph: Graph, round: Int) -> Bool {
  claim result == supported(graph, round)

  has_anchor(round) and votes(graph, round) >= graph.committee.votes_needed()
}

pub spec fn holds_anchor(graph: Graph, round: Int) -> Bool {
  has_anchor(round) and graph.has(graph.committee.anchor(round))
}

// An anchor's history is itself and its ancestors.
pub spec fn in_history(graph: Graph, round: Int, slot: Slot) -> Bool {
  has_anchor(round) and graph.reaches(graph.committee.anchor(round), slot)
}

pub spec fn anchor_reaches(graph: Graph, later: Int, earlier: Int) -> Bool {
  has_anchor(earlier) and in_history(graph, later, graph.committee.anchor(earlier))
}

// The latest earlier anchor that this round's anchor reaches.
pub spec fn previous_anchor(graph: Graph, round: Int) -> Int {
  latest_reached(graph, round, round - 1)
}

pub spec fn latest_reached(graph: Graph, round: Int, at_most: Int) -> Int {
  claim result == 0 or (2 <= result <= at_most and anchor_reaches(graph, round, result))
  claim every later in result + 1..at_most + 1 { not anchor_reaches(graph, round, later) }
  decreases max(at_most, 0)

  if at_most < 2 { return 0 }
  if anchor_reaches(graph, round, at_most) {
    at_most
  } else {
    latest_reached(graph, round, at_most - 1)
  }
}

// Committing the anchor of `last` commits the latest one that it reaches, and so on back.
pub spec fn commits(graph: Graph, last: Int, round: Int) -> Bool {
  claim if result { round <= last and holds_anchor(graph, round) }
  decreases max(last, 0)

  holds_anchor(graph, last)
    and (round == last or commits(graph, previous_anchor(graph, last), round))
}

// If any bank sees enough votes for an anchor, every later anchor reaches it, in every bank's
// graph. That's why a bank can commit without hearing that the others have.
pub proof fn later_anchors_reach_a_supported_one(
  mine: Graph,
  theirs: Graph,
  round: Int,
  later: Int,
) {
  require mine.agrees_with(theirs),
    supported(mine, round),
    holds_anchor(theirs, later),
    later > round
  claim anchor_reaches(theirs, later, round)

  later_batches_reach_it(mine, theirs, round, theirs.committee.anchor(later))
}
