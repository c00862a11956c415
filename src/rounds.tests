import ./helpers { graph_of, names_of, slot_named }

// Round 2 has a quorum, but not its anchor, which is A2.
fn graph_with(more: [Str]) -> Graph {
  start: List<Str> = ["A1", "B1", "C1", "B2 A1 B1 C1", "C2 A1 B1 C1", "D2 A1 B1 C1"]
  graph_of(start + more)
}

test "not even a timeout lets a bank leave a round without a quorum" {
  expect not may_leave(graph_of(["A1", "B1"]), 1, timed_out: true)
  expect may_leave(graph_of(["A1", "B1", "D1"]), 1, timed_out: false)
}

test "a bank waits for the anchor until its timer runs out" {
  expect not may_leave(graph_with([]), 2, timed_out: false)
  expect may_leave(graph_with([]), 2, timed_out: true)
  expect may_leave(graph_with(["A2 A1 B1 C1"]), 2, timed_out: false)
}

test "one bank that has moved on can't hurry the others, but two can" {
  expect not may_leave(graph_with(["D3 B2 C2 D2"]), 2, timed_out: false)
  expect may_leave(graph_with(["D3 B2 C2 D2", "C3 B2 C2 D2"]), 2, timed_out: false)
}

test "a bank waits until the vote on the anchor is settled" {
  voters = each(0, 1, 2)
  batches =
    List.filled_by(3, i => "{["A", "B", "C"][i]}3 B2 C2 {if i < voters { "A2" } else { "D2" }}")
  graph = graph_with(["A2 A1 B1 C1", batches[0], batches[1], batches[2]])
  expect may_leave(graph, 3, timed_out: false) == (voters != 1)
}

test "an older batch is a parent only if no other leads to it" {
  unreached = Set.of("B2 C2 D2 C1 D1".words().map(slot_named))
  expect names_of(choose_parents(graph_with(["D1"]), unreached).keys()) == "B2 C2 D2 D1"
}
