import ./helpers { graph_of, names_of }

test "an anchor follows its ancestors, which go by round and then by turn" {
  graph = graph_of([
    "A1", "B1", "C1", "D1", "A2 A1 B1 C1", "B2 A1 B1 D1", "C2 A1 B1 C1", "D2 A1 B1 C1",
    "A3 A2 B2 C2", "B3 A2 B2 C2", "C3 A2 B2 C2", "D3 A2 B2 C2", "B4 A3 B3 D3",
  ])
  var sequence = Sequence()
  expect sequence.anchor_before(graph, 4) == 2 and sequence.anchor_before(graph, 2) == 0

  sequence.append(graph, 2)
  expect names_of(sequence.slots) == "B1 C1 A1 A2"

  // B4 doesn't reach D2 or C3.
  sequence.append(graph, 4)
  expect names_of(sequence.slots) == "B1 C1 A1 A2 D1 C2 B2 D3 A3 B3 B4"
}
