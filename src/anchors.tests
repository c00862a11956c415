import ./helpers { certificate_of, graph_of }

test "among four banks, an anchor needs two votes from the very next round" {
  var graph = graph_of([
    "A1", "B1", "C1", "A2 A1 B1 C1", "B2 A1 B1 C1", "C2 A1 B1 C1", "D2 A1 B1 C1",
    "A3 A2 B2 C2", "B3 B2 C2 D2", "C3 B2 C2 D2", "B4 A3 B3 C3 A2",
  ])
  expect votes(graph, 2) == 1 and not has_enough_votes(graph, 2)

  expect graph.add(certificate_of("D3 A2 C2 D2"))
  expect has_enough_votes(graph, 2)
  expect not has_enough_votes(graph, each(0, 1, 3))
}
