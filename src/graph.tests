import ./helpers { batch_of, certificate_of, graph_of, names_of, signed_by, slot_named }

test "a batch waits for its parents" {
  var graph = graph_of(["A1", "B1"])
  expect not graph.add(certificate_of("A2 A1 B1 C1"))
  expect graph.add(certificate_of("C1"))
  expect graph.add(certificate_of("A2 A1 B1 C1"))
}

test "a batch with too few signatures is refused" {
  var graph = graph_of([])
  expect not graph.add(Frozen.of(signed_by([0, 1], batch_of("A1"))))
}

test "a slot keeps its first batch" {
  var graph = graph_of(["A1", "B1", "C1", "D1", "A2 A1 B1 C1"])
  expect not graph.add(certificate_of("A2 A1 B1 D1"))
  expect graph.points_to(slot_named("A2"), slot_named("C1"))
}

test "a search finds the ancestors that aren't known yet" {
  graph = graph_of([
    "A1", "B1", "C1", "D1", "A2 A1 B1 C1", "B2 A1 B1 C1", "C2 A1 B1 C1", "D2 A1 B1 D1",
    "A3 A2 B2 C2",
  ])
  found = graph.reached_outside(slot_named("A3"), Set.of([slot_named("B1")]))
  expect names_of(found.keys().sorted_by(slot => (slot.round, slot.author))) == "A1 C1 A2 B2 C2 A3"
}
