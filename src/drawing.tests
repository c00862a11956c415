import ./helpers { batch_of, certificate_of, four_banks }

test "a drawing shows anchors, parents, places and gaps" {
  var ledger = Ledger(four_banks)
  expect draw_graph(ledger) == "No batch was certified.\n"

  batches = "A1, B1, C1, D1, A2 A1 B1 C1, B2 A1 B1 C1, D2 A1 B1 C1, A3 A2 B2 D2 D1, C3 A2 B2 D2"
  for names in batches.split(',') { expect ledger.add(certificate_of(names)) }
  expect draw_graph(ledger) == """
    |  A1  .... #3   |  B1  .... #1  |  C1  .... #2  |  D1  ....
    | [A2] ABC. #4   |  B2  ABC.     |  -            |  D2  ABC.
    |  A3  AB.D +D1  |  -            |  C3  AB.D     |  -

    """
}

test "once names have two letters, commas separate them" {
  expect recent_parents(Committee { size: 27 }, batch_of("A2 A1 C1")).starts_with("A,.,C,.")
}
