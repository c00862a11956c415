import ./helpers { patient_setup }

fn investors_ordered(bank: Bank) -> List<Text> {
  bank.ledger.sequence.slots.flat_map(
    slot => bank.ledger.graph.batch(slot).orders.map(order => order.investor)
  )
}

test "every bank publishes in every round, and they all end with the same sequence" (seed: Int) {
  size = each(1, 2, 3, 4, 7)
  outcome = run(Setup { ..patient_setup(seed), committee: Committee { size } })
  for bank in outcome.honest {
    expect bank.ledger.graph.certificates.size == 15 * size
    expect bank.ledger.committed.size == 7
    expect bank.ledger.sequence.slots == outcome.honest[0].ledger.sequence.slots
  }
}

test "every order is ordered once, even those of a slow bank" {
  setup = Setup { ..patient_setup(each(0..10)), rounds: 61, timeout: 150, slow: [3] }
  for bank in run(setup).honest {
    investors = investors_ordered(bank)
    expect investors.size == 30 and Set.of(investors).size == 30
  }
}

test "a seed repeats its run, and another seed doesn't" {
  first = investors_ordered(run(patient_setup(1)).honest[0])
  expect investors_ordered(run(patient_setup(1)).honest[0]) == first
  expect investors_ordered(run(patient_setup(2)).honest[0]) != first
}
