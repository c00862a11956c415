import ./helpers { SmallCount, hostile_setup, patient_setup, random_lines }

fn investors_ordered(bank: Bank) -> List<Text> {
  bank.ledger.sequence.slots.flat_map(
    slot => bank.ledger.graph.batch(slot).orders.map(order => order.investor)
  )
}

test "every bank publishes in every round, and they all end with the same sequence" (seed: Int) {
  size = each(1, 2, 3, 4, 7)
  outcome = run(Setup { ..patient_setup(seed), committee: Committee { size } })
  for bank in outcome.honest {
    expect bank.ledger.graph.certificates.size == 15 * size
    expect bank.ledger.committed.size == 7
    expect bank.ledger.sequence.slots == outcome.honest[0].ledger.sequence.slots
  }
}

test "every order is ordered once, even those of a slow bank" {
  setup = Setup { ..patient_setup(each(0..10), rounds: 61), timeout: 150, slow: [3] }
  for bank in run(setup).honest {
    investors = investors_ordered(bank)
    expect investors.size == 30 and Set.of(investors).size == 30
  }
}

test "a seed repeats its run, and another seed doesn't" {
  first = investors_ordered(run(patient_setup(1)).honest[0])
  expect investors_ordered(run(patient_setup(1)).honest[0]) == first
  expect investors_ordered(run(patient_setup(2)).honest[0]) != first
}

test "under a third of the banks can't split the book or stop the rounds" (
  seed: Int,
  size: SmallCount,
  timeout: u8,
  only: Tactic?,
) {
  tactics = Tactic.all.filter(tactic => only is none or only == tactic)
  setup = hostile_setup(seed, size, timeout, tactics)
  outcome = run(setup)
  expect outcome.violation() is none
  for bank in outcome.honest {
    held = bank.ledger.graph.certificates.count((slot, _) => not setup.dishonest.has(slot.author))
    expect held == 15 * outcome.honest.size
  }
}

test "with a long enough timeout, every honest bank's anchor commits" (seed: Int, tactic: Tactic) {
  setup = hostile_setup(seed, each(4, 5, 7), 1_000_000, [tactic])
  for bank in run(setup).honest {
    for round in 2..15 by 2 {
      anchor = setup.committee.anchor(round)
      expect setup.dishonest.has(anchor.author) or bank.ledger.committed.has(anchor)
    }
  }
}

test "a dishonest bank can't keep an honest bank's orders out of the book" (
  seed: Int,
  tactic: Tactic,
) {
  setup = Setup {
    ..hostile_setup(seed, 4, 1_000_000, [tactic]),
    kind: :made_up(MadeUp { rounds: 81, orders: 30 }),
  }

  outcome = run(setup)
  for bank in outcome.honest {
    investors = investors_ordered(bank)
    for slot, orders in outcome.orders {
      expect setup.dishonest.has(slot.author) or orders.all(order => investors.has(order.investor))
    }
  }
}

test "two equivocating banks out of four do split the book, and the audit sees it" {
  setup = Setup { ..patient_setup(1), dishonest: [2, 3], tactics: [:equivocate] }
  expect run(setup).violation() is some(:split(_, _, _))
}

test "the hostile runs include banks that are behind, and banks that differ on an anchor's votes" {
  var lengths_differ = false, bases_differ = false

  // Only about one run in a hundred ends with one of these banks behind.
  for seed in 0..600 {
    outcome = run(hostile_setup(seed, 4, 20, default_tactics))
    expect outcome.violation() is none

    (a, b) = (outcome.honest[0].ledger, outcome.honest[1].ledger)
    if a.sequence.slots.size != b.sequence.slots.size { lengths_differ = true }
    for anchor, basis in a.committed {
      if b.committed.get(anchor) is some(other) and other != basis { bases_differ = true }
    }
  }

  expect lengths_differ and bases_differ
}

// How many batches point to one of D's in the round before theirs.
fn links_to_d(setup: Setup) -> Int {
  graph = run(setup).honest[0].ledger.graph
  graph.certificates.count((slot, _) => graph.points_to(slot, Slot {
    round: slot.round - 1,
    author: 3,
  }))
}

test "a slow bank's batches often miss the next round" {
  setup = Setup { ..patient_setup(each(0..5), rounds: 61), timeout: 0 }
  expect 2 * links_to_d(Setup { ..setup, slow: [3] }) < links_to_d(setup)
}

test "one timeout is enough for every anchor with short delays, but not with long ones" {
  delay = each(1, 1000)
  setup = Setup { ..patient_setup(each(0..5), rounds: 201), timeout: 50, delay: u32(delay) }
  committed = run(setup).honest[0].ledger.committed
  expect (committed.count((_, basis) => basis is :votes) == 100) == (delay == 1)
}

test "an honest bank carries each instruction in exactly its round, in the file's order" (
  seed: Int,
  size: SmallCount,
  timeout: u8,
) {
  lines = random_lines(Committee { size }, seed)
  setup = Setup {
    ..hostile_setup(seed, size, timeout, Tactic.all),
    kind: :real(RealBook { lines, close: Close { deadline: 14 }, rounds_to_give_up: 1 }),
  }

  for slot, signed in run(setup).honest[0].ledger.graph.certificates {
    if setup.dishonest.has(slot.author) { continue }
    given =
      lines.filter(line => line.instruction.round == slot.round and line.banks.has(slot.author))
    carried = signed.batch.instructions
    expect carried.map(each => each.instruction.value) == given.map(line => line.instruction)
    expect carried.all(each => each.is_genuine())
  }
}

test "one honest bank that hasn't closed is enough for that verdict" {
  // This run ends with C at the anchor of round 6, and A and B behind it.
  (round, verdict) = each((2, Verdict.agreed), (3, Verdict.not_closed([0, 1])))
  book = RealBook { lines: [], close: Close { deadline: round }, rounds_to_give_up: 7 - round }
  setup = Setup { ..patient_setup(162), kind: :real(book), timeout: 150, dishonest: [3] }
  expect run(setup).verdict(setup) == verdict
}
