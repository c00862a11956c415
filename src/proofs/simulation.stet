part of simulation

spec fn is_unforged(network: Network, nodes: Nodes) -> Bool {
  every signature: Signature {
    if network.holds(signature) { nodes.is_genuine(signature) }
  }
}

spec fn Setup.describes(self, nodes: Nodes) -> Bool {
  nodes.committee == @committee
    and every id, node in nodes.all { (node is :honest(_)) == not @dishonest.has(id) }
    and every node in nodes.all {
      if node is :honest(bank) { bank.ledger.close == @close() }
    }
}

proof fn all_agree(setup: Setup, nodes: Nodes, honest: [Bank]) {
  require setup.describes(nodes), every bank in honest { nodes.has_honest(bank) }
  claim if 3 * setup.dishonest_count() < setup.committee.size {
    every a in honest {
      every b in honest { agree(a.ledger, b.ledger) }
    }
  }

  if 3 * setup.dishonest_count() >= setup.committee.size { return }

  prove under_a_third_dishonest(setup.committee, nodes.notaries())
  prove every a in honest {
    every b in honest { agree(a.ledger, b.ledger) }
  } by {
    honest_banks_agree(nodes, a, b)
  }
}
