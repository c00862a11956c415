part of nodes

pub proof fn genuine_is_unforged(nodes: Nodes, signed: Signed) {
  require nodes.is_all_genuine(signed)
  claim unforged(nodes.notaries(), signed)

  prove every bank in 0..nodes.committee.size {
    if signed.signers.has(bank) {
      nodes.is_genuine(Signature { bank, batch: signed.batch.value })
    }
  }
}

pub proof fn ledger_is_unforged(nodes: Nodes, bank: Bank) {
  require nodes.has_honest(bank)
  claim every _, signed in bank.ledger.graph.certificates {
    unforged(nodes.notaries(), signed.value)
  } by {
    genuine_is_unforged(nodes, signed.value)
  }
}
