// All the banks together. The claims here hold whatever order events come in, and whatever the
// events hold, short of a forged signature.
import ./bank { Bank }
import ./cheat { Cheat }
import ./committee { BankId, Committee }
import ./messages { Action, Event, is_sent }
import ./notary { Notary, unforged }
import ./signing { Signature, Signed }

part proofs/nodes

pub type Node = honest(Bank) | dishonest(Cheat)

pub spec fn Node.holds(self, signature: Signature) -> Bool {
  match self {
    :honest(bank) => bank.holds(signature)
    :dishonest(cheat) => cheat.holds(signature)
  }
}

pub spec fn Node.is_member(self, committee: Committee, id: BankId) -> Bool {
  match self {
    :honest(bank) => bank.id == id and bank.ledger.graph.committee == committee
    :dishonest(cheat) => cheat.owner() == id
  }
}

fn Node.handle(edit self, event: Event) -> List<Action> {
  match edit self {
    :honest(bank) => bank.handle(event)
    :dishonest(cheat) => cheat.handle(event)
  }
}

pub type Nodes { pub readonly committee: Committee, pub readonly all: List<Node> }
  claim @all.size == @committee.size
  claim every id, node in @all { node.is_member(@committee, id) }
  // No bank holds a forged signature, whether it's honest or not.
  claim every node in @all {
    every signature: Signature {
      if node.holds(signature) { @is_genuine(signature) }
    }
  }

// If the signature's bank is honest, its notary has it on record.
pub spec fn Nodes.is_genuine(self, signature: Signature) -> Bool {
  if @all.get(signature.bank) is some(:honest(bank)) {
    bank.own_notary().has_signed(signature.batch)
  } else {
    true
  }
}

pub spec fn Nodes.is_all_genuine(self, signed: Signed) -> Bool {
  every signature: Signature {
    if signed.carries(signature) { @is_genuine(signature) }
  }
}

pub fn Nodes.new(committee: Committee, take all: List<Node>) -> Nodes {
  proved require all.size == committee.size
  proved require every id, node in all {
    node.is_member(committee, id) and every signature: Signature { not node.holds(signature) }
  }

  claim result.committee == committee and identical(result.all, all)

  Nodes { committee, all }
}

pub fn Nodes.handle(edit self, id: BankId, event: Event) -> List<Action> {
  proved require every signature: Signature {
    if event.carries(signature) { @is_genuine(signature) }
  }

  // Nothing that is sent is forged, and what's already on its way stays genuine.
  claim every signature: Signature {
    if is_sent(result, signature) or (old self).is_genuine(signature) { @is_genuine(signature) }
  }

  claim @committee == old @committee
  claim every other, node in @all { (node is :honest(_)) == ((old @all)[other] is :honest(_)) }
  claim every other, node in @all {
    if node is :honest(bank) and (old @all)[other] is :honest(earlier) {
      bank.ledger.close == earlier.ledger.close
    }
  }

  @all[id].handle(event)
}

pub fn Nodes.have_closed(self) -> Bool {
  @all.all(node => if node is :honest(bank) { bank.ledger.has_closed() } else { true })
}

pub fn Nodes.into_honest(take self) -> List<Bank> {
  claim every bank in result { @has_honest(bank) }
  claim result.size == @all.count(node => node is :honest(_))
  claim every at in 1..result.size { result[at - 1].id < result[at].id }

  var honest = List<Bank>()
  for id, node in take @all {
    invariant every bank in honest { bank.id < id }

    if take node is :honest(bank) { honest.push(bank) }
  }

  honest
}

pub spec fn Nodes.has_honest(self, bank: Bank) -> Bool {
  @all.get(bank.id) is some(:honest(member)) and identical(member, bank)
}

pub spec fn Nodes.notaries(self) -> [Notary?] {
  @all.map(node => if node is :honest(bank) { some(bank.own_notary()) } else { none })
}
