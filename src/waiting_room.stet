// Messages that arrived ahead of a batch that they point to.
import ./committee { BankId, Slot }
import ./messages { Envelope, is_received }
import ./signing { Signature }

pub type WaitingRoom {
  by_missing_parent: Map<Slot, List<Envelope>> = Map(),
  asked: Map<Slot, Set<BankId>> = Map(),
}

pub fn WaitingRoom.new() -> WaitingRoom { WaitingRoom {} }

pub spec fn WaitingRoom.holds(self, signature: Signature) -> Bool {
  any _, envelopes in @by_missing_parent { is_received(envelopes, signature) }
}

// Holds a message until the first of its missing parents arrives, and returns those to ask its
// sender for. Each sender is asked once, even if another was asked already, since that one may be
// dishonest and never answer.
pub fn WaitingRoom.hold(edit self, envelope: Envelope, missing: [Slot]) -> List<Slot> {
  require not missing.is_empty()
  claim every signature: Signature {
    if @holds(signature) {
      (old self).holds(signature) or envelope.message.carries(signature)
    }
  }

  @by_missing_parent.get_or_insert(missing[0], []).push(envelope)
  var to_ask = List<Slot>()
  for slot in missing {
    if @asked.get_or_insert(slot, Set()).add(envelope.from) { to_ask.push(slot) }
  }

  to_ask
}

// Returns the messages to try again, now that this batch is in the graph.
pub fn WaitingRoom.release(edit self, arrived: Slot) -> List<Envelope> {
  claim every signature: Signature {
    if @holds(signature) or is_received(result, signature) { (old self).holds(signature) }
  }

  _ = @asked.swap_remove(arrived)
  @by_missing_parent.swap_remove(arrived) else []
}
