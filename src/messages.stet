// All that passes between a bank and the world around it.
import ./batch { Order }
import ./committee { BankId, Slot }
import ./signing { Signature, Signed }

// These only build the graph. None of them is a vote on the order.
pub type Message =
  | proposal(Frozen<Signed>)     // a new batch, which only its author has signed
  | signature(Frozen<Signed>)    // a peer's answer to a proposal
  | certificate(Frozen<Signed>)  // a batch that a quorum has signed
  | request(List<Slot>)          // asks for missing certificates

pub data Envelope { from: BankId, message: Message }

pub type Event = start | order(Order) | receive(Envelope) | timeout(round: Int)

// A broadcast goes to its sender too.
pub type Action = send(to: BankId, Message) | broadcast(Message) | start_timer(round: Int)

pub spec fn Message.carries(self, signature: Signature) -> Bool {
  match self {
    :proposal(signed) | :signature(signed) | :certificate(signed) => signed.carries(signature)
    :request(_) => false
  }
}

pub spec fn Event.carries(self, signature: Signature) -> Bool {
  self is :receive(envelope) and envelope.message.carries(signature)
}

pub spec fn Action.carries(self, signature: Signature) -> Bool {
  match self {
    :send(_, message) | :broadcast(message) => message.carries(signature)
    :start_timer(_) => false
  }
}

pub spec fn is_received(envelopes: [Envelope], signature: Signature) -> Bool {
  any envelope in envelopes { envelope.message.carries(signature) }
}

pub spec fn is_sent(actions: [Action], signature: Signature) -> Bool {
  any action in actions { action.carries(signature) }
}
