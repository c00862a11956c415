// All that passes between a bank and the world around it.
import ./batch { Order }
import ./committee { BankId, Slot }
import ./signing { Signed }

// These only build the graph. None of them is a vote on the order.
pub type Message =
  | proposal(Frozen<Signed>)     // a new batch, which only its author has signed
  | signature(Frozen<Signed>)    // a peer's answer to a proposal
  | certificate(Frozen<Signed>)  // a batch that a quorum has signed
  | request(List<Slot>)          // asks for missing certificates

pub data Envelope { from: BankId, message: Message }

pub type Event = start | order(Order) | receive(Envelope) | timeout(round: Int)

// A broadcast goes to its sender too.
pub type Action = send(to: BankId, Message) | broadcast(Message) | start_timer(round: Int)
