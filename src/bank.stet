// The rules that an honest bank follows. It takes an event and returns what to do, so it knows
// nothing of the network or the clock.
import ./batch { Batch, Order }
import ./committee { BankId, Committee, Slot }
import ./close { Close, stays_open }
import ./instruction { SignedInstruction }
import ./ledger { Ledger }
import ./messages { Action, Envelope, Event, is_received, is_sent }
import ./notary { Notary }
import ./rounds { choose_parents, may_leave }
import ./signing { Signature, Signed, SigningKey }
import ./waiting_room { WaitingRoom }

// Counts of the messages that no honest bank would have sent.
pub data Refusals {
  rival_batches: Int = 0,
  invalid_proposals: Int = 0,
  false_certificates: Int = 0,
}

pub type Bank {
  pub readonly id: BankId,
  pub readonly ledger: Ledger,
  pub readonly refusals: Refusals = Refusals {},
  notary: Notary,
  last_round: Int,
  instructions: Map<Int, List<SignedInstruction>>,  // by the round whose batch carries them
  round: Int = 0,                                   // the latest in which it has proposed a batch
  timed_out: Bool = false,
  new_orders: List<Order> = [],
  uncertified: Map<Slot, Signed> = Map(),  // its own batches, while they gather signatures
  unreached: Set<Slot> = Set(),            // batches that none of its own lead to yet
  waiting: WaitingRoom = WaitingRoom(),
  actions: List<Action> = [],
}
  claim @notary.owner() == @id
  claim every action in @actions { is_as_given(action, @instructions) }
  claim every method { identical(@instructions, old @instructions) }
  claim every method { @ledger.close == old @ledger.close }
  // No event makes a bank take back an order, change a batch, or forget what it signed.
  claim every method {
    (old @ledger.sequence.slots).is_prefix_of(@ledger.sequence.slots)
  }
  claim every method { @ledger.graph.extends(old @ledger.graph) }
  claim every method { @notary.remembers(old @notary) }

// Only proofs may see it, since code could sign with a copy.
pub spec fn Bank.own_notary(self) -> Notary { @notary }

// The signature is on something that the bank keeps, or is about to send.
pub spec fn Bank.holds(self, signature: Signature) -> Bool {
  @ledger.graph.holds(signature)
    or @waiting.holds(signature)
    or is_sent(@actions, signature)
    or any _, gathered in @uncertified { gathered.carries(signature) }
}

// It holds the signature now, but neither held it earlier nor made it through its notary.
spec fn Bank.has_gained(self, earlier: Bank, signature: Signature) -> Bool {
  @holds(signature) and not earlier.holds(signature) and not @notary.has_recorded(signature)
}

spec fn orders_proposed(actions: [Action]) -> [Order] {
  actions.flat_map(action => if action is :broadcast(:proposal(signed)) {
    signed.batch.orders
  } else {
    []
  })
}

spec fn Bank.unsent_orders(self) -> [Order] { orders_proposed(@actions) + @new_orders }

spec fn is_as_given(action: Action, given: Map<Int, List<SignedInstruction>>) -> Bool {
  :broadcast(:proposal(signed)) = action else return true
  signed.batch.instructions == (given.get(signed.batch.slot.round) else [])
}

// It gets all its instructions at the start, since one event can take it through several rounds.
pub fn Bank.new(
  committee: Committee,
  key: SigningKey,
  last_round: Int,
  take instructions: Map<Int, List<SignedInstruction>> = Map(),
  close: Close = stays_open,
) -> Bank {
  claim result.id == key.owner and result.ledger.graph.committee == committee
  claim result.ledger.close == close
  claim every signature: Signature { not result.holds(signature) }

  ledger = Ledger(committee, close)
  Bank { id: key.owner, ledger, notary: Notary(key), last_round, instructions }
}

fn Bank.instructions_for(self, round: Int) -> List<SignedInstruction> {
  @instructions.get(round) else []
}

pub fn Bank.handle(edit self, event: Event) -> List<Action> {
  // Each signature that it sends or keeps was given to it, or else is its own and on record.
  claim every signature: Signature {
    if is_sent(result, signature) or @holds(signature) {
      (old self).holds(signature) or event.carries(signature) or @notary.has_recorded(signature)
    }
  }

  // An order that's placed with it waits for its next batch. None is lost, repeated or made up.
  claim orders_proposed(result) + @unsent_orders()
    == (old self).unsent_orders() + if event is :order(order) { [order] } else { [] }

  // Each batch that it proposes has just the instructions that it was given for that round.
  claim every action in result { is_as_given(action, old @instructions) }

  // It moves on as soon as it may, and only a round's own timer ends its wait there.
  claim @round >= @last_round or not may_leave(@ledger.graph, @round, @timed_out)
  claim @timed_out
    == (@round == old @round and (old @timed_out or (event is :timeout(round) and round == @round)))

  match event {
    :start => if @round == 0 { @propose() }
    :order(order) => @new_orders.push(order)
    :receive(envelope) => @receive(envelope)
    :timeout(round) => if round == @round { @timed_out = true }
  }

  while @round < @last_round and may_leave(@ledger.graph, @round, @timed_out) {
    invariant every signature: Signature {
      if @has_gained(old self, signature) { event.carries(signature) }
    }

    @propose()
  }

  replace(edit @actions, [])
}

fn Bank.propose(edit self) {
  require @round == 0 or may_leave(@ledger.graph, @round, @timed_out)
  claim @round == old @round + 1 and not @timed_out
  claim orders_proposed(@actions) == (old self).unsent_orders() and @new_orders.is_empty()
  claim every signature: Signature { not @has_gained(old self, signature) }

  @round += 1
  @timed_out = false
  earlier = @unreached.filter(slot => slot.round < @round)
  @unreached.remove_all(earlier)
  batch = Frozen.of(Batch {
    slot: Slot { round: @round, author: @id },
    parents: choose_parents(@ledger.graph, earlier),
    orders: replace(edit @new_orders, []),
    instructions: @instructions_for(@round),
  })

  proposal = @notary.sign(batch) else panic("only this bank proposes in its slots")
  @uncertified[batch.slot] = proposal
  @actions.push(:broadcast(:proposal(Frozen.of(proposal))))
  @actions.push(:start_timer(@round))
}

fn Bank.receive(edit self, first: Envelope) {
  claim @unsent_orders() == (old self).unsent_orders()
  claim every signature: Signature {
    if @has_gained(old self, signature) { first.message.carries(signature) }
  }

  // A certificate can release messages that were waiting for it, and those can release more.
  var inbox: List<Envelope> = [first]
  while inbox.pop() is some(envelope) {
    invariant @unsent_orders() == (old self).unsent_orders()
    invariant every signature: Signature {
      if @holds(signature) or is_received(inbox, signature) {
        (old self).holds(signature)
          or first.message.carries(signature)
          or @notary.has_recorded(signature)
      }
    }

    match envelope.message {
      :proposal(signed) => @on_proposal(envelope, signed.value)
      :signature(signed) => @on_signature(signed.value)
      :certificate(signed) => inbox.append(@on_certificate(envelope, signed))
      :request(slots) => @on_request(envelope.from, slots)
    }
  }
}

// It signs only once it holds the batch's ancestors, so it can supply them to anyone who asks.
fn Bank.on_proposal(edit self, envelope: Envelope, proposal: Signed) {
  claim @unsent_orders() == (old self).unsent_orders()
  claim every signature: Signature {
    if @has_gained(old self, signature) { envelope.message.carries(signature) }
  }

  // Every forgery is counted, and nothing else is.
  claim if not proposal.is_proposal(@ledger.graph.committee) {
    @refusals.invalid_proposals == old @refusals.invalid_proposals + 1
  } else {
    @refusals.invalid_proposals == old @refusals.invalid_proposals
  }

  if not proposal.is_proposal(@ledger.graph.committee) {
    @refusals.invalid_proposals += 1
    return
  }

  if @hold_if_early(envelope, proposal.batch.value) { return }
  match @notary.sign(proposal.batch) {
    some(signed) => @actions.push(:send(proposal.batch.slot.author, :signature(Frozen.of(signed))))
    none => @refusals.rival_batches += 1
  }
}

fn Bank.on_signature(edit self, signed: Signed) {
  claim @unsent_orders() == (old self).unsent_orders()
  claim every signature: Signature {
    if @has_gained(old self, signature) { signed.carries(signature) }
  }

  edit gathered = @uncertified.get(signed.batch.slot) else return
  gathered.add_signatures(signed)
  if gathered.is_certificate(@ledger.graph.committee) {
    @actions.push(:broadcast(:certificate(Frozen.of(gathered))))
    _ = @uncertified.swap_remove(signed.batch.slot)
  }
}

// Returns the messages that were waiting for this batch.
fn Bank.on_certificate(edit self, envelope: Envelope, signed: Frozen<Signed>) -> List<Envelope> {
  claim @unsent_orders() == (old self).unsent_orders()
  claim every signature: Signature {
    (if @has_gained(old self, signature) {
      envelope.message.carries(signature) or signed.carries(signature)
    }) and if is_received(result, signature) { (old self).holds(signature) }
  }

  // Every forgery is counted, and nothing else is.
  claim if not signed.is_certificate(@ledger.graph.committee) {
    @refusals.false_certificates == old @refusals.false_certificates + 1
  } else {
    @refusals == old @refusals
  }

  if not signed.is_certificate(@ledger.graph.committee) {
    @refusals.false_certificates += 1
    return []
  }

  slot = signed.batch.slot
  if @ledger.graph.has(slot) { return [] }
  if @hold_if_early(envelope, signed.batch.value) { return [] }
  if not @ledger.add(signed) {
    panic("the ledger takes any new certificate whose parents it has")
  }

  @unreached.add(slot)
  @waiting.release(slot)
}

fn Bank.on_request(edit self, from: BankId, slots: [Slot]) {
  claim @unsent_orders() == (old self).unsent_orders()
  claim every signature: Signature { not @has_gained(old self, signature) }

  for slot in slots {
    if @ledger.graph.certificates.get(slot) is some(signed) {
      @actions.push(:send(from, :certificate(signed)))
    }
  }
}

// If any of the batch's parents are missing, this sets its message aside and asks the sender.
fn Bank.hold_if_early(edit self, envelope: Envelope, batch: Batch) -> Bool {
  claim @unsent_orders() == (old self).unsent_orders()
  claim every signature: Signature {
    if @has_gained(old self, signature) { envelope.message.carries(signature) }
  }

  missing = batch.parents.keys().filter(parent => not @ledger.graph.has(parent))
  if missing.is_empty() { return false }

  to_ask = @waiting.hold(envelope, missing)
  if not to_ask.is_empty() { @actions.push(:send(envelope.from, :request(to_ask))) }
  true
}
