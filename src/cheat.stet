// A dishonest bank. It runs an honest one to follow the graph, and then publishes what it likes.
// It can do anything with its own key, but it has nobody else's.
import random
import ./bank { Bank }
import ./batch { Batch, Order }
import ./committee { BankId, Committee, Slot }
import ./instruction { Instruction, SignedInstruction }
import ./messages { Action, Envelope, Event, Message, is_sent }
import ./signing { Signature, Signed, SigningKey }
import ./terms { Terms }

pub type Tactic =
  | silent      // sends nothing
  | equivocate  // shows two different batches, and tries to have both certified
  | withhold    // gives its certificate to just one honest bank, and ignores requests
  | snub        // won't vote for an anchor
  | forge       // sends uncertified and malformed batches, and some in other banks' names
  | replay      // adds instructions that it has seen, both unchanged and with altered terms

pub const default_tactics: List<Tactic> = [:silent, :equivocate, :withhold, :snub, :forge]

// The order that it would like only some of the banks to see.
const phantom_order = Order {
  investor: "Phantom Holdings",
  terms: Terms { amount: 50, yield_basis_points: 410 },
}

pub type Cheat {
  key: SigningKey,
  committee: Committee,
  follower: Bank,
  accomplices: List<BankId>,  // including itself
  tactics: List<Tactic>,
  tactic: Tactic,  // drawn afresh in each round
  rng: random.Rng,
  uncertified: Map<Slot, List<Signed>> = Map(),
  snubs: List<Batch> = [],             // batches that are waiting for a quorum without the anchor
  seen: List<SignedInstruction> = [],  // each genuine one, in the order that it saw them
  seen_lines: Set<Int> = Set(),
  replayed: Size = 0,  // how many of `seen` it has replayed
  actions: List<Action> = [],
}
  claim @follower.id == @key.owner
  claim every method { @owner() == (old self).owner() }

pub spec fn Cheat.owner(self) -> BankId { @key.owner }

// The signature is another bank's, and is on something that this one keeps or is about to send.
pub spec fn Cheat.holds(self, signature: Signature) -> Bool {
  signature.bank != @key.owner
    and (@follower.holds(signature)
      or is_sent(@actions, signature)
      or any _, versions in @uncertified {
        any version in versions { version.carries(signature) }
      })
}

spec fn Cheat.has_gained(self, earlier: Cheat, signature: Signature) -> Bool {
  @holds(signature) and not earlier.holds(signature)
}

pub fn Cheat.new(
  key: SigningKey,
  follower: Bank,
  accomplices: [BankId],
  tactics: [Tactic],
  rng: random.Rng,
) -> Cheat {
  require not tactics.is_empty()
  proved require follower.id == key.owner
  claim result.owner() == key.owner
  claim every signature: Signature {
    if result.holds(signature) { follower.holds(signature) }
  }

  committee = follower.ledger.graph.committee
  Cheat { key, committee, follower, accomplices, tactics, tactic: tactics[0], rng }
}

pub fn Cheat.handle(edit self, event: Event) -> List<Action> {
  // Whatever its tactic, it only has another bank's signature if it was given it.
  claim every signature: Signature {
    if signature.bank != @owner() and (is_sent(result, signature) or @holds(signature)) {
      (old self).holds(signature) or event.carries(signature)
    }
  }

  if event is :receive(Envelope { message: :proposal(signed) | :certificate(signed), .. }) {
    @see(signed.batch.value)
  }

  match event {
    // It signs anything, so its accomplices can count on it for both their stories.
    :receive(Envelope { from, message: :proposal(signed) }) =>
      @send(from, :signature(Frozen.of(@key.sign(signed.batch))))
    :receive(Envelope { from, message: :signature(signed) }) => @on_signature(from, signed.value)
    else => for action in @follower.handle(event) {
      invariant every signature: Signature {
        if @has_gained(old self, signature) { event.carries(signature) }
      }

      @tamper_with(action)
    }
  }

  @offer_snubs()
  replace(edit @actions, [])
}

fn Cheat.tamper_with(edit self, action: Action) {
  claim every signature: Signature {
    if @has_gained(old self, signature) { action.carries(signature) }
  }

  match action {
    :broadcast(:proposal(signed)) => @propose(signed.batch.value)
    :broadcast(_) => panic("the follower gets no signatures, so it has no certificates to publish")
    :send(_, :certificate(_)) if @tactic is :withhold => {}
    :send(to, message) => @send(to, message)
    :start_timer(_) => @actions.push(action)
  }
}

fn Cheat.propose(edit self, batch: Batch) {
  claim every signature: Signature { not @has_gained(old self, signature) }

  @see(batch)
  @tactic = @tactics[@rng.below(@tactics.size)]

  // After a silent round, the quorum that a snub is waiting for may never come.
  if @tactic is not :snub { @snubs.clear() }

  match @tactic {
    :silent => {}
    :equivocate => @equivocate(batch)
    :withhold => @offer_to_all(batch)
    :snub => @snubs.push(batch)
    :forge => {
      @forge(batch)
      @offer_to_all(batch)
    }
    :replay => @offer_to_all(Batch { ..batch, instructions: batch.instructions + @next_replays() })
  }
}

fn with_phantom(batch: Batch) -> Batch { Batch { ..batch, orders: batch.orders + [phantom_order] } }

fn Cheat.equivocate(edit self, batch: Batch) {
  claim every signature: Signature { not @has_gained(old self, signature) }

  versions = [@start_gathering(batch), @start_gathering(with_phantom(batch))]
  for to in 0..@committee.size {
    if @accomplices.has(to) {
      for version in versions { @send(to, version) }
    } else {
      @send(to, versions[@rng.below(2)])
    }
  }
}

fn Cheat.forge(edit self, batch: Batch) {
  fake = with_phantom(batch)
  victim = (@key.owner + 1) % @committee.size
  @send_to_all(:certificate(@sign(fake)))
  @send_to_all(:proposal(@sign(Batch { ..fake, slot: Slot { ..fake.slot, author: victim } })))
  @send_to_all(:proposal(@sign(Batch { ..fake, parents: Set.of([fake.slot]) })))
}

fn Cheat.see(edit self, batch: Batch) {
  for signed in batch.instructions {
    if signed.is_genuine() and @seen_lines.add(signed.instruction.line) { @seen.push(signed) }
  }
}

// All that it hasn't replayed yet, and a stale one. Replaying everything every time would take
// memory in step with the rounds times the instructions.
fn Cheat.next_replays(edit self) -> List<SignedInstruction> {
  var chosen = copy @seen[@replayed..]
  if @replayed > 0 { chosen.push(@seen[@rng.below(@replayed)]) }
  @replayed = @seen.size
  chosen.flat_map(signed => [with_altered_terms(signed, edit @rng), signed])
}

// A cheat is meant to have no investor's key, so it keeps the signature that it saw.
fn with_altered_terms(signed: SignedInstruction, edit rng: random.Rng) -> SignedInstruction {
  terms = match signed.instruction.terms {
    none => phantom_order.terms
    some(given) if given.yield_basis_points > 0 and rng.below(2) == 0 => Terms {
      ..given,
      yield_basis_points: given.yield_basis_points / 2,
    }
    some(given) => Terms { ..given, amount: if given.amount == 1 { 2 } else { given.amount / 2 } }
  }

  SignedInstruction {
    ..signed,
    instruction: Frozen.of(Instruction { ..signed.instruction.value, terms }),
  }
}

fn Cheat.offer_snubs(edit self) {
  claim every signature: Signature { not @has_gained(old self, signature) }

  for batch in replace(edit @snubs, []) {
    previous =
      List.filled_by(@committee.size, author => Slot { round: batch.slot.round - 1, author })
    parents =
      previous.filter(slot => @follower.ledger.graph.has(slot) and not @committee.is_anchor(slot))
    snub = Batch { ..batch, parents: Set.of(parents) }
    if snub.is_well_formed(@committee) { @offer_to_all(snub) } else { @snubs.push(batch) }
  }
}

fn Cheat.on_signature(edit self, from: BankId, signed: Signed) {
  claim every signature: Signature {
    if @has_gained(old self, signature) { signed.carries(signature) }
  }

  slot = signed.batch.slot
  var versions = @uncertified.swap_remove(slot) else return
  for edit version in versions {
    invariant every signature: Signature {
      if @holds(signature) or versions.any(each => each.carries(signature)) {
        signature.bank == @owner() or (old self).holds(signature) or signed.carries(signature)
      }
    }

    version.add_signatures(signed)
    if version.is_certificate(@committee) {
      @publish(version)
    } else if not version.signers.has(from) {
      // This bank has signed one version, and might be fooled into signing the other.
      @send(from, :proposal(Frozen.of(version)))
    }
  }

  @uncertified[slot] = versions.filter(version => not version.is_certificate(@committee))
}

fn Cheat.publish(edit self, certificate: Signed) {
  claim every signature: Signature {
    if @has_gained(old self, signature) { certificate.carries(signature) }
  }

  message: Message = :certificate(Frozen.of(certificate))
  chosen = match @tactic {
    :equivocate => certificate.signers
    :withhold => Set.of([@draw_honest_bank()])
    :silent | :snub | :forge | :replay => return @send_to_all(message)
  }

  // Its accomplices always get a copy, since a silent one can't ask, and would be stuck without it.
  for to in chosen.union(Set.of(@accomplices)) { @send(to, message) }
}

fn Cheat.draw_honest_bank(edit self) -> BankId {
  honest = List.filled_by(@committee.size, id => id).filter(id => not @accomplices.has(id))
  @rng.choice(honest) else panic("there's always an honest bank")
}

fn Cheat.sign(self, batch: Batch) -> Frozen<Signed> { Frozen.of(@key.sign(Frozen.of(batch))) }

// Returns the proposal to send.
fn Cheat.start_gathering(edit self, batch: Batch) -> Message {
  signed = @sign(batch)
  @uncertified.get_or_insert(batch.slot, []).push(signed.value)
  :proposal(signed)
}

fn Cheat.offer_to_all(edit self, batch: Batch) { @send_to_all(@start_gathering(batch)) }

fn Cheat.send_to_all(edit self, message: Message) {
  claim every signature: Signature {
    if @has_gained(old self, signature) { message.carries(signature) }
  }

  for to in 0..@committee.size { @send(to, message) }
}

fn Cheat.send(edit self, to: BankId, message: Message) {
  if @tactic is not :silent { @actions.push(:send(to, message)) }
}
