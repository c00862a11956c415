// A simulated network and clock. Messages are delayed and reordered, but never lost.
import random
import ./committee { BankId }
import ./messages { Envelope, Event, Message }
import ./signing { Signature }

pub type Milliseconds = u32

const stall_odds = 10  // One message in this many stalls.
const stall_factor = 10
const slow_bank_factor = 5

pub data Delivery { to: BankId, event: Event }

// `serial` settles ties, so that events for the same time happen in the order they were scheduled.
type Scheduled { time: Int, serial: Int, delivery: Delivery }

fn is_sooner(a: Scheduled, b: Scheduled) -> Bool { (a.time, a.serial) < (b.time, b.serial) }

pub type Network {
  delay: Milliseconds,
  slow: Set<BankId>,
  rng: random.Rng,
  queue: Heap<Scheduled> = Heap(),
  next_serial: Int = 0,
  pub readonly now: Int = 0,
  pub readonly messages_sent: Int = 0,
}

// The signature is on a message that hasn't arrived yet.
pub spec fn Network.holds(self, signature: Signature) -> Bool {
  any scheduled in @queue.items() { scheduled.delivery.event.carries(signature) }
}

// A message takes up to `delay`, unless it stalls, or goes to or from a slow bank.
pub fn Network.new(delay: Milliseconds, slow: [BankId], rng: random.Rng) -> Network {
  claim every signature: Signature { not result.holds(signature) }

  Network { delay, slow: Set.of(slow), rng }
}

pub fn Network.send(edit self, from: BankId, to: BankId, message: Message) {
  claim every signature: Signature {
    if @holds(signature) { (old self).holds(signature) or message.carries(signature) }
  }

  event: Event = :receive(Envelope { from, message })
  if from == to { return @schedule(0, to, event) }

  var longest = Int(@delay)
  if @rng.below(stall_odds) == 0 { longest *= stall_factor }
  if @slow.has(from) or @slow.has(to) { longest *= slow_bank_factor }
  @messages_sent += 1
  @schedule(@rng.below(longest + 1), to, event)
}

pub fn Network.schedule(edit self, wait: Int, to: BankId, take event: Event) {
  require wait >= 0
  claim every signature: Signature {
    if @holds(signature) { (old self).holds(signature) or event.carries(signature) }
  }

  @queue.push(
    Scheduled { time: @now + wait, serial: @next_serial, delivery: Delivery { to, event } },
    is_sooner,
  )
  @next_serial += 1
}

// Moves the clock on to the next event.
pub fn Network.next(edit self) -> Delivery? {
  claim every signature: Signature {
    if @holds(signature) or (result is some(delivery) and delivery.event.carries(signature)) {
      (old self).holds(signature)
    }
  }

  scheduled = try @queue.pop(is_sooner)
  @now = scheduled.time
  scheduled.delivery
}
