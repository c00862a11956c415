// Runs the banks on the simulated network, until the book closes, or no message or timer is left.
import random
import ./audit { Record, Violation, find_violation, is_consistent }
import ./bank { Bank }
import ./batch { Order }
import ./book_file { Line }
import ./cheat { Cheat, Tactic, default_tactics }
import ./committee { BankId, Committee, Slot }
import ./close { Close, stays_open }
import ./guarantees { agree, honest_banks_agree }
import ./instruction { SignedInstruction }
import ./investors { hand_out, plan_orders }
import ./messages { Action }
import ./network { Milliseconds, Network }
import ./nodes { Node, Nodes }
import ./notary { is_honest, under_a_third_dishonest }
import ./signing { Signature, issue_key }

part proofs/simulation

// The banks share orders that come from the seed, and stop after a fixed number of rounds.
pub data MadeUp { rounds: Int, orders: u32 }

// The banks share a desk's instructions, and go on until the book closes or they give up.
pub data RealBook {
  lines: List<Line>,
  close: Close,
  rounds_to_give_up: Int = 100,  // after the close
}

pub type RunKind = made_up(MadeUp) | real(RealBook)

pub data Setup {
  committee: Committee,
  kind: RunKind,
  delay: Milliseconds,
  timeout: Milliseconds,
  slow: List<BankId> = [],
  dishonest: List<BankId> = [],
  tactics: List<Tactic> = default_tactics,
  seed: Int,
}

// The last round in which a bank may publish.
pub fn Setup.last_round(self) -> Int {
  match @kind {
    :made_up(made_up) => made_up.rounds
    :real(book) => book.close.deadline + book.rounds_to_give_up
  }
}

fn Setup.close(self) -> Close {
  match @kind {
    :made_up(_) => stays_open
    :real(book) => book.close
  }
}

// The made-up orders, each under the first batch that could carry it.
fn Setup.planned_orders(self) -> Map<Slot, List<Order>> {
  match @kind {
    :made_up(MadeUp { rounds, orders }) =>
      plan_orders(@committee, rounds, orders, random.stream(@seed, 1))
    :real(_) => Map()
  }
}

fn Setup.lines(self) -> [Line] {
  match @kind {
    :made_up(_) => []
    :real(book) => book.lines
  }
}

spec fn Setup.dishonest_count(self) -> Int {
  @committee.banks().count(bank => @dishonest.has(bank))
}

pub data Outcome { honest: List<Bank>, orders: Map<Slot, List<Order>>, messages_sent: Int }

// The bank that the output shows. If the verdict is that the banks agree, its sequence begins with
// each other's, and they have all closed a real book alike.
pub fn Outcome.furthest_ahead(self) -> read Bank {
  claim every bank in @honest {
    bank.ledger.sequence.slots.size <= result.ledger.sequence.slots.size
  }

  @honest.max_by(bank => (bank.ledger.sequence.slots.size, bank.ledger.graph.certificates.size))
    else panic("there's always an honest bank")
}

pub fn Outcome.violation(self) -> Violation? {
  // The verdict covers every honest bank, and the whole of its sequence.
  claim (result is none) == every a in @honest {
    every b in @honest {
      is_consistent(a.ledger.batches_in_order(), b.ledger.batches_in_order())
    }
  }

  find_violation(@honest.map(bank => Record {
    bank: bank.id,
    batches: bank.ledger.ordered_batches(),
  }))
}

pub type Verdict = agreed | broken(Violation) | not_closed(List<BankId>)

pub fn Outcome.verdict(self, setup: Setup) -> Verdict {
  // A split outranks an open book, and a real book is only agreed once every honest bank has
  // closed.
  claim (result is :broken(_)) == (@violation() is not none)
  claim (result is :agreed)
    == (@violation() is none
      and if setup.kind is :real(_) {
        every bank in @honest { bank.ledger.has_closed() }
      })

  if @violation() is some(violation) { return :broken(violation) }

  if setup.kind is :made_up(_) { return :agreed }
  open = @honest.filter_map(bank => if bank.ledger.has_closed() { none } else { some(bank.id) })

  if open.is_empty() { :agreed } else { :not_closed(open) }
}

fn new_node(setup: Setup, id: BankId, instructions: Map<Int, List<SignedInstruction>>) -> Node {
  claim result.is_member(setup.committee, id)
    and (result is :dishonest(_)) == setup.dishonest.has(id)
  claim if result is :honest(bank) { bank.ledger.close == setup.close() }
  claim every signature: Signature { not result.holds(signature) }

  key = issue_key(id)
  bank = Bank(setup.committee, key, setup.last_round(), instructions, setup.close())
  if not setup.dishonest.has(id) { return :honest(bank) }
  :dishonest(Cheat(key, bank, setup.dishonest, setup.tactics, random.stream(setup.seed, 2 + id)))
}

type World { setup: Setup, network: Network, planned_orders: Map<Slot, List<Order>> }

pub fn run(setup: Setup) -> Outcome {
  claim result.honest.size == setup.committee.size - setup.dishonest_count()
  claim every bank in result.honest { bank.ledger.close == setup.close() }

  // With fewer than a third dishonest, the honest banks agree, so `there_is_one_book` applies to
  // them. This assumes nothing about signatures, delays or tactics.
  claim if 3 * setup.dishonest_count() < setup.committee.size {
    every a in result.honest {
      every b in result.honest { agree(a.ledger, b.ledger) }
    }
  }

  committee = setup.committee
  var world = World {
    setup,
    network: Network(setup.delay, setup.slow, random.stream(setup.seed, 0)),
    planned_orders: setup.planned_orders(),
  }

  given = hand_out(committee, setup.lines())
  var nodes = Nodes(committee, List.filled_by(committee.size, id => new_node(setup, id, given[id])))
  for id in 0..committee.size {
    world.place_orders(Slot { round: 1, author: id })
    world.network.schedule(0, id, :start)
  }

  while world.network.next() is some(delivery) {
    invariant is_unforged(world.network, nodes) and setup.describes(nodes)

    for action in nodes.handle(delivery.to, delivery.event) {
      invariant is_unforged(world.network, nodes)

      world.perform(delivery.to, action)
    }

    if setup.kind is :real(_) and nodes.have_closed() { break }
  }

  spec ended = nodes
  honest = nodes.into_honest()
  proof all_agree(setup, ended, honest)
  Outcome { honest, orders: world.planned_orders, messages_sent: world.network.messages_sent }
}

fn World.perform(edit self, bank: BankId, action: Action) {
  claim every signature: Signature {
    if @network.holds(signature) { (old @network).holds(signature) or action.carries(signature) }
  }

  match action {
    :send(to, message) => @network.send(bank, to, message)
    :broadcast(message) => for to in 0..@setup.committee.size { @network.send(bank, to, message) }
    :start_timer(round) => {
      @network.schedule(@setup.timeout, bank, :timeout(round))

      // A bank starts a timer as it proposes, so it's now collecting for its next batch.
      @place_orders(Slot { round: round + 1, author: bank })
    }
  }
}

fn World.place_orders(edit self, slot: Slot) {
  claim every signature: Signature {
    if @network.holds(signature) { (old @network).holds(signature) }
  }

  orders = @planned_orders.get(slot) else return
  for order in orders { @network.schedule(0, slot.author, :order(order)) }
}
