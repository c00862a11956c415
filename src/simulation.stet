// Runs the banks on the simulated network, until no message or timer is left.
import random
import ./audit { Record, Violation, find_violation }
import ./bank { Bank }
import ./batch { Order }
import ./cheat { Cheat, Tactic }
import ./committee { BankId, Committee, Slot }
import ./investors { plan_orders }
import ./messages { Action, Event }
import ./network { Milliseconds, Network }
import ./signing { issue_key }

pub type RoundCount = u32 where it >= 1

pub data Setup {
  committee: Committee,
  rounds: RoundCount,
  orders: u32,
  delay: Milliseconds,
  timeout: Milliseconds,
  slow: List<BankId> = [],
  dishonest: List<BankId> = [],
  tactics: List<Tactic> = Tactic.all,
  seed: Int,
}

pub data Outcome { honest: List<Bank>, orders: Map<Slot, List<Order>>, messages_sent: Int }

pub fn Outcome.violation(self) -> Violation? {
  find_violation(@honest.map(bank => Record {
    bank: bank.id,
    batches: bank.ledger.ordered_batches(),
  }))
}

type Node = honest(Bank) | dishonest(Cheat)

fn Node.new(setup: Setup, id: BankId) -> Node {
  key = issue_key(id)
  bank = Bank(setup.committee, key, setup.rounds)
  if not setup.dishonest.has(id) { return :honest(bank) }
  :dishonest(Cheat(key, bank, setup.dishonest, setup.tactics, random.stream(setup.seed, 2 + id)))
}

fn Node.handle(edit self, event: Event) -> List<Action> {
  match edit self {
    :honest(bank) => bank.handle(event)
    :dishonest(cheat) => cheat.handle(event)
  }
}

type World { setup: Setup, network: Network, planned_orders: Map<Slot, List<Order>> }

pub fn run(setup: Setup) -> Outcome {
  committee = setup.committee
  var world = World {
    setup,
    network: Network(setup.delay, setup.slow, random.stream(setup.seed, 0)),
    planned_orders: plan_orders(
      committee,
      setup.rounds,
      setup.orders,
      random.stream(setup.seed, 1),
    ),
  }

  var nodes = List.filled_by(committee.size, id => Node.new(setup, id))
  for id in 0..committee.size {
    world.place_orders(Slot { round: 1, author: id })
    world.network.schedule(0, id, :start)
  }

  while world.network.next() is some(delivery) {
    for action in nodes[delivery.to].handle(delivery.event) { world.perform(delivery.to, action) }
  }

  var honest = List<Bank>()
  for node in take nodes {
    if take node is :honest(bank) { honest.push(bank) }
  }

  Outcome { honest, orders: world.planned_orders, messages_sent: world.network.messages_sent }
}

fn World.perform(edit self, bank: BankId, action: Action) {
  match action {
    :send(to, message) => @network.send(bank, to, message)
    :broadcast(message) => for to in 0..@setup.committee.size { @network.send(bank, to, message) }
    :start_timer(round) => {
      @network.schedule(@setup.timeout, bank, :timeout(round))

      // A bank starts a timer as it proposes, so it's now collecting for its next batch.
      @place_orders(Slot { round: round + 1, author: bank })
    }
  }
}

fn World.place_orders(edit self, slot: Slot) {
  orders = @planned_orders.get(slot) else return
  for order in orders { @network.schedule(0, slot.author, :order(order)) }
}
