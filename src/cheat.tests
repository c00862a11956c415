// Each tactic has to show in what the honest banks see, or the other tests would prove little.
import ./anchors { votes }
import ./helpers { batch_of, certificate_of, four_banks, patient_setup, random_lines, signed_by }
import ./instruction { sign }
import ./investors { hand_out }
import ./network { Delivery }
import ./nodes { Node }
import ./signing { issue_key }
import ./simulation { Setup, run }

fn honest_banks_against(tactic: Tactic) -> List<Bank> {
  run(Setup { ..patient_setup(each(0..5)), dishonest: [3], tactics: [tactic] }).honest
}

fn batches_from_d(bank: Bank) -> Int {
  bank.ledger.graph.certificates.count((slot, _) => slot.author == 3)
}

test "a silent bank's anchors are skipped, and the others commit" {
  for bank in honest_banks_against(:silent) {
    expect batches_from_d(bank) == 0
    expect bank.ledger.committed.keys().map(anchor => anchor.round) == [2, 4, 6, 10, 12, 14]
  }
}

test "an equivocating bank is refused its second batches" {
  for bank in honest_banks_against(:equivocate) {
    expect bank.refusals.rival_batches > 0 and batches_from_d(bank) > 0
  }
}

test "withheld certificates spread from the one bank that got them" {
  banks = honest_banks_against(:withhold)
  expect banks.all(bank => batches_from_d(bank) > 0)
  expect banks.any(bank => batches_from_d(bank) < 15)
}

test "a snubbing bank publishes in every round, but never votes" {
  for bank in honest_banks_against(:snub) {
    expect batches_from_d(bank) == 15
    for round in 2..15 by 2 { expect votes(bank.ledger.graph, round) == 3 }
  }
}

test "every forgery is thrown away" {
  for bank in honest_banks_against(:forge) {
    expect bank.refusals.invalid_proposals == 2 * 15 and bank.refusals.false_certificates == 15
    expect bank.ledger.graph.certificates.all(
      (_, signed) => not signed.batch.orders.has(phantom_order)
    )
  }
}

test "a bank that's silent while its accomplice holds back a certificate publishes again" {
  setup = Setup {
    ..patient_setup(1, rounds: 60),
    committee: Committee { size: 7 },
    dishonest: [5, 6],
    tactics: [:silent, each(Tactic.withhold, Tactic.equivocate)],
  }

  held = run(setup).honest[0].ledger.graph.certificates.keys()
  for author in setup.dishonest {
    expect held.any(slot => slot.author == author and slot.round > 30)
  }
}

// What each bank did in a run, in order.
type Transcript { dishonest: List<BankId>, actions: List<List<Action>> }

type CheatedSize = Int where 4 <= it <= 10

const last_round = 12

// As many banks cheat as can be tolerated. Messages and timeouts come in any order at all.
fn transcribe(seed: Int, size: CheatedSize, tactics: [Tactic]) -> Transcript {
  var rng = random.new(seed)
  banks = List.filled_by(size, id => id)
  dishonest = rng.sample(banks, (size - 1) / 3)
  given = hand_out(Committee { size }, random_lines(Committee { size }, seed))
  var nodes = banks.map(id => {
    bank = Bank(Committee { size }, issue_key(id), last_round, given[id])
    if not dishonest.has(id) { return Node.honest(bank) }
    Node.dishonest(Cheat(issue_key(id), bank, dishonest, tactics, random.stream(seed, id)))
  })

  var done = banks.map(_ => List<Action>())
  var pending = banks.map(to => Delivery { to, event: :start })
  while not pending.is_empty() {
    Delivery { to: from, event } = pending.swap_remove(rng.below(pending.size))
    actions = match edit nodes[from] {
      :honest(bank) => bank.handle(event)
      :dishonest(cheat) => cheat.handle(event)
    }

    done[from].extend(actions)
    for action in actions {
      match action {
        :send(to, message) => pending.push(delivery_of(from, to, message))
        :broadcast(message) => pending.extend(banks.map(to => delivery_of(from, to, message)))
        :start_timer(round) => pending.push(Delivery { to: from, event: :timeout(round) })
      }
    }
  }

  Transcript { dishonest, actions: done }
}

fn delivery_of(from: BankId, to: BankId, message: Message) -> Delivery {
  Delivery { to, event: :receive(Envelope { from, message }) }
}

test "no mix of tactics keeps any bank from a round, whether it's honest or not" (
  seed: Int,
  size: CheatedSize,
  mix: [Tactic; 3],
) {
  for actions in transcribe(seed, size, mix).actions {
    for round in 1..=last_round { expect actions.has(:start_timer(round)) }
  }
}

test "with no later round to spread it, just one honest bank has a withheld batch" {
  setup = Setup { ..patient_setup(each(0..20), rounds: 1), dishonest: [3], tactics: [:withhold] }
  expect run(setup).honest.sum(batches_from_d) == 1
}

// A proposal or a certificate that went to an honest bank.
type Told { to: BankId, batch: Batch }

test "each tactic does to the honest banks what the README says" (seed: Int, size: CheatedSize) {
  tactic = each(Tactic.all)
  committee = Committee { size }
  Transcript { dishonest, actions } = transcribe(seed, size, [tactic])
  for cheat in dishonest {
    var proposals = List<Told>(), certificates = List<Told>(), uncertified = List<Told>()
    for action in actions[cheat] {
      :send(to, message) = action else continue
      if dishonest.has(to) { continue }
      match message {
        :proposal(signed) => proposals.push(Told { to, batch: signed.batch.value })
        :certificate(signed) if signed.is_certificate(committee) =>
          certificates.push(Told { to, batch: signed.batch.value })
        :certificate(signed) => uncertified.push(Told { to, batch: signed.batch.value })
        else => {}
      }
    }

    each_in_each_round = (size - dishonest.size) * last_round
    match tactic {
      :silent => expect actions[cheat].all(action => action is :start_timer(_))
      :equivocate => for round in 1..=last_round {
        versions = proposals.filter(told => told.batch.slot == Slot { round, author: cheat })
        expect versions.any(told => told.batch != versions[0].batch)
      }
      :withhold => {
        // Each certificate that it keeps for itself goes out once, and no other goes out at all.
        kept = actions[cheat].filter_map(action => {
          :send(to, :certificate(signed)) = action else return none
          if to == cheat { some(signed.batch.slot) } else { none }
        })

        expect not kept.is_empty() and certificates.map(told => told.batch.slot) == kept
      }
      :snub => {
        expect proposals.size == each_in_each_round
        expect proposals.all(told => not told.batch.parents.any(slot => committee.is_anchor(slot)))
      }
      :forge => {
        expect uncertified.size == each_in_each_round
        expect proposals.count(told => not told.batch.is_well_formed(committee))
          == each_in_each_round
        expect proposals.count(told => told.batch.slot.author != cheat) == each_in_each_round
      }
      :replay => for told in proposals {
        // Each line that it carries is there both as it was given and with other terms.
        carried = told.batch.instructions.map(signed => signed.instruction.value)
        for line in random_lines(committee, seed) {
          given = line.instruction
          expect carried.has(given)
            == carried.any(other => other.line == given.line and other.terms != given.terms)
          if line.banks.has(cheat) and line.instruction.round == told.batch.slot.round {
            expect carried.has(given)
          }
        }
      }
    }
  }
}

// Takes D from one round to the next, and returns the instructions in its new batch.
fn Cheat.carries_after(edit self, round: [Str]) -> List<SignedInstruction> {
  actions =
    round.flat_map(names => @handle(delivery_of(0, 3, :certificate(certificate_of(names))).event))
  :send(_, :proposal(signed)) = actions[0] else panic("it should propose")
  signed.batch.instructions
}

test "what a cheat sees in a proposal or a certificate is replayed, and again when it's stale" (
  given: Instruction,
) {
  follower = Bank(four_banks, issue_key(3), last_round)
  var cheat = Cheat(issue_key(3), follower, [3], [:replay], random.new(each(0..4)))
  _ = cheat.handle(:start)

  // This batch never gets into its graph.
  shown = Frozen.of(signed_by([0], Batch { ..batch_of("A1"), instructions: [sign(given)] }))
  _ = cheat.handle(
    delivery_of(0, 3, each(Message.proposal(shown), Message.certificate(shown))).event
  )

  for round in [["A1", "B1", "C1"], ["A2 A1 B1 C1", "B2 A1 B1 C1", "C2 A1 B1 C1"]] {
    [altered, unchanged] = cheat.carries_after(round) else panic("there should be two")
    expect unchanged == sign(given) and not altered.is_genuine()
    expect Instruction { ..altered.instruction.value, terms: given.terms } == given
  }
}
