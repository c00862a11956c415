import ./helpers { batch_of, certificate_of, four_banks, names_of, signed_by, slot_named }
import ./instruction { Instruction, sign }
import ./messages { Message }
import ./signing { issue_key }

// Bank B, which has proposed its first batch.
fn started() -> Bank {
  var bank = Bank(four_banks, issue_key(1), last_round: 3)
  expect describe(bank.handle(:start)) == "all: proposal B1, timer 1"
  bank
}

fn describe_message(message: Message) -> Text {
  match message {
    :proposal(signed) => "proposal {names_of([signed.batch.slot] + signed.batch.parents.keys())}"
    :signature(signed) => "signature {signed.batch.slot.name()}"
    :certificate(signed) => "certificate {signed.batch.slot.name()}"
    :request(slots) => "request {names_of(slots)}"
  }
}

fn describe(actions: [Action]) -> Text {
  actions
    .map(action => match action {
      :send(to, message) => "{to}: {describe_message(message)}"
      :broadcast(message) => "all: {describe_message(message)}"
      :start_timer(round) => "timer {round}"
    })
    .join(", ")
}

fn Bank.hears(edit self, from: BankId, message: Message) -> Text {
  describe(@handle(:receive(Envelope { from, message })))
}

fn Bank.is_given(edit self, names: Str) -> Text { @hears(0, :certificate(certificate_of(names))) }

fn signed_batch(signers: [BankId], names: Str) -> Frozen<Signed> {
  Frozen.of(signed_by(signers, batch_of(names)))
}

test "a second start doesn't take a bank into the next round" {
  var bank = started()
  expect bank.handle(:start).is_empty()
}

test "orders and instructions don't crowd each other out of a batch" (
  order: Order,
  given: Instruction,
) {
  var bank = Bank(four_banks, issue_key(1), 3, Map.of_pairs([(1, List.filled(1, sign(given)))]))
  _ = bank.handle(:order(order))
  :broadcast(:proposal(proposal)) = bank.handle(:start)[0] else panic("it should propose")
  expect proposal.batch.orders == [order] and proposal.batch.instructions == [sign(given)]
}

test "a bank publishes its batch once, when a quorum has signed it" {
  var bank = started()
  expect bank.hears(0, :signature(signed_batch([0], "B1"))) == ""
  expect bank.hears(0, :signature(signed_batch([0], "B1"))) == ""
  expect bank.hears(2, :signature(signed_batch([2], "B1"))) == "all: certificate B1"
  expect bank.hears(3, :signature(signed_batch([3], "B1"))) == ""
}

test "a bank fetches a batch's parents before it signs, and then refuses a rival" {
  var bank = started()
  expect bank.is_given("A1") == ""
  expect bank.hears(3, :proposal(signed_batch([3], "D2 A1 C1 D1"))) == "3: request C1 D1"
  expect bank.is_given("C1") == ""
  expect bank.is_given("D1") == "3: signature D2, all: proposal B2 A1 C1 D1, timer 2"

  expect bank.is_given("B1") == ""
  expect bank.hears(3, :proposal(signed_batch([3], "D2 A1 B1 D1"))) == ""
  expect bank.refusals == Refusals { rival_batches: 1 }
}

test "a batch in another bank's name doesn't use up that bank's slot" {
  var bank = started()
  expect bank.hears(3, :proposal(signed_batch([3], "A1"))) == ""
  expect bank.hears(3, :certificate(signed_batch([0, 3], "A1"))) == ""
  expect bank.refusals == Refusals { invalid_proposals: 1, false_certificates: 1 }
  expect bank.hears(0, :proposal(signed_batch([0], "A1"))) == "0: signature A1"
}

test "a bank answers a request with the certificates that it has" {
  var bank = started()
  expect bank.is_given("A1") == ""
  expect bank.hears(2, :request([slot_named("D1"), slot_named("A1")])) == "2: certificate A1"
}

test "only the current round's timer ends the wait for an anchor, and the last round is the last" {
  var bank = started()
  for names in ["A1", "B1", "C1", "B2 A1 B1 C1", "C2 A1 B1 C1"] { _ = bank.is_given(names) }
  expect bank.is_given("D2 A1 B1 C1") == ""
  expect describe(bank.handle(:timeout(1))) == ""
  expect describe(bank.handle(:timeout(2))) == "all: proposal B3 B2 C2 D2, timer 3"

  for author in ["B", "C", "D"] { expect bank.is_given("{author}3 B2 C2 D2") == "" }
}

test "whatever a dishonest bank signs alone, the graph stays empty" (batches: List<Batch>) {
  var bank = started()
  for batch in batches {
    forged = Frozen.of(signed_by([3], batch))
    _ = bank.hears(3, :proposal(forged))
    _ = bank.hears(3, :signature(forged))
    _ = bank.hears(3, :certificate(forged))
    _ = bank.hears(3, :request(batch.parents.keys()))
  }

  expect bank.ledger.graph.certificates.is_empty()
}

test "a false certificate is counted even if the true one came first" {
  var bank = started()
  expect bank.is_given("D1") == ""
  expect bank.hears(3, :certificate(signed_batch([3], "D1"))) == ""
  expect bank.refusals == Refusals { false_certificates: 1 }
}

test "however late a batch is, a bank signs it for its author, and then points to it once" (
  rounds_late: u8,
) {
  var bank = Bank(four_banks, issue_key(1), last_round: 1000)
  _ = bank.handle(:start)
  now = Int(rounds_late) + 2
  for round in 1..now { _ = bank.finishes(round) }

  expect bank.hears(2, :proposal(signed_batch([3], "D1"))) == "3: signature D1"
  expect bank.is_given("D1") == ""
  expect bank.finishes(now) == "all: proposal B{now + 1} D1 {all_but_d(now)}, timer {now + 1}"
  expect bank.finishes(now + 1) == "all: proposal B{now + 2} {all_but_d(now + 1)}, timer {now + 2}"
}

fn all_but_d(round: Int) -> Text {
  if round == 0 { "" } else { "A{round} B{round} C{round}" }
}

// Gives the bank a quorum of the round, once its timer has run out.
fn Bank.finishes(edit self, round: Int) -> Text {
  var said = describe(@handle(:timeout(round)))
  for name in all_but_d(round).words() { said += @is_given("{name} {all_but_d(round - 1)}") }
  said
}
