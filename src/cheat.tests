// Each tactic has to show in what the honest banks see, or the other tests would prove little.
import ./anchors { votes }
import ./helpers { patient_setup }
import ./simulation { Setup, run }

fn honest_banks_against(tactic: Tactic) -> List<Bank> {
  run(Setup { ..patient_setup(each(0..5)), dishonest: [3], tactics: [tactic] }).honest
}

fn batches_from_d(bank: Bank) -> Int {
  bank.ledger.graph.certificates.count((slot, _) => slot.author == 3)
}

test "a silent bank's anchors are skipped, and the others commit" {
  for bank in honest_banks_against(:silent) {
    expect batches_from_d(bank) == 0
    expect bank.ledger.committed.keys().map(anchor => anchor.round) == [2, 4, 6, 10, 12, 14]
  }
}

test "an equivocating bank is refused its second batches" {
  for bank in honest_banks_against(:equivocate) {
    expect bank.refusals.rival_batches > 0 and batches_from_d(bank) > 0
  }
}

test "withheld certificates spread from the one bank that got them" {
  banks = honest_banks_against(:withhold)
  expect banks.all(bank => batches_from_d(bank) > 0)
  expect banks.any(bank => batches_from_d(bank) < 15)
}

test "a snubbing bank publishes in every round, but never votes" {
  for bank in honest_banks_against(:snub) {
    expect batches_from_d(bank) == 15
    for round in 2..15 by 2 { expect votes(bank.ledger.graph, round) == 3 }
  }
}

test "every forgery is thrown away" {
  for bank in honest_banks_against(:forge) {
    expect bank.refusals.invalid_proposals == 2 * 15 and bank.refusals.false_certificates > 0
    expect bank.ledger.graph.certificates.all(
      (_, signed) => not signed.batch.orders.has(phantom_order)
    )
  }
}

test "a bank that's silent while its accomplice holds back a certificate publishes again" {
  setup = Setup {
    ..patient_setup(1),
    committee: Committee { size: 7 },
    rounds: 60,
    dishonest: [5, 6],
    tactics: [:silent, each(Tactic.withhold, Tactic.equivocate)],
  }

  held = run(setup).honest[0].ledger.graph.certificates.keys()
  for author in setup.dishonest {
    expect held.any(slot => slot.author == author and slot.round > 30)
  }
}
