import ./batch { Order }
import ./helpers { batch_of }
import ./signing { issue_key }
import ./terms { Terms }

test "a notary signs a batch again, but not its rival" {
  var notary = Notary(issue_key(2))
  first = Frozen.of(batch_of("A1"))
  order = Order { investor: "Aldgate", terms: Terms { amount: 5, yield_basis_points: 400 } }
  rival = Frozen.of(Batch { ..batch_of("A1"), orders: [order] })

  expect notary.sign(first)?.signers == Set.of([2])
  expect notary.sign(rival) is none
  expect notary.sign(first) is not none
  expect notary.sign(Frozen.of(batch_of("B1"))) is not none
}
