import ./helpers { batch_of, four_banks, signed_by }

test "a certificate needs a quorum of different members" {
  expect signed_by([0, 1, 3], batch_of("A1")).is_certificate(four_banks)
  expect not signed_by([0, 1], batch_of("A1")).is_certificate(four_banks)
  expect not signed_by([0, 1, each(1, 4, -1)], batch_of("A1")).is_certificate(four_banks)
}

test "a quorum can't publish in another bank's name" {
  expect not signed_by([1, 2, 3], batch_of("A1")).is_certificate(four_banks)
}

test "a quorum can't certify a malformed batch" {
  expect not signed_by([0, 1, 2, 3], batch_of("A2 A1")).is_certificate(four_banks)
}

test "a signature doesn't carry over to another batch for the same slot" {
  var signed = signed_by([0], batch_of("A2 A1 B1 C1"))
  signed.add_signatures(signed_by([1, 2], batch_of("A2 A1 B1 D1")))
  expect signed.signers == Set.of([0])
}
