test "a signature doesn't survive a change to any part of its instruction" {
  terms = Terms { amount: 65, yield_basis_points: 415 }
  given = Instruction { line: 2, round: 1, order_name: "X1", investor: "Elm", terms }
  signed = sign(given)
  expect SignedInstruction { ..signed, instruction: Frozen.of(given) }.is_genuine()

  for altered in [
    Instruction { ..given, line: 3 },
    Instruction { ..given, round: 2 },
    Instruction { ..given, order_name: "X2" },
    Instruction { ..given, investor: "Ivy" },
    Instruction { ..given, terms: none },
    Instruction { ..given, terms: Terms { ..terms, amount: 66 } },
    Instruction { ..given, terms: Terms { ..terms, yield_basis_points: 414 } },
  ] {
    expect not SignedInstruction { ..signed, instruction: Frozen.of(altered) }.is_genuine()
  }
}
