import ./helpers { batch_of, slot_named }

fn audit(sequences: [Str]) -> Violation? {
  find_violation(List.filled_by(sequences.size, bank => Record {
    bank,
    batches: sequences[bank].split(',').map(names => Frozen.of(batch_of(names))),
  }))
}

expect audit(["A1", "A1, B1, A2 A1 B1", "A1, B1"]) is none
expect audit(["A1, C1", "A1, B1, C1"]) == :split(0, 1, 1)
expect audit(["A1, B1, A1"]) == :repeated(0, slot_named("A1"))
expect audit(["A1, A2 A1 B1, B1"]) == :ahead_of_parent(0, slot_named("A2"))

test "two different batches in one slot are a split" {
  expect audit(["A1, B1, A2 A1, C1", "A1, B1, A2 B1"]) == :split(1, 0, 2)
}
