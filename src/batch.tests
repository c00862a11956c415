import ./helpers { batch_of, four_banks }

fn is_accepted(names: Str) -> Bool { batch_of(names).is_well_formed(four_banks) }

test "a batch points to a quorum of the previous round" {
  expect is_accepted("A1")
  expect is_accepted("A2 B1 C1 D1")
  expect not is_accepted("A2 A1 B1")
  expect not is_accepted("A2 A1 B1 B1")
}

test "older batches are allowed, but don't count toward the quorum" {
  expect is_accepted("A3 A2 B2 C2 D1")
  expect not is_accepted("A3 A2 B2 D1")
}

test "a batch can't point to its own round or a later one" {
  expect not is_accepted("A2 A1 B1 C1 {each("A2", "B2", "B3")}")
}

test "every slot belongs to a member and a round" {
  expect not is_accepted(each("E1", "A0", "A1 B0", "A2 A1 B1 C1 E1"))
}
