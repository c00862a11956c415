// Checks the spec's promises on the sequences that a run produced. It compares whole batches, and
// shares no code with the rules that ordered them.
import ./batch { Batch, begins_with }
import ./committee { BankId, Slot }

pub data Record { bank: BankId, batches: List<Frozen<Batch>> }

pub type Violation =
  | split(bank: BankId, longest: BankId, index: Int)
  | repeated(bank: BankId, Slot)
  | ahead_of_parent(bank: BankId, Slot)

// The first sequence is in order, and is a prefix of the other unless it's longer.
pub spec fn is_consistent(batches: [Frozen<Batch>], other: [Frozen<Batch>]) -> Bool {
  is_in_order(batches) and if batches.size <= other.size { begins_with(other, batches) }
}

// No slot is there twice, and each batch comes after its parents.
spec fn is_in_order(batches: [Frozen<Batch>]) -> Bool {
  every at, batch in batches { fits_after(batches[..at], batch.value) }
}

spec fn fits_after(earlier: [Frozen<Batch>], batch: Batch) -> Bool {
  not has_slot(earlier, batch.slot) and every parent in batch.parents { has_slot(earlier, parent) }
}

spec fn has_slot(batches: [Frozen<Batch>], slot: Slot) -> Bool {
  any batch in batches { batch.slot == slot }
}

pub fn find_violation(records: [Record]) -> Violation? {
  // It misses no violation, and raises no false alarm.
  claim (result is none) == every a in records {
    every b in records { is_consistent(a.batches, b.batches) }
  }

  longest = try records.max_by(record => record.batches.size)
  for done, record in records {
    invariant every checked in records[..done] {
      is_in_order(checked.batches) and begins_with(longest.batches, checked.batches)
    }

    var seen = Set<Slot>()
    for index, batch in record.batches {
      invariant every slot: Slot { seen.has(slot) == has_slot(record.batches[..index], slot) }
      invariant every at in 0..index {
        record.batches[at] == longest.batches[at]
          and fits_after(record.batches[..at], record.batches[at].value)
      }

      if batch != longest.batches[index] { return :split(record.bank, longest.bank, index) }
      if not seen.has_all(batch.parents) { return :ahead_of_parent(record.bank, batch.slot) }
      if not seen.add(batch.slot) { return :repeated(record.bank, batch.slot) }
    }
  }

  none
}
