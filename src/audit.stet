// Checks the spec's promises on the sequences that a run produced. It compares whole batches, and
// shares no code with the rules that ordered them.
import ./batch { Batch }
import ./committee { BankId, Slot }

pub data Record { bank: BankId, batches: List<Frozen<Batch>> }

pub type Violation =
  | split(bank: BankId, longest: BankId, index: Int)
  | repeated(bank: BankId, Slot)
  | ahead_of_parent(bank: BankId, Slot)

pub fn find_violation(records: [Record]) -> Violation? {
  longest = try records.max_by(record => record.batches.size)
  for record in records {
    var seen = Set<Slot>()
    for index, batch in record.batches {
      if batch != longest.batches[index] { return :split(record.bank, longest.bank, index) }
      if not seen.has_all(batch.parents) { return :ahead_of_parent(record.bank, batch.slot) }
      if not seen.add(batch.slot) { return :repeated(record.bank, batch.slot) }
    }
  }

  none
}
