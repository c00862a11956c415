// An honest bank's use of its key: it signs at most one batch for each slot.
import ./batch { Batch }
import ./committee { BankId, Committee, Slot }
import ./signing { Signature, Signed, SigningKey, certified }

pub type Notary { key: SigningKey, pub readonly signed: Map<Slot, Frozen<Batch>> = Map() }
  claim every method { @remembers(old self) }

pub spec fn Notary.owner(self) -> BankId { @key.owner }

// It's the same bank's, and hasn't forgotten or replaced anything that it had signed.
pub spec fn Notary.remembers(self, earlier: Notary) -> Bool {
  @owner() == earlier.owner() and every slot, batch in earlier.signed {
    @signed.get(slot) is some(now) and identical(now, batch)
  }
}

pub fn Notary.new(key: SigningKey) -> Notary {
  claim result.owner() == key.owner

  Notary { key }
}

// Returns none if it has signed a different batch for that slot.
pub fn Notary.sign(edit self, batch: Frozen<Batch>) -> Signed? {
  claim (result is none) == ((old @signed).get(batch.slot) is some(first) and first != batch)
  claim if result is some(signed) {
    @has_signed(signed.batch.value) and identical(signed.batch, batch)
  }

  // It gives out its own signature, and none that it hasn't recorded.
  claim if result is some(signed) {
    signed.signers.has(@owner()) and every signature: Signature {
      if signed.carries(signature) { @has_recorded(signature) }
    }
  }

  if @signed.get_or_insert(batch.slot, batch) != batch { return none }
  @key.sign(batch)
}

pub spec fn Notary.has_signed(self, batch: Batch) -> Bool {
  @signed.get(batch.slot) is some(signed) and signed.value == batch
}

pub spec fn Notary.has_recorded(self, signature: Signature) -> Bool {
  signature.bank == @owner() and @has_signed(signature.batch)
}

// `notaries` has an item for each bank. It's none for a dishonest one, which may sign anything.
pub spec fn is_honest(notaries: [Notary?], bank: BankId) -> Bool {
  notaries.get(bank) is some(some(_))
}

pub spec fn under_a_third_dishonest(committee: Committee, notaries: [Notary?]) -> Bool {
  3 * committee.banks().count(bank => not is_honest(notaries, bank)) < committee.size
}

// Each honest bank's signature came from its notary.
pub spec fn unforged(notaries: [Notary?], signed: Signed) -> Bool {
  every bank, entry in notaries {
    if entry is some(notary) and signed.signers.has(bank) { notary.has_signed(signed.batch.value) }
  }
}

// At most one batch is certified for a slot.
pub proof fn one_batch_for_each_slot(
  committee: Committee,
  notaries: [Notary?],
  a: Signed,
  b: Signed,
) {
  require under_a_third_dishonest(committee, notaries), unforged(notaries, a), unforged(notaries, b)
  require certified(committee, a), certified(committee, b), a.batch.slot == b.batch.slot
  claim a.batch == b.batch

  // The two quorums share an honest bank.
  banks = committee.banks()
  prove banks.count(bank => a.signers.has(bank))
    <= banks.count(bank => a.signers.has(bank) and is_honest(notaries, bank))
      + banks.count(bank => not is_honest(notaries, bank))
  counts_overlap(
    banks,
    bank => a.signers.has(bank) and is_honest(notaries, bank),
    bank => b.signers.has(bank),
  )
}
