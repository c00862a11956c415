// Simulated signatures. They need no cryptography to be unforgeable, because only this module can
// make a SigningKey or a Signed, and it only adds a bank to the signers when it's given that bank's
// key.
import ./batch { Batch, well_formed }
import ./committee { BankId, Committee }

pub type SigningKey { pub readonly owner: BankId }

// A batch and the banks that have signed it, as an aggregate signature would show them.
pub type Signed { pub readonly batch: Frozen<Batch>, pub readonly signers: Set<BankId> }

// One bank's signature on one batch. Claims follow these from bank to bank.
pub spec data Signature { bank: BankId, batch: Batch }

pub spec fn Signed.carries(self, signature: Signature) -> Bool {
  @signers.has(signature.bank) and @batch.value == signature.batch
}

pub fn issue_key(owner: BankId) -> SigningKey {
  claim result.owner == owner

  SigningKey { owner }
}

pub fn SigningKey.sign(self, batch: Frozen<Batch>) -> Signed {
  // A key signs just this batch, in its own bank's name alone.
  claim identical(result.batch, batch)
  claim every bank: BankId { result.signers.has(bank) == (bank == @owner) }

  Signed { batch, signers: Set.of([@owner]) }
}

// Signatures on any other batch are ignored.
pub fn Signed.add_signatures(edit self, other: Signed) {
  // A signature never moves to a batch that its bank didn't sign.
  claim identical(@batch, old @batch)
  claim every bank: BankId {
    @signers.has(bank)
      == ((old @signers).has(bank) or (other.signers.has(bank) and other.batch == @batch))
  }

  claim every signature: Signature {
    if @carries(signature) { (old self).carries(signature) or other.carries(signature) }
  }

  if other.batch == @batch { @signers.add_all(other.signers) }
}

// A certificate is a well-formed batch that a quorum has signed, including its author.
pub spec fn certified(committee: Committee, signed: Signed) -> Bool {
  well_formed(committee, signed.batch.value)
    and signed.signers.has(signed.batch.slot.author)
    and committee.banks().count(bank => signed.signers.has(bank)) >= committee.quorum()
}

pub fn Signed.is_proposal(self, committee: Committee) -> Bool {
  @batch.is_well_formed(committee) and @signers.has(@batch.slot.author)
}

pub fn Signed.is_certificate(self, committee: Committee) -> Bool {
  claim result == certified(committee, self)

  committee.count(bank => @signers.has(bank)) >= committee.quorum() and @is_proposal(committee)
}
