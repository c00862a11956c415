// What a bank publishes in a round.
import ./committee { Committee, Slot }
import ./instruction { SignedInstruction }
import ./terms { Terms }

pub data Order { investor: Text, terms: Terms }

// A parent is named by its slot alone, since only one batch can be certified for a slot.
pub data Batch {
  slot: Slot,
  parents: Set<Slot>,
  orders: List<Order>,  // unsigned, so they count for nothing in a real book
  instructions: List<SignedInstruction> = [],
}

// After the first round, a batch points to a quorum of the previous round. It may point to older
// batches too.
pub spec fn well_formed(committee: Committee, batch: Batch) -> Bool {
  round = batch.slot.round
  round >= 1
    and committee.has(batch.slot.author)
    and (every parent in batch.parents {
      1 <= parent.round < round and committee.has(parent.author)
    })
    and (round == 1
      or committee.banks().count(author => batch.parents.has(Slot { round: round - 1, author }))
        >= committee.quorum())
}

pub fn Batch.is_well_formed(self, committee: Committee) -> Bool {
  claim result == well_formed(committee, self)

  round = @slot.round
  round >= 1
    and committee.has(@slot.author)
    and @parents.all(parent => 1 <= parent.round < round and committee.has(parent.author))
    and (round == 1
      or committee.count(author => @parents.has(Slot { round: round - 1, author }))
        >= committee.quorum())
}

// Unlike `is_prefix_of`, this ignores the order in which a batch's parents are stored.
pub spec fn begins_with(batches: [Frozen<Batch>], first: [Frozen<Batch>]) -> Bool {
  first.size <= batches.size and every at, batch in first { batch == batches[at] }
}
