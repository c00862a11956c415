// One bank's copy of the graph: the certified batches that it holds.
import ./batch { Batch }
import ./committee { Committee, Slot }
import ./signing { Signature, Signed, certified }

part proofs/graph

pub type Graph {
  pub readonly committee: Committee,
  pub readonly certificates: Map<Slot, Frozen<Signed>> = Map(),
}
  // Every batch is certified, and its parents are here too.
  claim every slot, signed in @certificates {
    signed.batch.slot == slot and certified(@committee, signed.value)
  }
  claim every _, signed in @certificates {
    every parent in signed.batch.parents { @certificates.has(parent) }
  }

pub fn Graph.new(committee: Committee) -> Graph { Graph { committee } }

pub fn Graph.has(self, slot: Slot) -> Bool { @certificates.has(slot) }

pub fn Graph.batch(self, slot: Slot) -> Frozen<Batch> {
  require @has(slot)

  @certificates[slot].batch
}

pub fn Graph.last_round(self) -> Int? { @certificates.map((slot, _) => slot.round).max() }

pub fn Graph.points_to(self, child: Slot, parent: Slot) -> Bool {
  @certificates.get(child) is some(signed) and signed.batch.parents.has(parent)
}

pub spec fn Graph.holds(self, signature: Signature) -> Bool {
  any _, signed in @certificates { signed.carries(signature) }
}

// It's a certificate for an empty slot, and all its parents are here.
pub spec fn Graph.accepts(self, signed: Signed) -> Bool {
  certified(@committee, signed)
    and not @has(signed.batch.slot)
    and every parent in signed.batch.parents { @has(parent) }
}

pub fn Graph.add(edit self, signed: Frozen<Signed>) -> Bool {
  claim result == (old self).accepts(signed.value)
  claim result or identical(self, old self)
  claim if result {
    every slot: Slot {
      @has(slot) == ((old self).has(slot) or slot == signed.batch.slot)
    }
  }

  claim @extends(old self)
  claim every signature: Signature {
    if @holds(signature) { (old self).holds(signature) or signed.carries(signature) }
  }

  slot = signed.batch.slot
  if @has(slot) or not signed.is_certificate(@committee) { return false }
  if not signed.batch.parents.all(parent => @has(parent)) { return false }
  @certificates[slot] = signed
  true
}

// True if `to` is `from` or one of its ancestors.
pub spec fn Graph.reaches(self, from: Slot, to: Slot) -> Bool {
  decreases max(from.round, 0)

  from == to
    or (@certificates.get(from) is some(signed)
      and any parent in signed.batch.parents { @reaches(parent, to) })
}

// The two graphs have the same batch wherever both have one.
pub spec fn Graph.agrees_with(self, other: Graph) -> Bool {
  @committee == other.committee and every slot, mine in @certificates {
    if other.certificates.get(slot) is some(theirs) { mine.batch == theirs.batch }
  }
}

pub spec fn Graph.extends(self, earlier: Graph) -> Bool {
  earlier.agrees_with(self) and every slot, _ in earlier.certificates { @has(slot) }
}

// With each batch, the set has its parents.
pub spec fn Graph.is_closed(self, slots: Set<Slot>) -> Bool {
  every child in slots {
    every parent: Slot {
      if @points_to(child, parent) { slots.has(parent) }
    }
  }
}

// Finds all that `from` reaches, without visiting what's already known.
pub fn Graph.reached_outside(self, from: Slot, known: Set<Slot>) -> Set<Slot> {
  proved require @has(from) and @is_closed(known) and not known.has(from)
  claim every slot: Slot {
    result.has(slot) == (@reaches(from, slot) and not known.has(slot))
  }

  var found = Set.of([from]), to_visit: List<Slot> = [from]
  while to_visit.pop() is some(child) {
    invariant found.has(from) and every slot in to_visit { found.has(slot) }
    invariant every slot in found { @reaches(from, slot) and not known.has(slot) }
    invariant every slot in found { to_visit.has(slot) or @has_parents_in(slot, found, known) }

    new = @batch(child).parents.filter(parent => not known.has(parent) and not found.has(parent))
    prove every parent in new { @reaches(from, parent) } by {
      reach_is_transitive(self, from, child, parent)
    }

    found.add_all(new)
    to_visit.extend(new.keys())
  }

  prove every slot: Slot {
    if @reaches(from, slot) { found.has(slot) or known.has(slot) }
  } by {
    reach_stays_inside(self, found, known, from, slot)
  }

  found
}
