// The spec's promises, proved of any ledgers that banks can have, whatever order their certificates
// arrived in. The lemmas that they rest on are in proofs/.
import ./anchors {
  anchor_reaches, commits_are_shared, commits_behind, later_anchors_commit_a_supported_one,
  history_is_held, holds_anchor, in_history, previous_anchor, supported, supported_anchor_is_held,
  votes_are_kept,
}
import ./bank { Bank }
import ./batch { begins_with }
import ./book { Book, bids_keep_their_numbers }
import ./committee { Slot }
import ./demand {
  slots_carry_their_batches, demand_is_shared, first_to_meet_is_first, total_through,
}
import ./graph { Graph }
import ./ledger { Ledger }
import ./nodes { Nodes, genuine_is_unforged, ledger_is_unforged }
import ./notary { Notary, one_batch_for_each_slot, under_a_third_dishonest, unforged }
import ./register { same_batches_carry_the_same }
import ./sequence {
  anchor_is_last, committed_order_is_prefix, is_causal, order_is_causal, order_is_history,
  order_is_shared, order_through,
}
import ./signing { Signed, certified }
import ./terms { Millions }

part proofs/guarantees

// ---- Between honest banks, with fewer than a third dishonest ----

// The two ledgers have the same batch wherever both have one, whether or not it's ordered yet.
pub spec fn agree(a: Ledger, b: Ledger) -> Bool {
  a.graph.agrees_with(b.graph) and b.graph.agrees_with(a.graph)
}

// With fewer than a third dishonest, the honest banks agree after any events at all.
pub proof fn honest_banks_agree(nodes: Nodes, a: Bank, b: Bank) {
  require under_a_third_dishonest(nodes.committee, nodes.notaries())
  require nodes.has_honest(a), nodes.has_honest(b)
  claim agree(a.ledger, b.ledger)

  // Neither bank holds a forged signature.
  ledger_is_unforged(nodes, a)
  ledger_is_unforged(nodes, b)
  graphs_agree(nodes.notaries(), a.ledger, b.ledger)
  graphs_agree(nodes.notaries(), b.ledger, a.ledger)
}

// Agreement holds for any banks whose signatures can't be forged, and not just the simulated ones.
pub proof fn graphs_agree(notaries: [Notary?], a: Ledger, b: Ledger) {
  require a.graph.committee == b.graph.committee,
    under_a_third_dishonest(a.graph.committee, notaries)
  require every _, signed in a.graph.certificates { unforged(notaries, signed.value) }
  require every _, signed in b.graph.certificates { unforged(notaries, signed.value) }
  claim a.graph.agrees_with(b.graph)

  prove every slot, mine in a.graph.certificates {
    if b.graph.certificates.get(slot) is some(theirs) { mine.batch == theirs.batch }
  } by {
    one_batch_for_each_slot(
      a.graph.committee,
      notaries,
      mine.value,
      b.graph.certificates[slot].value,
    )
  }
}

// With fewer than a third dishonest, nobody can put together certificates for two batches in one
// slot, out of all the signatures that have been given out.
pub proof fn no_bank_tells_two_stories(nodes: Nodes, a: Signed, b: Signed) {
  require under_a_third_dishonest(nodes.committee, nodes.notaries())
  require nodes.is_all_genuine(a), certified(nodes.committee, a)
  require nodes.is_all_genuine(b), certified(nodes.committee, b), a.batch.slot == b.batch.slot
  claim a.batch == b.batch

  // Each honest signer of either one has it on record.
  genuine_is_unforged(nodes, a)
  genuine_is_unforged(nodes, b)
  one_batch_for_each_slot(nodes.committee, nodes.notaries(), a, b)
}

// The shorter sequence is a prefix of the longer, with the same batches, and so the same bids under
// the same numbers. Sequences of one length give the same book.
pub proof fn there_is_one_book(a: Ledger, b: Ledger, issue: Millions) {
  require agree(a, b), a.sequence.slots.size <= b.sequence.slots.size
  claim a.sequence.slots.is_prefix_of(b.sequence.slots)
  claim begins_with(b.batches_in_order(), a.batches_in_order())
  claim a.bids().is_prefix_of(b.bids())
  claim if a.sequence.slots.size == b.sequence.slots.size {
    Book(a.bids(), issue) == Book(b.bids(), issue)
  }

  sequences_agree(a, b)
  bids_keep_their_numbers(a.batches_in_order(), a.bids(), b.batches_in_order(), b.bids())
}

// No anchor is committed by one honest bank and skipped by another.
pub proof fn banks_commit_the_same_anchors(a: Ledger, b: Ledger, anchor: Slot) {
  require agree(a, b), anchor.round <= a.sequence.last_anchor <= b.sequence.last_anchor
  claim a.committed.has(anchor) == b.committed.has(anchor)

  last = a.sequence.last_anchor
  if last == 0 { return }
  later_anchors_commit_a_supported_one(a.graph, b.graph, last, b.sequence.last_anchor)
  commits_are_shared(a.graph, b.graph, last)
  commits_behind(b.graph, b.sequence.last_anchor, last)
}

// Honest banks that close do so with the same anchor, and have the same book.
pub proof fn there_is_one_closed_book(a: Ledger, b: Ledger, issue: Millions) {
  require agree(a, b), a.has_closed(), b.has_closed()
  require a.close == b.close
  claim a.closing_anchor() == b.closing_anchor()
  claim if a.register() returns mine and b.register() returns theirs {
    identical(mine, theirs) and Book(mine.bids(), issue) == Book(theirs.bids(), issue)
  }

  closing_anchor_is_shared(a, b)
  closing_anchor_is_shared(b, a)
  sequences_agree(a, b)
  same_batches_carry_the_same(a.counted_batches(), b.counted_batches(), a.close.deadline)
}

// ---- Of one bank's sequence, however many are dishonest ----

// Whatever was in a bank's book is still there under the same number, once its ledger has grown.
pub proof fn bids_stay_booked(earlier: Ledger, later: Ledger) {
  require later.graph.extends(earlier.graph),
    earlier.sequence.slots.is_prefix_of(later.sequence.slots)
  claim earlier.bids().is_prefix_of(later.bids())

  bids_keep_their_numbers(
    earlier.batches_in_order(),
    earlier.bids(),
    later.batches_in_order(),
    later.bids(),
  )
}

// Every batch appears at most once, after all its ancestors.
pub proof fn each_batch_is_once_after_its_ancestors(ledger: Ledger) {
  claim is_causal(ledger.graph, ledger.sequence.slots)

  order_is_causal(ledger.graph, ledger.sequence.last_anchor)
}

// The sequence begins with this anchor's history, so only its own ancestors are ahead of it.
pub spec fn is_ordered_first(ledger: Ledger, round: Int) -> Bool {
  order = order_through(ledger.graph, round)
  holds_anchor(ledger.graph, round)
    and order.is_prefix_of(ledger.sequence.slots)
    and every slot: Slot { order.has(slot) == in_history(ledger.graph, round, slot) }
}

// An anchor is ordered as soon as it has enough votes.
pub proof fn enough_votes_commit(ledger: Ledger, round: Int) {
  require supported(ledger.graph, round)
  claim is_ordered_first(ledger, round)
    and ledger.committed.has(ledger.graph.committee.anchor(round))

  later_anchors_commit_a_supported_one(
    ledger.graph, ledger.graph, round, ledger.sequence.last_anchor,
  )
  order_is_history(ledger.graph, round)
  later_order_extends(ledger.graph, ledger.graph, round, ledger.sequence.last_anchor)
}

// A skipped anchor is ordered first if the next committed anchor reaches it.
pub proof fn skipped_anchor_keeps_its_place(ledger: Ledger, skipped: Int, next: Int) {
  require is_ordered_first(ledger, next),
    skipped < next,
    anchor_reaches(ledger.graph, next, skipped)
  require every between in skipped + 1..next { not anchor_reaches(ledger.graph, next, between) }
  claim is_ordered_first(ledger, skipped)

  order_is_history(ledger.graph, skipped)
}

// The report brackets each committed anchor, and ends a line of the sequence there. That line and
// those above it are just the anchor's history, with the anchor last.
pub proof fn committed_anchor_ends_its_history(ledger: Ledger, anchor: Slot) {
  require ledger.committed.has(anchor)
  claim ledger.graph.committee.is_anchor(anchor) and is_ordered_first(ledger, anchor.round)
  claim order_through(ledger.graph, anchor.round).last() == anchor

  committed_order_is_prefix(ledger.graph, ledger.sequence.last_anchor, anchor.round)
  order_is_history(ledger.graph, anchor.round)
  anchor_is_last(ledger.graph, anchor.round)
}

// Nothing in the sequence comes after the last committed anchor.
pub proof fn sequence_ends_with_a_committed_anchor(ledger: Ledger) {
  claim if ledger.sequence.slots.last() is some(slot) { ledger.committed.has(slot) }

  if ledger.sequence.last_anchor > 0 { anchor_is_last(ledger.graph, ledger.sequence.last_anchor) }
}

// An earlier anchor is committed if the next committed anchor reaches it, and otherwise it isn't.
pub proof fn next_committed_anchor_decides(ledger: Ledger, earlier: Slot, next: Slot) {
  require ledger.graph.committee.is_anchor(earlier),
    ledger.committed.has(next),
    earlier.round < next.round
  require every between, _ in ledger.committed { not (earlier.round < between.round < next.round) }
  claim ledger.committed.has(earlier) == ledger.graph.reaches(next, earlier)

  commits_behind(ledger.graph, ledger.sequence.last_anchor, next.round)
  history_is_held(ledger.graph, next.round)
  previous = previous_anchor(ledger.graph, next.round)
  prove previous == 0 or ledger.committed.has(ledger.graph.committee.anchor(previous))
}

// ---- Of one bank's real book, however many are dishonest ----

// No event does more than extend a bank's graph, so its closed book never changes.
pub proof fn closed_book_is_final(earlier: Ledger, later: Ledger, issue: Millions) {
  require later.graph.extends(earlier.graph), earlier.has_closed()
  require later.close == earlier.close
  claim later.has_closed() and later.closing_anchor() == earlier.closing_anchor()
  claim if earlier.register() returns first and later.register() returns now {
    identical(first, now) and Book(first.bids(), issue) == Book(now.bids(), issue)
  }

  votes_are_kept(earlier.graph, later.graph, earlier.sequence.last_anchor)
  target_is_met_at_one_anchor(earlier, later)
  there_is_one_closed_book(earlier, later, issue)
}

// Whatever the cheats carry or hold back, nothing for a round after the close is in the book.
pub proof fn nothing_late_is_booked(ledger: Ledger) {
  claim if ledger.register() returns booked {
    every entry in booked.entries { entry.instruction.round <= ledger.close.deadline }
  }
}

// A book that closes early has live orders of at least the target.
pub proof fn early_close_has_the_demand(ledger: Ledger, anchor: Slot) {
  require ledger.closing_anchor() == anchor, anchor.round < ledger.close.deadline
  claim if ledger.register() returns closed {
    ledger.close.target is some(target)
      and closed.bids().sum(bid => bid.order.terms.amount) >= target
  }

  first_to_meet_is_first(ledger.graph, ledger.sequence.last_anchor, ledger.close)
  judged_total_is_the_books(ledger, anchor)
}

// No book stays open past a committed anchor that meets the target.
pub proof fn enough_demand_closes(ledger: Ledger, anchor: Slot, target: Millions) {
  require ledger.close.target == target, ledger.committed.has(anchor)
  require total_through(ledger.graph, anchor.round, ledger.close.deadline) >= target
  claim ledger.closing_anchor() is some(closing) and closing.round <= anchor.round

  first_to_meet_is_first(ledger.graph, ledger.sequence.last_anchor, ledger.close)
}
