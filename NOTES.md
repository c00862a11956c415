# Notes

## Open questions about the spec
- **May a batch point further back than the previous round?** Here it may. It has to point to a quorum of the previous round, and it also points to older batches that reached its bank late. Otherwise a slow bank's investors would never get into the book.
- **Which is "the next committed anchor" after a skipped one?** Here it's the next anchor that is ordered as an anchor, whether by its own votes or because it was reached in turn. So if C6 commits and reaches both B4 and A2, but B4 doesn't reach A2, then A2 is ordered as an ordinary ancestor of C6. Banks see different votes, so counting only anchors with enough votes would split the book.
- **What is the book?** The spec doesn't say what an order holds. Here it's an amount at a yield, and the issue goes to the lowest yields, with ties settled by the common sequence.
- **When is the book final?** Here the banks just stop after the last round. If a dishonest bank shows its last vote to only some of them, they end with different books, and the verdict is still OK, since one sequence is a prefix of the other. In `--rounds 7 --seed 162`, C has ordered 20 batches, and A and B only 4. The alternative is to close the book at an agreed anchor, and go on until every bank has it.
- **Should investors sign their orders?** Here they don't, so an order that a dishonest bank copied from another's batch would be booked twice. No tactic does that. The alternative is a signed id on each order, of which only the first counts.
- **Should a bank limit what a peer may send?** Here it keeps every early message until its parents arrive, and answers every request, so a flood could use up its memory. No tactic floods. A limit would need a way for a bank that's far behind to catch up.
- **Should a run that stalls fail?** Here `--dishonest 2 --tactic silent` orders nothing, but says OK and exits with 0, since nobody disagrees. The alternative is an exit code of its own.
- **How large may a run be?** Here only the options' ranges limit it, and `--banks 65535` or `--orders 4294967295` takes gigabytes within seconds. The alternative is to refuse sizes above a stated limit.

## Rules that always hold
The first two need fewer than a third of the banks to be dishonest.

1. **There is one book.** Each honest bank's sequence is a prefix of the longest, with the same batches, and so the same bids under the same numbers.
2. **No bank can tell two stories.** At most one batch is certified for a bank and a round.
3. **What is ordered stays ordered.** A bank's sequence only grows at its end.
4. **No batch counts twice, or jumps the queue.** It appears at most once, after all its ancestors.
5. **A skipped anchor keeps its place.** It's ordered first if the next committed anchor reaches it.
6. **The issue is shared out as bid.** Nobody gets more than they asked for, no more is allotted than is issued, and nobody gets anything while an order ahead of theirs is short.

## Other rules that a user would notice
- An anchor's ancestors are ordered by round. Within a round the first place rotates, from B in round 1, so that no bank wins every tie.
- A bank waits for an anchor, and then for its votes, until its timeout. It stops waiting early if more banks have moved on than could all be dishonest.
- A bank signs a batch only once it holds all its ancestors, and asks the sender for any that it lacks.
- Messages are never lost. One in ten stalls, and takes up to ten times `--delay`.
- Investors' orders come from the seed, and arrive in the first half of the rounds. The last rounds' batches stay unordered, since no anchor follows them. So a short run can miss an honest bank's orders, most often a slow one's.
- Dishonest banks work together. Unless they're silent, they sign all of each other's batches, and give each other every certificate that they publish. A tactic covers all that a bank sends until its next round, even for an earlier batch. One that's named twice is drawn twice as often.
- A dishonest bank can drop the orders that were placed with it, or add its own, which come from "Phantom Holdings". The banks agree on what was published, and don't judge it. The report counts the orders that are missing.
- The graph, the votes and the book that are printed are those of the honest bank with the longest sequence.
- A third or more may be dishonest, to show what breaks. The report warns of that, and one bank has to stay honest.
