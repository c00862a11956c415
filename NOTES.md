# Notes

## Open questions about the spec
None.

## Rules that always hold
Rules 1 and 2 need fewer than a third of the banks to be dishonest. Rules 7 to 10 are about runs with `--book`.

1. **There is one book.** Each honest bank's sequence is a prefix of the longest, with the same batches, and so the same bids under the same numbers. Every honest bank that closes a real book has the same one.
2. **No bank can tell two stories.** At most one batch is certified for a bank and a round.
3. **What is ordered stays ordered.** A bank's sequence only grows at its end, and a closed book never changes.
4. **No batch counts twice, or jumps the queue.** It appears at most once, after all its ancestors.
5. **A skipped anchor keeps its place.** It's ordered first if the next committed anchor reaches it.
6. **The issue is shared out as bid.** Nobody gets more than they asked for, no more is allotted than is issued, and nobody gets anything while an order ahead of theirs is short.
7. **An order is its investor's own.** It's in the book once at most, and only on terms that its investor gave.
8. **Only a target that's met closes a book early.** A book that closes before the round of `--close` has live orders of at least `--target`. One that never meets its target gives the same answer as it would without one.
9. **The close is a deadline.** No instruction for a round after `--close` is ever in the book, or counts towards a target, whatever the cheats do.
10. **The desk is told of a doubtful allotment.** No line is allotted bonds without a warning, unless it's its order's last in the file and none of that order's lines has a later round. Only a run that exits with 0 has final allotments, or warnings.

## Other rules that a user would notice
- A batch also points to older batches that reached its bank late.
- "The next committed anchor" is the next that's ordered as an anchor, by its own votes or by being reached. So if C6 commits and reaches both B4 and A2, but B4 doesn't reach A2, then A2 is an ordinary ancestor of C6.
- An anchor's ancestors are ordered by round. Within a round the first place rotates, from B in round 1.
- To leave a round, a bank needs a quorum of its batches. It also waits for an anchor, and then for its votes, until that round's timeout. It stops waiting early if more banks have moved on than could all be dishonest.
- A bank signs a batch only once it holds all its ancestors, and asks the sender for any that it lacks. It keeps every early message, and answers every request, with no limit.
- The report counts a forgery for each false certificate or invalid proposal that a bank examines.
- One message in ten stalls, and takes up to ten times `--delay`.
- Dishonest banks work together. Unless they're silent, they sign all of each other's batches, and give each other every certificate that they publish. A tactic covers all that a bank sends until its next round, even for an earlier batch. One that's named twice is drawn twice as often.
- The graph, the votes and the book that are printed are those of the honest bank with the longest sequence.
- A third or more may be dishonest, to show what breaks, but one bank has to stay honest.
- Only the ranges of the options and of the file's fields limit a run's size.

Without `--book`:
- An order is an amount at a yield. The orders come from the seed, aren't signed, and arrive in the first half of the rounds. An honest bank proposes each one once, in its next batch, and they're numbered from 1 in the sequence's order.
- The banks stop after the last round, whose batches stay unordered. So a short run can miss an honest bank's orders, and banks can end with sequences of different lengths, and so other allotments. That's OK, and so is a run that stalls.
- A dishonest bank can drop the orders that were placed with it, or add its own, which come from "Phantom Holdings". The banks agree on what was published, and don't judge it. The report counts the orders that are missing.

The file of `--book`:
- It can't go with `--rounds` or `--orders`. `--close`, `--target` and `--allotments` need it.
- A line of spaces or of empty fields, such as `,,,,,`, is blank and is skipped, even if it has a quoted line break. A blank line 1 is a wrong header.
- Lines are numbered as an editor counts them. An instruction with a line feed or a carriage return inside any field is refused, even in quotes, at the line where it starts.
- An `order` that begins or ends with any Unicode white space, U+200B or U+FEFF is refused, even in quotes. Investors are compared exactly, as orders are.
- A withdrawal is refused if no line above it has the same `order`. An order may be withdrawn twice.
- A file with semicolons, lone carriage returns or Windows-1252 is refused, at the first line that isn't UTF-8 CSV with commas.
- Rounds and amounts are plain digits, up to 4,294,967,295 as for `--rounds` and `--issue`. So is `--close`. A yield has digits on both sides of any point, and no sign or `%`.
- Banks may be named in either case, as for `--slow`. One that's named twice on a line carries it once.

A run with `--book`:
- Investors sign their instructions, so whatever a bank invents or alters counts for nothing. A signature covers the round and the line number too, so two lines that say the same are two instructions.
- An honest bank's batch has just the instructions that it was given for that round, in the file's order.
- An instruction's first copy in the sequence takes the next number, which the report's BOOK shows under `order`. An amendment queues under its own number.
- A cheat sees an instruction in any proposal or certificate that reaches it, and sees its own in their round. `replay` adds all that it has seen since it last replayed, and one older one at random. Each comes after a copy with another amount or yield.
- An odd `--close` is a deadline too, and an instruction for exactly that round counts if it's ordered in time. A later one takes no number, and shows no batch, even if one in the sequence carries it.
- The run ends as the last honest bank closes. The graph and the sequence are printed whole, and banks that disagree after the closing anchor still exit with 1.
- If the bank that's shown hasn't closed, the report says so, and gives the book and the statuses so far.
- Warnings follow the report or the CSV, and are about the book that it shows. They come in the order of the allotted lines. A line gets at most one of each kind, the missed one first, and each names the last line in the file that fits. A line above with a later round counts whatever its status.

With `--target`:
- It has the range of `--issue`, and may be less than the issue. Whole amounts count towards it.
- The total is judged only at anchors, so everything up to and including the closing anchor is in the book, even past the target.
- Every committed anchor is judged in its turn, on the sequence up to and including it, even one that was skipped and then reached. The first that meets the target closes the book, whatever is withdrawn after it.
- The report's closing line names the target whenever it's met at the closing anchor, even if `--close` would have closed the book there anyway. A target that's only met after the close counts for nothing.
