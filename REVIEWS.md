# Reviews

## 2027-01-08, after `--target` (7a9eb04)
**No bug found.**

What was tried, on the built program:
- 12,000 random books, with 1 to 10 banks, every tactic, slow banks, ties, amendments, `--close` and `--target`. For the 11,389 that closed, a separate model worked out the closing anchor, its line and the CSV from the printed sequence, and all matched. A target that wasn't met changed nothing. The rest split or stayed open, and each had a third or more dishonest.
- 6,000 random command lines without `--target`, with extreme seeds, delays and timeouts. All gave the same output and exit code as the build before that option.
- Odd files: empty, cut short, two joined together, byte-order marks, bad UTF-8, stray quotes, line breaks and control characters in names, and the edges of amounts, yields and `--target`. Also a link, a pipe, the program's own output, and a full or closed standard output.
- A million instructions, a million lines after an unclosed quote, 300,000 amendments of one order, 50,000 rounds of instructions, and 40 banks with 13 cheats. Each took under 10 seconds.

### For the owner to decide
Each of these follows the written rules, but could hurt a user. The lines go under the usual header, and the runs use `--book` and `--allotments`.

1. **An early close can rest on an order that was withdrawn in the same round.** Take `1,A,X1,Elm,100,4` and `1,B,X1,Elm,0,`, where both banks are honest. With `--target 100`, the book closes on X1 alone and allots it 100m, and the withdrawal is `missed`. That happens with the default seed, and with 101 of 500 seeds. Without a target it never did. Should the banks go on for a few rounds once the target is met, or the run warn of a missed withdrawal?
2. **A withdrawal that's given only to a cheat can be lost, and D cheats by default.** With `1,A,X1,Elm,100,4` and `2,D,X1,Elm,0,`, X1 gets 100m with `--seed 7`, and with 106 of 500 seeds. The exit code is 0, and the only sign is `missed` on the other row. Should that be a warning too?
3. **A near miss in `order` makes a second order.** After `1,A,X1,Elm,60,4`, a withdrawal of `x1`, or of `X1` and a no-break space or a quoted line break, shows as `withdrawn` while X1 gets 60m. That's NOTES.md's open question, and it now reaches the target too: an amendment to 70m with a no-break space meets `--target 100`, and Elm is allotted 130m.
4. **One bid at any yield can close the book and set the price.** With `1,A,X1,Elm,300,99.99`, `3,A B C,X2,Birch,300,4` and `--target 300`, the whole issue sells at 99.99%, and Birch is `missed`. The ticket asks for "whatever their yields". Should a target have a highest yield?
5. **A name can be a formula.** An order `=1+1` or an investor `@x` goes into the CSV unchanged, for a spreadsheet to run. So does a terminal's escape code, which the report does replace.
6. **A far-off round runs on with no warning.** `--close 200000` with a target that's never met took 13 seconds and 770 MB for one instruction, and both grow with the round. At that rate a date typed as a round, such as 20270108, would need over 70 GB. So would a huge `--close` that's meant as "wait for the target", if the target isn't met.
7. **Fewer than a third can keep a very large book from closing.** The cheats' turns at the anchor come together, and 50 of them outlast the 100 rounds that the banks wait. `--banks 151 --dishonest 50 --tactic silent --close 203` ends in `NOT CLOSED`. Should that wait grow with the banks?

## 2027-01-08, a second look (66c70d1)
**No bug found.**

What was tried, on the built program, where the review above didn't look:
- 20,000 random reports, with and without `--book`, of 1 to 31 banks, so some had two-letter names. A separate model worked out the votes, the anchors and the sequence from the printed graph, and checked the BOOK's ranking and totals. For a closed book it also compared BOOK and INSTRUCTIONS with the CSV. All matched, and no run with under a third dishonest stalled, split or stayed open.
- 40,000 files with one or two small corruptions, against a separate reader. The CSV, or the line that the error named, matched in all of them, once the reader allowed for two harmless things: Unicode spaces and byte-order marks count as blank, and a name that starts with a byte-order mark is printed in quotes.
- 65,000 runs with a withdrawal given to one honest bank, often a slow one, with 4 to 16 banks, short timeouts and the default close. It was never missed.
- 114 mixes of tactics and timing, at 4,000 and 16,000 rounds. None panicked or slowed out of step with the rounds. 50,000 instructions, each given to all of 10 to 26 banks, took under 3 seconds.
- Malformed and repeated options, and wide characters and a right-to-left override in names.

### For the owner to decide
These also follow the written rules, and are numbered on from those above. The lines go under the usual header, and the runs use `--book` and `--allotments`, except the last.

8. **A cheat can let in an order that comes after `--close`.** Take `1,A,X1,Elm,300,4` and `9,A B C,X2,Birch,300,3.9`, with `--close 8`. With no cheat, Birch is `missed` on 483 of 500 seeds. With `--tactic silent`, D's anchor never comes, and Birch takes the whole issue on all 500. With `--tactic replay --seed 192`, D copies the round 9 instruction into D8, so Birch takes it all in a book that's "Closed with D8". Should an instruction for a round after `--close` count?
9. **With an even number of banks, B, D and so on win more ties.** Four honest banks were each given a bid for the whole issue, at one yield and in one round. Over rounds 1 to 8 and seeds 1 to 100, A won 145 times, B 237, C 158 and D 260. With two banks, B comes first in three rounds of every four. With five or seven it's nearly even. And if the four bids are in round 1, B wins on 704 of 1,000 seeds, C on the rest, and A and D never. Should the banks' chances be equal, or tied bids share?
10. **Two stray quotes can swallow the lines between them.** Take `1,A,X1,Elm,100,4`, `1,A,X2,",50,4.1`, `1,A,X3,Birch,80,4` and `1,A,X4,",20,4.5`, where each `"` is a ditto mark typed by hand. That's valid CSV, with one investor's name over three lines. X3 and X4 vanish, X2 gets X4's terms, the issue clears at 4.50%, and the exit code is 0. Should a line break in a name be refused, or warned of?
11. **Sorting the file can undo a withdrawal.** The later line stands, whatever its round. So `9,A,X1,Elm,0,` above `1,A,X1,Elm,100,4`, as in a sheet that's sorted newest first, allots Elm 100m. Should an order whose rounds go backwards get a warning?
12. **`--allotments` doesn't warn that a third or more are dishonest.** The report does. With `1,A,X1,Elm,100,4` and `--dishonest 3 --tactic equivocate`, it prints the CSV, exits with 0 and says nothing else. Should the warning go to standard error?
13. **One long name widens every row of the report.** An investor of 30,000 characters, among 10,000 short lines, turns a file of about 200 KB into a report of 600 MB, and takes 1.2 GB of memory. Should the report cut long names short?
