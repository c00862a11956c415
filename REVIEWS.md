# Reviews

## 2027-01-08, after `--target` (7a9eb04)
**No bug found.**

What was tried, on the built program:
- 12,000 random books, with 1 to 10 banks, every tactic, slow banks, ties, amendments, `--close` and `--target`. For the 11,389 that closed, a separate model worked out the closing anchor, its line and the CSV from the printed sequence, and all matched. A target that wasn't met changed nothing. The rest split or stayed open, and each had a third or more dishonest.
- 6,000 random command lines without `--target`, with extreme seeds, delays and timeouts. All gave the same output and exit code as the build before that option.
- Odd files: empty, cut short, two joined together, byte-order marks, bad UTF-8, stray quotes, line breaks and control characters in names, and the edges of amounts, yields and `--target`. Also a link, a pipe, the program's own output, and a full or closed standard output.
- A million instructions, a million lines after an unclosed quote, 300,000 amendments of one order, 50,000 rounds of instructions, and 40 banks with 13 cheats. Each took under 10 seconds.

### For the owner to decide
Each of these follows the written rules, but could hurt a user. The lines go under the usual header, and the runs use `--book` and `--allotments`.

1. **An early close can rest on an order that was withdrawn in the same round.** Take `1,A,X1,Elm,100,4` and `1,B,X1,Elm,0,`, where both banks are honest. With `--target 100`, the book closes on X1 alone and allots it 100m, and the withdrawal is `missed`. That happens with the default seed, and with 101 of 500 seeds. Without a target it never did. Should the banks go on for a few rounds once the target is met, or the run warn of a missed withdrawal?
2. **A withdrawal that's given only to a cheat can be lost, and D cheats by default.** With `1,A,X1,Elm,100,4` and `2,D,X1,Elm,0,`, X1 gets 100m with `--seed 7`, and with 106 of 500 seeds. The exit code is 0, and the only sign is `missed` on the other row. Should that be a warning too?
3. **A near miss in `order` makes a second order.** After `1,A,X1,Elm,60,4`, a withdrawal of `x1`, or of `X1` and a no-break space or a quoted line break, shows as `withdrawn` while X1 gets 60m. That's NOTES.md's open question, and it now reaches the target too: an amendment to 70m with a no-break space meets `--target 100`, and Elm is allotted 130m.
4. **One bid at any yield can close the book and set the price.** With `1,A,X1,Elm,300,99.99`, `3,A B C,X2,Birch,300,4` and `--target 300`, the whole issue sells at 99.99%, and Birch is `missed`. The ticket asks for "whatever their yields". Should a target have a highest yield?
5. **A name can be a formula.** An order `=1+1` or an investor `@x` goes into the CSV unchanged, for a spreadsheet to run. So does a terminal's escape code, which the report does replace.
6. **A far-off round runs on with no warning.** `--close 200000` with a target that's never met took 13 seconds and 770 MB for one instruction, and both grow with the round. At that rate a date typed as a round, such as 20270108, would need over 70 GB. So would a huge `--close` that's meant as "wait for the target", if the target isn't met.
7. **Fewer than a third can keep a very large book from closing.** The cheats' turns at the anchor come together, and 50 of them outlast the 100 rounds that the banks wait. `--banks 151 --dishonest 50 --tactic silent --close 203` ends in `NOT CLOSED`. Should that wait grow with the banks?
