# bondbook

Several banks collect investors' orders for one bond issue, and they need a common order book that none of them controls. Each bank publishes its orders in batches that point to each other's, and works out the same book from that graph, with no voting messages.

This command simulates those banks, with network delays and dishonest banks. A desk can give it a file of orders, and see who is allotted bonds and at what yield.

## Allotting an issue
Build the program, and write the desk's instructions in a CSV file:

    stet build
    cat > book.csv <<END
    round,banks,order,investor,amount,yield
    1,A D,X1,Elm Assurance,65,4.15
    1,B C,X2,Birch Life,50,4.10
    3,B,X1,Elm Assurance,70,4.20
    9,A C,X3,Cedar Capital,40,4.05
    END

The banks work in rounds. By default there are four, named A to D, and D cheats. The first instruction gives A and D an order named X1 in round 1, which asks for 65 million if the bond yields at least 4.15%. The third amends that order. To sell an issue of 100 million, run:

    tmp/main --book book.csv --issue 100 --allotments

It prints what became of each line:

    line,order,investor,status,allotted,yield
    2,X1,Elm Assurance,replaced,0,
    3,X2,Birch Life,live,50,4.20
    4,X1,Elm Assurance,live,10,4.20
    5,X3,Cedar Capital,live,40,4.20

The lowest yields are filled first, so Elm gets only the last 10 million, and every buyer gets the highest yield that was needed. To close the book as soon as 120 million is bid, add a target:

    tmp/main --book book.csv --issue 100 --allotments --target 120

Now the book closes before Cedar's order arrives:

    line,order,investor,status,allotted,yield
    2,X1,Elm Assurance,replaced,0,
    3,X2,Birch Life,live,50,4.20
    4,X1,Elm Assurance,live,50,4.20
    5,X3,Cedar Capital,missed,0,

Without `--allotments`, the command prints a report of the graph, the book and whether the banks agree. Without `--book`, it makes up its own orders. `tmp/main --help` lists every option.

The command exits with 0 if the honest banks agree, 1 if they don't, 2 for a wrong option or file, 3 if a book from a file doesn't close, and 101 if the output can't be written. On exit 1 or 3, `--allotments` prints only the verdict, to standard error.

### The file
The file is UTF-8, and an error names its first bad line. Each honest bank that a line names carries the instruction in its batch of that round. Amounts are whole millions, and yields are percentages from 0 to 99.99. A later line with the same `order` amends it, for the same investor. An amount of 0 withdraws it, and needs no yield. NOTES.md has the finer rules.

Each line gets the first status that fits:

| Status | Meaning |
|-|-|
| `missed` | Its round is after `--close`, or the banks hadn't put it in their sequence by the close. |
| `replaced` | A later line for the same order wasn't missed. |
| `withdrawn` | It withdraws its order. |
| `live` | It's a bid in the book. |

### The close
Each even round has one batch called its anchor, and batches join the banks' common sequence when an anchor commits. The book closes with the first committed anchor of round `--close` or later, and nothing after that anchor counts. By default, `--close` is the file's highest round plus 20. If the book is still open 100 rounds later, or the banks stall, the verdict is `NOT CLOSED`, unless they disagree.

`--close` is also a deadline. An instruction for a later round is missed, whoever carries it.

`--target` closes the book early, with the first committed anchor at which the live orders add up to that many millions or more. **An early close doesn't move the deadline.** So an instruction that a cheat carries ahead of its round still counts, if that round isn't after `--close`.

### Warnings
A closed book is final, so an allotment stands even if its investor had changed their mind. The desk is warned when a line is allotted bonds, and a line below it for the same order is missed. It's also warned when a line above it for that order has a later round, as in a sheet that's sorted newest first. Warnings go to standard error, and change neither the output nor the exit code. With `--close 2`, the example above gives this one:

    warning: line 2 is allotted 50m, but line 4 for the same order was missed

## What's proved
A desk can rely on these promises, for any number of banks and any order in which messages arrive. The first needs fewer than a third of the banks to be dishonest, and the others hold however many are.

1. **There is one book.** Honest banks that close do so with the same anchor, and have the same bids and allotments.
2. **A closed book is final.** Nothing that a bank hears afterwards changes it.
3. **The bids are exactly the live instructions.** Each is on the terms that were signed, and no order has two.
4. **The issue is shared out as bid.** Bids are ranked by yield and then by their place in the sequence. Nobody gets more than they bid, or anything while a bid ahead is short. The issue is sold as far as there's demand and no further, at the highest yield asked by anyone who gets bonds.
5. **The close is kept.** No instruction for a round after `--close` is in the book or counts towards a target. A book closes before that round only if its live orders meet the target, and it never stays open past a committed anchor at which they do.
6. **A doubtful allotment is found.** A line that's allotted bonds has a warning, unless it's its order's last in the file and none of that order's lines has a later round. Each warning names a line of that order which is below it or has a later round, as it says.

The sequence behind the book is proved too. With fewer than a third dishonest, only one batch can be certified for a bank and a round, and each honest bank's sequence is a prefix of the longest. However many are dishonest, a sequence only grows at its end, and has each batch at most once, after all its ancestors. An anchor commits as soon as it has enough votes, and a skipped one is ordered first if the next committed anchor reaches it. The audit that ends each run is proved to find a split or a misplaced batch just when there is one.

Agreement assumes that no honest bank's signature is forged, and it's proved that no simulated run forges one. The main statements are in src/guarantees.stet, and `stet prove --list-claims` lists all the rest. None of them says that a run ends, that it doesn't panic, or that what's given to an honest bank reaches the book.

## What's only tested
- **Signatures are simulated, and aren't cryptography.** The proofs say nothing of stolen keys, or of a bank that restarts without its record. That no bank makes an investor's signature is only tested. The compiler lets only src/investors.stet sign, but doesn't stop a bank's code from asking it to.
- **Reading the input is tested.** That covers the options, the made-up orders, the file, and that just its lines are signed and reach the banks that they name. It's proved only that each accepted withdrawal has an order above it.
- **Progress is tested,** on generated runs against each tactic. Every bank reaches every round, and with a long enough timeout and enough rounds, honest banks' orders reach the book and the book closes. That a bank never leaves a round too soon is checked on every call.
- **The output is tested.** The proofs stop short of the printed report, CSV and warnings, and of the exit code, so they don't show that each allotment is put on the right line. On generated runs, the CSV, the warnings and the report of made-up orders are compared with separate models. The report's sections on a desk's book are tested on examples, as is that a target that's never met changes nothing.
- **The rest of the simulation is tested.** That covers the network's delays and that it loses nothing, what each tactic does, a bank's choice of parents, which rounds have anchors, the turns that banks take, and when they stop or give up.

## Limits
- Tied bids don't share. The earlier one in the sequence is filled first, and with an even number of banks, B, D and so on win more ties.
- A target counts bids at any yield, so one dear bid can close the book and set the price.
- If a withdrawal or an amendment is missed, the earlier line still counts towards the target, and can be allotted bonds. An early close can miss one that an honest bank was given in the same round as the order.
- Orders are compared exactly, so a mistyped amendment can be a new order. After `X1`, a bid for `x1` leaves both live, with no warning.
- `--allotments` doesn't warn that a third or more of the banks are dishonest, though the report does.
- In a very large group, fewer than a third can outlast the 100 rounds of waiting, as 50 silent banks of 151 can.
- The CSV has names as they were given, so a spreadsheet may take one that starts with `=` for a formula. One long name widens every row of its table in the report.
- A far-off round costs time and memory: `--close 200000` takes about 12 seconds and 800 MB.

Time grows in step with the rounds, and at least with the cube of the banks. Four banks run 100,000 rounds in about 5 seconds and 400 MB. Eleven rounds take about 7 seconds with 100 banks, and a minute with 180. A file of a million instructions takes about 6 seconds and 1 GB. With `--target`, every bank keeps its own total until it's met, which adds about half a second and up to 200 MB for each bank and million instructions.

## How the order is found
Of *n* banks, *f* may be dishonest, where *f* is the largest number under a third of *n*. A quorum is *n − f*.

1. In each round a bank proposes a batch of orders, which points to a quorum of the previous round's batches. Its peers sign only one batch for that bank and round, and a quorum's signatures certify it.
2. Each even round has an anchor, and the banks take turns to publish it. It commits once *f + 1* batches of the next round point to it.
3. A bank that commits an anchor walks back through the skipped anchors that it reaches, each from the one after. It orders them oldest first, each after its remaining ancestors.

Here is part of `tmp/main --seed 256 --rounds 7 --orders 8`. `AB.D` points to A, B and D in the round before, and `#4` is fourth in the sequence. Only B5 points to the anchor B4, so it's skipped. But C6 reaches it through B5, so it's ordered first.

    |  A1  .... #3   |  B1  .... #1   |  C1  .... #2   |  D1  .... #5
    | [A2] ABC. #4   |  B2  ABC. #8   |  C2  .BCD #6   |  D2  .BCD #7
    |  A3  AB.D #9   |  B3  ABC. #10  |  C3  .BCD #11  |  -
    |  A4  ABC. #13  | [B4] ABC. #12  |  C4  ABC. #14  |  D4  ABC. #15
    |  A5  A.CD #18  |  B5  ABCD #16  |  C5  A.CD #17  |  -
    |  A6  ABC.      |  B6  ABC.      | [C6] ABC. #19  |  D6  ABC.
    |  A7  ABCD      |  B7  .BCD      |  C7  ABC.      |  D7  ABCD

    B1 C1 A1 [A2]
    D1 C2 D2 B2 A3 B3 C3 [B4]
    A4 C4 D4 B5 C5 A5 [C6]

    yield  order  batch  investor           bid  allotted
    4.10%      2  C1     Elm Assurance      65m       65m
    4.10%      4  D1     Cedar Capital      80m       80m
    4.10%      5  D2     Alder Pension      15m       15m
    4.10%      6  D2     Phantom Holdings   50m       50m
    4.10%      8  C3     Birch Life        100m       90m
    4.20%      3  C1     Gorse Trust        25m         -

A dishonest bank picks a tactic in each round, and `--tactic` narrows its choice:

| Tactic | What it does |
|-|-|
| `silent` | sends nothing |
| `equivocate` | shows two different batches, and tries to have both certified |
| `withhold` | gives its certificate to just one honest bank, and ignores requests |
| `snub` | won't point to an anchor |
| `forge` | sends uncertified and malformed batches, and some in other banks' names |
| `replay` | adds instructions that it has seen, both unchanged and with altered terms. It needs `--book`, and is drawn only when named |

These runs show dishonest banks at work, on made-up orders:

    tmp/main --banks 7 --dishonest 2 --slow A
    tmp/main --tactic silent --timeout 20
    tmp/main --dishonest 2 --tactic equivocate    # too many cheats: the book splits

## The code
src/bank.stet is an honest bank, which turns an event into actions and knows nothing of the simulation. It commits by src/ledger.stet, and src/sequence.stet defines the order. src/cheat.stet is a dishonest bank, src/nodes.stet holds them all, and src/simulation.stet runs them, on made-up orders or a real book.

For a real book, src/book_file.stet reads the file, src/close.stet holds the deadline and the target, and src/register.stet decides which instructions count. src/demand.stet judges each anchor against the target, src/allotments.stet works out each line's share and writes the CSV, and src/warnings.stet finds the warnings.

A rule's tests are beside its module, even those that run the whole command, and the lemmas are in src/proofs/. To check a change, run `stet prove --thorough` and then `stet test --thorough --scripts`.
