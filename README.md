# bondbook

Several banks collect orders for one bond issue, and each derives the same book from a shared graph of batches, with no voting messages. This command simulates them, with network delays and a dishonest bank, and prints the graph and the book.

    stet build
    tmp/main                                      # four banks, of which D cheats
    tmp/main --banks 7 --dishonest 2 --slow A
    tmp/main --tactic silent --timeout 20
    tmp/main --dishonest 2 --tactic equivocate    # too many cheats: the book splits
    tmp/main --book book.csv                      # a desk's own orders
    tmp/main --book book.csv --target 150         # close early, once 150m is bid
    tmp/main --help

It exits with 0 if the honest banks agree, 1 if they don't, 2 for a wrong option or file, 3 if a real book doesn't close, and 101 if the output can't be written.

## Running a real book
`--book FILE` replaces the made-up orders with a CSV file of instructions, in UTF-8. It can't go with `--rounds` or `--orders`, and an error names the file's first bad line.

    round,banks,order,investor,amount,yield
    1,A D,X1,Elm Assurance,65,4.15
    1,B C,X2,Birch Life,50,4.1
    3,B,X1,Elm Assurance,70,4.20

Each honest bank that's named carries the instruction in its batch of that round. Amounts are whole millions, and yields are percentages from 0 to 99.99. A later line with the same `order` amends it, for the same investor. Amount 0 withdraws it, and needs no yield.

An `order` that begins or ends with any Unicode white space, U+200B or U+FEFF is refused, and so is a withdrawal when no line above it has the same `order`. Orders are compared exactly, so any other mistyped amendment is a new order: after `X1`, a bid for `x1` leaves both live, with no warning. An instruction with a line feed or a carriage return inside any field is refused too, even in quotes, at the line where it starts.

Investors sign their instructions, so whatever a bank invents or alters counts for nothing. An instruction's first copy in the sequence takes the next number, which the report's BOOK shows under `order`. Of an order's lines that were ordered, the latest in the file stands, and queues under its own number.

The book closes with the first committed anchor of round `--close` or later, which by default is the file's highest round plus 20. Nothing after that anchor counts. The banks go on until every honest one has closed, or for 100 rounds past `--close`. If they give up or stall, the verdict is `NOT CLOSED`, unless they disagree.

`--close` is also a deadline, even when it's odd. An instruction for a later round is `missed`, whoever carries it, and counts towards no target. One for exactly that round counts if it's ordered in time.

`--target MILLIONS` closes the book early, with the first committed anchor where the live orders add up to that much or more. It has the range of `--issue`, and may be less than the issue. Whole amounts count, whatever their yields. The total is judged only at anchors, so everything up to and including that anchor is in the book, even past the target. `--close` still sets the latest close, and when the banks give up. If the closing anchor meets the target, the report says so:

    Closed with B4, where the live orders met the target of 150m.

The report's INSTRUCTIONS gives each line the first status that fits: `missed` if its round is after `--close` or it wasn't ordered by the close, `replaced` if a later line stands, `withdrawn` or `live`. `--allotments` prints CSV in place of the report, or on exit 1 or 3 just the verdict, to standard error. With `--issue 100`, the file above gives:

    line,order,investor,status,allotted,yield
    2,X1,Elm Assurance,replaced,0,
    3,X2,Birch Life,live,50,4.20
    4,X1,Elm Assurance,live,50,4.20

Names are printed as they were given, so a spreadsheet may take one that starts with `=` for a formula.

### Warnings
A closed book is final, so an allotment stands even if its investor had changed their mind. The desk is warned when a line is allotted bonds, and a line below it for the same order is `missed`. It's also warned when a line above it for that order has a later round, whatever its status, as in a sheet that's sorted newest first:

    warning: line 2 is allotted 100m, but line 3 for the same order was missed
    warning: line 5 is allotted 100m, but line 4 for the same order has a later round

Warnings go to standard error, with or without `--allotments`, and only in a run that exits with 0. They change neither the output nor the exit code. They come in the order of the allotted lines. A line gets at most one of each kind, the missed one first, and each names the last line in the file that fits.

## How the order is found
Of *n* banks, *f* may be dishonest, where *f* is the largest number under a third of *n*. A quorum is *n − f*.

1. In each round a bank proposes a batch of orders, which points to a quorum of the previous round's batches. Its peers sign only one batch for that bank and round, and a quorum's signatures certify it.
2. Each even round has an anchor, and the banks take turns to publish it. It commits once *f + 1* batches of the next round point to it.
3. A bank that commits an anchor walks back through the skipped anchors that it reaches, each from the one after. It orders them oldest first, each after its remaining ancestors.

Here is part of `tmp/main --seed 256 --rounds 7 --orders 8`. `AB.D` points to A, B and D in the round before, and `#4` is fourth in the sequence. Only B5 points to the anchor B4, so it's skipped. But C6 reaches it through B5, so it's ordered first.

    |  A1  .... #3   |  B1  .... #1   |  C1  .... #2   |  D1  .... #5
    | [A2] ABC. #4   |  B2  ABC. #8   |  C2  .BCD #6   |  D2  .BCD #7
    |  A3  AB.D #9   |  B3  ABC. #10  |  C3  .BCD #11  |  -
    |  A4  ABC. #13  | [B4] ABC. #12  |  C4  ABC. #14  |  D4  ABC. #15
    |  A5  A.CD #18  |  B5  ABCD #16  |  C5  A.CD #17  |  -
    |  A6  ABC.      |  B6  ABC.      | [C6] ABC. #19  |  D6  ABC.
    |  A7  ABCD      |  B7  .BCD      |  C7  ABC.      |  D7  ABCD

    B1 C1 A1 [A2]
    D1 C2 D2 B2 A3 B3 C3 [B4]
    A4 C4 D4 B5 C5 A5 [C6]

    yield  order  batch  investor           bid  allotted
    4.10%      2  C1     Elm Assurance      65m       65m
    4.10%      4  D1     Cedar Capital      80m       80m
    4.10%      5  D2     Alder Pension      15m       15m
    4.10%      6  D2     Phantom Holdings   50m       50m
    4.10%      8  C3     Birch Life        100m       90m
    4.20%      3  C1     Gorse Trust        25m         -

A dishonest bank picks a tactic in each round, and `--tactic` narrows its choice:

| Tactic | What it does |
|-|-|
| `silent` | sends nothing |
| `equivocate` | shows two different batches, and tries to have both certified |
| `withhold` | gives its certificate to just one honest bank, and ignores requests |
| `snub` | won't point to an anchor |
| `forge` | sends uncertified and malformed batches, and some in other banks' names |
| `replay` | adds instructions that it has seen, both unchanged and with altered terms. It needs `--book`, and is drawn only when named |

## What's proved
These hold for any number of banks, and any order in which messages arrive. The main statements are in src/guarantees.stet. None of them says that a run ends, that it doesn't panic, or that what's given to an honest bank reaches the book.

With fewer than a third dishonest:
- At most one batch can be certified for a bank and a round.
- Of any two honest banks' sequences, the shorter is a prefix of the longer, with the same batches.
- Without `--book`, honest banks give a bid the same number, and sequences of one length give the same book. A bank that's behind may have fewer bids, and so other allotments.
- No anchor is committed by one honest bank and skipped by another.
- Honest banks that close a real book do so with the same anchor, and have the same instructions, numbers, bids and allotments, with or without a target.

Those hold whatever the dishonest banks send, unless they forge an honest bank's signature. It's also proved that no simulated run has such a forgery:
- A key signs only in its own bank's name. Each signature that an honest bank sends is one that it was given, or else its own, which it has recorded. It records only one batch for a bank and a round, and never forgets one.
- No tactic makes up another bank's signature, and nor does the network.

However many are dishonest:
- A bank's sequence only grows at its end. Its batches never change. Without `--book`, a bid keeps its number.
- Every batch appears at most once, after all its ancestors.
- An anchor is committed as soon as a bank's graph has enough votes for it. An earlier one is committed if the next committed anchor reaches it, and otherwise it's skipped.
- Up to a committed anchor, the sequence holds just that anchor and its ancestors, and nothing follows the last one. Each is recorded as committed by votes if it had enough at the time, and otherwise as reached.
- Without `--book`, an honest bank proposes each order that's placed with it once, in its next batch.
- To leave a round, a bank needs a quorum of that round's batches. Until the round's own timeout, it also waits for the anchor, or for votes that could still commit one, and fewer than a third of the banks can't cut that wait short. It's proved to move on as soon as it may. That it never moves on sooner is checked on every call.
- A bank counts a forgery for each false certificate or invalid proposal that it examines, and for no other. Which proposals are invalid, and the total in the report, are only tested.
- Without `--book`, the bids are exactly the orders in the sequence's batches, numbered from 1 in that order.
- The book ranks every bid by yield and then by its number. Nobody gets more than they bid, or anything while a bid ahead is short, and the issue is sold as far as there's demand and no further.
- The clearing yield is one that a buyer asked for. Every bid below it is filled, and none above it gets anything.
- The audit finds nothing if, and only if, the honest banks' final sequences are prefixes of each other, batch by batch, and have each batch once, after its parents.

Of a real book, however many are dishonest:
- Each batch that an honest bank proposes has exactly the instructions that the bank was given for that round, in their order.
- A bank closes with its first committed anchor that meets the target, or is of round `--close` or later. Nothing after that anchor counts, and its book never changes afterwards.
- A book that closes before round `--close` has live orders of at least the target.
- No instruction for a round after `--close` is in the book, or counts towards a target.
- Any other counts only if it matches its signature. Just its first such copy takes a number, in the sequence's order.
- A line is `missed`, `replaced`, `withdrawn` or `live` just as described above.
- The bids are exactly the live instructions, each under its own number and on its signed terms, and no order has two.
- No line is allotted bonds without a warning, unless it's its order's last in the file and none of that order's lines has a later round.
- Each warning names a line for the same order, which is below the allotted one or has a later round, as it says. No line below an allotted one for the same order is in the book.
- In a file that's accepted, each withdrawal has a line above it with the same `order`.

"Live" goes only by what was ordered by the close. So if a withdrawal or an amendment is `missed`, the earlier line still counts towards the target, and can be allotted bonds. An early close can miss one that an honest bank was given in the same round as the order.

## What's only tested or checked
- Signatures are simulated, and aren't cryptography. The proofs follow them as values, and say nothing of stolen keys, or of a bank that restarts without its record.
- That no bank makes an investor's signature is only tested. The compiler lets only src/investors.stet sign, but doesn't stop a bank's code from asking it to. The rest of reading the file, with its refusal of white space and line breaks, is only tested. So is that just its lines are signed and reach the banks that they name.
- Printing the warnings, their amounts and order, and that each kind is given once and names the last line that fits, are only tested. On generated files, src/main.tests compares standard error with a separate model's.
- That a real book closes, and when the banks stop or give up, are only tested. On generated runs, src/allotments.tests compares each honest bank's CSV with a separate model's, with and without a target. The report's closing line, BOOK and INSTRUCTIONS are tested on examples, as is that a target that's never met leaves the output as it was.
- Progress is only tested, on generated runs against each tactic: every bank reaches every round, and with a long enough timeout and enough rounds, honest banks' anchors commit and their orders reach the book. So are a bank's choice of parents, which rounds have anchors, and the turns that banks take at the anchors and at going first in a round.
- That each tactic does what the table above says is only tested, on generated runs.
- The network's delays, and that it loses nothing, are only tested. So are the options, the exit codes and the investors' orders.
- The proofs stop short of the printed report and CSV, so putting each allotment on the right line is only tested. On generated runs, src/report.tests reads the graph back from the report, and works out the anchors and the sequence from it by a separate model. It then checks the book, the count of missing orders and the verdict against that sequence and the run's batches.
- Every run audits the honest banks' final sequences, and ends with the verdict.

Time grows in step with the rounds, and at least with the cube of the banks. Four banks run 100,000 rounds in about 5 seconds and 400 MB. Eleven rounds take about 7 seconds with 100 banks, and a minute with 180. A file of a million instructions takes about 6 seconds and 1 GB. With `--target`, every bank keeps its own total until it's met, which adds about half a second and up to 200 MB for each bank and million instructions.

## The code
src/bank.stet is an honest bank, which turns an event into actions and knows nothing of the simulation. It commits by src/ledger.stet, and src/sequence.stet defines the order. src/cheat.stet is a dishonest bank, src/nodes.stet holds them all, and src/simulation.stet runs them. For a real book, src/book_file.stet reads the file, src/register.stet decides which instructions count, src/demand.stet judges each anchor against the target, src/allotments.stet works out each line's share and writes the CSV, and src/warnings.stet finds the warnings.
