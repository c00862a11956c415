Banks: 4. Quorum: 3. Votes to commit an anchor: 2. Seed: 256.
Dishonest: D (silent, equivocate, withhold, snub, forge).

GRAPH, as bank A holds it
|  A1  .... #3   |  B1  .... #1   |  C1  .... #2   |  D1  .... #5
| [A2] ABC. #4   |  B2  ABC. #8   |  C2  .BCD #6   |  D2  .BCD #7
|  A3  AB.D #9   |  B3  ABC. #10  |  C3  .BCD #11  |  -
|  A4  ABC. #13  | [B4] ABC. #12  |  C4  ABC. #14  |  D4  ABC. #15
|  A5  A.CD #18  |  B5  ABCD #16  |  C5  A.CD #17  |  -
|  A6  ABC.      |  B6  ABC.      | [C6] ABC. #19  |  D6  ABC.
|  A7  ABCD      |  B7  .BCD      |  C7  ABC.      |  D7  ABCD
[A2] is an anchor. AB.D points to A, B and D in the round before, and +C1 to an older batch.
#5 is fifth in the sequence, and a batch with no number isn't ordered yet.

ANCHORS, and what each honest bank did with them
anchor  votes  A                      B                      C
A2          2  committed              committed              committed
B4          1  skipped, then reached  skipped, then reached  skipped, then reached
C6          4  committed              committed              committed

SEQUENCE of bank A, with a line for each committed anchor
B1 C1 A1 [A2]
D1 C2 D2 B2 A3 B3 C3 [B4]
A4 C4 D4 B5 C5 A5 [C6]

BOOK of bank A, for an issue of 300m
yield  order  batch  investor           bid  allotted
4.10%      2  C1     Elm Assurance      65m       65m
4.10%      4  D1     Cedar Capital      80m       80m
4.10%      5  D2     Alder Pension      15m       15m
4.10%      6  D2     Phantom Holdings   50m       50m
4.10%      8  C3     Birch Life        100m       90m
4.20%      3  C1     Gorse Trust        25m         -
4.20%      7  A3     Hazel Savings      25m         -
4.25%      1  B1     Dogwood Mutual     80m         -
4.25%      9  A4     Fir Partners       45m         -
Bid: 485m. Allotted: 300m, at 4.10%.

AGREEMENT, after 282 messages
bank  batches held  ordered  rivals refused  forgeries refused
A               26       19               1                  3
B               26       19               1                  3
C               26       19               1                  3
OK: each honest bank's sequence is a prefix of the longest,
and has each batch at most once, after all its ancestors.
