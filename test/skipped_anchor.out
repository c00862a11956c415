Banks: 4. Quorum: 3. Votes to commit an anchor: 2. Seed: 60.
Dishonest: D (silent, equivocate, withhold, snub, forge).

GRAPH, as bank A holds it
|  A1  .... #3   |  B1  .... #1   |  C1  .... #5   |  D1  .... #2
| [A2] AB.D #4   |  B2  A.CD #8   |  C2  A.CD #6   |  D2  A.CD #7
|  A3  ABC. #9   |  B3  AB.D #10  |  C3  ABCD #11  |  D3  ABCD #13
|  A4  AB.D #14  | [B4] ABC. #12  |  C4  ABC. #15  |  D4  A.CD #16
|  A5  A.CD #19  |  B5  A.CD #17  |  C5  ABC. #18  |  -
|  A6  ABC.      |  B6  ABC.      | [C6] ABC. #20  |  -
|  A7  ABC.      |  B7  ABC.      |  C7  ABC.      |  D7  ABC.
[A2] is an anchor. AB.D points to A, B and D in the round before, and +C1 to an older batch.
#5 is fifth in the sequence, and a batch with no number isn't ordered yet.

ANCHORS, and what each honest bank did with them
anchor  votes  A                      B                      C
A2          4  committed              committed              committed
B4          1  skipped, then reached  skipped, then reached  skipped, then reached
C6          4  committed              committed              committed

SEQUENCE of bank A, with a line for each committed anchor
B1 D1 A1 [A2]
C1 C2 D2 B2 A3 B3 C3 [B4]
D3 A4 C4 D4 B5 C5 A5 [C6]

BOOK of bank A, for an issue of 300m
yield  order  batch  investor         bid  allotted
4.10%      2  C2     Dogwood Mutual   90m       90m
4.15%      1  C1     Elm Assurance    90m       90m
4.15%      5  B2     Cedar Capital    75m       75m
4.15%      7  C3     Hazel Savings   100m       45m
4.15%      8  B4     Fir Partners     25m         -
4.25%      3  D2     Birch Life       90m         -
4.25%      4  D2     Gorse Trust     100m         -
4.25%      6  C3     Alder Pension    80m         -
Bid: 650m. Allotted: 300m, at 4.15%.

AGREEMENT, after 298 messages
bank  batches held  ordered  rivals refused  forgeries refused
A               26       20               1                  6
B               25       20               1                  5
C               25       20               1                  5
OK: each honest bank's sequence is a prefix of the longest,
and has each batch at most once, after all its ancestors.
