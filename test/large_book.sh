#!/bin/sh
# Runs 100,000 orders, each amended once, in a few large batches and then in many rounds.
set -e

# Only the amendments at 4.00% are filled.
awk 'BEGIN {
  print "line,order,investor,status,allotted,yield"
  for (n = 0; n < 100000; n++) {
    printf "%d,X%d,Fund %d,replaced,0,\n", 2 * n + 2, n, n
    printf "%d,X%d,Fund %d,live,%s\n", 2 * n + 3, n, n, n % 100 ? "0," : "2,4.00"
  }
}' > expected

for rounds in 5 20000; do
  awk -v rounds="$rounds" 'BEGIN {
    print "round,banks,order,investor,amount,yield"
    for (n = 0; n < 100000; n++) {
      printf "%d,A D,X%d,Fund %d,9,3\n", 1 + n % rounds, n, n
      printf "%d,B C,X%d,Fund %d,2,4.%02d\n", rounds - n % rounds, n, n, n % 100
    }
  }' > book.csv
  "$PROGRAM" --book book.csv --allotments --issue 2000 --tactic replay --tactic equivocate \
    > out 2> warnings
  cmp expected out

  awk -v rounds="$rounds" 'BEGIN {
    for (n = 0; n < 100000; n += 100) if (1 + n % rounds > rounds - n % rounds) {
      printf "warning: line %d is allotted 2m, ", 2 * n + 3
      printf "but line %d for the same order has a later round\n", 2 * n + 2
    }
  }' | cmp - warnings
done

# Each round adds 5m, so the total is judged at some 10,000 anchors before it meets the target.
awk 'BEGIN {
  print "round,banks,order,investor,amount,yield"
  for (n = 0; n < 100000; n++) printf "%d,A B D,X%d,Fund %d,1,4\n", 1 + n / 5, n, n
  print "21000,A B C,Late,Late Fund,1,3"
}' > book.csv
"$PROGRAM" --book book.csv --allotments --issue 100000 --target 100000 --tactic replay > out
[ "$(grep -c ',live,1,4.00$' out)" = 100000 ] || { echo "the target wasn't met"; exit 1; }
grep -q ',Late Fund,missed,' out || { echo "the book didn't close early"; exit 1; }
