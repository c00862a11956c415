#!/bin/sh
# Runs the built program on simulations that are too large for the other tests.
set -e

expect_agreement() {
  "$PROGRAM" "$@" > out
  grep -q '^OK: ' out || { echo "no agreement with $*"; exit 1; }
  grep -q 'Allotted: 300m' out || { echo "the issue wasn't sold with $*"; exit 1; }
  if grep 'not in the book: [1-9]' out; then echo "orders were lost with $*"; exit 1; fi
}

expect_agreement --banks 100 --dishonest 33 --orders 100
expect_agreement --rounds 50000 --slow A
expect_agreement --orders 200000
for seed in $(seq 1 100); do
  expect_agreement --banks 7 --dishonest 2 --rounds 100 --orders 50 --timeout 0 --slow B --seed "$seed"
done

code=0
"$PROGRAM" --dishonest 2 --tactic equivocate > out || code=$?
[ "$code" = 1 ] || { echo "a split book should exit with 1, not $code"; exit 1; }

# Reports without --book mustn't change. This sum is from the program before it had that option.
sum=$(for seed in $(seq 1 100); do
  "$PROGRAM" --seed "$seed"
  "$PROGRAM" --banks 7 --dishonest 2 --slow A --timeout 20 --seed "$seed"
done | cksum)
[ "$sum" = "4048615919 735059" ] || { echo "a report without --book has changed"; exit 1; }

# A run whose output is lost gives no warning, and a lost warning doesn't change the exit code.
printf 'round,banks,order,investor,amount,yield\n1,A,X1,Elm,100,4\n9,B,X1,Elm,0,\n' > book.csv
"$PROGRAM" --book book.csv --close 8 2>&1 > out | grep -q '^warning: line 2 '
"$PROGRAM" --book book.csv --close 8 > out 2> /dev/full
code=0
"$PROGRAM" --book book.csv --close 8 > /dev/full 2> errors || code=$?
[ "$code" = 101 ] || { echo "lost output should exit with 101, not $code"; exit 1; }
if grep warning errors; then echo "a run that failed gave a warning"; exit 1; fi
