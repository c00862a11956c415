fn thresholds(size: BankCount) -> (Int, Int, Int) {
  committee = Committee { size }
  (committee.tolerated(), committee.quorum(), committee.votes_needed())
}

expect thresholds(1) == (0, 1, 1)
expect thresholds(3) == (0, 3, 1)
expect thresholds(4) == (1, 3, 2)
expect thresholds(6) == (1, 5, 2)
expect thresholds(7) == (2, 5, 3)

test "the banks take turns at the anchors, in the even rounds" {
  committee = Committee { size: 4 }
  expect [2, 4, 6, 8, 10].map(round => committee.anchor(round).name()).join(" ")
    == "A2 B4 C6 D8 A10"
  expect not committee.is_anchor(Slot { round: each(0, 1, 3), author: each(0..4) })
}

expect [0, 25, 26, 27, 701, 702].map(bank_name).join(" ") == "A Z AA AB ZZ AAA"
