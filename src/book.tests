import ./helpers { batch_of }
import ./terms { Terms }

fn book_for(issue: Millions) -> Book {
  first = Batch {
    ..batch_of("B1"),
    orders: [
      Order { investor: "dear", terms: Terms { amount: 40, yield_basis_points: 430 } },
      Order { investor: "early", terms: Terms { amount: 50, yield_basis_points: 420 } },
    ],
  }

  second = Batch {
    ..batch_of("A1"),
    orders: [
      Order { investor: "late", terms: Terms { amount: 50, yield_basis_points: 420 } },
      Order { investor: "cheap", terms: Terms { amount: 30, yield_basis_points: 410 } },
    ],
  }

  Book(bids_in([Frozen.of(first), Frozen.of(second)]), issue)
}

test "the sequence decides who is cut at the clearing yield" {
  book = book_for(100)
  expect book.bids.map(bid => "{bid.position} {bid.order.investor} {bid.batch.name()}").join(", ")
    == "4 cheap A1, 2 early B1, 3 late A1, 1 dear B1"
  expect book.allotted == [30, 50, 20, 0] and book.clearing_yield() == 420
}

test "a bid that gets nothing doesn't set the yield" {
  expect book_for(130).clearing_yield() == 420 and book_for(131).clearing_yield() == 430
}

test "with too little demand, everyone is filled" {
  expect book_for(500).allotted == [30, 50, 50, 40]
  expect Book([], 500).clearing_yield() is none
}
