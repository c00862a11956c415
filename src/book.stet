// The bond's order book, which each bank works out from its own sequence.
import ./batch { Batch, Millions, Order }
import ./committee { Slot }

// `position` is the order's place in the common sequence, counting from 1.
pub data Bid { position: Int, batch: Slot, order: Order }

// `allotted` has the millions that each bid gets.
pub data Book { bids: List<Bid>, allotted: List<Int> }

pub fn bids_in(batches: [Frozen<Batch>]) -> List<Bid> {
  var bids = List<Bid>()
  for batch in batches {
    for order in batch.orders {
      bids.push(Bid { position: bids.size + 1, batch: batch.slot, order })
    }
  }

  bids
}

pub fn Book.new(bids: [Bid], issue: Millions) -> Book {
  // Every bid is there, with the lowest yields first, and ties in the order of the sequence.
  claim is_permutation(result.bids, bids) and result.allotted.size == bids.size
  claim every j, later in result.bids {
    every earlier in result.bids[..j] {
      (earlier.order.yield_basis_points, earlier.position)
        <= (later.order.yield_basis_points, later.position)
    }
  }

  // Nobody gets more than they asked for, and the issue is sold as far as there's demand.
  claim every at, bid in result.bids { 0 <= result.allotted[at] <= bid.order.amount }
  claim result.allotted.sum() == min(Int(issue), bids.sum(bid => bid.order.amount))

  // Nobody gets anything while a bid ahead of theirs is short.
  claim every j, share in result.allotted {
    share == 0 or every i in 0..j { result.allotted[i] == result.bids[i].order.amount }
  }

  ranked = bids.sorted_by(bid => (bid.order.yield_basis_points, bid.position))
  var allotted = List<Int>(), left = Int(issue)
  for at, bid in ranked {
    invariant allotted.size == at and left >= 0 and allotted.sum() + left == issue
    invariant allotted.sum() == min(Int(issue), ranked[..at].sum(each => each.order.amount))
    invariant every i in 0..at { 0 <= allotted[i] <= ranked[i].order.amount }

    share = min(left, bid.order.amount)
    allotted.push(share)
    left -= share
  }

  Book { bids: ranked, allotted }
}

// The highest yield that's needed to sell what was allotted.
pub fn Book.clearing_yield(self) -> u16? {
  @bids[try @allotted.find_last_where(share => share > 0)].order.yield_basis_points
}
