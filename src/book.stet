// The bond's order book, which each bank works out from its own sequence.
import ./batch { Batch, Order, begins_with }
import ./committee { Slot }
import ./terms { Millions }

// `position` is the order's place in the common sequence, counting from 1.
pub data Bid { position: Int, batch: Slot, order: Order }

// `allotted` has the millions that each bid gets.
pub type Book { pub readonly bids: List<Bid>, pub readonly allotted: List<Int> }
  // The lowest yields are first, and ties are in the order of the sequence.
  claim every j, later in @bids {
    every earlier in @bids[..j] {
      (earlier.order.terms.yield_basis_points, earlier.position)
        <= (later.order.terms.yield_basis_points, later.position)
    }
  }
  // Nobody gets more than they asked for.
  claim @allotted.size == @bids.size
  claim every at, bid in @bids { 0 <= @allotted[at] <= bid.order.terms.amount }
  // Nobody gets anything while a bid ahead of theirs is short.
  claim every j, share in @allotted {
    share == 0 or every i in 0..j { @allotted[i] == @bids[i].order.terms.amount }
  }
  // The best bid always gets something.
  claim @bids.is_empty() or @allotted[0] > 0

// Each order in the batches, in turn, with the slot of the batch that carries it.
spec fn orders_in(batches: [Frozen<Batch>]) -> [(Slot, Order)] {
  batches.flat_map(batch => batch.orders.map(order => (batch.slot, order)))
}

// No order is dropped, added, changed or moved, and the numbers have no gaps.
pub spec fn are_bids_of(bids: [Bid], batches: [Frozen<Batch>]) -> Bool {
  bids.map(bid => (bid.batch, bid.order)) == orders_in(batches)
    and every at, bid in bids { bid.position == at + 1 }
}

pub fn bids_in(batches: [Frozen<Batch>]) -> List<Bid> {
  claim are_bids_of(result, batches)

  var bids = List<Bid>()
  for batch in batches {
    for order in batch.orders {
      bids.push(Bid { position: bids.size + 1, batch: batch.slot, order })
    }
  }

  bids
}

// More batches only add bids at the end.
pub proof fn bids_keep_their_numbers(
  first_batches: [Frozen<Batch>],
  first_bids: [Bid],
  batches: [Frozen<Batch>],
  bids: [Bid],
) {
  require begins_with(batches, first_batches)
  require are_bids_of(first_bids, first_batches), are_bids_of(bids, batches)
  claim first_bids.is_prefix_of(bids)
  claim if first_batches.size == batches.size { first_bids == bids }

  count = first_batches.size
  flat_map_same(
    first_batches,
    batch => batch.orders.map(order => (batch.slot, order)),
    batches[..count],
    batch => batch.orders.map(order => (batch.slot, order)),
  )

  // The same orders come first, and the later batches' follow.
  prove orders_in(first_batches) == orders_in(batches[..count])
  prove orders_in(batches) == orders_in(batches[..count]) + orders_in(batches[count..])
}

pub fn Book.new(bids: [Bid], issue: Millions) -> Book {
  // Every bid is there, and the issue is sold as far as there's demand.
  claim is_permutation(result.bids, bids)
  claim result.allotted.sum() == min(issue, bids.sum(bid => bid.order.terms.amount))

  ranked = bids.sorted_by(bid => (bid.order.terms.yield_basis_points, bid.position))
  var allotted = List<Int>(), left = issue
  for at, bid in ranked {
    invariant allotted.size == at and left >= 0 and allotted.sum() + left == issue
    invariant allotted.sum() == min(issue, ranked[..at].sum(each => each.order.terms.amount))
    invariant every i in 0..at { 0 <= allotted[i] <= ranked[i].order.terms.amount }

    share = min(left, bid.order.terms.amount)
    allotted.push(share)
    left -= share
  }

  Book { bids: ranked, allotted }
}

// The highest yield that's needed to sell what was allotted.
pub fn Book.clearing_yield(self) -> u16? {
  claim (result is none) == @bids.is_empty()

  // Nobody has to buy at less than the yield that they asked for, and whoever asked for less than
  // it is filled.
  claim if result is some(clearing) {
    every at, bid in @bids {
      (if bid.order.terms.yield_basis_points > clearing { @allotted[at] == 0 })
        and if bid.order.terms.yield_basis_points < clearing {
          @allotted[at] == bid.order.terms.amount
        }
    }
  }

  // The issuer pays no more than one of its buyers asked for.
  claim if result is some(clearing) {
    any at, bid in @bids {
      @allotted[at] > 0 and bid.order.terms.yield_basis_points == clearing
    }
  }

  @bids[try @allotted.find_last_where(share => share > 0)].order.terms.yield_basis_points
}

pub fn format_yield(basis_points: u16) -> Text {
  "{basis_points / 100}.{(basis_points % 100).zero_pad(2)}"
}
