// Shares the stock of one variant among those who claimed it.

pub type Stock = Int where 0 <= it <= 1_000_000

// `place` is the position in the sale's log of the comment that made the claim.
pub data Claim { place: Size, quantity: Size }

pub data Share { place: Size, granted: Size, waiting: Size }

// The units due to the claim at position `at`: what it asks for, out of what those ahead leave.
spec fn due(stock: Int, queue: [Claim], at: Int) -> Int {
  if not 0 <= at < queue.size { return 0 }
  min(queue[at].quantity, max(stock - queue[..at].sum(it => it.quantity), 0))
}

// Returns a share for each claim, earliest first. The claims may come in any order.
pub fn allocate(stock: Stock, claims: [Claim]) -> List<Share> {
  // No more than the stock is given out, and none of it is held back while somebody wants it.
  claim result.sum(it => it.granted) == min(stock, claims.sum(it => it.quantity))

  // Nobody waits while a later claim has a unit.
  claim every early in result {
    every late in result {
      if early.place < late.place and early.waiting > 0 { late.granted == 0 }
    }
  }

  serve(stock, claims.sorted_by(it => it.place))
}

fn serve(stock: Stock, queue: [Claim]) -> List<Share> {
  claim result.size == queue.size
  claim result.sum(it => it.granted) == min(stock, queue.sum(it => it.quantity))
  claim every at, share in result { is_fair(share, stock, queue, at) }
  claim is_first_come_first_served(result)

  var shares = List<Share>(), left: Size = stock
  for at, next in queue {
    // What's left is what the claims ahead leave, which is how `due` is defined.
    invariant left == max(stock - queue[..at].sum(it => it.quantity), 0)
    invariant shares.sum(it => it.granted) == stock - left

    granted = min(next.quantity, left)
    shares.push(Share { place: next.place, granted, waiting: next.quantity - granted })
    left -= granted
  }

  shares
}

spec fn is_fair(share: Share, stock: Int, queue: [Claim], at: Int) -> Bool {
  queue.get(at) is some(claimed)
    and share.place == claimed.place
    and share.granted == due(stock, queue, at)
    and share.granted + share.waiting == claimed.quantity
}

spec fn is_first_come_first_served(shares: [Share]) -> Bool {
  every late in 0..shares.size {
    every early in 0..late { shares[early].waiting == 0 or shares[late].granted == 0 }
  }
}

// If one claim is withdrawn, every other claim gets at least what it had.
pub proof fn canceling_costs_nobody_else(
  stock: Stock,
  queue: [Claim],
  canceled: Size,
  other: Size,
) {
  require canceled < queue.size, other < queue.size, other != canceled
  claim due(stock, queue.without(canceled), if other < canceled { other } else { other - 1 })
    >= due(stock, queue, other)
}
