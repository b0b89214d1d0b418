// Shares the stock of one variant among those who claimed it.

pub type Stock = Int where 0 <= it <= 1_000_000

// `place` is the position in the sale's log of the comment that made the claim.
pub data Claim { place: Size, quantity: Size }

pub data Share { place: Size, granted: Size, waiting: Size }

pub spec fn units_at(claims: [Claim], place: Int) -> Int {
  claims.sum(it => if it.place == place { it.quantity } else { 0 })
}

// How many units were claimed earlier than `place`.
pub spec fn units_before(claims: [Claim], place: Int) -> Int {
  claims.sum(it => if it.place < place { it.quantity } else { 0 })
}

// The units due to the comment at `place`: what it asks for, out of what earlier ones leave.
pub spec fn due(stock: Int, claims: [Claim], place: Int) -> Int {
  min(units_at(claims, place), max(stock - units_before(claims, place), 0))
}

pub spec fn granted_at(shares: [Share], place: Int) -> Int {
  shares.sum(it => if it.place == place { it.granted } else { 0 })
}

pub spec fn waiting_at(shares: [Share], place: Int) -> Int {
  shares.sum(it => if it.place == place { it.waiting } else { 0 })
}

// Returns a share for each claim, earliest first. The claims may come in any order.
pub fn allocate(stock: Stock, claims: [Claim]) -> List<Share> {
  // Each comment gets what's due to it, and waits for the rest of what it claims.
  claim every place: Int { granted_at(result, place) == due(stock, claims, place) }
  claim every place: Int {
    granted_at(result, place) + waiting_at(result, place) == units_at(claims, place)
  }

  claim every share in result { claims.any(it => it.place == share.place) }

  // No more than the stock is given out, and none of it is held back while somebody wants it.
  claim result.sum(it => it.granted) == min(stock, claims.sum(it => it.quantity))
  claim is_served_in_order(stock, result)

  serve(stock, claims.sorted_by(it => it.place))
}

// The queue is in the order of its places, and nobody waits while a later claim has a unit or some
// of the stock is left.
pub spec fn is_served_in_order(stock: Int, queue: [Share]) -> Bool {
  queue.sum(it => it.granted) == min(stock, queue.sum(it => it.granted + it.waiting))
    and every late in 0..queue.size {
      every early in 0..late {
        queue[early].place <= queue[late].place
          and (queue[early].waiting == 0 or queue[late].granted == 0)
      }
    }
}

fn serve(stock: Stock, queue: [Claim]) -> List<Share> {
  proved require every late in 0..queue.size {
    every early in 0..late { queue[early].place <= queue[late].place }
  }

  claim result.size == queue.size
  claim every at, share in result { share.place == queue[at].place }
  claim result.sum(it => it.granted) == min(stock, queue.sum(it => it.quantity))
  claim every place: Int { granted_at(result, place) == due(stock, queue, place) }
  claim every place: Int {
    granted_at(result, place) + waiting_at(result, place) == units_at(queue, place)
  }

  claim is_served_in_order(stock, result)

  var shares = List<Share>(), left: Size = stock
  for at, next in queue {
    // What's left is what the claims ahead leave, which is how `due` is defined.
    invariant left == max(stock - queue[..at].sum(it => it.quantity), 0)
    invariant shares.sum(it => it.granted) == stock - left
    invariant shares.sum(it => it.granted + it.waiting) == queue[..at].sum(it => it.quantity)
    invariant every place: Int { granted_at(shares, place) == due(stock, queue[..at], place) }
    invariant every place: Int {
      granted_at(shares, place) + waiting_at(shares, place) == units_at(queue[..at], place)
    }

    prove units_before(queue[..at], next.place) + units_at(queue[..at], next.place)
      == queue[..at].sum(it => it.quantity)
    prove every place: Int { place <= next.place or units_at(queue[..at], place) == 0 }
    granted = min(next.quantity, left)
    shares.push(Share { place: next.place, granted, waiting: next.quantity - granted })
    left -= granted
  }

  shares
}

// `after` is `before`, less any number of whole claims or parts of claims.
pub spec fn is_reduced(before: [Claim], after: [Claim]) -> Bool {
  every place: Int { units_at(after, place) <= units_at(before, place) }
}

// Whatever is canceled, a comment that keeps its own claim gets at least what it had.
pub proof fn canceling_costs_nobody_else(
  stock: Stock,
  before: [Claim],
  after: [Claim],
  other: Size,
) {
  require is_reduced(before, after), units_at(after, other) == units_at(before, other)
  claim granted_at(allocate(stock, after), other) >= granted_at(allocate(stock, before), other)

  fewer_ahead(before, after, other)
}

// The first comment that's waiting gains all that's canceled ahead of it, up to what it waits for.
pub proof fn canceling_serves_the_next_in_line(
  stock: Stock,
  before: [Claim],
  after: [Claim],
  next: Size,
) {
  require is_reduced(before, after), units_at(after, next) == units_at(before, next)

  spec freed = units_before(before, next) - units_before(after, next)
  claim if allocate(stock, before) returns queue
      and waiting_at(queue, next) > 0
      and every place in 0..next { waiting_at(queue, place) == 0 } {
    granted_at(allocate(stock, after), next)
      == granted_at(queue, next) + min(freed, waiting_at(queue, next))
  }

  fewer_ahead(before, after, next)
  if allocate(stock, before) returns queue
      and every place in 0..next { waiting_at(queue, place) == 0 } {
    prove every place in 0..=next { units_before(before, place) <= stock } by {
      next_place(before, place - 1)
    }
  }
}

pub proof fn next_place(claims: [Claim], place: Int) {
  claim units_before(claims, place + 1) == units_before(claims, place) + units_at(claims, place)
}

proof fn fewer_ahead(before: [Claim], after: [Claim], place: Size) {
  require is_reduced(before, after)
  claim units_before(after, place) <= units_before(before, place)

  if place > 0 {
    fewer_ahead(before, after, place - 1)
    next_place(before, place - 1)
    next_place(after, place - 1)  // Both sums grow by their units at that one place.
  }
}
