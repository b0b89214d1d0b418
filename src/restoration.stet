// Puts one buyer's voided units back in a queue.
import ./allocation {
  Claim, Share, Stock, granted_at, is_served_in_order, units_at, units_before, waiting_at,
}
import ./draft { is_by, queued }
import ./log { LoggedComment }
import ./withdrawal { claimed_by }

// Brings her claims up to the first `total` units that she had or waited for at the commit, and
// shares the stock out again. A void takes her latest units, so those include all that she has now.
pub fn restore(
  queue: [Share],
  committed: [Share],
  stock: Stock,
  comments: [LoggedComment],
  buyer: Str,
  total: Size,
) -> List<Share> {
  claim is_restored(queue, result, committed, stock, comments, buyer, total)

  var claims = queue
    .filter(it => comments[it.place].comment.buyer != buyer)
    .map(it => Claim { place: it.place, quantity: it.granted + it.waiting })
  prove every place: Int {
    is_by(comments, place, buyer) or units_at(claims, place) == claimed_at(queue, place)
  }

  prove every cutoff: Size { draft.claimed(claims, comments, buyer, cutoff) == 0 }
  spec others = claims

  hers = earliest_claims(committed, comments, buyer, total)
  prove every place: Int { is_by(comments, place, buyer) or units_at(hers, place) == 0 }
  claims.extend(hers)
  restored = allocation.allocate(stock, claims)

  prove every cutoff: Size {
    queued(restored, comments, buyer, cutoff) == units_before(hers, cutoff)
  } by {
    draft.own_claims(others, hers, comments, buyer, buyer, cutoff)
    draft.queue_has_the_claims(restored, claims, comments, buyer, cutoff)
  }

  prove claimed_by(restored, comments, buyer) == queued(restored, comments, buyer, comments.size)
  prove units_before(hers, comments.size) == total
  prove every place: Int {
    is_by(comments, place, buyer) or claimed_at(restored, place) == claimed_at(queue, place)
  }

  restored
}

fn earliest_claims(
  committed: [Share],
  comments: [LoggedComment],
  buyer: Str,
  total: Size,
) -> List<Claim> {
  claim result.all(it => is_by(comments, it.place, buyer))
  claim result.sum(it => it.quantity) == total
  claim if is_by_place(committed) {
    every cutoff: Size {
      units_before(result, cutoff) == min(queued(committed, comments, buyer, cutoff), total)
    }
  }

  var claims = List<Claim>(), left = total
  for at, share in committed {
    invariant claims.sum(it => it.quantity) == total - left
    invariant left == max(total - claimed_by(committed[..at], comments, buyer), 0)
    invariant if is_by_place(committed) {
      every cutoff: Size {
        units_before(claims, cutoff) == min(queued(committed[..at], comments, buyer, cutoff), total)
      }
    }

    if left > 0 and comments[share.place].comment.buyer == buyer {
      quantity = min(left, share.granted + share.waiting)
      claims.push(Claim { place: share.place, quantity })
      left -= quantity
    }
  }

  if left > 0 { panic("only units that a void removed are restored") }
  claims
}

// ## The terms of the claims

// The buyer has or waits for `total` units, which are her first at the commit, in their places.
// Every other comment claims what it did, and the stock goes to the earliest claims.
pub spec fn is_restored(
  before: [Share],
  after: [Share],
  committed: [Share],
  stock: Int,
  comments: [LoggedComment],
  buyer: Str,
  total: Int,
) -> Bool {
  claimed_by(after, comments, buyer) == total
    and (if is_by_place(committed) {
      every cutoff: Size {
        queued(after, comments, buyer, cutoff)
          == min(queued(committed, comments, buyer, cutoff), total)
      }
    })
    and (every place: Int {
      is_by(comments, place, buyer) or claimed_at(after, place) == claimed_at(before, place)
    })
    and is_served_in_order(stock, after)
}

spec fn claimed_at(queue: [Share], place: Int) -> Int {
  granted_at(queue, place) + waiting_at(queue, place)
}

spec fn is_by_place(queue: [Share]) -> Bool {
  every late in 0..queue.size {
    every early in 0..late { queue[early].place <= queue[late].place }
  }
}
