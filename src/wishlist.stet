// What one buyer has asked for so far, and when. It doesn't depend on stock or on other buyers.
import ./allocation { Claim }

// A buyer's claims on one variant, earliest first.
type Demand { claims: List<Claim> = [], total: Size = 0 }
  claim @total == @claims.sum(it => it.quantity)

// How many units were claimed earlier than `place`.
spec fn units_before(claims: [Claim], place: Int) -> Int {
  claims.sum(it => if it.place < place { it.quantity } else { 0 })
}

// Extra units join the queue at `place`. Units that are given up are the ones claimed last.
fn Demand.set_total(edit self, total: Size, place: Size) {
  claim @total == total

  // Changing your mind never gets you further ahead in the queue.
  claim every earlier in 0..=place {
    units_before(@claims, earlier) <= units_before(old @claims, earlier)
  }

  if total > @total {
    @claims.push(Claim { place, quantity: total - @total })
    @total = total
    return
  }

  while @total > total {
    last = @claims.pop() else panic("the total is the sum of the claims")
    given_up = min(last.quantity, @total - total)
    if given_up < last.quantity {
      @claims.push(Claim { ..last, quantity: last.quantity - given_up })
    }

    @total -= given_up
  }
}

// What a comment comes down to: its buyer now wants this many of a variant in all.
pub data Wish { variant: Size, total: Size }

pub type Wishlist { demands: Map<Size, Demand> = Map() }

pub fn Wishlist.new() -> Wishlist { Wishlist {} }

pub fn Wishlist.is_empty(self) -> Bool { @demands.is_empty() }

pub fn Wishlist.variants(self) -> List<Size> { @demands.keys().sorted() }

pub fn Wishlist.total(self, variant: Size) -> Size { @demands.get(variant)?.total else 0 }

pub fn Wishlist.claims(self, variant: Size) -> [Claim] {
  demand = @demands.get(variant) else return []
  demand.claims
}

// Wishes have to be applied in the order of their places.
pub fn Wishlist.apply(edit self, wish: Wish, place: Size) {
  claim @total(wish.variant) == wish.total
  claim every other: Size {
    other == wish.variant or @demands.get(other) == (old @demands).get(other)
  }

  if wish.total == 0 {
    _ = @demands.swap_remove(wish.variant)
  } else {
    @demands.get_or_insert(wish.variant, Demand {}).set_total(wish.total, place)
  }
}
