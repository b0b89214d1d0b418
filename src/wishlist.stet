// What one buyer has asked for so far, and when. It doesn't depend on stock or on other buyers.
import ./allocation { Claim, units_before }

// A buyer's claims on one variant, earliest first.
type Demand { claims: List<Claim> = [], total: Size = 0 }
  claim @total == @claims.sum(it => it.quantity)
  claim every late in 0..@claims.size {
    every early in 0..late { @claims[early].place <= @claims[late].place }
  }

// What a new total at `place` does to a buyer's claims on a variant. No unit gets an earlier place,
// those that remain keep theirs, and any extra ones are at `place`.
pub spec fn is_retotaled(before: [Claim], after: [Claim], total: Int, place: Int) -> Bool {
  after.all(mine => mine.place == place or before.any(it => it.place == mine.place))
    and every cutoff: Int {
      units_before(after, cutoff)
        == if cutoff <= place { min(units_before(before, cutoff), total) } else { total }
    }
}

// Extra units join the queue at `place`. Units that are given up are the ones claimed last.
fn Demand.set_total(edit self, total: Size, place: Size) {
  proved require @claims.all(it => it.place <= place)
  claim @total == total
  claim is_retotaled(old @claims, @claims, total, place)

  if total > @total {
    @claims.push(Claim { place, quantity: total - @total })
    @total = total
    return
  }

  while @total > total {
    invariant is_retotaled(old @claims, @claims, @total, place)

    last = @claims.pop() else panic("the total is the sum of the claims")
    given_up = min(last.quantity, @total - total)
    if given_up < last.quantity {
      @claims.push(Claim { ..last, quantity: last.quantity - given_up })
    }

    @total -= given_up
  }
}

// What a comment comes down to: its buyer now wants this many of a variant in all.
pub data Wish { variant: Size, total: Size }

pub type Wishlist { demands: Map<Size, Demand> = Map() }
  claim every _, demand in @demands { demand.total > 0 }

pub fn Wishlist.new() -> Wishlist { Wishlist {} }

pub fn Wishlist.is_empty(self) -> Bool {
  claim result == every variant: Size { @total(variant) == 0 }

  @demands.is_empty()
}

pub fn Wishlist.variants(self) -> List<Size> {
  claim every variant: Size {
    result.count_of(variant) == if @total(variant) > 0 { 1 } else { 0 }
  }

  @demands.keys().sorted()
}

pub fn Wishlist.total(self, variant: Size) -> Size {
  claim result == @claims(variant).sum(it => it.quantity)

  @demands.get(variant)?.total else 0
}

pub fn Wishlist.claims(self, variant: Size) -> [Claim] {
  demand = @demands.get(variant) else return []
  demand.claims
}

pub spec fn only_lowers(wishes: [Wish], wanted: Wishlist) -> Bool {
  wishes.all(it => it.total <= wanted.total(it.variant))
}

pub spec fn only_raises(wishes: [Wish], wanted: Wishlist) -> Bool {
  wishes.all(it => it.total >= wanted.total(it.variant))
}

// No claim is later than `place`.
pub spec fn Wishlist.is_up_to(self, place: Int) -> Bool {
  every variant: Size { @claims(variant).all(it => it.place <= place) }
}

pub fn Wishlist.apply(edit self, wish: Wish, place: Size) {
  // Wishes have to be applied in the order of their places.
  proved require @is_up_to(place)
  claim @is_up_to(place)
  claim @total(wish.variant) == wish.total
  claim is_retotaled((old self).claims(wish.variant), @claims(wish.variant), wish.total, place)
  claim every other: Size {
    other == wish.variant or @demands.get(other) == (old @demands).get(other)
  }

  if wish.total == 0 {
    _ = @demands.swap_remove(wish.variant)
  } else {
    @demands.get_or_insert(wish.variant, Demand {}).set_total(wish.total, place)
  }
}

// A lower total is a cancellation, in the sense of `allocation.canceling_costs_nobody_else`.
pub proof fn lower_total_only_reduces(before: [Claim], after: [Claim], total: Size, place: Size) {
  require before.all(it => it.place <= place), total <= before.sum(it => it.quantity)
  require is_retotaled(before, after, total, place)
  claim allocation.is_reduced(before, after)

  prove every at: Int {
    allocation.units_at(after, at) <= allocation.units_at(before, at)
  } by {
    allocation.next_place(before, at)
    allocation.next_place(after, at)  // The units at a place are the difference of two cutoffs.
  }
}
