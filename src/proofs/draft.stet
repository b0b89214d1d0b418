// The steps from each buyer's wishlist to the queues, for the proof of a Draft's claims.
part of draft

// Each claim is at the place of one of the buyer's own comments.
spec fn is_own(wanted: Wishlist, comments: [LoggedComment], buyer: Str) -> Bool {
  every variant: Size {
    wanted.claims(variant).all(it => is_by(comments, it.place, buyer))
  }
}

spec fn wished(buyers: Map<Text, Buyer>, name: Str, variant: Size, cutoff: Int) -> Int {
  buyer = buyers.get(name) else return 0
  units_before(buyer.wanted.claims(variant), cutoff)
}

// The wishlists so far agree with the comments so far.
spec fn has_replayed(
  buyers: Map<Text, Buyer>,
  comments: [LoggedComment],
  outcomes: [Outcome],
) -> Bool {
  every name: Text {
    every variant: Size {
      every cutoff: Size {
        wished(buyers, name, variant, cutoff) == standing(comments, outcomes, name, variant, cutoff)
      }
    }
  }
}

// `after` is `before` with the wishes of the comment at `place`.
spec fn has_followed(before: Wishlist, after: Wishlist, wishes: [Wish], place: Int) -> Bool {
  every variant: Size {
    after.claims(variant).all(
      mine => mine.place == place or before.claims(variant).any(it => it.place == mine.place)
    )
      and every cutoff: Size {
        units_before(after.claims(variant), cutoff) == after_wishes(
          units_before(before.claims(variant), cutoff),
          wishes,
          variant,
          place < cutoff,
        )
      }
  }
}

// Like `queued`, before the stock is shared out.
pub spec fn claimed(claims: [Claim], comments: [LoggedComment], buyer: Str, cutoff: Int) -> Int {
  claims.sum(it => if it.place < cutoff and is_by(comments, it.place, buyer) {
    it.quantity
  } else {
    0
  })
}

pub proof fn own_claims(
  others: [Claim],
  own: [Claim],
  comments: [LoggedComment],
  owner: Str,
  name: Str,
  cutoff: Int,
) {
  require own.all(it => is_by(comments, it.place, owner))
  claim claimed(others + own, comments, name, cutoff)
    == claimed(others, comments, name, cutoff)
      + if name == owner { units_before(own, cutoff) } else { 0 }
}

pub proof fn queue_has_the_claims(
  queue: [Share],
  claims: [Claim],
  comments: [LoggedComment],
  buyer: Str,
  cutoff: Size,
) {
  require every place: Int {
    allocation.granted_at(queue, place) + allocation.waiting_at(queue, place)
      == allocation.units_at(claims, place)
  }

  claim queued(queue, comments, buyer, cutoff) == claimed(claims, comments, buyer, cutoff)

  if cutoff > 0 {
    place = cutoff - 1
    queue_has_the_claims(queue, claims, comments, buyer, place)
    prove queued(queue, comments, buyer, cutoff)
      == queued(queue, comments, buyer, place)
        + if is_by(comments, place, buyer) {
          allocation.granted_at(queue, place) + allocation.waiting_at(queue, place)
        } else {
          0
        }

    // The claims grow by the same units as the queue does.
    prove claimed(claims, comments, buyer, cutoff)
      == claimed(claims, comments, buyer, place)
        + if is_by(comments, place, buyer) { allocation.units_at(claims, place) } else { 0 }
  }
}
