// Gathers a draft's queues by buyer, and compares two drafts.
import ./allocation { Share }
import ./draft { Draft, is_by }
import ./log { LoggedComment }

pub data Holding { granted: Size = 0, waiting: Size = 0 }

// What one buyer has or is waiting for, by variant, in the catalog's order.
pub type Basket = Map<Size, Holding>

// By buyer.
pub type Baskets = Map<Text, Basket>

pub fn gather(sale: Draft) -> Baskets {
  claim every variant: Size {
    has_queue(result, variant, queue_of(sale.queues, variant), sale.comments)
  }

  // What a buyer has and waits for adds up to what their applied comments leave them wanting.
  claim every buyer: Text {
    every variant in 0..sale.queues.size {
      holding_of(result, buyer, variant).granted + holding_of(result, buyer, variant).waiting
        == draft.standing(sale.comments, sale.outcomes, buyer, variant, sale.comments.size)
    }
  }

  // A buyer's shares of a queue are the units that the draft's claims count.
  prove every buyer: Text {
    every queue in sale.queues {
      granted_to(queue, sale.comments, buyer) + awaited_by(queue, sale.comments, buyer)
        == draft.queued(queue, sale.comments, buyer, sale.comments.size)
    }
  }

  from_queues(sale.queues, sale.comments)
}

pub fn from_queues(queues: [List<Share>], comments: [LoggedComment]) -> Baskets {
  claim every variant: Size {
    has_queue(result, variant, queue_of(queues, variant), comments)
  }

  var baskets = Map<Text, Basket>()
  for variant, queue in queues {
    invariant every other: Size {
      has_queue(baskets, other, queue_of(queues[..variant], other), comments)
    }

    for at, share in queue {
      invariant every other: Size {
        other == variant or has_queue(baskets, other, queue_of(queues[..variant], other), comments)
      }

      invariant has_queue(baskets, variant, queue[..at], comments)

      buyer = comments[share.place].comment.buyer
      edit holding = baskets.get_or_insert(buyer, Map()).get_or_insert(variant, Holding {})
      holding.granted += share.granted
      holding.waiting += share.waiting
    }
  }

  baskets
}

pub data Change { buyer: Text, variant: Size, before: Holding, after: Holding }

// Lists every holding that differs, by variant and then by buyer.
pub fn changes(before: Baskets, after: Baskets) -> List<Change> {
  claim every change in result {
    change.before == holding_of(before, change.buyer, change.variant)
      and change.after == holding_of(after, change.buyer, change.variant)
  }

  // A buyer who gains or loses a variant is listed for it once, and nobody else is.
  claim adds_just(
    [],
    result,
    (buyer, variant) => holding_of(before, buyer, variant) != holding_of(after, buyer, variant),
  )

  var found = List<Change>()
  for buyer, basket in before {
    invariant adds_just(
      [],
      found,
      (name, key) => not _rest.has(name) and is_altered(before, after, name, key),
    )

    spec earlier = found
    for variant, held in basket {
      invariant adds_just(
        earlier,
        found,
        (name, key) => name == buyer
          and not _rest.has(key)
          and is_altered(before, after, name, key),
      )

      now = holding_in(after, buyer, variant) else Holding {}
      if now != held {
        found.push(Change { buyer, variant, before: held, after: now })
      }
    }
  }

  spec altered = found
  for buyer, basket in after {
    invariant adds_just(
      altered,
      found,
      (name, key) => not _rest.has(name) and is_new(before, after, name, key),
    )

    spec earlier = found
    for variant, held in basket {
      invariant adds_just(
        earlier,
        found,
        (name, key) => name == buyer and not _rest.has(key) and is_new(before, after, name, key),
      )

      if holding_in(before, buyer, variant) is none and held != Holding {} {
        found.push(Change { buyer, variant, before: Holding {}, after: held })
      }
    }
  }

  found.sort_by(it => (it.variant, it.buyer[..]))
  found
}

fn holding_in(baskets: Baskets, buyer: Str, variant: Size) -> Holding? {
  basket = try baskets.get(buyer)
  basket.get(variant)
}

// ## The terms of the claims

pub spec fn holding_of(baskets: Baskets, buyer: Str, variant: Size) -> Holding {
  basket = baskets.get(buyer) else return Holding {}
  basket.get(variant) else Holding {}
}

pub spec fn granted_in(basket: Basket, variant: Size) -> Int { basket.get(variant)?.granted else 0 }

pub spec fn granted_in_all(baskets: Baskets, variant: Size) -> Int {
  baskets.values().sum(basket => granted_in(basket, variant))
}

// A variant that isn't in the catalog has an empty queue.
pub spec fn queue_of(queues: [List<Share>], variant: Size) -> [Share] {
  if variant < queues.size { queues[variant] } else { [] }
}

pub spec fn granted_to(queue: [Share], comments: [LoggedComment], buyer: Str) -> Int {
  queue.sum(it => if is_by(comments, it.place, buyer) { it.granted } else { 0 })
}

pub spec fn awaited_by(queue: [Share], comments: [LoggedComment], buyer: Str) -> Int {
  queue.sum(it => if is_by(comments, it.place, buyer) { it.waiting } else { 0 })
}

// Each buyer holds the sum of their own shares of the queue, and nobody holds more.
pub spec fn has_queue(
  baskets: Baskets,
  variant: Size,
  queue: [Share],
  comments: [LoggedComment],
) -> Bool {
  granted_in_all(baskets, variant) == queue.sum(it => it.granted) and every buyer: Text {
    holding_of(baskets, buyer, variant).granted == granted_to(queue, comments, buyer)
      and holding_of(baskets, buyer, variant).waiting == awaited_by(queue, comments, buyer)
  }
}

// `found` has one more change than `earlier` for each buyer and variant that's wanted, and no
// other.
spec fn adds_just(earlier: [Change], found: [Change], is_wanted: fn(Text, Size) -> Bool) -> Bool {
  every buyer: Text {
    every variant: Size {
      times_listed(found, buyer, variant) - times_listed(earlier, buyer, variant)
        == if is_wanted(buyer, variant) { 1 } else { 0 }
    }
  }
}

spec fn times_listed(found: [Change], buyer: Str, variant: Size) -> Int {
  found.count(it => it.buyer == buyer and it.variant == variant)
}

spec fn is_altered(before: Baskets, after: Baskets, buyer: Str, variant: Size) -> Bool {
  holding_in(before, buyer, variant) is some(held) and held != holding_of(after, buyer, variant)
}

spec fn is_new(before: Baskets, after: Baskets, buyer: Str, variant: Size) -> Bool {
  holding_in(before, buyer, variant) is none and holding_of(after, buyer, variant) != Holding {}
}
