// Gathers a draft's queues by buyer, and compares two drafts.
import ./draft { Draft }

pub data Holding { granted: Size = 0, waiting: Size = 0 }

// What one buyer has or is waiting for, by variant, in the catalog's order.
pub type Basket = Map<Size, Holding>

// By buyer.
pub type Baskets = Map<Text, Basket>

pub fn gather(sale: Draft) -> Baskets {
  var baskets = Map<Text, Basket>()
  for variant, queue in sale.queues {
    for share in queue {
      buyer = sale.entries[share.place].comment.buyer
      edit holding = baskets.get_or_insert(buyer, Map()).get_or_insert(variant, Holding {})
      holding.granted += share.granted
      holding.waiting += share.waiting
    }
  }

  baskets
}

pub data Change { buyer: Text, variant: Size, before: Holding, after: Holding }

// Lists every holding that differs, by variant and then by buyer.
pub fn changes(before: Baskets, after: Baskets) -> List<Change> {
  var found = List<Change>()
  for buyer, basket in before {
    for variant, held in basket {
      now = holding_in(after, buyer, variant) else Holding {}
      if now != held {
        found.push(Change { buyer, variant, before: held, after: now })
      }
    }
  }

  for buyer, basket in after {
    for variant, held in basket {
      if holding_in(before, buyer, variant) is none {
        found.push(Change { buyer, variant, before: Holding {}, after: held })
      }
    }
  }

  found.sort_by(it => (it.variant, it.buyer[..]))
  found
}

fn holding_in(baskets: Baskets, buyer: Str, variant: Size) -> Holding? {
  basket = try baskets.get(buyer)
  basket.get(variant)
}
