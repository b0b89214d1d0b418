// Works out what a void does to a committed sale's queues and baskets.
import ./allocation { Share }
import ./baskets { Baskets, Holding }
import ./log { Entry }
import ./withdrawal

// Some of a sale's queues, by variant.
pub type Queues = Map<Size, List<Share>>

// How many units to remove, by variant.
pub type Removals = Map<Size, Size>

// The holdings that a void changed. They're by buyer, since a list of changes could repeat the
// names more often than one write has room for.
pub data Difference { before: Baskets = Map(), after: Baskets = Map() }

pub data Voided { queues: Queues = Map(), difference: Difference = Difference {} }

// Returns the queues of the variants that are asked for, or else all that the buyer is in.
pub fn queues_for(all: [List<Share>], entries: [Entry], buyer: Str, asked: Removals?) -> Queues {
  if asked is some(removals) { return Map.of(removals.keys(), it => (it, all[it])) }

  var queues: Queues = Map()
  for variant, queue in all {
    if units_of(queue, entries, buyer) > 0 { queues[variant] = queue }
  }

  queues
}

// Removes what's asked from these queues, or else all that the buyer has or waits for in them.
// Returns none if that's nothing, or more than she has and waits for.
pub fn remove(queues: Queues, entries: [Entry], buyer: Str, asked: Removals?) -> Voided? {
  var voided = Voided {}
  for variant, queue in queues {
    claimed = units_of(queue, entries, buyer)
    units = if asked is some(removals) { removals[variant] } else { claimed }
    if units > claimed { return none }
    if units == 0 { continue }

    rest = withdrawal.withdraw(queue, entries, buyer, units)
    voided.difference.add(variant, holders(queue, entries), holders(rest, entries))
    voided.queues[variant] = rest
  }

  if voided.queues.is_empty() { none } else { voided }
}

// How many the buyer has and waits for.
fn units_of(queue: [Share], entries: [Entry], buyer: Str) -> Size {
  var units: Size = 0
  for share in queue {
    if entries[share.place].comment.buyer == buyer { units += share.granted + share.waiting }
  }

  units
}

// What each buyer has of one variant.
type Holders = Map<Text, Holding>

fn holders(queue: [Share], entries: [Entry]) -> Holders {
  var found: Holders = Map()
  for share in queue {
    edit holding = found.get_or_insert(entries[share.place].comment.buyer, Holding {})
    holding.granted += share.granted
    holding.waiting += share.waiting
  }

  found
}

// Nobody joins a queue by a void, so `had` lists everyone.
fn Difference.add(edit self, variant: Size, had: Holders, has: Holders) {
  for buyer, held in had {
    now = has.get(buyer) else Holding {}
    if now != held {
      @before.get_or_insert(buyer, Map())[variant] = held
      @after.get_or_insert(buyer, Map())[variant] = now
    }
  }
}
