// Works out what a void, or undoing one, does to a committed sale's queues and baskets.
import ./allocation { Share }
import ./baskets { Baskets, Holding, awaited_by, granted_to }
import ./catalog { Catalog }
import ./draft
import ./log { LoggedComment }
import ./restoration
import ./withdrawal { claimed_by }

// Some of a sale's queues, by variant.
pub type Queues = Map<Size, List<Share>>

// How many units to remove, by variant.
pub type Removals = Map<Size, Size>

// The holdings that a void or an undo changed. They're by buyer, since a list of changes could
// repeat the names more often than one write has room for.
pub data Difference { before: Baskets = Map(), after: Baskets = Map() }

pub data Effect { queues: Queues = Map(), difference: Difference = Difference {} }

// Returns the queues of the variants that are asked for, or else all that the buyer is in.
pub fn queues_for(
  all: [List<Share>],
  comments: [LoggedComment],
  buyer: Str,
  asked: Removals?,
) -> Queues {
  if asked is some(removals) { return Map.of(removals.keys(), it => (it, all[it])) }

  var queues: Queues = Map()
  for variant, queue in all {
    if units_of(queue, comments, buyer) > 0 { queues[variant] = queue }
  }

  queues
}

// Removes what's asked from these queues, or else all that the buyer has or waits for in them.
// Returns none if that's nothing, or more than she has and waits for.
pub fn remove(queues: Queues, comments: [LoggedComment], buyer: Str, asked: Removals?) -> Effect? {
  claim (result is none)
    == (queues.any(
      (variant, queue) => units_for(variant, queue, comments, buyer, asked)
        > claimed_by(queue, comments, buyer)
    ) or queues.all((variant, queue) => units_for(variant, queue, comments, buyer, asked) == 0))

  // She gives up just what's asked.
  claim if result is some(done) {
    every variant, queue in queues {
      claimed_by(done.queues.get(variant) else queue, comments, buyer)
        == claimed_by(queue, comments, buyer) - units_for(variant, queue, comments, buyer, asked)
    }
  }

  claim if result is some(done) { done.is_fair(queues, comments, buyer) }
  claim if result is some(done) { done.is_accurate(queues, comments) }

  var voided = Effect {}
  for variant, queue in queues {
    invariant voided.is_fair(queues, comments, buyer)
    invariant voided.is_accurate(queues, comments)
    invariant every other, _ in voided.queues { queues.has(other) and not _rest.has(other) }
    invariant every other, earlier in queues {
      _rest.has(other)
        or (voided.queues.has(other) == (units_for(other, earlier, comments, buyer, asked) > 0)
          and claimed_by(voided.queues.get(other) else earlier, comments, buyer)
            == claimed_by(earlier, comments, buyer)
              - units_for(other, earlier, comments, buyer, asked))
    }

    claimed = units_of(queue, comments, buyer)
    units = if asked is some(removals) { removals[variant] } else { claimed }
    if units > claimed { return none }
    if units == 0 { continue }

    rest = withdrawal.withdraw(queue, comments, buyer, units)
    voided.difference.add(variant, holders(queue, comments), holders(rest, comments))
    voided.queues[variant] = rest
  }

  if voided.queues.is_empty() { none } else { voided }
}

// Returns what the buyer's void removed, even if it asked for everything.
pub fn Difference.removed_from(self, buyer: Str) -> Removals {
  claim every variant: Size {
    if listed(@before, buyer, variant) is some(had) {
      listed(@after, buyer, variant) is some(kept)
        and result.get(variant) is some(units)
        and kept.granted + kept.waiting + units == had.granted + had.waiting
    } else {
      not result.has(variant)
    }
  }

  var removed: Removals = Map()
  for variant, had in @before[buyer] {
    kept = @after[buyer][variant]
    removed[variant] = had.granted + had.waiting - kept.granted - kept.waiting
  }

  removed
}

// Gives the buyer back what was removed from these queues. `committed` has every queue as it was at
// the commit.
pub fn put_back(
  queues: Queues,
  committed: [List<Share>],
  comments: [LoggedComment],
  for_sale: Catalog,
  buyer: Str,
  removed: Removals,
) -> Effect {
  // She gets back just what was removed.
  claim every variant, queue in queues {
    variant < committed.size
      and variant < for_sale.listings.size
      and removed.has(variant)
      and result.queues.get(variant) is some(now)
      and restoration.is_restored(
        queue,
        now,
        committed[variant],
        for_sale.listings[variant].stock,
        comments,
        buyer,
        claimed_by(queue, comments, buyer) + removed[variant],
      )
  }

  claim every variant, _ in result.queues { queues.has(variant) }
  claim result.is_accurate(queues, comments)

  var undone = Effect {}
  for variant, queue in queues {
    invariant undone.is_accurate(queues, comments)
    invariant every other, _ in undone.queues { queues.has(other) and not _rest.has(other) }

    stock = for_sale.listings[variant].stock
    total = units_of(queue, comments, buyer) + removed[variant]
    restored = restoration.restore(queue, committed[variant], stock, comments, buyer, total)
    undone.difference.add(variant, holders(queue, comments), holders(restored, comments))
    undone.queues[variant] = restored
  }

  undone
}

// How many the buyer has and waits for.
fn units_of(queue: [Share], comments: [LoggedComment], buyer: Str) -> Size {
  claim result == claimed_by(queue, comments, buyer)

  var units: Size = 0
  for share in queue {
    if comments[share.place].comment.buyer == buyer { units += share.granted + share.waiting }
  }

  units
}

// What each buyer has of one variant.
type Holders = Map<Text, Holding>

fn holders(queue: [Share], comments: [LoggedComment]) -> Holders {
  claim are_holders(result, queue, comments)

  var found: Holders = Map()
  for at, share in queue {
    invariant are_holders(found, queue[..at], comments)

    edit holding = found.get_or_insert(comments[share.place].comment.buyer, Holding {})
    holding.granted += share.granted
    holding.waiting += share.waiting
  }

  found
}

fn Difference.add(edit self, variant: Size, had: Holders, has: Holders) {
  claim @has_added(old self, variant, had, has, name => had.has(name) or has.has(name))

  for buyer, held in had {
    invariant @has_added(old self, variant, had, has, name => had.has(name) and not _rest.has(name))

    @note(buyer, variant, held, has.get(buyer) else Holding {})
  }

  // An undo's buyer may have rejoined the queue.
  for buyer, now in has {
    invariant @has_added(
      old self,
      variant,
      had,
      has,
      name => had.has(name) or (has.has(name) and not _rest.has(name)),
    )

    if not had.has(buyer) { @note(buyer, variant, Holding {}, now) }
  }
}

fn Difference.note(edit self, buyer: Str, variant: Size, held: Holding, now: Holding) {
  if now != held {
    @before.get_or_insert(buyer, Map())[variant] = held
    @after.get_or_insert(buyer, Map())[variant] = now
  }
}

// ## The terms of the claims

spec fn units_for(
  variant: Size,
  queue: [Share],
  comments: [LoggedComment],
  buyer: Str,
  asked: Removals?,
) -> Int {
  removals = asked else return claimed_by(queue, comments, buyer)
  removals.get(variant) else 0
}

spec fn is_share_of(held: Holding, queue: [Share], comments: [LoggedComment], buyer: Str) -> Bool {
  held.granted == granted_to(queue, comments, buyer)
    and held.waiting == awaited_by(queue, comments, buyer)
}

spec fn are_holders(found: Holders, queue: [Share], comments: [LoggedComment]) -> Bool {
  every buyer: Text {
    is_share_of(found.get(buyer) else Holding {}, queue, comments, buyer)
      and found.has(buyer) == queue.any(it => draft.is_by(comments, it.place, buyer))
  }
}

spec fn listed(by_buyer: Baskets, buyer: Str, variant: Size) -> Holding? {
  basket = try by_buyer.get(buyer)
  basket.get(variant)
}

spec fn Effect.is_fair(self, earlier: Queues, comments: [LoggedComment], buyer: Str) -> Bool {
  every variant, queue in @queues {
    earlier.get(variant) is some(was) and withdrawal.is_fair(was, queue, comments, buyer)
  }
}

// The difference has each holding that the new queues change, as it was and is, and no other.
spec fn Effect.is_accurate(self, earlier: Queues, comments: [LoggedComment]) -> Bool {
  every buyer: Text {
    every variant: Size {
      @difference.describes(
        buyer,
        variant,
        earlier.get(variant) else [],
        @queues.get(variant) else earlier.get(variant) else [],
        comments,
      )
    }
  }
}

spec fn Difference.describes(
  self,
  buyer: Str,
  variant: Size,
  was: [Share],
  now: [Share],
  comments: [LoggedComment],
) -> Bool {
  match (listed(@before, buyer, variant), listed(@after, buyer, variant)) {
    (some(had), some(has)) => had != has
      and is_share_of(had, was, comments, buyer)
      and is_share_of(has, now, comments, buyer)
    (none, none) => granted_to(was, comments, buyer) == granted_to(now, comments, buyer)
      and awaited_by(was, comments, buyer) == awaited_by(now, comments, buyer)
    else => false
  }
}

// This is `earlier`, with the variant's change for each buyer who is done and has one.
spec fn Difference.has_added(
  self,
  earlier: Difference,
  variant: Size,
  had: Holders,
  has: Holders,
  is_done: fn(Text) -> Bool,
) -> Bool {
  every buyer: Text {
    every other: Size {
      (listed(@before, buyer, other), listed(@after, buyer, other))
        == if other == variant
            and is_done(buyer)
            and (had.get(buyer) else Holding {}) != (has.get(buyer) else Holding {}) {
              (some(had.get(buyer) else Holding {}), some(has.get(buyer) else Holding {}))
            } else {
              (listed(earlier.before, buyer, other), listed(earlier.after, buyer, other))
            }
    }
  }
}
