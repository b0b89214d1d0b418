// What the seller says that a comment meant. It's replayed in the comment's place, instead of its
// text.
import json { Json }
import ./catalog { Catalog, Code }
import ./doubt { Doubt }
import ./token { Verb }
import ./wishlist { Wish, Wishlist, only_raises }
import ./words { Phrase }

pub type Operation = add | remove | set
pub type Units = Int where 0 <= it <= 1_000_000

pub data Action {
  do: Operation,
  item: Code,
  color: Phrase? = none,
  size: Phrase? = none,
  quantity: Units,
}

pub Action is Json

// With no actions, the comment is ignored.
pub type Resolution = List<Action> where it.size <= 20

// Returns none unless the action names exactly one variant.
pub fn Action.variant(self, for_sale: Catalog) -> Size? {
  spec named = catalog.describe(@item, @color, @size)
  claim every position in 0..for_sale.listings.size {
    (result == position) == every other, listing in for_sale.listings {
      listing.description.fits(named) == (other == position)
    }
  }

  for_sale.only_match(catalog.describe(@item, @color, @size))
}

// Fills in a color or a size that was left out, so that the action means the same variant whatever
// else is put on sale later. Returns none unless it names exactly one variant.
pub fn Action.in_full(self, for_sale: Catalog) -> Action? {
  label = for_sale.listings[try @variant(for_sale)].label
  Action { ..self, color: label.color, size: label.size }
}

// The kind of request that a resolved comment counts as: an addition, or else a correction.
pub fn kind(actions: [Action]) -> Verb {
  if actions.all(it => it.do is :add) { :add } else { :change }
}

pub fn wishes(actions: [Action], for_sale: Catalog, wanted: Wishlist) -> List<Wish> {
  // There's a wish for each variant that's named, and it's what the actions make of the total.
  claim succeeds == actions.all(it => it.variant(for_sale) is not none)
  claim if succeeds {
    every variant: Size {
      result.any(it => it.variant == variant) == actions.any(it => it.variant(for_sale) == variant)
    }
  }

  claim if succeeds {
    result.all(
      it => it.total == after_actions(wanted.total(it.variant), actions, for_sale, it.variant)
    )
  }

  claim if succeeds and kind(actions) == :add { only_raises(result, wanted) }

  var totals = Map<Size, Size>()
  for at, action in actions {
    invariant actions[..at].all(it => it.variant(for_sale) is not none)
    invariant every other: Size {
      totals.has(other) == actions[..at].any(it => it.variant(for_sale) == other)
    }

    invariant every other: Size {
      (totals.get(other) else wanted.total(other))
        == after_actions(wanted.total(other), actions[..at], for_sale, other)
    }

    invariant if kind(actions) == :add {
      every other, units in totals { units >= wanted.total(other) }
    }

    variant = action.variant(for_sale) else fail Doubt.outdated_resolution
    edit total = totals.get_or_insert(variant, wanted.total(variant))
    total = match action.do {
      :add => total + action.quantity
      :set => action.quantity
      // Removing more than the buyer asked for removes all that they did.
      :remove => max(total - action.quantity, 0)
    }
  }

  totals.map((variant, total) => Wish { variant, total })
}

spec fn after_actions(total: Int, actions: [Action], for_sale: Catalog, variant: Size) -> Int {
  last = actions.last() else return total
  earlier = after_actions(total, actions[..actions.size - 1], for_sale, variant)
  if last.variant(for_sale) != variant { return earlier }

  match last.do {
    :add => earlier + last.quantity
    :set => last.quantity
    :remove => max(earlier - last.quantity, 0)
  }
}
