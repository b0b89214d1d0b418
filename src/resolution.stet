// What the seller says that a comment meant. It's replayed in the comment's place, instead of its
// text.
import json { Json }
import ./catalog { Catalog, Code }
import ./doubt { Doubt }
import ./vocabulary { Verb }
import ./wishlist { Wish, Wishlist }
import ./words { Phrase }

pub type Operation = add | remove | set
pub type Units = Int where 0 <= it <= 1_000_000

pub data Action {
  do: Operation,
  item: Code,
  color: Phrase? = none,
  size: Phrase? = none,
  quantity: Units,
}

pub Action is Json

// With no actions, the comment is ignored.
pub type Resolution = List<Action> where it.size <= 20

// Returns none unless the action names exactly one variant.
pub fn Action.variant(self, for_sale: Catalog) -> Size? {
  [variant] = for_sale.matching(catalog.describe(@item, @color, @size)) else return none
  variant
}

// The kind of request that a resolved comment counts as: an addition, or else a correction.
pub fn kind(actions: [Action]) -> Verb {
  if actions.all(it => it.do is :add) { :add } else { :change }
}

pub fn wishes(actions: [Action], for_sale: Catalog, wanted: Wishlist) -> List<Wish> {
  var totals = Map<Size, Size>()
  for action in actions {
    variant = action.variant(for_sale) else fail Doubt.outdated_resolution
    edit total = totals.get_or_insert(variant, wanted.total(variant))
    total = match action.do {
      :add => total + action.quantity
      :set => action.quantity
      // Removing more than the buyer asked for removes all that they did.
      :remove => max(total - action.quantity, 0)
    }
  }

  totals.map((variant, total) => Wish { variant, total })
}
