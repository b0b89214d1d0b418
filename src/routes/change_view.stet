// How a resolution, a void or an undo shows who gains and who loses.
import format { Flat }
import /src/baskets { Baskets }
import /src/catalog { Catalog, Label }

pub data Shift { before: Int, after: Int }
pub data ChangeView { buyer: Text, variant: Flat<Label>, quantity: Shift, waiting: Shift }

pub fn between(before: Baskets, after: Baskets, for_sale: Catalog) -> List<ChangeView> {
  baskets.changes(before, after).map(it => ChangeView {
    buyer: it.buyer,
    variant: Flat(for_sale.listings[it.variant].label),
    quantity: Shift { before: it.before.granted, after: it.after.granted },
    waiting: Shift { before: it.before.waiting, after: it.after.waiting },
  })
}
