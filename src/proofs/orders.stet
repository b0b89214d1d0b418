// Whether orders fit the stock doesn't depend on the order in which they're read back.
part of orders

pub proof fn order_of_buyers_is_ignored(
  buyers: [Text],
  placed: [Order],
  by_buyer: Map<Text, Order>,
  stocks: [Stock],
) {
  require lists_entries(buyers, placed, by_buyer.entry_list())
  claim fits_stock(placed, stocks) == fits_stock(by_buyer.values(), stocks)

  prove every variant in 0..stocks.size {
    units_ordered(placed, variant) == units_ordered(by_buyer.values(), variant)
  } by {
    same_units(buyers, placed, by_buyer.entry_list(), variant)
  }
}

// `buyers` has each key once, and `placed` has their values.
pub spec fn lists_entries(
  buyers: [Text],
  placed: [Order],
  entries: [MapEntry<Text, Order>],
) -> Bool {
  buyers.size == placed.size
    and buyers.all_distinct(it => it)
    and entries.all_distinct(it => it.key)
    and entries.all(it => buyers.has(it.key))
    and every at, buyer in buyers { map_get(entries, buyer) == placed[at] }
}

proof fn same_units(
  buyers: [Text],
  placed: [Order],
  entries: [MapEntry<Text, Order>],
  variant: Int,
) {
  require lists_entries(buyers, placed, entries)
  claim units_ordered(placed, variant) == entries.sum(it => units_in(it.value.lines, variant))

  if buyers.last() is some(last) {
    same_units(
      buyers[..buyers.size - 1],
      placed[..placed.size - 1],
      map_without_key(entries, last),
      variant,
    )
    map_sum_without(entries, last, it => units_in(it.value.lines, variant))
  }
}
