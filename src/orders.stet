// Turns baskets into orders.
part proofs/orders

import ./allocation { Stock }
import ./baskets { Basket, Baskets, granted_in }
import ./catalog { Catalog, Item, Items, stocks_of }
import ./draft { Draft }
import ./snapshot { Snapshot }

// `variant` is a position in the sale's catalog, which can't change once the sale is committed.
pub data Line { variant: Size, quantity: Size }

// `paid` is in rupiah, less refunds.
pub data Order { lines: List<Line>, paid: Size = 0 }

pub spec fn units_in(lines: [Line], variant: Int) -> Int {
  lines.sum(it => if it.variant == variant { it.quantity } else { 0 })
}

pub spec fn units_ordered(placed: [Order], variant: Int) -> Int {
  placed.sum(order => units_in(order.lines, variant))
}

// The order has one line for each variant that the basket has any of, for that many, and no others.
spec fn is_for(lines: [Line], basket: Basket) -> Bool {
  every variant: Size {
    units_in(lines, variant) == granted_in(basket, variant)
      and lines.count(it => it.variant == variant) == min(granted_in(basket, variant), 1)
  }
}

// A buyer who is only waiting gets no order.
pub fn order_for(basket: Basket) -> Order? {
  claim (result is none) == every _, held in basket { held.granted == 0 }
  claim if result is some(order) {
    every line in order.lines { basket.get(line.variant)?.granted == line.quantity }
  }

  claim if result is some(order) { is_for(order.lines, basket) }

  var lines = List<Line>()
  for variant, held in basket {
    invariant every other: Size {
      units_in(lines, other) == if _rest.has(other) { 0 } else { granted_in(basket, other) }
    }

    invariant every other: Size {
      lines.count(it => it.variant == other) == min(units_in(lines, other), 1)
    }

    if held.granted > 0 { lines.push(Line { variant, quantity: held.granted }) }
  }

  if lines.is_empty() { none } else { Order { lines } }
}

// A draft's orders, the items that they were worked out for, and what the draft shows.
pub type Plan {
  pub readonly items: Items,
  pub readonly by_buyer: Map<Text, Order>,
  pub readonly shown: Snapshot,
}
  claim fits_stock(@by_buyer.values(), stocks_of(@items))

pub fn Plan.new(sale: Draft, take items: Items) -> Plan {
  proved require sale.for_sale.listings.map(it => it.stock) == stocks_of(items)
  claim result.items == old items

  // Each buyer orders just what the queues grant them.
  claim every buyer: Text {
    every variant: Size {
      units_in(lines_for(result.by_buyer, buyer), variant)
        == baskets.granted_to(baskets.queue_of(sale.queues, variant), sale.comments, buyer)
    }
  }

  // The baskets in the snapshot have just what's ordered.
  claim every buyer: Text {
    every variant: Size {
      baskets.holding_of(
        baskets.from_queues(result.shown.queues, sale.comments),
        buyer,
        variant,
      ).granted == units_in(lines_for(result.by_buyer, buyer), variant)
    }
  }

  by_buyer = from_baskets(baskets.gather(sale))
  prove fits_stock(by_buyer.values(), stocks_of(items))
  Plan { items, by_buyer, shown: Snapshot(sale) }
}

spec fn lines_for(placed: Map<Text, Order>, buyer: Str) -> [Line] {
  order = placed.get(buyer) else return []
  order.lines
}

fn from_baskets(by_buyer: Baskets) -> Map<Text, Order> {
  claim every buyer, basket in by_buyer { is_for(lines_for(result, buyer), basket) }
  claim every buyer, order in result { by_buyer.has(buyer) and not order.lines.is_empty() }
  claim every _, order in result { order.lines.all(it => it.quantity > 0) }
  claim every variant: Size {
    units_ordered(result.values(), variant) == baskets.granted_in_all(by_buyer, variant)
  }

  var placed = Map<Text, Order>()
  for buyer, basket in by_buyer {
    if order_for(basket) is some(order) { placed[buyer] = order }
  }

  placed
}

// The limits on prices, stock and variants keep even a whole sale's amount within an Int.
pub fn Order.amount(self, for_sale: Catalog) -> Int {
  @lines.sum(line => for_sale.listings[line.variant].price * line.quantity)
}

// Returns the order with what's now held of these variants, and its other lines as they were.
pub fn Order.updated(self, held: Basket) -> Order {
  claim result.paid == @paid
  claim every variant: Size {
    units_in(result.lines, variant) == (held.get(variant)?.granted else units_in(@lines, variant))
  }

  var lines = @lines.filter(it => not held.has(it.variant))
  if order_for(held) is some(added) { lines.extend(added.lines) }
  lines.sort_by(it => it.variant)
  Order { lines, paid: @paid }
}

pub type OrderStatus = unpaid | overpaid | paid | void

pub fn Order.due(self, for_sale: Catalog) -> Int { @amount(for_sale) - @paid }

pub fn Order.status(self, for_sale: Catalog) -> OrderStatus {
  due = @due(for_sale)
  if due > 0 { return :unpaid }
  if due < 0 { return :overpaid }
  if @lines.is_empty() { :void } else { :paid }
}

// Every line is for a variant that's on sale, and no more of each is ordered than there is.
pub spec fn fits_stock(placed: [Order], stocks: [Stock]) -> Bool {
  placed.all(order => order.lines.all(it => it.variant < stocks.size))
    and every variant, stock in stocks { units_ordered(placed, variant) <= stock }
}

pub fn are_within_stock(placed: [Order], items: [Item]) -> Bool {
  claim result == fits_stock(placed, stocks_of(items))

  stocks = items.flat_map(item => item.variants.map(it => it.stock))
  var left = stocks.map(it => Int(it))
  for done, order in placed {
    invariant left.size == stocks.size
    invariant fits_stock(placed[..done], stocks)

    for at, line in order.lines {
      invariant left.size == stocks.size
      invariant order.lines[..at].all(it => it.variant < left.size)
      invariant every variant, units in left {
        0 <= units
          and units
            == stocks[variant]
              - units_ordered(placed[..done], variant)
              - units_in(order.lines[..at], variant)
      }

      if line.variant >= left.size or line.quantity > left[line.variant] { return false }
      left[line.variant] -= line.quantity
    }
  }

  true
}
