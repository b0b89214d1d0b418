// Turns baskets into orders.
import ./baskets { Basket, Baskets }
import ./catalog { Catalog }

// `variant` is a position in the sale's catalog, which can't change once the sale is committed.
pub data Line { variant: Size, quantity: Size }
pub data Order { lines: List<Line> }

// A buyer who is only waiting gets no order.
pub fn order_for(basket: Basket) -> Order? {
  claim (result is none) == every _, held in basket { held.granted == 0 }
  claim if result is some(order) {
    every line in order.lines { basket.get(line.variant)?.granted == line.quantity }
  }

  var lines = List<Line>()
  for variant, held in basket {
    if held.granted > 0 { lines.push(Line { variant, quantity: held.granted }) }
  }

  if lines.is_empty() { none } else { Order { lines } }
}

// Returns the orders by buyer.
pub fn from_baskets(by_buyer: Baskets) -> Map<Text, Order> {
  var placed = Map<Text, Order>()
  for buyer, basket in by_buyer {
    if order_for(basket) is some(order) { placed[buyer] = order }
  }

  placed
}

// The limits on prices, stock and variants keep even a whole sale's amount within an Int.
pub fn Order.amount(self, for_sale: Catalog) -> Int {
  @lines.sum(line => for_sale.listings[line.variant].price * line.quantity)
}

pub fn are_within_stock(placed: [Order], for_sale: Catalog) -> Bool {
  var left: List<Int> = for_sale.listings.map(it => Int(it.stock))
  for order in placed {
    for line in order.lines {
      if line.variant >= left.size or line.quantity > left[line.variant] { return false }
      left[line.variant] -= line.quantity
    }
  }

  true
}
