// What's recorded after a sale's commit, and what that does to its orders.
import ./allocation { Share }
import ./baskets { Basket }
import ./catalog { Catalog }
import ./log { LoggedComment }
import ./orders { Order }
import ./voiding { Difference, Effect, Queues, Removals }

pub const max_entries = 100_000

pub type EntryId = Text where 1 <= it.size <= 100

// In rupiah. A negative amount is a refund.
pub type Amount = Int where -10_000_000_000 <= it <= 10_000_000_000 and it != 0

// What was asked for. A void with no removals is of all that its buyer has or waits for. An undo
// has the id of its void.
pub type Deed = payment(Amount) | void(Removals?) | undo(EntryId)

// `by` is the name of the account that recorded it.
pub data LedgerEntry {
  id: EntryId,
  buyer: Text,
  deed: Deed,
  at: Moment,
  by: Text,
  difference: Difference = Difference {},
}

pub type Refusal =
  | no_order
  | refund_too_large
  | no_such_claim
  | already_paid
  | no_such_void
  | already_undone
  | paid_by_another

pub fn payment_refusal(order: Order?, amount: Amount) -> Refusal? {
  paid = order?.paid else return :no_order
  if -amount > paid { :refund_too_large } else { none }
}

// Works out a void of the buyer whose order this is, or fails with a Refusal.
pub fn void(
  queues: Queues,
  comments: [LoggedComment],
  for_sale: Catalog,
  buyer: Str,
  order: Order?,
  asked: Removals?,
) -> Effect {
  // What she keeps is worth all that she has paid, or else as much as it was.
  claim if succeeds and order is some(placed) and result.difference.after.get(buyer) is some(held) {
    placed.updated(held).amount(for_sale) >= min(placed.paid, placed.amount(for_sale))
  }

  voided = voiding.remove(queues, comments, buyer, asked) else fail Refusal.no_such_claim
  if order is some(placed)
      and loses_what_is_paid(placed, voided.difference.after[buyer], for_sale) {
    fail Refusal.already_paid
  }

  voided
}

// Works out the undo of a void that removed these units of the buyer's, or fails with a Refusal.
pub fn undo(
  queues: Queues,
  committed: [List<Share>],
  comments: [LoggedComment],
  for_sale: Catalog,
  buyer: Str,
  removed: Removals,
  order_of: pure fn(Str) -> Order?,
) -> Effect {
  // What each buyer keeps is worth all that she has paid, or else as much as it was.
  claim if succeeds {
    every name, held in result.difference.after {
      if order_of(name) is some(placed) {
        placed.updated(held).amount(for_sale) >= min(placed.paid, placed.amount(for_sale))
      }
    }
  }

  undone = voiding.put_back(queues, committed, comments, for_sale, buyer, removed)

  // To let someone keep a unit because she has paid would put a later claim first.
  for name, held in undone.difference.after {
    if order_of(name) is some(placed) and loses_what_is_paid(placed, held, for_sale) {
      fail Refusal.paid_by_another
    }
  }

  undone
}

fn loses_what_is_paid(order: Order, held: Basket, for_sale: Catalog) -> Bool {
  amount = order.updated(held).amount(for_sale)
  amount < order.amount(for_sale) and amount < order.paid
}

// The buyers whose orders the entry may change.
pub fn LedgerEntry.affected(self) -> List<Text> {
  claim result.all_distinct(it => it)

  match @deed {
    :payment(_) => [@buyer]
    :void(_) | :undo(_) => @difference.after.keys()
  }
}

// Returns what the entry makes of one buyer's order.
pub fn LedgerEntry.applied_to(self, buyer: Str, order: Order?) -> Order? {
  match @deed {
    :payment(amount) if buyer == @buyer => order.map(it => Order { ..it, paid: it.paid + amount })
    :payment(_) => order
    :void(_) | :undo(_) => with_holdings(order, @difference.after.get(buyer) else return order)
  }
}

// A first unit starts an order, and an emptied order stays.
fn with_holdings(order: Order?, held: Basket) -> Order? {
  if order is some(placed) { placed.updated(held) } else { orders.order_for(held) }
}
