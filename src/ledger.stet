// What's recorded after a sale's commit, and what that does to its orders.
import ./orders { Order }

pub const max_entries = 100_000

pub type EntryId = Text where 1 <= it.size <= 100

// In rupiah. A negative amount is a refund.
pub type Amount = Int where -10_000_000_000 <= it <= 10_000_000_000 and it != 0

// What was asked for.
pub type Deed = | payment(Amount)

// `by` is the name of the account that recorded it.
pub data LedgerEntry { id: EntryId, buyer: Text, deed: Deed, at: Moment, by: Text }

pub type Refusal = no_order | refund_too_large

pub fn payment_refusal(order: Order?, amount: Amount) -> Refusal? {
  paid = order?.paid else return :no_order
  if -amount > paid { :refund_too_large } else { none }
}

// The buyers whose orders the entry may change.
pub fn LedgerEntry.affected(self) -> List<Text> { [@buyer] }

// Returns what the entry makes of one buyer's order.
pub fn LedgerEntry.applied_to(self, buyer: Str, order: Order?) -> Order? {
  match @deed {
    :payment(amount) if buyer == @buyer => order.map(it => Order { ..it, paid: it.paid + amount })
    :payment(_) => order
  }
}
