// What a sale's views show, as plain data that doesn't depend on how comments are read.
import ./allocation { Share }
import ./baskets { Baskets }
import ./catalog { Catalog }
import ./doubt { Doubt }
import ./draft { Draft, Outcome }
import ./log { Entry }
import ./wishlist { Wish }

pub type Status = applied | ignored | unclear

// How one comment was read.
pub data Reading { status: Status, doubt: Text?, explanation: Text?, wishes: List<Wish> }

// `readings` is by place, and `queues` is by variant.
pub data Snapshot { readings: List<Reading>, queues: List<List<Share>> }

pub fn Snapshot.new(sale: Draft) -> Snapshot {
  Snapshot { readings: sale.outcomes.map(reading_of), queues: sale.queues }
}

fn reading_of(outcome: Outcome) -> Reading {
  reason: Doubt? = if outcome is :unclear(found) { found } else { none }
  Reading {
    status: status_of(outcome),
    doubt: reason?.name,
    explanation: reason?.explanation,
    wishes: if outcome is :applied(wishes, _) { wishes } else { [] },
  }
}

table status_of(outcome: Outcome) -> Status {
  :applied(_, _)         => :applied
  :ignored or :dismissed => :ignored
  :unclear(_)            => :unclear
}

// A snapshot, with the variants and the comments that it refers to. `entries` is by place.
pub data Review { for_sale: Catalog, entries: List<Entry>, shown: Snapshot }

pub fn Review.new(take sale: Draft) -> Review {
  shown = Snapshot(sale)
  (for_sale, entries) = sale.into_inputs()
  Review { for_sale, entries, shown }
}

pub fn Review.baskets(self) -> Baskets { baskets.from_queues(@shown.queues, @entries) }
