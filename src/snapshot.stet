// What a sale's views show, as plain data that doesn't depend on how comments are read. A commit
// stores it, so that no later release can make the sale disagree with its orders.
import ./allocation { Share }
import ./baskets { Baskets }
import ./catalog { Catalog }
import ./doubt { Doubt }
import ./draft { Draft, Outcome }
import ./log { LoggedComment }
import ./wishlist { Wish }

pub type Status = applied | ignored | unclear

// How the comment with this `arrival` was read. A doubt is in words, since a later release may
// reword it or drop it.
pub data Reading {
  arrival: Size,
  status: Status,
  doubt: Text?,
  explanation: Text?,
  wishes: List<Wish>,
}

// `readings` is by place, and `queues` is by variant.
pub data Snapshot { readings: List<Reading>, queues: List<List<Share>> }

pub fn Snapshot.new(sale: Draft) -> Snapshot {
  claim result.queues == sale.queues

  readings =
    List.filled_by(sale.comments.size, at => reading_of(sale.comments[at], sale.outcomes[at]))
  Snapshot { readings, queues: sale.queues }
}

fn reading_of(logged: LoggedComment, outcome: Outcome) -> Reading {
  reason: Doubt? = if outcome is :unclear(found) { found } else { none }
  Reading {
    arrival: logged.comment.arrival,
    status: status_of(outcome),
    doubt: reason?.name,
    explanation: reason?.explanation,
    wishes: if outcome is :applied(wishes, _) { wishes } else { [] },
  }
}

table status_of(outcome: Outcome) -> Status {
  :applied(_, _)         => :applied
  :ignored or :dismissed => :ignored
  :unclear(_)            => :unclear
}

// A snapshot, with the variants and the comments that it refers to. `comments` is by place.
pub data Review { for_sale: Catalog, comments: List<LoggedComment>, shown: Snapshot }

pub fn Review.new(take sale: Draft) -> Review {
  shown = Snapshot(sale)
  (for_sale, comments) = sale.into_inputs()
  Review { for_sale, comments, shown }
}

// Puts a committed sale's comments back in the places that they had.
pub fn Review.restored(
  take for_sale: Catalog,
  take comments: List<LoggedComment>,
  take shown: Snapshot,
) -> Review {
  var places = List<Int>.filled(comments.size, 0)
  for place, reading in shown.readings { places[reading.arrival] = place }
  comments.sort_by_int(it => places[it.comment.arrival])
  Review { for_sale, comments, shown }
}

pub fn Review.baskets(self) -> Baskets { baskets.from_queues(@shown.queues, @comments) }
