// Takes one buyer's units out of a queue whose stock has already been shared out.
import ./allocation { Share, granted_at, is_served_in_order, waiting_at }
import ./draft { is_by }
import ./log { LoggedComment }

// Her latest units go first. Those that she held go down the waiting list.
pub fn withdraw(queue: [Share], comments: [LoggedComment], buyer: Str, units: Size) -> List<Share> {
  claim is_fair(queue, result, comments, buyer)
  claim claimed_by(result, comments, buyer) == max(claimed_by(queue, comments, buyer) - units, 0)
  claim every share in result { queue.any(it => it.place == share.place) }

  var shares = copy queue
  freed = remove_latest(edit shares, comments, buyer, units)

  // Removing units keeps the turns, so what remains is to count how many are given out.
  prove if is_in_turn(queue) { is_in_turn(shares) }
  prove queue.sum(it => it.granted + it.waiting)
    == queue.sum(it => it.granted) + queue.sum(it => it.waiting)
  prove shares.sum(it => it.granted + it.waiting)
    == shares.sum(it => it.granted) + shares.sum(it => it.waiting)

  pass_down(edit shares, freed)
  without_empty(shares)
}

// Returns how many of the removed units she held.
fn remove_latest(
  edit queue: List<Share>,
  comments: [LoggedComment],
  buyer: Str,
  units: Size,
) -> Size {
  claim only_shrinks(old queue, queue)
  claim queue.sum(it => it.granted) == (old queue).sum(it => it.granted) - result
  claim queue.sum(it => it.waiting) <= (old queue).sum(it => it.waiting)
  claim claimed_by(queue, comments, buyer) == max(claimed_by(old queue, comments, buyer) - units, 0)
  claim every place: Int {
    is_by(comments, place, buyer) or is_no_worse(old queue, queue, place)
  }

  var left = units, freed: Size = 0
  for at in reverse 0..queue.size {
    invariant claimed_by(queue, comments, buyer) - left
      == claimed_by(old queue, comments, buyer) - units
    invariant left == 0 or claimed_by(queue[at..], comments, buyer) == 0

    Share { place, granted, waiting } = queue[at]
    if comments[place].comment.buyer == buyer {
      awaited = min(left, waiting)
      held = min(left - awaited, granted)
      queue[at] = Share { place, granted: granted - held, waiting: waiting - awaited }
      left -= awaited + held
      freed += held
    }
  }

  freed
}

fn pass_down(edit queue: List<Share>, freed: Size) {
  claim only_gains(old queue, queue)
  claim every place: Int { is_no_worse(old queue, queue, place) }
  claim queue.sum(it => it.granted + it.waiting) == (old queue).sum(it => it.granted + it.waiting)
  claim queue.sum(it => it.granted)
    == (old queue).sum(it => it.granted) + min(freed, (old queue).sum(it => it.waiting))
  claim if is_in_turn(old queue) { is_in_turn(queue) }

  var left = freed
  for at in 0..queue.size {
    invariant only_gains(old queue, queue) and queue[at..] == (old queue)[at..]
    invariant queue.sum(it => it.granted) == (old queue).sum(it => it.granted) + freed - left
    invariant left == 0 or queue[..at].all(it => it.waiting == 0)

    Share { place, granted, waiting } = queue[at]
    gained = min(left, waiting)
    queue[at] = Share { place, granted: granted + gained, waiting: waiting - gained }
    left -= gained
  }
}

fn without_empty(queue: [Share]) -> List<Share> {
  claim if is_in_turn(queue) { is_in_turn(result) }
  claim result.sum(it => it.granted) == queue.sum(it => it.granted)
  claim result.sum(it => it.granted + it.waiting) == queue.sum(it => it.granted + it.waiting)

  queue.filter(it => it.granted + it.waiting > 0)
}

// ## The terms of the claims

pub spec fn claimed_by(queue: [Share], comments: [LoggedComment], buyer: Str) -> Int {
  queue.sum(it => if is_by(comments, it.place, buyer) { it.granted + it.waiting } else { 0 })
}

// Nobody but the buyer loses a unit or a place, no more of the stock is given out than before, and
// it still goes to the earliest claims.
pub spec fn is_fair(
  before: [Share],
  after: [Share],
  comments: [LoggedComment],
  buyer: Str,
) -> Bool {
  (every place: Int {
    is_by(comments, place, buyer) or is_no_worse(before, after, place)
  })
    and after.sum(it => it.granted) <= before.sum(it => it.granted)
    and every stock: Int {
      if is_served_in_order(stock, before) { is_served_in_order(stock, after) }
    }
}

// The comment at `place` claims just what it did, and has at least as much of that.
spec fn is_no_worse(before: [Share], after: [Share], place: Int) -> Bool {
  granted_at(after, place) >= granted_at(before, place)
    and granted_at(after, place) + waiting_at(after, place)
      == granted_at(before, place) + waiting_at(before, place)
}

// Nobody waits while a later claim has a unit.
spec fn is_in_turn(queue: [Share]) -> Bool {
  every late in 0..queue.size {
    every early in 0..late {
      queue[early].place <= queue[late].place
        and (queue[early].waiting == 0 or queue[late].granted == 0)
    }
  }
}

spec fn only_shrinks(before: [Share], after: [Share]) -> Bool {
  after.size == before.size and every at, share in after {
    share.place == before[at].place
      and share.granted <= before[at].granted
      and share.waiting <= before[at].waiting
  }
}

spec fn only_gains(before: [Share], after: [Share]) -> Bool {
  after.size == before.size and every at, share in after {
    share.place == before[at].place
      and share.granted >= before[at].granted
      and share.granted + share.waiting == before[at].granted + before[at].waiting
  }
}
