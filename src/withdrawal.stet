// Takes one buyer's units out of a queue whose stock has already been shared out.
import ./allocation { Share }
import ./log { Entry }

// Her latest units go first. Those that she held go down the waiting list.
pub fn withdraw(queue: [Share], entries: [Entry], buyer: Str, units: Size) -> List<Share> {
  var shares = copy queue
  freed = remove_latest(edit shares, entries, buyer, units)
  pass_down(edit shares, freed)
  shares.filter(it => it.granted + it.waiting > 0)
}

// Returns how many of the removed units she held.
fn remove_latest(edit queue: List<Share>, entries: [Entry], buyer: Str, units: Size) -> Size {
  var left = units, freed: Size = 0
  for at in reverse 0..queue.size {
    Share { place, granted, waiting } = queue[at]
    if entries[place].comment.buyer == buyer {
      awaited = min(left, waiting)
      held = min(left - awaited, granted)
      queue[at] = Share { place, granted: granted - held, waiting: waiting - awaited }
      left -= awaited + held
      freed += held
    }
  }

  freed
}

fn pass_down(edit queue: List<Share>, freed: Size) {
  var left = freed
  for at in 0..queue.size {
    Share { place, granted, waiting } = queue[at]
    gained = min(left, waiting)
    queue[at] = Share { place, granted: granted + gained, waiting: waiting - gained }
    left -= gained
  }
}
