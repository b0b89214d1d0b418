// Puts one buyer's voided units back in a queue.
import ./allocation { Claim, Share, Stock }
import ./log { Entry }

// Brings her claims up to the first `total` units that she had or waited for at the commit, and
// shares the stock out again. A void takes her latest units, so those include all that she has now.
pub fn restore(
  queue: [Share],
  committed: [Share],
  stock: Stock,
  entries: [Entry],
  buyer: Str,
  total: Size,
) -> List<Share> {
  others = queue
    .filter(it => entries[it.place].comment.buyer != buyer)
    .map(it => Claim { place: it.place, quantity: it.granted + it.waiting })
  allocation.allocate(stock, others + earliest_claims(committed, entries, buyer, total))
}

fn earliest_claims(committed: [Share], entries: [Entry], buyer: Str, total: Size) -> List<Claim> {
  var claims = List<Claim>(), left = total
  for share in committed {
    if left > 0 and entries[share.place].comment.buyer == buyer {
      quantity = min(left, share.granted + share.waiting)
      claims.push(Claim { place: share.place, quantity })
      left -= quantity
    }
  }

  if left > 0 { panic("only units that a void removed are restored") }
  claims
}
