// Wishes for each total in turn, and returns the claims that are left as (place, quantity).
fn claims_after(totals: [Size]) -> List<(Int, Int)> {
  var wishlist = Wishlist()
  for place, total in totals { wishlist.apply(Wish { variant: 7, total }, place) }
  wishlist.claims(7).map(it => (Int(it.place), Int(it.quantity)))
}

test "a repeat keeps the first place" { expect claims_after([2, 2]) == [(0, 2)] }

test "extra units go to the back" { expect claims_after([2, 5]) == [(0, 2), (1, 3)] }

test "the latest units are given up first" {
  expect claims_after([2, 5, 3]) == [(0, 2), (1, 1)]
  expect claims_after([2, 5, 1]) == [(0, 1)]
}

test "a place that was given up isn't regained" { expect claims_after([2, 0, 2]) == [(2, 2)] }
