// Takes claims as (place, quantity), and returns shares as (place, granted, waiting).
fn shares(stock: Stock, claims: [(Size, Size)]) -> List<(Int, Int, Int)> {
  allocate(stock, claims.map(((place, quantity)) => Claim { place, quantity }))
    .map(it => (Int(it.place), Int(it.granted), Int(it.waiting)))
}

test "the earliest claims are served, and one may be served in part" {
  expect shares(3, [(9, 1), (2, 2), (5, 2)]) == [(2, 2, 0), (5, 1, 1), (9, 0, 1)]
}

test "without the first claim, its stock goes to those who waited" {
  expect shares(3, [(9, 1), (5, 2)]) == [(5, 2, 0), (9, 1, 0)]
}

test "part of a claim is canceled, and goes to the first who waited" {
  expect shares(3, [(9, 1), (2, 1), (5, 2)]) == [(2, 1, 0), (5, 2, 0), (9, 0, 1)]
}

test "there may be no stock, or no claims" {
  expect shares(0, [(1, 2)]) == [(1, 0, 2)]
  expect shares(5, []).is_empty()
}
