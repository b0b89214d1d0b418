import ./samples

// Returns how many of B1 a buyer wants after the actions, if they wanted two before.
fn total_after(steps: [(Operation, Units)]) -> Int {
  var wanted = Wishlist()
  wanted.apply(Wish { variant: 3, total: 2 }, 0)
  actions = steps.map(((do, quantity)) => Action { do, item: "b1", quantity })
  wishes(actions, samples.catalog_of_items(), wanted)[0].total
}

test "actions apply in turn, to what the buyer already asked for" {
  expect total_after([(:add, 30)]) == 32
  expect total_after([(:set, 5), (:remove, 1)]) == 4
  expect total_after([(:remove, 9)]) == 0
}

test "an action has to name one variant" {
  action = Action { do: :add, item: each("A3", "Z9"), quantity: 1 }
  expect wishes([action], samples.catalog_of_items(), Wishlist()) fails :outdated_resolution
}
