import ./samples
import ./script { Few, Person }
import ./withdrawal

test "a buyer's earliest missing units return first, and take the stock from later claims" {
  comments = samples.comments(["sari:", "dewi:", "sari:", "rina:"])
  committed = allocation.allocate(2, List.filled_by(4, place => Claim { place, quantity: 2 }))
  queue = withdrawal.withdraw(committed, comments, "sari", 3)
  expect restore(queue, committed, 2, comments, "sari", 3) == [
    Share { place: 0, granted: 2, waiting: 0 },
    Share { place: 1, granted: 0, waiting: 2 },
    Share { place: 2, granted: 0, waiting: 1 },
    Share { place: 3, granted: 0, waiting: 2 },
  ]
}

type Several = Int where 0 <= it <= 9

test "a queue ends up as if the units had never been voided, whoever else's were" (
  asked: List<(Person, Few)>,
  stock: Several,
  kept_out: Several,
  undone: Several,
  dewis: Several,
) {
  lines = asked.map(it => "{it.0.name}:")
  comments = samples.comments(lines.map(it => it[..]))
  claims = List.filled_by(asked.size, place => Claim { place, quantity: asked[place].1 })
  committed = allocation.allocate(stock, claims)

  var queue = withdrawal.withdraw(committed, comments, "sari", undone), expected = copy committed
  for (buyer, units) in [("dewi", dewis), ("sari", kept_out)] {
    queue = withdrawal.withdraw(queue, comments, buyer, units)
    expected = withdrawal.withdraw(expected, comments, buyer, units)
  }

  total = expected.filter(it => asked[it.place].0 is :sari).sum(it => it.granted + it.waiting)
  expect restore(queue, committed, stock, comments, "sari", total) == expected
}
