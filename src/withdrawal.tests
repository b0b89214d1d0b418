import ./allocation { Claim }
import ./samples
import ./script { Few, Person }

test "a buyer's waiting units go before her held ones, which go to the first in line" {
  comments = samples.comments(["sari:", "dewi:", "sari:", "rina:"])
  queue = allocation.allocate(2, List.filled_by(4, place => Claim { place, quantity: 2 }))
  expect withdraw(queue, comments, "sari", 3) == [
    Share { place: 0, granted: 1, waiting: 0 },
    Share { place: 1, granted: 1, waiting: 1 },
    Share { place: 3, granted: 0, waiting: 2 },
  ]
}

type Several = Int where 0 <= it <= 9

test "a queue ends up as if the units had never been claimed" (
  asked: List<(Person, Few)>,
  stock: Several,
  units: Several,
) {
  lines = asked.map(it => "{it.0.name}:")
  var claims = List.filled_by(asked.size, place => Claim { place, quantity: asked[place].1 })
  queue = allocation.allocate(stock, claims)
  for _ in 0..units {
    last = claims.find_last_where(it => asked[it.place].0 is :sari) else break
    claims[last].quantity -= 1
    claims.retain(it => it.quantity > 0)
  }

  expect withdraw(queue, samples.comments(lines.map(it => it[..])), "sari", units)
    == allocation.allocate(stock, claims)
}
