import random
import ./paper { Paper, Status }
import ./replays { replay }
import ./samples { boutique }
import ./script { Goods, Person, Script, Step }

test "a comparison shows who gains and who loses, and nobody else" {
  before = gather(replay(boutique(), ["sari: hmm", "dewi: A3 biru", "rina: B1"]))
  after = gather(replay(boutique(), ["sari: A3 biru", "dewi: A3 biru", "rina: B1"]))
  (has_it, waits) = (Holding { granted: 1 }, Holding { waiting: 1 })
  expect changes(before, after) == [
    Change { buyer: "dewi", variant: 1, before: has_it, after: waits },
    Change { buyer: "sari", variant: 1, before: Holding {}, after: has_it },
  ]

  expect changes(after, before).map(it => it.after) == [has_it, Holding {}]
}

fn expect_as_on_paper(steps: [Step], seed: u64) {
  generated = Script(steps)
  var comments = generated.comments(), rng = random.new(seed)
  rng.shuffle(edit comments)
  (sale, model) = (Draft(generated.setup(), comments), Paper(generated))

  for place, (id, status) in model.statuses {
    expect sale.comments[place].id == id
      and status == match sale.outcomes[place] {
        :applied(_, _) => Status.applied
        :ignored | :dismissed => :ignored
        :unclear(_) => :unclear
      }
  }

  gathered = gather(sale)
  for variant, goods in Goods.all {
    in_line = sale.queues[variant].flat_map(
      share => List.filled(share.granted + share.waiting, sale.comments[share.place].id)
    )
    expect in_line == (model.served(goods) + model.waiting(goods)).map(it => it.comment)

    for person in Person.all {
      (granted, waiting) = model.holding(person, goods)
      expected: Holding? = if granted + waiting > 0 { Holding { granted, waiting } } else { none }
      expect holding_in(gathered, person.name, variant) == expected
    }
  }
}

test "baskets match the model, however the log is shuffled" (steps: List<Step>, seed: u64) {
  expect_as_on_paper(steps, seed)
}

test "a busy sale matches the model" (seed: u64) {
  expect_as_on_paper(script.busy_steps(seed, 100), seed)
}
