import random
import ./draft { Setup }
import ./resolution { Action }
import ./samples

fn baskets_for(lines: [Str]) -> Baskets {
  gather(Draft(Setup { items: samples.items() }, samples.entries(lines)))
}

test "a comparison shows who gains and who loses, and nobody else" {
  before = baskets_for(["sari: hmm", "dewi: A3 biru", "rina: B1"])
  after = baskets_for(["sari: A3 biru", "dewi: A3 biru", "rina: B1"])
  (has_it, waits) = (Holding { granted: 1 }, Holding { waiting: 1 })
  expect changes(before, after) == [
    Change { buyer: "dewi", variant: 1, before: has_it, after: waits },
    Change { buyer: "sari", variant: 1, before: Holding {}, after: has_it },
  ]

  expect changes(after, before).map(it => it.after) == [has_it, Holding {}]
}

// The model is how a seller would do it on paper: a list for each color, with the buyer's name
// written once for each unit. Names are crossed out from the bottom, and those on top get the
// stock.
type Person = ani | dewi | sari

table Color | stock: Int {
  merah     | 2
  biru      | 1
}

type Few = Int where 1 <= it <= 3

type Move =
  | want(Few)
  | add(Few)
  | correct(Few)
  | return_one
  | cancel
  | swap
  | mumble(Few)
  | take_back

data Step { person: Person, color: Color, move: Move }

fn Color.other(self) -> Color {
  if self is :merah { :biru } else { :merah }
}

fn Step.line(self) -> Text {
  text = match @move {
    :want(n) => "mau A3 {@color.name} {n}"
    :add(n) => "tambah A3 {@color.name} {n}"
    :correct(n) => "A3 {@color.name} jadi {n}"
    :return_one => "batal A3 {@color.name} 1"
    :cancel => "A3 {@color.name} ga jadi"
    :swap => "A3 {@color.name} ganti {@color.other().name}"
    :mumble(_) => "mau yang tadi"
    :take_back => "ga jadi"
  }

  "{@person.name}: {text}"
}

fn on_paper(steps: [Step]) -> List<List<Person>> {
  var lists = List.filled(2, List<Person>())

  // What each buyer's last comment asked for, if it can be taken back: its color, and how many of
  // those they'd keep.
  var notes = Map<Person, (Color, Int)>()
  for step in steps {
    Step { person, move, .. } = step
    note = notes.swap_remove(person)
    color = if move is :take_back and note is some((noted, _)) { noted } else { step.color }
    had = lists[Int(color)].count(it => it == person)
    has_other_color = lists[Int(color.other())].has(person)
    wants = match move {
      :want(n) => max(had, n)
      :add(n) | :mumble(n) => had + n
      :correct(n) => if had == 0 { 0 } else { n }
      :return_one => max(had - 1, 0)
      :cancel | :swap => 0
      :take_back => if note is some((_, kept)) { kept } else { had }
    }

    match move {
      :want(n) if n >= had and not has_other_color => notes[person] = (color, 0)
      :add(_) | :mumble(_) => notes[person] = (color, had)
      else => {}
    }

    edit names = lists[Int(color)]
    for _ in had..wants { names.push(person) }
    for _ in wants..had {
      _ = names.remove(names.find_last_where(it => it == person) else panic("it was counted"))
    }

    if move is :swap { lists[Int(color.other())].grow_by(had, person) }
  }

  lists
}

test "baskets match the model, however the log is shuffled" (steps: List<Step>, seed: u64) {
  lines = steps.map(it => it.line())
  var entries = samples.entries(lines.map(it => it[..])), rng = random.new(seed)
  for at, step in steps {
    if step.move is :mumble(quantity) {
      entries[at].resolution = [Action { do: :add, item: "A3", color: step.color.name, quantity }]
    }
  }

  rng.shuffle(edit entries)
  baskets = gather(Draft(Setup { items: samples.items() }, entries))
  for variant, names in on_paper(steps) {
    served = names.first_items(Color.all[variant].stock)
    for person in Person.all {
      granted = served.count(it => it == person)
      expected = Holding { granted, waiting: names.count(it => it == person) - granted }
      expect (holding_in(baskets, person.name, variant) else Holding {}) == expected
    }
  }
}
