// Generated sales, for the tests that compare the program with the model in paper.tests.
import random { Rng }
import ./catalog { Item, Variant }
import ./draft { Setup }
import ./log { Comment, LoggedComment }
import ./resolution { Action, Operation, Resolution }
import ./showings { Showing }

pub type Person = ani | dewi | sari
pub type Color = merah | biru

pub table Kind | code: Str {
  dress        | "A3"
  hijab        | "B1"
}

// In the catalog's order. Both items come in red, so "merah" alone could be either.
pub table Goods | item: Kind | color: Color | stock: Int {
  red_dress     | :dress     | :merah       | 2
  blue_dress    | :dress     | :biru        | 1
  red_hijab     | :hijab     | :merah       | 3
}

pub const price = 1_000

pub type Few = Int where 1 <= it <= 3
pub type UpToThree = Int where 0 <= it <= 3

pub data Mention { item: Kind? = none, color: Color? = none, count: Few? = none }
pub data Ruling { do: Operation, goods: Goods, count: UpToThree }
pub type Rulings = List<Ruling> where it.size <= 2

pub type Move =
  | want(Mention)
  | add(Mention)
  | cancel(Mention)
  | cancel_everything
  | take_back
  | change(from: Mention, to: Mention)
  | chat
  | mumble
  | resolved(Rulings)

// How long before a comment the last thing happened. An item lingers on screen for 10 seconds.
pub table Pause | seconds: Int {
  same_time     | 0
  lingering     | 9
  just_gone     | 10
}

pub type Cue = carry_on | show(Kind) | hide

// A late comment is uploaded after all of those that aren't.
pub data Step { cue: Cue, pause: Pause, person: Person, move: Move, is_late: Bool }

pub data Card { id: Text, second: Int, person: Person, move: Move }

// `cards` are in the order of their upload, and `screen` has what was shown in each second.
pub data Script { cards: List<Card>, showings: List<Showing>, screen: List<Kind?> }

pub fn Script.new(steps: [Step]) -> Script {
  var cards = List<Card>()
  var late = List<Card>()
  var shown = List<Showing>()
  var screen: List<Kind?> = [none]
  for at, step in steps {
    now = Moment.from_seconds(screen.size)
    if step.cue is :show(item) {
      shown.push(Showing { item: item.code, from: now })
      screen.push(item)
    } else if step.cue is :hide and screen[screen.size - 1] is not none {
      shown[shown.size - 1].until = now
      screen.push(none)
    }

    screen.grow_by(step.pause.seconds, screen[screen.size - 1])

    // Ids go down, so that their order is no help.
    card = Card {
      id: "c{9_999 - at}",
      second: screen.size - 1,
      person: step.person,
      move: step.move,
    }

    if step.is_late { late.push(card) } else { cards.push(card) }
  }

  Script { cards: cards + late, showings: shown.reversed(), screen }
}

pub fn Script.on_screen(self, second: Int) -> List<Kind> {
  Kind.all.filter(item => @screen[..second + 1].last_items(11).has(item))
}

pub fn Script.setup(self) -> Setup {
  items = Kind.all.map(item => Item {
    code: item.code,
    name: item.name,
    price,
    variants: Goods.all
      .filter(it => it.item == item)
      .map(it => Variant { color: it.color.name, stock: it.stock }),
  })

  Setup { items, showings: @showings }
}

pub fn Script.comments(self) -> List<LoggedComment> {
  List.filled_by(@cards.size, arrival => {
    card = @cards[arrival]
    at = Moment.from_seconds(card.second)
    comment = Comment { buyer: card.person.name, at, text: card.move.text(), arrival }
    LoggedComment { id: card.id, comment, resolution: card.move.resolution() }
  })
}

pub fn Move.text(self) -> Text {
  match self {
    :want(mention) => "mau {mention.text()}"
    :add(mention) => "tambah {mention.text()}"
    :cancel(mention) => "batal {mention.text()}"
    :cancel_everything => "batal semua"
    :take_back => "ga jadi"
    :change(from, to) => "{from.text()} ganti {to.text()}"
    :chat => "halo kak"
    :mumble | :resolved(_) => "mau yang tadi"
  }
}

pub fn Move.resolution(self) -> Resolution? {
  :resolved(rulings) = self else return none
  some(rulings.map(it => Action {
    do: it.do,
    item: it.goods.item.code,
    color: it.goods.color.name,
    quantity: it.count,
  }))
}

fn Mention.text(self) -> Text {
  "{@item?.code else ""} {@color?.name else ""} {@count.map(it => "{it}") else ""}"
}

// Generated lists are short, and mostly unclear. In these, buyers go on to change what they hold,
// and repeat themselves.
pub fn busy_steps(seed: u64, count: Size) -> List<Step> {
  var rng = random.new(seed), steps = List<Step>(), person = Person.ani
  for _ in 0..count {
    if rng.below(3) == 0 { person = pick(edit rng, Person.all) }
    var move = any_move(edit rng)
    if rng.below(5) == 0 { move = steps.last()?.move else move }
    steps.push(Step {
      cue: pick<Cue>(edit rng, [:carry_on, :hide, :hide, :show(pick(edit rng, Kind.all))]),
      pause: pick(edit rng, Pause.all),
      person,
      move,
      is_late: rng.below(4) == 0,
    })
  }

  steps
}

fn any_move(edit rng: Rng) -> Move {
  (one, other) = (any_mention(edit rng), any_mention(edit rng))
  match rng.below(16) {
    0..=3 => :want(one)
    4 | 5 => :add(one)
    6 => :cancel(one)
    7 | 8 => :take_back
    9..=12 => :change(one, other)
    13 | 14 => :resolved([any_ruling(edit rng), any_ruling(edit rng)].first_items(rng.below(3)))
    else => pick<Move>(edit rng, [:cancel_everything, :chat, :mumble])
  }
}

fn any_mention(edit rng: Rng) -> Mention {
  goods = pick(edit rng, Goods.all)
  Mention {
    item: if rng.below(3) > 0 { goods.item } else { none },
    color: if rng.below(3) > 0 { goods.color } else { none },
    count: Few.of(rng.below(6)),
  }
}

fn any_ruling(edit rng: Rng) -> Ruling {
  Ruling {
    do: pick(edit rng, Operation.all),
    goods: pick(edit rng, Goods.all),
    count: rng.below(4),
  }
}

pub fn pick<T: Copy>(edit rng: Rng, choices: [T]) -> T { choices[rng.below(choices.size)] }
