// A sale as its seller would run it on paper, written from README.md and NOTES.md. There's a sheet
// for each variant, with a line for each unit. Lines are crossed out from the bottom, and those on
// top get the stock. It mustn't call the code that it checks.
import ./script { Card, Color, Goods, Kind, Mention, Move, Person, Script }

pub data Unit { person: Person, comment: Text }

pub type Status = applied | ignored | unclear

// What a bare cancellation would undo. An addition has how many were wanted before it.
type Undo = the_claim | the_addition(Map<Goods, Int>)

// What the seller remembers of a buyer's previous request.
data Note { item: Kind? = none, undo: Undo? = none }

// How many of a person's lines a void crossed out.
data Crossing { person: Person, counts: Map<Goods, Int>, is_undone: Bool = false }

pub type Paper {
  sheets: Map<Goods, List<Unit>> = Map.of(Goods.all, it => (it, List<Unit>())),
  notes: Map<Person, Note> = Map(),
  last_requests: Map<Person, Move> = Map(),
  pub statuses: List<(Text, Status)> = [],
  pub paid: Map<Person, Int> = Map(),  // By each person who has an order
  committed: Map<Goods, List<Unit>> = Map(),
  voids: Map<Text, Crossing> = Map(),
}

pub fn Paper.new(sale: Script) -> Paper {
  var paper = Paper {}

  // The sort is stable, so comments with the same time stay in the order of their upload.
  for card in sale.cards.sorted_by(it => it.second) {
    paper.statuses.push((card.id, paper.enter(card, sale.on_screen(card.second))))
  }

  paper.committed = paper.sheets
  paper
}

pub fn Paper.served(self, goods: Goods) -> [Unit] { @sheets[goods].first_items(goods.stock) }

pub fn Paper.waiting(self, goods: Goods) -> [Unit] { @sheets[goods][@served(goods).size..] }

// Returns how many the person gets, and how many they wait for.
pub fn Paper.holding(self, person: Person, goods: Goods) -> (Int, Int) {
  (
    @served(goods).count(it => it.person == person),
    @waiting(goods).count(it => it.person == person),
  )
}

// Starts an order for anyone who is served and has none yet.
pub fn Paper.write_orders(edit self) {
  for person in Person.all {
    if @amount(person) > 0 and not @paid.has(person) { @paid[person] = 0 }
  }
}

pub fn Paper.amount(self, person: Person) -> Int {
  Goods.all.sum(goods => @holding(person, goods).0) * script.price
}

// This, `void` and `undo` return the code of their refusal, if there is one.
pub fn Paper.pay(edit self, person: Person, amount: Int) -> Text? {
  total = (@paid.get(person) else return "no_order") + amount
  if total < 0 { return "refund_too_large" }
  @paid[person] = total
  none
}

// `units` lists a variant once for each line to cross out. If it's empty, they all are.
pub fn Paper.void(edit self, id: Str, person: Person, units: [Goods]) -> Text? {
  var after = copy self
  for goods in units {
    last =
      after.sheets[goods].find_last_where(it => it.person == person) else return "no_such_claim"
    _ = after.sheets[goods].remove(last)
  }

  if units.is_empty() {
    for goods in Goods.all { after.sheets[goods].retain(it => it.person != person) }
  }

  if after.sheets == @sheets { return "no_such_claim" }
  if after.amount(person) < min(@amount(person), @paid.get(person) else 0) { return "already_paid" }

  counts = Map.of(Goods.all, it => (it, @sheets[it].size - after.sheets[it].size))
  @voids[id] = Crossing { person, counts }
  @sheets = after.sheets
  @write_orders()
  none
}

// Goes down each sheet as it was committed, and writes the person's missing lines back in.
pub fn Paper.undo(edit self, void: Str) -> Text? {
  Crossing { person, counts, is_undone } = @voids.get(void) else return "no_such_void"
  if is_undone { return "cannot_undo" }

  var after = copy self
  for goods, count in counts {
    var line = 0, left = count
    for unit in @committed[goods] {
      if after.sheets[goods].get(line) != unit {
        if unit.person != person or left == 0 { continue }
        after.sheets[goods].insert(line, unit)
        left -= 1
      }

      line += 1
    }
  }

  if @paid.any((payer, paid) => after.amount(payer) < min(@amount(payer), paid)) {
    return "cannot_undo"
  }

  @voids[void].is_undone = true
  @sheets = after.sheets
  @write_orders()
  none
}

fn Paper.enter(edit self, card: Card, on_screen: [Kind]) -> Status {
  Card { id, person, move, .. } = card
  if move is :chat { return :ignored }

  had = Map.of(Goods.all, goods => (goods, Int(@sheets[goods].count(it => it.person == person))))
  note = @notes.swap_remove(person) else Note {}
  is_repeat = @last_requests.get(person) is some(earlier) and repeats(move, earlier)
  @last_requests[person] = move
  if move is :resolved(actions) and actions.is_empty() { return :ignored }

  wants = Asker { had, note, on_screen }.wants(move) else return :unclear
  is_correction = move is :change(_, _) and wants.size == 1
  if is_repeat and not is_correction and wants.any((goods, total) => total != had[goods]) {
    return :unclear
  }

  for goods, total in wants {
    edit sheet = @sheets[goods]
    for _ in had[goods]..total { sheet.push(Unit { person, comment: id }) }
    for _ in total..had[goods] {
      _ = sheet.remove(
        sheet.find_last_where(it => it.person == person) else panic("it was counted")
      )
    }
  }

  only_adds = move is :add(_) or (move is :resolved(actions) and actions.all(it => it.do is :add))
  var undo: Undo? = if move is :want(_) { :the_claim } else { none }
  if only_adds {
    undo = :the_addition(Map.of(wants.keys(), goods => (goods, had[goods])))
  }

  still_wanted = wants.keys().filter(goods => wants[goods] > 0)
  about = if still_wanted.is_empty() { wants.keys() } else { still_wanted }
  @notes[person] = Note { item: the_one(Set.of(about.map(it => it.item)).keys()), undo }
  :applied
}

// Returns whether an addition, a cancellation or a change is the earlier request over again.
fn repeats(move: Move, earlier: Move) -> Bool {
  match (move, earlier) {
    (:want(_), _) | (:resolved(_), _) => false
    (:take_back, :cancel(mention)) | (:cancel(mention), :take_back) => mention == Mention {}
    (:change(from, to), :change(old_from, old_to)) => in_turn(from.item, to.item)
        == in_turn(old_from.item, old_to.item)
      and in_turn(from.color, to.color) == in_turn(old_from.color, old_to.color)
      and in_turn(from.count, to.count) == in_turn(old_from.count, old_to.count)
    else => move == earlier
  }
}

// What's said just once in a change may be on either side of it.
fn in_turn<T: Copy>(from: T?, to: T?) -> (T?, T?) { (from else to, to else from) }

// A buyer as they write a comment.
type Asker { had: Map<Goods, Int>, note: Note, on_screen: List<Kind> }

// Returns the buyer's new total of each variant that the comment is about, or none if it's unclear.
fn Asker.wants(self, move: Move) -> Map<Goods, Int>? {
  match move {
    :chat | :mumble => none
    :want(Mention { item, color, count }) => {
      goods = try the_one(fitting(try (item else the_one(@on_screen)), color))
      total = if count is some(n) { Int(n) } else { max(@had[goods], 1) }
      if total < @had[goods] { none } else { just(goods, total) }
    }
    :add(Mention { item, color, count }) => {
      kind = try @follow_up(item)
      goods = try (the_one(@held(kind, color)) else the_one(fitting(kind, color)))
      just(goods, @had[goods] + (count else 1))
    }
    :cancel(mention) => @cancel(mention)
    :cancel_everything => none_of(Goods.all.filter(goods => @had[goods] > 0))
    :take_back => @take_back()
    :change(from, to) => @change(from, to)
    :resolved(actions) => {
      var totals = Map<Goods, Int>()
      for action in actions {
        total = totals.get(action.goods) else @had[action.goods]
        totals[action.goods] = match action.do {
          :add => total + action.count
          :remove => max(total - action.count, 0)
          :set => action.count
        }
      }

      totals
    }
  }
}

fn Asker.cancel(self, mention: Mention) -> Map<Goods, Int>? {
  if mention == Mention {} { return @take_back() }

  held = @held(try @follow_up(mention.item), mention.color)
  count = mention.count else return if held.is_empty() { none } else { none_of(held) }
  goods = try the_one(held)
  if count > @had[goods] { none } else { just(goods, @had[goods] - count) }
}

fn Asker.take_back(self) -> Map<Goods, Int>? {
  if @had.all((_, total) => total == 0) { return none_of([]) }

  kind = try @follow_up(none)
  match try @note.undo {
    :the_claim => just(try the_one(@held(kind, none)), 0)
    :the_addition(before) => before
  }
}

fn Asker.change(self, from: Mention, to: Mention) -> Map<Goods, Int>? {
  if to == Mention {} { return none }

  source = try the_one(@held(try @follow_up(from.item else to.item), from.color))
  given_up = if from.count is some(n) { Int(n) } else { @had[source] }
  taken = if to.count is some(n) { Int(n) } else { given_up }
  if given_up > @had[source] { return none }

  kind = to.item else source.item
  target = try the_one(
    fitting(kind, if kind == source.item { to.color else source.color } else { to.color })
  )
  if from.item is none and source.item != @note.item {
    if from != Mention {} or (target == source and taken == given_up) { return none }
  }

  if target == source and to.count is not none {
    return if [given_up, taken].has(@had[source]) { just(source, taken) } else { none }
  }

  if target != source and from.count is none and taken < given_up { return none }

  var totals = just(source, @had[source] - given_up)
  totals.get_or_insert(target, @had[target]) += taken
  totals
}

fn Asker.follow_up(self, named: Kind?) -> Kind? {
  if named is not none { return named }
  if @on_screen.all(it => it == @note.item) { @note.item } else { none }
}

fn Asker.held(self, item: Kind, color: Color?) -> List<Goods> {
  fitting(item, color).filter(goods => @had[goods] > 0)
}

fn fitting(item: Kind, color: Color?) -> List<Goods> {
  Goods.all.filter(it => it.item == item and (color is none or color == it.color))
}

fn just(goods: Goods, total: Int) -> Map<Goods, Int> { Map.of_pairs([(goods, total)]) }

fn none_of(all: [Goods]) -> Map<Goods, Int> { Map.of(all, it => (it, 0)) }

fn the_one<T: Copy>(choices: [T]) -> T? {
  if choices.size == 1 { choices[0] } else { none }
}
