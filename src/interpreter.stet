// Works out what a parsed comment does to its buyer's wishlist, or fails with a Doubt.
import ./catalog { Catalog, Description }
import ./doubt { Doubt }
import ./grammar { Clause, Sentence }
import ./showings { OnScreen }
import ./wishlist { Wish, Wishlist, only_lowers, only_raises }

// What the buyer's previous request did, which decides what a bare cancellation takes back. An
// addition has the totals that it added to.
pub type Previous = claimed | added(before: List<Wish>) | other

// `topic` is the code of the item that the buyer's previous request was about, if that's known.
pub data Context {
  for_sale: read Catalog,
  wanted: read Wishlist,
  topic: Text?,
  previous: Previous,
  on_screen: OnScreen,
}

pub spec fn Previous.can_be_taken_back(self, wanted: Wishlist) -> Bool {
  if self is :added(before) { only_lowers(before, wanted) } else { true }
}

// A comment counts as a whole or not at all. Each clause is read against the same wishlist, so no
// two may be about one variant.
pub fn Context.wishes(self, sentence: Sentence) -> List<Wish> {
  // A comment does what its clauses ask, and nothing else.
  claim if succeeds and sentence is :requests(clauses) { @are_requested(clauses, result) }

  // Canceling never gets a buyer more, and claiming or adding never costs them anything.
  claim if succeeds and sentence.kind() == :cancel and @previous.can_be_taken_back(@wanted) {
    only_lowers(result, @wanted)
  }

  claim if succeeds and sentence.kind() is some(:want | :add) { only_raises(result, @wanted) }

  // A change is read by `change`, so its claim holds of the comment.
  claim if succeeds and sentence is :change(from, to) {
    @change(from, to) returns own and own == result
  }

  var wishes = List<Wish>()
  match sentence {
    :chatter => {}
    :change(from, to) => wishes = @change(from, to)
    :requests(clauses) => for clause in clauses { wishes.append(@request(clause)) }
  }

  if Set.of(wishes.map(it => it.variant)).size < wishes.size { fail Doubt.tangled }
  if sentence is :requests(clauses) and @may_mean_instead(clauses) { fail Doubt.instead_or_also }
  if sentence is :requests(clauses) and @may_reach_too_far(clauses) { fail Doubt.tangled }
  wishes
}

// After a claim for red, "A3 biru aja" may mean blue instead, unless the comment also says what
// becomes of the red.
fn Context.may_mean_instead(self, clauses: [Clause]) -> Bool {
  if not clauses.any(it => it.verb == :want and it.says_only) { return false }

  var claimed_items = List<Description>(), settled = List<Size>()
  for clause in clauses {
    for Wish { variant, total } in @request(clause) {
      if clause.verb == :want {
        claimed_items.push(Description { code: @for_sale.listings[variant].description.code })
      }

      if clause.verb == :want or clause.about.has_detail() or total == 0 { settled.push(variant) }
    }
  }

  claimed_items.any(item => @held(item).any(variant => not settled.has(variant)))
}

// "batal C7 hitam M dan L" mustn't cancel a white L, since "hitam" may be meant for both sizes.
fn Context.may_reach_too_far(self, clauses: [Clause]) -> Bool {
  for clause in clauses {
    if clause.may_share.is_empty() { continue }
    for wish in @request(clause) {
      reached = @for_sale.listings[wish.variant].description
      if clause.in_full().completed_by(reached) != reached { return true }
    }
  }

  false
}

fn Context.request(self, clause: Clause) -> List<Wish> {
  claim if succeeds and clause.verb == :cancel {
    @is_cancellation(clause, result)
      and if @previous.can_be_taken_back(@wanted) { only_lowers(result, @wanted) }
  }

  claim if succeeds and clause.verb != :cancel { only_raises(result, @wanted) }

  match clause.verb else :want {
    :want => [@want(clause)]
    :add => [@add(clause)]
    :cancel => @cancel(clause)
    :change => panic("a comment with a verb of change is parsed as a change")
  }
}

// Viewers repeat themselves to be noticed, so a claim gives a total and doesn't add to one.
fn Context.want(self, clause: Clause) -> Wish {
  about = Description { ..clause.about, code: clause.about.code else @item_on_screen() }
  count = @count(clause, about)
  variant = only(@for_sale.matching(about), :unknown_variant)
  held = @wanted.total(variant)
  total = count else max(held, 1)
  if total < held { fail Doubt.more_or_fewer }
  Wish { variant, total }
}

fn Context.add(self, clause: Clause) -> Wish {
  about = @follow_up(clause.about)
  count = @count(clause, about) else 1
  held = @held(about)
  variant = only(if held.is_empty() { @for_sale.matching(about) } else { held }, :unknown_variant)
  Wish { variant, total: @wanted.total(variant) + count }
}

fn Context.cancel(self, clause: Clause) -> List<Wish> {
  // A cancellation that names something takes from nothing else, and adds nothing.
  claim if succeeds and not clause.about.is_empty() {
    every wish in result {
      @for_sale.matching(clause.about.completed_by(Description { code: @topic })).has(wish.variant)
        and wish.total <= @wanted.total(wish.variant)
    }
  }

  claim if succeeds { @is_cancellation(clause, result) }
  claim if succeeds and @previous.can_be_taken_back(@wanted) { only_lowers(result, @wanted) }

  // What the buyer holds can be canceled by its code, and so can everything.
  claim if clause.about.code is not none and clause.quantity is none {
    succeeds == any variant: Size { @holds(clause.about, variant) }
  }

  claim every variant: Size {
    if clause.quantity is some(quantity)
        and not quantity.is_bare
        and @holds_just(clause.about, variant) {
      succeeds == (quantity.count <= @wanted.total(variant))
    }
  }

  claim if clause.is_everything and clause.about == Description {} and clause.quantity is none {
    succeeds
  }

  if clause.is_bare() { return @take_back() }
  if clause.is_everything and clause.about.is_empty() and clause.quantity is none {
    return @wanted.variants().map(variant => Wish { variant, total: 0 })
  }

  about = @follow_up(clause.about)
  held = @held(about)
  if held.is_empty() { fail Doubt.no_such_claim }

  count = @count(clause, about)
  if count is none and (clause.is_everything or clause.about.code is not none) {
    return held.map(variant => Wish { variant, total: 0 })
  }

  variant = only(held, :no_such_claim)
  [@giving_up(variant, count)]
}

// A cancellation that names nothing is about the buyer's previous request.
fn Context.take_back(self) -> List<Wish> {
  claim if succeeds { @is_taking_back(result) }

  if @wanted.is_empty() { return [] }

  item = @follow_up(Description {})
  match @previous {
    :claimed => [Wish { variant: only(@held(item), :no_such_claim), total: 0 }]
    :added(before) => before
    :other => fail Doubt.cancel_what
  }
}

fn Context.change(self, from: Clause, to: Clause) -> List<Wish> {
  // A correction ends at the number that it gives, however many the buyer had.
  claim if succeeds and result is [wish] and to.quantity is some(quantity) {
    wish.total == quantity.count
  }

  replaced = @follow_up(Description { ..from.about, code: from.about.code else to.about.code })
  source = only(@held(replaced), :no_such_claim)

  // After a claim for A3, "ganti B2 biru" is about a B2 that the buyer has. But in "ga jadi, ganti
  // B2" or "merah ganti B2", or if nothing would change, it may be the A3 that's replaced.
  may_replace_topic = from.about.code is none and replaced.code != @topic
  if may_replace_topic and (from.verb == :cancel or not from.is_bare()) { fail Doubt.which_item }

  reduced = @giving_up(source, @count(from, replaced))
  given_up = @wanted.total(source) - reduced.total

  // Within one item, whichever of the color and the size isn't mentioned stays as it was.
  is_same_item = to.about.code is none or to.about.code == replaced.code
  kept = if is_same_item { @for_sale.listings[source].description } else { Description {} }
  about = to.about.completed_by(kept)
  count = @count(to, about) else given_up
  target = only(@for_sale.matching(about), :unknown_variant)
  if target == source {
    held = @wanted.total(source)
    total = if to.quantity is none { held } else { count }

    // "2 jadi 3" is for a buyer who has two, or who has three and is repeating it.
    if given_up != held and total != held { fail Doubt.no_such_claim }
    if may_replace_topic and total == held { fail Doubt.which_item }
    return [Wish { variant: source, total }]
  }

  // After a claim for two, "ganti biru 1" may replace one of them or both.
  if from.quantity is none and count < given_up { fail Doubt.tangled }
  [reduced, Wish { variant: target, total: @wanted.total(target) + count }]
}

// With no count, the buyer gives up all that they asked for.
fn Context.giving_up(self, variant: Size, count: Size?) -> Wish {
  held = @wanted.total(variant)
  Wish { variant, total: Size.of(held - (count else held)) else fail Doubt.no_such_claim }
}

fn Context.held(self, about: Description) -> List<Size> {
  claim every variant: Size { result.has(variant) == @holds(about, variant) }
  claim result.all_distinct(it => it)

  @for_sale.matching(about).filter(variant => @wanted.total(variant) > 0)
}

fn Context.item_on_screen(self) -> Text {
  :one(code) = @on_screen else fail Doubt.which_item
  code
}

// A follow-up that names no item is about the buyer's previous request. If the stream has moved on
// to another item, it could be about either.
fn Context.follow_up(self, about: Description) -> Description {
  if about.code is not none { return about }
  code = @topic else fail Doubt.which_item
  if @on_screen != :nothing and @on_screen != :one(code) { fail Doubt.which_item }
  Description { ..about, code }
}

// Returns the clause's quantity, unless that number could also be a size or a color of the item.
fn Context.count(self, clause: Clause, about: Description) -> Size? {
  quantity = try clause.quantity
  if quantity.is_bare and @for_sale.has_numbered_variant(about.code, quantity.count) {
    fail Doubt.size_or_quantity
  }

  quantity.count
}

fn only(variants: [Size], if_none: Doubt) -> Size {
  if variants.size > 1 { fail Doubt.which_variant }
  variants.first() else fail if_none
}

// ## The terms of the claims

spec fn Context.are_requested(self, clauses: [Clause], wishes: [Wish]) -> Bool {
  last = clauses.last() else return wishes.is_empty()
  @request(last) returns own
    and own.size <= wishes.size
    and wishes[wishes.size - own.size..] == own
    and @are_requested(clauses[..clauses.size - 1], wishes[..wishes.size - own.size])
}

// With a number, that many are canceled of the one variant that fits. With none, all that fits is.
spec fn Context.is_cancellation(self, clause: Clause, wishes: [Wish]) -> Bool {
  named = Description { ..clause.about, code: clause.about.code else @topic }
  if clause.quantity is some(quantity) {
    wishes is [wish]
      and @holds_just(named, wish.variant)
      and wish.total == @wanted.total(wish.variant) - quantity.count
  } else if clause.about != Description {} {
    gives_up(wishes, variant => @holds(named, variant))
      and (wishes.size == 1 or clause.is_everything or clause.about.code is not none)
  } else if clause.is_everything {
    gives_up(wishes, variant => @wanted.total(variant) > 0)
  } else {
    @is_taking_back(wishes)
  }
}

// After a claim, that item's one variant is given up. After an addition, the totals go back.
spec fn Context.is_taking_back(self, wishes: [Wish]) -> Bool {
  if every variant: Size { @wanted.total(variant) == 0 } { return wishes.is_empty() }

  match @previous {
    :claimed => wishes is [wish]
      and @holds_just(Description { code: @topic }, wish.variant)
      and wish.total == 0
    :added(before) => wishes == before
    :other => false
  }
}

spec fn Context.holds(self, about: Description, variant: Size) -> Bool {
  @for_sale.listings.get(variant) is some(listing)
    and listing.description.fits(about)
    and @wanted.total(variant) > 0
}

spec fn Context.holds_just(self, about: Description, variant: Size) -> Bool {
  @holds(about, variant) and every other: Size { other == variant or not @holds(about, other) }
}

spec fn gives_up(wishes: [Wish], is_named: fn(Size) -> Bool) -> Bool {
  wishes.all(it => it.total == 0 and is_named(it.variant)) and every variant: Size {
    not is_named(variant) or wishes.any(it => it.variant == variant)
  }
}
